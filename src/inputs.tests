// Whatever is sent is either read or refused.
import keys { KeyChecks }
import sql
import server/scenarios { anonymous, served_routes }
import server/test_db
import ./factory { Factory, carrot, controller, open_factory, test_keys, with_server }

with scenarios
with Keys, KeyChecks = test_keys()

// Batch 1 is finished, and has draw 1, which is weighed.
fn with_weighed_draw(scene: fn(Factory)) {
  with_server(() => {
    plant = open_factory()
    _ = plant.draw(plant.receive(carrot, 100, 100), 80, [plant.start_batch()])
    _ = plant.weigh(1, 5)
    plant.pack(1, 100)
    scene(plant)
  })
}

test "a misspelt filter is refused, and a list still takes its own" {
  with_weighed_draw(_ => {
    for target in [
      "/costs/total?form=2028-01-01", "/costs?From=2028-01-01", "/supplier-yields?soup=1",
      "/batches/1/cost?x=1", "/costs/total?limit=1", "/costs?soup_id=1&x", "/costs?=1",
    ] {
      expect controller().get(target).status() == 400
    }

    listed = controller().get("/costs?soup_id=1&%66rom=2027-01-01&to=2028-01-01&after=&limit=1&")
    expect listed.int_at("items.size") == 1
    expect anonymous().get("/costs?x=1").status() == 401
    expect anonymous().get("/healthz?x=1").status() == 200
  })
}

test "an unknown parameter is refused ahead of the caller's job, except on the controller's routes" {
  with_weighed_draw(plant => {
    expect plant.packer.get("/supplier-yields").status() == 403
    expect plant.packer.get("/supplier-yields?x=1").status() == 400
    expect plant.packer.get("/costs?x=1").status() == 403
  })
}

test "an empty filter counts as not given, but a limit out of range or a repeat is refused" {
  with_weighed_draw(_ => {
    expect controller().get("/costs/total?from=").body == controller().get("/costs/total").body
    for query in ["limit=0", "limit=101", "from=2027-01-01&from=2027-01-01"] {
      expect controller().get("/batches?{query}").status() == 400
    }
  })
}

test "a draw with a query is refused, and isn't made" {
  with_weighed_draw(plant => {
    body = `{"receipt_id":1,"kg":1,"batch_ids":[1]}`
    expect plant.cook.post("/draws?before_count=true", body).status() == 400
    expect plant.cook.get("/draws").int_at("items.size") == 1
  })
}

test "a cancellation that names a batch is refused, and the draw stands" {
  empty = each("", "\{}", " \{ }\n")
  with_weighed_draw(plant => {
    expect plant.cook.post("/draws/1/cancel", `{"batch_id":1}`).status() == 400
    expect plant.cook.get("/draws/1").json_at("cancelled") == "false"
    expect plant.cook.post("/draws/1/cancel", empty).status() == 200
  })
}

// ## Every route

const receipt: Text =
  `{"supplier_id":1,"ingredient_id":1,"received_on":"2027-01-04","kg":99,"cost":9}`

const plan: Text = `{"soup_id":1,"made_on":"2027-01-05","planned_tubs":9}`

// Each write, with a body that works.
const writes: List<(Text, Text)> = [
  ("POST /accounts", `{"name":"ann","role":"cook"}`),
  ("POST /accounts/:id/token", ""),
  ("POST /ingredients", `{"name":"leek"}`),
  ("POST /soups", `{"name":"broth"}`),
  ("POST /suppliers", `{"name":"Hill Roots"}`),
  (
    "POST /recipes",
    `{"soup_id":1,"effective_from":"2027-01-02","tubs":1,"lines":[{"ingredient_id":1,"kg":1,"price_per_kg":1}]}`,
  ),
  ("PUT /settings", `{"required_batches":1}`),
  ("POST /receipts", receipt),
  ("PUT /receipts/:id", receipt),
  ("POST /receipts/:id/counts", `{"kg":9}`),
  ("POST /batches", plan),
  ("PUT /batches/:id", plan),
  ("PUT /batches/:id/tubs", `{"tubs":9}`),
  ("POST /draws", `{"receipt_id":1,"kg":1,"batch_ids":[1]}`),
  ("PUT /draws/:id", `{"kg":70,"batch_ids":[1]}`),
  ("POST /draws/:id/returns", `{"kg":1}`),
  ("PUT /draws/:id/trimmings", `{"kg":1}`),
  ("DELETE /draws/:id/trimmings", ""),
  ("POST /draws/:id/cancel", ""),
]

// What README.md says that each read takes, if anything.
const queries: List<(Text, Text)> = [
  ("/accounts", "after=&limit=1"),
  ("/ingredients", "after=&limit=1"),
  ("/soups", "after=&limit=1"),
  ("/suppliers", "after=&limit=1"),
  ("/recipes", "soup_id=1&after=&limit=1"),
  ("/receipts", "ingredient_id=1&supplier_id=1&in_stock=true&after=&limit=1"),
  ("/batches", "soup_id=1&from=2027-01-01&to=2028-01-01&after=&limit=1"),
  ("/draws", "batch_id=1&receipt_id=1&after=&limit=1"),
  ("/costs", "soup_id=1&from=2027-01-01&to=2028-01-01&after=&limit=1"),
  ("/costs/total", "soup_id=1&from=2027-01-01&to=2028-01-01"),
  ("/supplier-yields", "soup_id=1&from=2027-01-01&to=2028-01-01"),
]

// No route can read `!`, so one that doesn't refuse it has ignored it.
fn unreadable_queries() -> List<Text> {
  names = queries.flat_map(((_, query)) => query.split('&').map(pair => Text(pair.cut('=').0)))
  Set.of(names + ["x", "id", "kg"]).keys().map(name => "?{name}=!")
}

const every_row: Sql = """
  select query_to_xml('select * from ' || name, true, false, '')::text
  from unnest(array['account', 'ingredient', 'soup', 'supplier', 'recipe', 'settings', 'receipt',
    'stock_count', 'batch', 'draw', 'share', 'draw_return']) name
  """

test "every read takes its own filters, and ignores nothing in its query" {
  with_weighed_draw(_ => {
    for (method, pattern) in served_routes() {
      if method != "GET" or pattern == "/healthz" { continue }
      path = pattern.replace(":id", "1")
      query = queries.first_where(((listed, _)) => listed == pattern)?.1 else ""
      expect controller().get("{path}?{query}").status() == 200
      for junk in unreadable_queries() { expect controller().get(path + junk).status() == 400 }
    }
  })
}

test "every write refuses a query, or a body that it doesn't take, and then changes nothing" {
  with_weighed_draw(_ => {
    served = served_routes().filter(((method, _)) => method is not "GET" | "HEAD")
    expect served.map(((method, pattern)) => "{method} {pattern}").sorted()
      == writes.map(((route, _)) => route).sorted()

    for (route, body) in writes {
      (method, some(pattern)) = route.cut(' ') else panic("it has both")
      path = pattern.replace(":id", if pattern.starts_with("/accounts") { "2" } else { "1" })
      before = test_db.rows(every_row)
      for junk in unreadable_queries() {
        expect controller().call(method, path + junk, body).status() == 400
      }

      one_more = if body == "" { `{"x":null}` } else { `{"x":null,` + body[1..] }
      for junk in [one_more, "null", "[]", `""`, "0", "x=1", " ", "\{}\{}"] {
        expect controller().call(method, path, junk).status() == 400
      }

      expect test_db.rows(every_row) == before
      expect controller().call(method, path, if body == "" { "\{}" } else { body }).status() is 200
        | 201
      expect test_db.rows(every_row) != before
    }
  })
}
