import keys { KeyChecks }
import sql
import server/access_test { Customer }
import server/request_search
import server/scenarios { anonymous, kill, start }
import server/test_db
import ./factory {
  add_named, add_recipe, carrot, controller, cream, fill_catalog, hire, hire_crew, open_factory,
  set_required_batches, test_keys, with_server,
}
import ./replies { is_conflict }

with scenarios
with Keys, KeyChecks = test_keys()

test "only the controller hands out tokens, and a new token ends the last one" {
  with_server(() => {
    ann = hire("ann", :cook)
    expect controller().get("/accounts").text_at("items.1.role") == "cook"
    expect ann.post("/accounts/2/token", "").status() == 403
    expect controller().post("/accounts/2/token", "").status() == 201
    expect ann.post("/accounts/2/token", "").status() == 401
  })
}

test "whoever has an account's token is shut out just when it's said to be replaced" {
  with_server(() => {
    holders = [controller()] + Role.all.map(role => hire(role.name, role))
    boss = hire("boss", :controller)

    // That's every account but the boss's, in the order of their ids.
    expect boss.get("/accounts").int_at("items.size") == holders.size + 1
    for at, holder in holders {
      is_replaced = boss.post("/accounts/{at + 1}/token", "").status() == 201
      expect holder.get("/soups").status() == if is_replaced { 401 } else { 200 }
    }
  })
}

test "the admin's token is a setting, so no route pretends to replace it" {
  with_server(() => {
    reply = hire("ann", :controller).post("/accounts/1/token", "")
    expect is_conflict(reply, "token_is_a_setting")
    expect controller().get("/accounts").status() == 200
  })
}

// Each route that isn't for everyone, and who may call it besides the controller.
const restricted: List<(Text, Text, Role?)> = [
  ("POST", "/accounts", none),
  ("GET", "/accounts", none),
  ("POST", "/accounts/99/token", none),
  ("POST", "/ingredients", none),
  ("POST", "/soups", none),
  ("POST", "/recipes", none),
  ("PUT", "/settings", none),
  ("GET", "/costs", none),
  ("GET", "/costs/total", none),
  ("GET", "/batches/1/cost", none),
  ("POST", "/suppliers", :buyer),
  ("POST", "/receipts", :buyer),
  ("PUT", "/receipts/1", :buyer),
  ("POST", "/receipts/1/counts", :buyer),
  ("GET", "/supplier-yields", :buyer),
  ("GET", "/settings", :buyer),
  ("POST", "/batches", :cook),
  ("PUT", "/batches/1", :cook),
  ("POST", "/draws", :cook),
  ("PUT", "/draws/1", :cook),
  ("POST", "/draws/1/returns", :cook),
  ("PUT", "/draws/1/trimmings", :cook),
  ("DELETE", "/draws/1/trimmings", :cook),
  ("POST", "/draws/1/cancel", :cook),
  ("PUT", "/batches/1/tubs", :packer),
]

test "people do only their own job, and the controller may do any" {
  with_server(() => {
    for role in Role.all {
      person = hire(role.name, role)
      for (method, path, job) in restricted {
        body = if method == "GET" { "" } else { "\{}" }
        is_allowed = role == :controller or job == role
        expect (person.call(method, path, body).status() == 403) == not is_allowed
        expect anonymous().call(method, path, body).status() == 401
      }
    }
  })
}

test "the books outlast a crash" {
  with_server(() => {
    plant = open_factory()
    batch = plant.start_batch()
    _ = plant.draw(plant.receive(carrot, 100, 90), 85, [batch])
    plant.pack(batch, 95)
    report = controller().get("/batches/{batch}/cost").body

    kill()
    start([])
    expect controller().get("/batches/{batch}/cost").body == report
  })
}

fn with_catalog(scene: fn()) {
  with_server(() => {
    fill_catalog()
    scene()
  })
}

// A day's requests, for the search to vary. It calls this for two crews in the same factory.
fn work_a_day(_name: Str) -> Customer {
  plant = hire_crew()
  (carrots, both) = (plant.receive(carrot, 5, 4), [plant.start_batch(1), plant.start_batch(2)])
  draw = plant.draw(carrots, 3, both).int_at("id")
  _ = plant.withdraw(draw)
  _ = plant.weigh(draw, 0.5)
  _ = plant.put_back(draw, 0.1, both[0])
  _ = plant.count(carrots, 1)
  _ = plant.correct_draw(draw, 3.1, both)
  _ = plant.cancel(plant.draw_late(carrots, 0.25, both).int_at("id"))
  plant.pack(both[1], 2)
  _ = set_required_batches(1)
  Customer { people: [controller(), plant.buyer, plant.cook, plant.packer] }
}

test "no request breaks a rule of the database, or gets a 500" (seed: request_search.Seed) {
  set_time_limit(5m)
  request_search.run(with_catalog, seed, work_a_day)
}

// By the books: the weight that was found, less what had been used by then.
const what_counts_saw: Sql = """
  select id, found - (
    select coalesce(sum(move.kg), 0) from (
      select receipt_id, cancelled, kg, place from draw
      union all select receipt_id, cancelled, -draw_return.kg, draw_return.place
        from draw_return join draw on draw.id = draw_id
    ) move
    where receipt_id = receipt.id and not cancelled
      and place <= (select max(place) from stock_count where receipt_id = receipt.id)) as seen
  from receipt
  """

// The same day, with what each job may not do. Unlike `restricted`, this covers routes that are
// added later, and looks at the rows and not just at the refusals.
fn divide_the_work(name: Str) -> Customer {
  people = work_a_day(name).people
  [_, buyer, cook, packer] = people else panic("that's the crew")
  _ = add_recipe(add_named("/soups", "broth for {name}"), "2027-01-01", [
    (carrot, 8, 1),
    (cream, 2, 4),
  ])
  Customer {
    people,
    refused: [
      (buyer, "POST PUT PATCH DELETE /* except /suppliers /receipts/*"),
      (cook, "POST PUT PATCH DELETE /* except /batches /batches/:id /draws/*"),
      (packer, "POST PUT PATCH DELETE /* except /batches/:id/tubs"),
    ],
    never_changes: [
      ([buyer, cook, packer], "select id, name, role, token_hash::text from account"),
      ([buyer, cook, packer], "select * from recipe join recipe_line on recipe_id = recipe.id"),
      ([buyer, cook, packer], "select * from settings"),
      ([cook, packer], "select id, supplier_id, ingredient_id, received_on, kg, cost from receipt"),
      ([packer], "select id, found, lost from receipt"),
      ([cook, packer], "select * from stock_count"),
      ([cook], what_counts_saw),
      ([buyer, packer], "select * from draw"),
      ([buyer, packer], "select * from share"),
      ([buyer, packer], "select id, soup_id, made_on, planned_tubs from batch"),
      ([buyer, cook], "select id, tubs from batch where tubs is not null"),
    ],
  }
}

test "no route lets anyone record what belongs to another job" {
  set_time_limit(5m)
  access_test.run(with_catalog, divide_the_work, [:shared("/*")], read_rows: test_db.rows)
}
