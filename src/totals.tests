// The sum of many batches' costs: first its arithmetic, and then `GET /costs/total`.
import keys { KeyChecks }
import server/scenarios { Reply }
import ./factory {
  Factory, add_named, add_recipe, carrot, carrot_soup, controller, cream, dale_farm, delivery,
  open_factory, parsnip, test_keys, use_plain_recipe, with_server,
}
import ./replies { usd_at, value_at }
import ./variance { Line, Standard }

with scenarios
with Keys, KeyChecks = test_keys()

test "cents are shown as dollars are" (amount: Usd) {
  expect json.encode(Cents(amount.units)) == json.encode(amount)
}

expect json.encode([Cents(0), -5, -100, 1234]) == "[0.00,-0.05,-1.00,12.34]"

test "the dearest batches add up to more than a Usd holds" {
  line = Line { ingredient_id: 1, kg: 100, price_per_kg: 10_000 }
  dearest = variance.explain(Standard { tubs: 1, lines: [line] }, 1_000_000, [])
  var totals = Totals()
  for _ in 0..100_000 { totals.add(1_000_000, dearest) }

  expect json.encode(totals.cost.expected) == "100000000000000000.00"
  expect json.encode(totals.cost.yield) == "-100000000000000000.00"
  expect totals.ingredients().map(row => row.cost) == [totals.cost]
  expect json.encode(totals.per_100_tubs()?.expected) == "100000000.00"
}

// Returns `expected`, `actual`, `difference` and the four causes.
fn per_100(tubs: Int, expected: Cents, causes: [Cents; 4]) -> List<Cents> {
  shown = Figures {
    expected,
    actual: expected + causes.sum(),
    difference: causes.sum(),
    price: causes[0],
    proportions: causes[1],
    yield: causes[2],
    storeroom_loss: causes[3],
  }.per_100(tubs)

  [
    shown.expected,
    shown.actual,
    shown.difference,
    shown.price,
    shown.proportions,
    shown.yield,
    shown.storeroom_loss,
  ]
}

test "nearest cents that add up are left alone, and a half goes away from zero" {
  expect per_100(1000, 100, [14, 26, -33, 0]) == [10, 11, 1, 1, 3, -3, 0]
  expect per_100(1000, 100, [-5, 5, 0, 0]) == [10, 10, 0, -1, 1, 0, 0]
}

test "an odd cent goes to the cause that it leaves closest to exact, or else to the first" {
  expect per_100(1000, 100, [0, 3, 4, 2]) == [10, 11, 1, 0, 0, 1, 0]
  expect per_100(1000, 100, [0, 7, 8, 6]) == [10, 12, 2, 0, 1, 1, 0]
  expect per_100(1000, 100, [4, 4, 4, 4]) == [10, 12, 2, 1, 1, 0, 0]
  expect per_100(1000, 100, [-5, -5, -5, -5]) == [10, 8, -2, 0, 0, -1, -1]
}

test "the difference per 100 tubs is actual less expected, as they're shown" {
  expect per_100(1000, 104, [0, 0, 2, 0]) == [10, 11, 1, 0, 0, 1, 0]
  expect per_100(1000, 100, [-5, 0, 0, 0]) == [10, 10, 0, 0, 0, 0, 0]
}

// ## Through the server

fn total(query: Str = "") -> Reply { controller().get("/costs/total{query}") }

fn size_of(reply: Reply) -> (Int, Int) { (reply.int_at("batches"), reply.int_at("tubs")) }

// Its eight amounts, in the order that they're shown.
fn breakdown_at(reply: Reply, path: Str) -> List<Usd> {
  cost = value_at<Breakdown>(reply, path)
  [
    cost.expected,
    cost.actual,
    cost.difference,
    cost.price,
    cost.proportions,
    cost.yield,
    cost.yield_from_trim,
    cost.storeroom_loss,
  ]
}

// Each row's id, used and good weights, difference and storeroom loss.
fn rows_of(reply: Reply) -> List<(Int, Kg, Kg, Usd, Usd)> {
  value_at<List<IngredientCost>>(reply, "ingredients").map(row => {
    (row.ingredient_id, row.used_kg, row.good_kg, row.cost.difference, row.cost.storeroom_loss)
  })
}

// Starts a batch, which draws a delivery of carrots and then one of the recipe's cream.
fn cook(plant: Factory, day: Str, carrot_kg: Kg = 80, carrot_cost: Usd = 80) -> Int {
  batch = plant.start_batch(made_on: day)
  _ = plant.draw(plant.receive(carrot, carrot_kg, carrot_cost), carrot_kg, [batch])
  _ = plant.draw(plant.receive(cream, 20, 80), 20, [batch])
  batch
}

// Batch 1 had dear carrots, and batch 2 trimmed a fifth of its own.
fn with_january(scene: fn(Factory)) {
  with_server(() => {
    plant = open_factory()
    plant.pack(cook(plant, "2027-01-05", 80, 88), 100)
    plant.pack(cook(plant, "2027-01-20", 100, 100), 100)
    expect plant.weigh(3, 20).status() == 200
    scene(plant)
  })
}

test "a total sums the batches' costs, and each ingredient's" {
  with_january(_ => {
    reply = total()
    expect size_of(reply) == (2, 200)
    expect breakdown_at(reply, "cost") == [320, 348, 28, 8, 0, 20, 20, 0]
    expect breakdown_at(reply, "per_100_tubs") == [160, 174, 14, 4, 0, 10, 10, 0]
    expect rows_of(reply) == [(carrot, 180, 160, 28, 0), (cream, 40, 40, 0, 0)]
  })
}

test "a total covers just the batches that its filter lets through" {
  with_january(_ => {
    (one_day, own) = (total("?from=2027-01-20&to=2027-01-20"), controller().get("/batches/2/cost"))
    expect size_of(one_day) == (1, 100)
    expect one_day.json_at("cost") == own.json_at("cost")
    expect one_day.json_at("per_100_tubs") == own.json_at("cost")
    expect one_day.json_at("ingredients") == own.json_at("ingredients")
    expect total("?to=2027-01-19").json_at("cost")
      == controller().get("/batches/1/cost").json_at("cost")

    for query in ["?from=2027-02-01", "?soup_id={add_named("/soups", "broth")}"] {
      empty = total(query)
      expect empty.status() == 200 and size_of(empty) == (0, 0)
      expect breakdown_at(empty, "cost") == [0, 0, 0, 0, 0, 0, 0, 0] and rows_of(empty) == []
      expect empty.json_at("per_100_tubs") == "null"
    }

    expect total("?from=soon").status() == 400
  })
}

test "a total leaves out an unfinished batch, and has the costs of one that made no tubs" {
  with_january(plant => {
    before = total().body
    ruined = cook(plant, "2027-01-25")
    expect total().body == before

    plant.pack(ruined, 0)
    expect size_of(total()) == (3, 200)
    expect breakdown_at(total(), "cost") == [320, 508, 188, 8, 0, 180, 20, 0]
    expect breakdown_at(total(), "per_100_tubs") == [160, 254, 94, 4, 0, 90, 10, 0]
    expect breakdown_at(total("?from=2027-01-25"), "cost") == [0, 160, 160, 0, 0, 160, 0, 0]
    expect total("?from=2027-01-25").json_at("per_100_tubs") == "null"
  })
}

test "a total's cost has no loss that no batch bears, and nothing of a cancelled draw" {
  with_server(() => {
    plant = open_factory()
    batch = plant.start_batch()
    (carrots, creams) = (plant.receive(carrot, 100, 100), plant.receive(cream, 30, 120))
    _ = plant.draw(carrots, 80, [batch])
    _ = plant.put_back(plant.draw(creams, 30, [batch]).int_at("id"), 10)
    for receipt in [carrots, creams] { _ = plant.count(receipt, 0) }
    plant.pack(batch, 100)
    before = total()
    expect breakdown_at(before, "cost") == [160, 180, 20, 0, 0, 0, 0, 20]
    expect rows_of(before) == [(carrot, 80, 80, 20, 20), (cream, 20, 20, 0, 0)]

    draw = plant.draw(plant.receive(parsnip, 10, 20), 10, [batch]).int_at("id")
    expect usd_at(total(), "cost.actual") == 200
    expect rows_of(total()) == rows_of(before) + [(parsnip, 10, 10, 20, 0)]
    _ = plant.cancel(draw)
    expect total().body == before.body
  })
}

fn loss_not_charged(query: Str = "") -> Usd? { value_at<Usd?>(total(query), "loss_not_charged") }

test "a total shows the loss that no batch bears, of the deliveries received in its days" {
  with_server(() => {
    plant = open_factory()
    use_plain_recipe()
    for day in ["2027-01-04", "2027-02-01"] {
      _ = plant.buyer.post("/receipts", delivery(carrot, 100, 100, dale_farm, day))
    }

    for _ in 0..2 { plant.pack(plant.start_batch(made_on: "2027-01-05"), 100) }
    _ = plant.put_back(plant.draw(1, 100, [1]).int_at("id"), 90)
    _ = plant.draw(1, 10, [2])
    _ = plant.count(1, 0)
    _ = plant.count(2, 70)

    expect loss_not_charged() == 110
    expect usd_at(total(), "cost.actual") == 20
    expect usd_at(total(), "cost.storeroom_loss") == 0
    expect total("?to=2027-01-04").int_at("batches") == 0
    expect loss_not_charged("?to=2027-01-04") == 80
    expect loss_not_charged("?from=2027-02-01") == 30
    expect loss_not_charged("?from=2027-02-02") == 0
    expect loss_not_charged("?soup_id={carrot_soup}") is none

    _ = plant.draw(2, 70, [plant.start_batch()])
    expect loss_not_charged() == 80
  })
}

test "the loss that an unfinished batch bears is in no total until it's finished" {
  with_server(() => {
    plant = open_factory()
    use_plain_recipe()
    (carrots, batch) = (plant.receive(carrot, 100, 100), plant.start_batch())
    _ = plant.draw(carrots, 40, [batch])
    _ = plant.count(carrots, 40)
    expect total().int_at("batches") == 0 and usd_at(total(), "cost.storeroom_loss") == 0
    expect loss_not_charged() == 10

    plant.pack(batch, 100)
    expect total().int_at("batches") == 1 and usd_at(total(), "cost.storeroom_loss") == 10
    expect loss_not_charged() == 10
  })
}

test "a total's ingredients are in order of id, and include those that were only called for" {
  with_server(() => {
    plant = open_factory()
    _ = add_recipe(carrot_soup, "2027-01-01", [(parsnip, 50, 2)])
    plant.pack(cook(plant, "2027-01-05"), 100)
    expect rows_of(total())
      == [(carrot, 80, 80, 80, 0), (cream, 20, 20, 80, 0), (parsnip, 0, 0, -100, 0)]
  })
}

test "a total covers more batches than fit on a page" {
  set_time_limit(5m)
  with_server(() => {
    plant = open_factory()
    for made in 1..=250 {
      plant.pack(cook(plant, "2027-01-05", 80, 88), 100)
      if made is 100 | 101 | 200 { expect size_of(total()) == (made, 100 * made) }
    }

    reply = total()
    expect size_of(reply) == (250, 25_000)
    expect breakdown_at(reply, "cost") == [40_000, 42_000, 2000, 2000, 0, 0, 0, 0]
    expect breakdown_at(reply, "per_100_tubs") == [160, 168, 8, 8, 0, 0, 0, 0]
  })
}

test "the figures per 100 tubs are rounded to the cent" {
  with_server(() => {
    plant = open_factory()
    plant.pack(cook(plant, "2027-01-05"), 84)
    expect breakdown_at(total(), "per_100_tubs") == [160, 190.48, 30.48, 0, 0, 30.48, 0, 0]
  })
}

test "the causes per 100 tubs add up, even where the nearest cents wouldn't" {
  with_server(() => {
    plant = open_factory()
    plant.pack(cook(plant, "2027-01-05", 80, 81), 100)
    plant.pack(cook(plant, "2027-01-06", 81, 81), 100)
    plant.pack(cook(plant, "2027-01-07"), 100)
    _ = plant.weigh(3, 1)
    expect breakdown_at(total(), "cost") == [480, 482, 2, 1, 0, 1, 1, 0]
    expect breakdown_at(total(), "per_100_tubs") == [160, 160.67, 0.67, 0.34, 0, 0.33, 0.33, 0]
  })
}
