import keys { KeyChecks }
import server/scenarios
import ./amounts { Kg, Usd }
import ./factory {
  Factory, add_recipe, allow_trimming, carrot, carrot_soup, controller, cream, delivery,
  open_factory, parsnip, test_keys, use_plain_recipe, with_server,
}
import ./replies { is_conflict, kg_at, usd_at, value_at }

with scenarios
with Keys, KeyChecks = test_keys()

// A Breakdown is only read if its causes add up.
fn cost_of(batch: Int, path: Str = "cost") -> Breakdown {
  value_at<Breakdown>(controller().get("/batches/{batch}/cost"), path)
}

fn Breakdown.causes(self) -> (Usd, Usd, Usd, Usd) {
  (@price, @proportions, @yield, @storeroom_loss)
}

test "an overrun is split into its four causes" {
  with_server(() => {
    plant = open_factory()
    batch = plant.start_batch()
    (carrots, creams) = (plant.receive(carrot, 80, 88), plant.receive(cream, 50, 200))
    _ = plant.draw(carrots, 75, [batch])
    _ = plant.put_back(plant.draw(creams, 30, [batch]).int_at("id"), 5)
    _ = plant.count(carrots, 0)
    expect is_conflict(controller().get("/batches/{batch}/cost"), "not_counted")
    plant.pack(batch, 90)

    // Carrots were 10 cents dearer, 5 kg of them gave way to cream at $3 more, 10 tubs at $1.60
    // never came, and 5 kg of carrots rotted.
    cost = cost_of(batch)
    expect (cost.expected, cost.actual, cost.difference) == (144, 188, 44)
    expect cost.causes() == (7.5, 15, 16, 5.5)
    expect cost_of(batch, "ingredients.0.cost").causes() == (7.5, -5, 8, 5.5)
    expect cost_of(batch, "ingredients.1.cost").causes() == (0, 20, 8, 0)
  })
}

test "what is returned isn't charged, even if it comes back late and then spoils" {
  with_server(() => {
    plant = open_factory()
    batch = plant.start_batch()
    carrots = plant.receive(carrot, 100, 100)
    draw = plant.draw(carrots, 100, [batch]).int_at("id")
    _ = plant.draw(plant.receive(cream, 20, 80), 20, [batch])
    plant.pack(batch, 100)
    expect cost_of(batch).difference == 20

    _ = plant.put_back(draw, 20)
    expect cost_of(batch).causes() == (0, 0, 0, 0)
    _ = plant.count(carrots, 0)
    expect cost_of(batch).causes() == (0, 0, 0, 0)
  })
}

test "a later recipe leaves a batch's report alone, and a corrected one restates it" {
  with_server(() => {
    plant = open_factory()
    batch = plant.start_batch(made_on: "2027-03-01")
    plant.pack(batch, 100)
    _ = add_recipe(carrot_soup, "2027-03-02", [(carrot, 100, 3)])
    expect cost_of(batch).expected == 160
    _ = add_recipe(carrot_soup, "2027-01-01", [(carrot, 100, 2)])
    expect cost_of(batch).expected == 200
  })
}

test "the list has each finished batch, as its own report does" {
  with_server(() => {
    plant = open_factory()
    all = [plant.start_batch(), plant.start_batch(), plant.start_batch(50)]
    _ = plant.draw(plant.receive(carrot, 201, 199.99), 200, all)
    plant.pack(all[0], 99)
    plant.pack(all[2], 40)

    first = controller().get("/costs?limit=1")
    second = controller().get("/costs?after={first.text_at("next")}")
    expect first.json_at("items.0.cost") == json.encode(cost_of(all[0]))
    expect second.json_at("items.0.cost") == json.encode(cost_of(all[2]))
    expect second.int_at("items.size") == 1
    expect controller().get("/costs?from=2027-03-02").int_at("items.size") == 0
  })
}

test "each batch on a page has its own recipe and goods, if it drew any" {
  with_server(() => {
    plant = open_factory()
    _ = add_recipe(carrot_soup, "2027-03-02", [(carrot, 100, 3)])
    all = ["2027-03-01", "2027-03-02", "2027-03-01"].map(day => plant.start_batch(made_on: day))
    for batch in all { plant.pack(batch, 100) }
    _ = plant.draw(plant.receive(carrot, 90, 99), 90, [all[2]])

    page = controller().get("/costs")
    for at, batch in all {
      expect page.json_at("items.{at}.cost") == json.encode(cost_of(batch))
    }

    expect all.map(batch => cost_of(batch).difference) == [-160, -300, -61]
  })
}

test "what is returned stays free when a receipt is mistyped, and then put right" {
  with_server(() => {
    plant = open_factory()
    (carrots, batch) = (plant.receive(carrot, 100, 100), plant.start_batch())
    _ = plant.put_back(plant.draw(carrots, 100, [batch]).int_at("id"), 20)
    _ = plant.count(carrots, 0)
    plant.pack(batch, 100)

    for kg in [Kg(85), 100] {
      expect plant.correct_receipt(carrots, delivery(carrot, kg, 100)).status() == 200
      expect cost_of(batch).storeroom_loss == 0
    }

    expect cost_of(batch).actual == 80
  })
}

test "a batch that's counted before its draws shows as a saving, and can't be unfinished" {
  with_server(() => {
    plant = open_factory()
    use_plain_recipe()
    batch = plant.start_batch()
    plant.pack(batch, 100)
    expect (cost_of(batch).actual, cost_of(batch).yield) == (0, -100)
    expect usd_at(controller().get("/costs/total"), "cost.yield") == -100
    expect plant.packer.put("/batches/{batch}/tubs", `{"tubs":null}`).status() == 400

    _ = plant.draw(plant.receive(carrot, 100, 100), 100, [batch])
    expect (cost_of(batch).difference, cost_of(batch).yield) == (0, 0)
  })
}

// ## Trimmings

const carrot_draw = 1

// Batch 1 draws these carrots and 20 kg of cream, at the recipe's prices.
fn with_finished_batch(carrot_kg: Int, tubs: Int, scene: fn(Factory)) {
  with_server(() => {
    plant = open_factory()
    batch = plant.start_batch()
    _ = plant.draw(plant.receive(carrot, 200, 200), Kg(carrot_kg), [batch])
    _ = plant.draw(plant.receive(cream, 20, 80), 20, [batch])
    plant.pack(batch, tubs)
    scene(plant)
  })
}

fn Breakdown.moved_by_weighing(self) -> (Usd, Usd, Usd) { (@proportions, @yield, @yield_from_trim) }

fn used_and_good(batch: Int, row: Int) -> (Kg, Kg) {
  shown = value_at<IngredientCost>(controller().get("/batches/{batch}/cost"), "ingredients.{row}")
  (shown.used_kg, shown.good_kg)
}

test "carrots that are trimmed to the recipe's weight are a poor yield, and none of it the cream's" {
  with_finished_batch(100, 100, plant => {
    unweighed = controller().get("/batches/1/cost").body
    expect cost_of(1).moved_by_weighing() == (-12, 32, 0)

    _ = plant.weigh(carrot_draw, 20)
    expect cost_of(1).moved_by_weighing() == (0, 20, 20) and cost_of(1).actual == 180
    expect used_and_good(1, 0) == (100, 80)
    expect cost_of(1, "ingredients.1.cost").causes() == (0, 0, 0, 0)
    expect controller().get("/costs").json_at("items.0.cost") == json.encode(cost_of(1))

    expect plant.withdraw(carrot_draw).json_at("trimmed_kg") == "null"
    expect controller().get("/batches/1/cost").body == unweighed
  })
}

test "trimmings that aren't made up for change the proportions" {
  with_finished_batch(80, 84, plant => {
    _ = plant.weigh(carrot_draw, 16)
    expect (cost_of(1).expected, cost_of(1).actual) == (134.4, 160)
    expect cost_of(1).moved_by_weighing() == (9.6, 16, 16)
    expect cost_of(1, "ingredients.0.cost").moved_by_weighing() == (-3.2, 16, 16)
    expect cost_of(1, "ingredients.1.cost").moved_by_weighing() == (12.8, 0, 0)
  })
}

test "ordinary trimmings cost nothing, and fewer are a saving" {
  with_finished_batch(80, 100, plant => {
    allow_trimming(20)
    expect cost_of(1).causes() == (0, 0, 0, 0)
    _ = plant.weigh(carrot_draw, 16)
    expect cost_of(1).causes() == (0, 0, 0, 0) and cost_of(1).yield_from_trim == 0

    _ = plant.weigh(carrot_draw, 8)
    expect used_and_good(1, 0) == (80, 90)
    expect cost_of(1).moved_by_weighing() == (-6, 6, -10)
    _ = plant.weigh(carrot_draw, 0)
    expect used_and_good(1, 0) == (80, 100)
  })
}

test "trimming an ingredient that the recipe lacks only lightens the batch" {
  with_finished_batch(80, 100, plant => {
    draw = plant.draw(plant.receive(parsnip, 10, 20), 10, [1]).int_at("id")
    expect cost_of(1).moved_by_weighing() == (4, 16, 0)
    _ = plant.weigh(draw, 5)
    expect cost_of(1).moved_by_weighing() == (12, 8, 0)
    expect cost_of(1, "ingredients.2.cost").moved_by_weighing() == (20, 0, 0)
    expect used_and_good(1, 2) == (10, 5)

    _ = plant.cancel(draw)
    expect cost_of(1).causes() == (0, 0, 0, 0)
    expect kg_at(plant.cook.get("/draws/{draw}"), "trimmed_kg") == 5
  })
}

test "good weight is rounded once for an ingredient, and is what was kept of an unweighed draw" {
  with_finished_batch(80, 100, plant => {
    allow_trimming(20)

    // Each of these has a good weight of 1.25 g, and is from a delivery of its own.
    for good_kg in [Kg(80.001), 80.003, 80.004, 80.005] {
      _ = plant.weigh(plant.draw(plant.receive(carrot, 1, 1), 0.001, [1]).int_at("id"), 0)
      expect used_and_good(1, 0).1 == good_kg
    }

    // This is from the same delivery as the unweighed 80 kg.
    _ = plant.weigh(plant.draw(1, 10, [1]).int_at("id"), 6)
    expect used_and_good(1, 0) == (90.004, 85.005)
  })
}

test "each batch's part of a shared draw is measured by its own recipe" {
  with_server(() => {
    plant = open_factory()
    allow_trimming(50, from: "2027-03-02")
    both = [plant.start_batch(), plant.start_batch(made_on: "2027-03-02")]
    for batch in both { plant.pack(batch, 100) }
    _ = plant.weigh(plant.draw(plant.receive(carrot, 160, 160), 160, both).int_at("id"), 40)
    expect both.map(batch => used_and_good(batch, 0)) == [(80, 60), (80, 120)]
  })
}
