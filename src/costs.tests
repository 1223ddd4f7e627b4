import keys { KeyChecks }
import server/scenarios
import ./amounts { Kg, Usd }
import ./factory {
  add_recipe, carrot, carrot_soup, controller, cream, dale_farm, delivery, open_factory, test_keys,
  with_server,
}

with scenarios
with Keys, KeyChecks = test_keys()

fn cost_of(batch: Int, path: Str = "cost") -> Breakdown {
  json.try_decode<Breakdown>(controller().get("/batches/{batch}/cost").json_at(path))
    else panic("the causes add up, or it wouldn't decode")
}

fn Breakdown.causes(self) -> (Usd, Usd, Usd, Usd) {
  (@price, @proportions, @yield, @storeroom_loss)
}

test "an overrun is split into its four causes" {
  with_server(() => {
    plant = open_factory()
    batch = plant.start_batch()
    (carrots, creams) = (plant.receive(carrot, 80, 88), plant.receive(cream, 50, 200))
    _ = plant.draw(carrots, 75, [batch])
    _ = plant.put_back(plant.draw(creams, 30, [batch]).int_at("id"), 5)
    _ = plant.count(carrots, 0)
    expect controller().get("/batches/{batch}/cost").text_at("code") == "not_counted"
    plant.pack(batch, 90)

    // Carrots were 10 cents dearer, 5 kg of them gave way to cream at $3 more, 10 tubs at $1.60
    // never came, and 5 kg of carrots rotted.
    cost = cost_of(batch)
    expect (cost.expected, cost.actual, cost.difference) == (144, 188, 44)
    expect cost.causes() == (7.5, 15, 16, 5.5)
    expect cost_of(batch, "ingredients.0.cost").causes() == (7.5, -5, 8, 5.5)
    expect cost_of(batch, "ingredients.1.cost").causes() == (0, 20, 8, 0)
  })
}

test "what is returned isn't charged, even if it comes back late and then spoils" {
  with_server(() => {
    plant = open_factory()
    batch = plant.start_batch()
    carrots = plant.receive(carrot, 100, 100)
    draw = plant.draw(carrots, 100, [batch]).int_at("id")
    _ = plant.draw(plant.receive(cream, 20, 80), 20, [batch])
    plant.pack(batch, 100)
    expect cost_of(batch).difference == 20

    _ = plant.put_back(draw, 20)
    expect cost_of(batch).causes() == (0, 0, 0, 0)
    _ = plant.count(carrots, 0)
    expect cost_of(batch).causes() == (0, 0, 0, 0)
  })
}

test "a later recipe leaves a batch's report alone, and a corrected one restates it" {
  with_server(() => {
    plant = open_factory()
    batch = plant.start_batch(made_on: "2027-03-01")
    plant.pack(batch, 100)
    _ = add_recipe(carrot_soup, "2027-03-02", [(carrot, 100, 3)])
    expect cost_of(batch).expected == 160
    _ = add_recipe(carrot_soup, "2027-01-01", [(carrot, 100, 2)])
    expect cost_of(batch).expected == 200
  })
}

test "the list has each finished batch, as its own report does" {
  with_server(() => {
    plant = open_factory()
    all = [plant.start_batch(), plant.start_batch(), plant.start_batch(50)]
    _ = plant.draw(plant.receive(carrot, 201, 199.99), 200, all)
    plant.pack(all[0], 99)
    plant.pack(all[2], 40)

    first = controller().get("/costs?limit=1")
    second = controller().get("/costs?after={first.text_at("next")}")
    expect first.json_at("items.0.cost") == json.encode(cost_of(all[0]))
    expect second.json_at("items.0.cost") == json.encode(cost_of(all[2]))
    expect second.int_at("items.size") == 1
    expect controller().get("/costs?from=2027-03-02").int_at("items.size") == 0
  })
}

test "what is returned stays free when a receipt is mistyped, and then put right" {
  with_server(() => {
    plant = open_factory()
    (carrots, batch) = (plant.receive(carrot, 100, 100), plant.start_batch())
    _ = plant.put_back(plant.draw(carrots, 100, [batch]).int_at("id"), 20)
    _ = plant.count(carrots, 0)
    plant.pack(batch, 100)

    for kg in [Kg(85), 100] {
      expect plant.buyer.put("/receipts/{carrots}", delivery(carrot, kg, 100, dale_farm)).status()
        == 200
      expect cost_of(batch).storeroom_loss == 0
    }

    expect cost_of(batch).actual == 80
  })
}
