import keys { KeyChecks }
import tasks
import server/scenarios
import ./factory {
  bargain_veg, carrot, cream, dale_farm, delivery, open_factory, test_keys, with_server,
}

with scenarios
with Keys, KeyChecks = test_keys()

test "a delivery goes on the shelf, where a cook can find it" {
  with_server(() => {
    plant = open_factory()
    id = plant.receive(carrot, 100.5, 99.99)
    _ = plant.receive(cream, 20, 80, bargain_veg)

    shown = plant.cook.get("/receipts/{id}")
    expect shown.json_at("on_shelf_kg") == "100.500" and shown.json_at("cost") == "99.99"
    expect plant.cook.get("/receipts?ingredient_id={carrot}").int_at("items.size") == 1
    expect plant.cook.get("/receipts?supplier_id={bargain_veg}").int_at("items.0.id") == id + 1
    expect plant.cook.get("/receipts?in_stock=true").int_at("items.size") == 2
    expect plant.cook.get("/receipts?in_stock=false").int_at("items.size") == 0
  })
}

test "a delivery needs a weight, a cost, and a known supplier and ingredient" {
  with_server(() => {
    buyer = open_factory().buyer
    expect buyer.post("/receipts", delivery(carrot, 0, 1, dale_farm)).status() == 400
    expect buyer.post("/receipts", delivery(carrot, 1, -1, dale_farm)).status() == 400
    expect buyer.post("/receipts", delivery(99, 1, 1, dale_farm)).text_at("field")
      == "ingredient_id"
    expect buyer.post("/receipts", delivery(carrot, 1, 1, 99)).text_at("field") == "supplier_id"
    expect buyer.get("/receipts/1").status() == 404
  })
}

test "what a count doesn't find is lost, until it turns up again" {
  with_server(() => {
    plant = open_factory()
    (carrots, batch) = (plant.receive(carrot, 100, 100), plant.start_batch())
    _ = plant.draw(carrots, 60, [batch])

    expect plant.count(carrots, 25).json_at("lost_kg") == "15.000"
    expect plant.draw(carrots, 26, [batch]).status() == 409
    expect plant.count(carrots, 38).json_at("lost_kg") == "2.000"
    expect plant.count(carrots, 40.001).text_at("code") == "over_receipt"
    expect plant.count(99, 1).status() == 404
    expect plant.on_shelf(carrots) == 38
  })
}

test "a count and a draw at once act as one after the other" {
  with_server(() => {
    plant = open_factory()
    (carrots, batch) = (plant.receive(carrot, 100, 100), plant.start_batch())
    statuses = tasks.map_index(2, at => {
      if at == 0 { return plant.count(carrots, 50).status() }
      plant.draw(carrots, 60, [batch]).status()
    })

    expect (statuses[0], statuses[1], plant.on_shelf(carrots)) is (201, 409, 50) | (409, 201, 40)
  })
}

test "a corrected receipt restates what its batches pay" {
  with_server(() => {
    plant = open_factory()
    (carrots, batch) = (plant.receive(carrot, 1000, 10), plant.start_batch())
    _ = plant.draw(carrots, 60, [batch])

    path = "/receipts/{carrots}"
    expect plant.buyer.put(path, delivery(carrot, 59, 90, dale_farm)).status() == 409
    expect plant.buyer.put(path, delivery(carrot, 100, 90, 99)).status() == 400
    expect plant.buyer.put(path, delivery(carrot, 100, 90, bargain_veg)).status() == 200
    expect plant.on_shelf(carrots) == 40

    trace = plant.cook.get("/batches/{batch}/trace")
    expect trace.json_at("links.0.goods") == "54.00"
    expect trace.int_at("links.0.supplier_id") == bargain_veg
  })
}
