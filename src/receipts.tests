import keys { KeyChecks }
import tasks
import server/scenarios
import ./factory {
  Factory, bargain_veg, carrot, cream, delivery, open_factory, test_keys, with_server,
}
import ./replies { is_conflict, kg_at, usd_at }

with scenarios
with Keys, KeyChecks = test_keys()

test "a delivery goes on the shelf, where a cook can find it" {
  with_server(() => {
    plant = open_factory()
    id = plant.receive(carrot, 100.5, 99.99)
    _ = plant.receive(cream, 20, 80, bargain_veg)

    shown = plant.cook.get("/receipts/{id}")
    expect kg_at(shown, "on_shelf_kg") == 100.5 and usd_at(shown, "cost") == 99.99
    expect plant.cook.get("/receipts?ingredient_id={carrot}").int_at("items.size") == 1
    expect plant.cook.get("/receipts?supplier_id={bargain_veg}").int_at("items.0.id") == id + 1
    expect plant.cook.get("/receipts?in_stock=true").int_at("items.size") == 2
    expect plant.cook.get("/receipts?in_stock=false").int_at("items.size") == 0
  })
}

test "a delivery needs a weight, a cost, and a known supplier and ingredient" {
  with_server(() => {
    buyer = open_factory().buyer
    expect buyer.post("/receipts", delivery(carrot, 0, 1)).status() == 400
    expect buyer.post("/receipts", delivery(carrot, 1, -1)).status() == 400
    expect buyer.post("/receipts", delivery(99, 1, 1)).text_at("field") == "ingredient_id"
    expect buyer.post("/receipts", delivery(carrot, 1, 1, 99)).text_at("field") == "supplier_id"
    expect buyer.get("/receipts/1").status() == 404
  })
}

test "what a count doesn't find is lost, until it turns up again" {
  with_server(() => {
    plant = open_factory()
    (carrots, batch) = (plant.receive(carrot, 100, 100), plant.start_batch())
    _ = plant.draw(carrots, 60, [batch])

    expect kg_at(plant.count(carrots, 25), "lost_kg") == 15
    expect plant.draw(carrots, 26, [batch]).status() == 409
    expect kg_at(plant.count(carrots, 38), "lost_kg") == 2
    expect is_conflict(plant.count(carrots, 40.001), "over_receipt")
    expect plant.count(99, 1).status() == 404
    expect plant.on_shelf(carrots) == 38
  })
}

test "a count and a draw at once act as one after the other" {
  with_server(() => {
    plant = open_factory()
    (carrots, batch) = (plant.receive(carrot, 100, 100), plant.start_batch())
    statuses = tasks.map_index(2, at => {
      if at == 0 { return plant.count(carrots, 50).status() }
      plant.draw(carrots, 60, [batch]).status()
    })

    expect (statuses[0], statuses[1], plant.on_shelf(carrots)) is (201, 409, 50) | (409, 201, 40)
  })
}

// Each of these is refused or not, or leaves other books, by what came before it.
type Racer = put_back | draw | count | correction

fn Racer.after(self, lot: Lot) -> Lot? {
  match self {
    :put_back => lot.after_return(30)
    :draw => lot.after_draw(45)
    :count => lot.after_count(20)
    :correction => lot.after_receipt_correction(70, 90)
  }
}

// Whether some order of `racers` accepts just those that were accepted, and leaves `shown`.
fn has_an_order(lot: Lot, racers: [Racer], accepted: [Racer], shown: ReceiptView) -> Bool {
  if racers.is_empty() {
    return (lot.kg, lot.used, lot.lost) == (shown.kg, shown.used_kg, shown.lost_kg)
  }

  racers.any(first => {
    after = first.after(lot)
    (after is not none) == accepted.has(first)
      and has_an_order(after else lot, racers.filter(other => other != first), accepted, shown)
  })
}

test "a return, a draw, a count and a correction at once act as one after the other" {
  set_time_limit(5m)
  with_server(() => {
    plant = open_factory()
    (carrots, batch) = (plant.receive(carrot, 100, 100), plant.start_batch())
    draw = plant.draw(carrots, 60, [batch]).int_at("id")
    statuses = simulate(only: [], () => tasks.map_index(4, at => {
      reply = match Racer.all[at] {
        :put_back => plant.put_back(draw, 30)
        :draw => plant.draw(carrots, 45, [batch])
        :count => plant.count(carrots, 20)
        :correction => plant.correct_receipt(carrots, delivery(carrot, 70, 90))
      }

      reply.status()
    }))

    expect statuses.all(status => status is 200 | 201 | 409)
    accepted = Racer.all.filter(racer => statuses[Int(racer)] != 409)
    shown = json.decode<ReceiptView>(plant.cook.get("/receipts/{carrots}").body)
    before = Lot.new(100, 100).after_draw(60) else panic("it's on the shelf")
    expect has_an_order(before, Racer.all, accepted, shown)
  })
}

test "a corrected receipt restates what its batches pay" {
  with_server(() => {
    plant = open_factory()
    (carrots, batch) = (plant.receive(carrot, 1000, 10), plant.start_batch())
    _ = plant.draw(carrots, 60, [batch])

    expect plant.correct_receipt(carrots, delivery(carrot, 59, 90)).status() == 409
    expect plant.correct_receipt(carrots, delivery(carrot, 100, 90, 99)).status() == 400
    expect plant.correct_receipt(carrots, delivery(carrot, 100, 90, bargain_veg)).status() == 200
    expect plant.on_shelf(carrots) == 40

    trace = plant.cook.get("/batches/{batch}/trace")
    expect usd_at(trace, "links.0.goods") == 54
    expect trace.int_at("links.0.supplier_id") == bargain_veg
  })
}

fn Factory.loss_borne_by(self, batch: Int) -> Usd {
  usd_at(@cook.get("/batches/{batch}/trace"), "links.0.storeroom_loss")
}

test "a loss that was counted comes back when a mistyped weight is put right" {
  with_server(() => {
    plant = open_factory()
    (carrots, batch) = (plant.receive(carrot, 100, 100), plant.start_batch())
    _ = plant.draw(carrots, 60, [batch])
    _ = plant.count(carrots, 20)

    expect plant.correct_receipt(carrots, delivery(carrot, 70, 100)).status() == 200
    expect plant.correct_receipt(carrots, delivery(carrot, 100, 100)).status() == 200
    expect plant.on_shelf(carrots) == 20
    expect plant.loss_borne_by(batch) == 15
    expect is_conflict(plant.draw(carrots, 20.001, [batch]), "not_on_shelf")
  })
}

test "a heavier invoice puts nothing on a shelf that was counted empty" {
  with_server(() => {
    plant = open_factory()
    (carrots, batch) = (plant.receive(carrot, 100, 100), plant.start_batch())
    _ = plant.draw(carrots, 100, [batch])
    _ = plant.count(carrots, 0)

    expect plant.correct_receipt(carrots, delivery(carrot, 110, 110)).status() == 200
    expect plant.on_shelf(carrots) == 0
    expect plant.loss_borne_by(batch) == 10
  })
}
