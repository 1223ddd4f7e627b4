import keys { KeyChecks }
import server/scenarios { Reply }
import ./factory { bargain_veg, carrot, dale_farm, open_factory, test_keys, with_server }
import ./replies { usd_at, value_at }

with scenarios
with Keys, KeyChecks = test_keys()

fn links_in(reply: Reply) -> List<LinkView> { value_at<List<LinkView>>(reply, "links") }

test "a batch is traced to the deliveries that it kept some of" {
  with_server(() => {
    plant = open_factory()
    batch = plant.start_batch()
    dale = plant.receive(carrot, 50, 50)
    _ = plant.draw(dale, 20, [batch])
    _ = plant.draw(dale, 30, [batch])
    _ = plant.draw(plant.receive(carrot, 50, 40, bargain_veg), 30, [batch])
    _ = plant.put_back(plant.draw(plant.receive(carrot, 9, 9), 9, [batch]).int_at("id"), 9)

    links = links_in(plant.cook.get("/batches/{batch}/trace"))
    expect links.map(link => (link.supplier_id, link.used_kg, link.goods))
      == [(dale_farm, 50, 50), (bargain_veg, 30, 24)]
    expect plant.cook.get("/batches/99/trace").status() == 404

    // The cook can find the draws again, to return more.
    expect plant.cook.get("/draws?batch_id={batch}&receipt_id={dale}").int_at("items.size") == 2
    expect plant.cook.get("/draws?batch_id=99").int_at("items.size") == 0
  })
}

test "every cent of a delivery is accounted for" {
  with_server(() => {
    plant = open_factory()
    all = [plant.start_batch(), plant.start_batch(), plant.start_batch()]
    carrots = plant.receive(carrot, 7, 1)
    _ = plant.draw(carrots, 3, all)
    _ = plant.count(carrots, 2)

    trace = plant.buyer.get("/receipts/{carrots}/trace")
    expect links_in(trace).map(link => (link.goods, link.storeroom_loss))
      == [(0.14, 0.05), (0.14, 0.06), (0.14, 0.06)]
    expect usd_at(trace, "on_shelf") == 0.29 and usd_at(trace, "loss_not_charged") == 0.12

    // Seen from the batch, the odd cent falls in the same place.
    expect links_in(plant.cook.get("/batches/{all[1]}/trace")) == [links_in(trace)[1]]
  })
}
