// Whatever is sent is either read or refused.
import keys { KeyChecks }
import server/scenarios { anonymous }
import ./factory { Factory, carrot, controller, open_factory, test_keys, with_server }

with scenarios
with Keys, KeyChecks = test_keys()

// Batch 1 is finished, and has draw 1, which is weighed.
fn with_batch(scene: fn(Factory)) {
  with_server(() => {
    plant = open_factory()
    _ = plant.draw(plant.receive(carrot, 100, 100), 80, [plant.start_batch()])
    _ = plant.weigh(1, 5)
    plant.pack(1, 100)
    scene(plant)
  })
}

test "a misspelt filter is refused, and a list still takes its own" {
  with_batch(_ => {
    for target in [
      "/costs/total?form=2028-01-01", "/costs?From=2028-01-01", "/supplier-yields?soup=1",
      "/batches/1/cost?x=1", "/costs/total?limit=1", "/costs?soup_id=1&x", "/costs?=1",
    ] {
      expect controller().get(target).status() == 400
    }

    listed = controller().get("/costs?soup_id=1&%66rom=2027-01-01&to=2028-01-01&after=&limit=1&")
    expect listed.int_at("items.size") == 1
    expect anonymous().get("/costs?x=1").status() == 401
    expect anonymous().get("/healthz?x=1").status() == 200
  })
}

test "a draw with a query is refused, and isn't made" {
  with_batch(plant => {
    body = `{"receipt_id":1,"kg":1,"batch_ids":[1]}`
    expect plant.cook.post("/draws?before_count=true", body).status() == 400
    expect plant.cook.get("/draws").int_at("items.size") == 1
  })
}

test "a cancellation that names a batch is refused, and the draw stands" {
  empty = each("", "\{}", " \{ }\n")
  with_batch(plant => {
    expect plant.cook.post("/draws/1/cancel", `{"batch_id":1}`).status() == 400
    expect plant.cook.get("/draws/1").json_at("cancelled") == "false"
    expect plant.cook.post("/draws/1/cancel", empty).status() == 200
  })
}
