// Weighing what's thrown away of a draw.
import keys { KeyChecks }
import tasks
import server/scenarios { Reply }
import ./amounts { Kg }
import ./factory { Factory, carrot, controller, open_factory, test_keys, with_server }
import ./replies { is_conflict, kg_at, shares_in, usd_at, value_at }

with scenarios
with Keys, KeyChecks = test_keys()

// ## The parts of a draw's trimmings

const carrots = 1
const draw = 1
const a = 1
const b = 2

// Of 200 kg, 120 are drawn for batches a and b, which are planned at 100 and 50 tubs.
fn with_shared_draw(scene: fn(Factory)) {
  with_server(() => {
    plant = open_factory()
    both = [plant.start_batch(100), plant.start_batch(50)]
    _ = plant.draw(plant.receive(carrot, 200, 200), 120, both)
    scene(plant)
  })
}

// The draw's, and then each share's.
fn trimmings(reply: Reply) -> (Kg?, Kg?, Kg?) {
  [first, second] = shares_in(reply) else panic("two batches share the draw")
  (value_at<Kg?>(reply, "trimmed_kg"), first.3, second.3)
}

test "a weighing replaces the last one, and is shown with the draw until it's withdrawn" {
  with_shared_draw(plant => {
    unweighed = plant.cook.get("/draws/{draw}")
    expect trimmings(unweighed) == (none, none, none)
    expect plant.cook.get("/draws").json_at("items.0.trimmed_kg") == "null"
    expect trimmings(plant.weigh(draw, 0)) == (0, 0, 0)

    weighed = plant.weigh(draw, 0.1)
    expect weighed.status() == 200 and trimmings(weighed) == (0.1, 0.067, 0.033)
    expect plant.cook.get("/draws/{draw}").body == weighed.body
    expect kg_at(plant.cook.get("/draws"), "items.0.trimmed_kg") == 0.1
    expect plant.on_shelf(carrots) == 80

    for _ in 0..2 {
      withdrawn = plant.withdraw(draw)
      expect withdrawn.status() == 200 and withdrawn.body == unweighed.body
      expect plant.cook.get("/draws/{draw}").body == unweighed.body
    }
  })
}

test "batches bear the trimmings by what they keep, so a return moves the parts" {
  with_shared_draw(plant => {
    expect trimmings(plant.weigh(draw, 30)) == (30, 20, 10)
    expect trimmings(plant.put_back(draw, 20, b)) == (30, 24, 6)
    expect is_conflict(plant.weigh(draw, 100.001), "more_than_kept")
    expect is_conflict(plant.put_back(draw, 70.001), "already_trimmed")
    expect is_conflict(plant.put_back(draw, 100.001), "more_than_drawn")
    expect is_conflict(plant.put_back(draw, 70.001, b), "more_than_drawn")
    expect trimmings(plant.put_back(draw, 20, b)) == (30, 30, 0)

    plant.pack(b, 50)
    expect usd_at(controller().get("/batches/{b}/cost"), "cost.actual") == 0
    expect plant.on_shelf(carrots) == 120
  })
}

test "all that a draw keeps may be trimmings, even if that's nothing" {
  with_shared_draw(plant => {
    expect trimmings(plant.weigh(draw, 120)) == (120, 80, 40)
    expect is_conflict(plant.put_back(draw, 0.001, a), "already_trimmed")
    _ = plant.weigh(draw, 30)
    expect trimmings(plant.put_back(draw, 90)) == (30, 20, 10)

    _ = plant.weigh(draw, 0)
    expect trimmings(plant.put_back(draw, 30)) == (0, 0, 0)
    expect is_conflict(plant.weigh(draw, 0.001), "more_than_kept")
    expect trimmings(plant.weigh(draw, 0)) == (0, 0, 0)
  })
}

test "only a cook weighs, and only a draw that stands" {
  with_shared_draw(plant => {
    _ = plant.weigh(draw, 30)
    for other in [plant.buyer, plant.packer] {
      intruder = Factory { ..plant, cook: other }
      expect intruder.weigh(draw, 1).status() == 403 and intruder.withdraw(draw).status() == 403
    }

    expect plant.weigh(99, 1).status() == 404 and plant.withdraw(99).status() == 404
    expect plant.weigh(draw, -1).status() == 400
    expect plant.cook.put("/draws/{draw}/trimmings", `{"kg":null}`).status() == 400

    expect trimmings(plant.cancel(draw)) == (30, 20, 10)
    expect is_conflict(plant.weigh(draw, 1), "cancelled")
    expect is_conflict(plant.weigh(draw, 121), "cancelled")
    expect is_conflict(plant.withdraw(draw), "cancelled")
    expect trimmings(plant.cook.get("/draws/{draw}")) == (30, 20, 10)
    expect plant.on_shelf(carrots) == 200
  })
}

test "a return and a weighing at once leave the parts as if they'd taken turns" {
  set_time_limit(5m)
  with_shared_draw(plant => {
    replies = simulate(only: [], () => tasks.map_index(2, at => {
      if at == 0 { plant.put_back(draw, 20, b) } else { plant.weigh(draw, 30) }
    }))

    expect replies.map(reply => reply.status()) == [201, 200]
    expect trimmings(plant.cook.get("/draws/{draw}")) == (30, 24, 6)
  })
}

test "of a return and a weighing at once that don't both fit, just one is made" {
  set_time_limit(5m)
  with_shared_draw(plant => {
    replies = simulate(only: [], () => tasks.map_index(2, at => {
      if at == 0 { plant.put_back(draw, 60) } else { plant.weigh(draw, 90) }
    }))

    shown = trimmings(plant.cook.get("/draws/{draw}"))
    if replies[0].status() == 201 {
      expect is_conflict(replies[1], "more_than_kept")
      expect shown == (none, none, none) and plant.on_shelf(carrots) == 140
    } else {
      expect is_conflict(replies[0], "already_trimmed")
      expect shown == (90, 60, 30) and plant.on_shelf(carrots) == 80
    }
  })
}
