// Mending a draw that was forgotten, or mistyped.
import keys { KeyChecks }
import random
import tasks
import server/scenarios { Reply }
import ./amounts { Kg, Usd }
import ./factory {
  Factory, add_named, add_recipe, carrot, controller, cream, delivery, open_factory, plan,
  test_keys, use_plain_recipe, with_server,
}
import ./replies { is_conflict, kg_at, shares_in, usd_at }

with scenarios
with Keys, KeyChecks = test_keys()

const carrots = 1
const a = 1
const b = 2

// The recipe is 100 kg of carrots at $1 for 100 tubs, and the delivery is 100 kg for $100. Batches
// a and b are finished.
fn with_delivery(scene: fn(Factory)) {
  with_server(() => {
    plant = open_factory()
    use_plain_recipe()
    _ = plant.receive(carrot, 100, 100)
    for _ in [a, b] { plant.pack(plant.start_batch(), 100) }
    scene(plant)
  })
}

fn used_lost_and_on_shelf() -> (Kg, Kg, Kg) {
  shown = controller().get("/receipts/{carrots}")
  (kg_at(shown, "used_kg"), kg_at(shown, "lost_kg"), kg_at(shown, "on_shelf_kg"))
}

fn cost_and_loss(batch: Int) -> (Usd, Usd) {
  report = controller().get("/batches/{batch}/cost")
  (usd_at(report, "cost.actual"), usd_at(report, "cost.storeroom_loss"))
}

fn loss_not_charged() -> Usd {
  usd_at(controller().get("/receipts/{carrots}/trace"), "loss_not_charged")
}

test "another batch doesn't pay for a forgotten draw, though the shelf was counted empty" {
  with_delivery(plant => {
    _ = plant.draw(carrots, 70, [a])
    _ = plant.count(carrots, 0)
    expect is_conflict(plant.draw_late(carrots, 30.001, [b]), "more_than_lost")
    expect plant.draw_late(carrots, 30, [b]).status() == 201
    expect used_lost_and_on_shelf() == (100, 0, 0)
    expect cost_and_loss(a) == (70, 0) and cost_and_loss(b) == (30, 0)
  })
}

test "a forgotten draw comes out of what a count found missing" {
  with_delivery(plant => {
    expect is_conflict(plant.draw_late(carrots, 30, [a]), "more_than_lost")
    _ = plant.count(carrots, 70)
    expect plant.draw_late(carrots, 30, [a]).status() == 201
    expect used_lost_and_on_shelf() == (30, 0, 70)
    expect cost_and_loss(a) == (30, 0)

    expect plant.cancel(1).status() == 200
    expect used_lost_and_on_shelf() == (0, 30, 70)
  })
}

test "a forgotten draw doesn't use up goods that were returned after the count" {
  with_delivery(plant => {
    _ = plant.draw(carrots, 50, [a])
    _ = plant.count(carrots, 20)
    _ = plant.put_back(plant.draw(carrots, 20, [a]).int_at("id"), 20)
    expect plant.draw_late(carrots, 30, [b]).status() == 201
    _ = plant.count(carrots, 0)
    expect used_lost_and_on_shelf() == (80, 20, 0)
    expect cost_and_loss(a) == (50, 0) and cost_and_loss(b) == (30, 0)
    expect loss_not_charged() == 20
  })
}

test "a late return is mended by counting again" {
  with_delivery(plant => {
    draw = plant.draw(carrots, 60, [a]).int_at("id")
    _ = plant.count(carrots, 30)
    _ = plant.put_back(draw, 20)
    expect used_lost_and_on_shelf() == (40, 10, 50)
    _ = plant.count(carrots, 30)
    expect used_lost_and_on_shelf() == (40, 30, 30)
  })
}

test "cooks who enter forgotten draws at once don't take more than was lost" {
  with_delivery(plant => {
    _ = plant.count(carrots, 30)
    statuses = tasks.map_index(4, _ => plant.draw_late(carrots, 30, [a, b]).status())
    expect statuses.sorted() == [201, 201, 409, 409]
    expect used_lost_and_on_shelf() == (60, 10, 30)
  })
}

test "a mistyped draw hides no loss once it's cancelled" {
  with_delivery(plant => {
    slip = plant.draw(carrots, 100, [a]).int_at("id")
    _ = plant.put_back(slip, 90)
    _ = plant.draw(carrots, 70, [b])
    _ = plant.count(carrots, 0)

    expect plant.cancel(slip).status() == 200
    expect used_lost_and_on_shelf() == (70, 30, 0)
    expect cost_and_loss(a) == (0, 0) and cost_and_loss(b) == (100, 30)
    trace = plant.cook.get("/receipts/{carrots}/trace")
    expect trace.int_at("links.size") == 1 and trace.int_at("links.0.batch_id") == b
    expect plant.cook.get("/batches/{a}/trace").int_at("links.size") == 0

    expect plant.draw_late(carrots, 10, [a]).status() == 201
    expect cost_and_loss(a) == (12.5, 2.5) and cost_and_loss(b) == (87.5, 17.5)
  })
}

test "what another draw returned stays free when a draw is cancelled" {
  with_delivery(plant => {
    _ = plant.put_back(plant.draw(carrots, 40, [a]).int_at("id"), 30)
    expect plant.cancel(plant.draw(carrots, 90, [b]).int_at("id")).status() == 200
    _ = plant.count(carrots, 0)
    expect cost_and_loss(a) == (70, 60) and cost_and_loss(b) == (0, 0)
    expect loss_not_charged() == 30
  })
}

test "a cancelled draw is still shown, and can't be cancelled again or returned from" {
  with_delivery(plant => {
    expect plant.draw(carrots, 40, [a]).json_at("cancelled") == "false"
    expect plant.put_back(1, 30).json_at("cancelled") == "false"
    _ = plant.draw(carrots, 90, [b])
    reply = plant.cancel(2)
    expect reply.json_at("cancelled") == "true" and kg_at(reply, "kg") == 90
    expect plant.cook.get("/draws/2").body == reply.body

    all = plant.cook.get("/draws")
    expect [0, 1].map(at => all.json_at("items.{at}.cancelled")) == ["false", "true"]
    expect kg_at(plant.cook.get("/draws?batch_id={b}"), "items.0.kg") == 90

    expect is_conflict(plant.cancel(2), "cancelled")
    expect is_conflict(plant.put_back(2, 1), "cancelled")
    expect is_conflict(plant.put_back(2, 91, a), "cancelled")
    expect used_lost_and_on_shelf() == (10, 0, 90)
  })
}

test "a draw isn't cancelled if that would leave less than nothing on the shelf" {
  with_delivery(plant => {
    draw = plant.draw(carrots, 60, [a]).int_at("id")
    _ = plant.count(carrots, 40)
    _ = plant.put_back(draw, 50)
    _ = plant.draw(carrots, 80, [b])

    expect is_conflict(plant.cancel(draw), "not_on_shelf")
    expect used_lost_and_on_shelf() == (90, 0, 10)
    expect plant.cook.get("/draws/{draw}").json_at("cancelled") == "false"
    for other in [plant.buyer, plant.packer] {
      expect other.post("/draws/{draw}/cancel", "").status() == 403
    }

    expect plant.cancel(99).status() == 404
  })
}

test "a shared draw is cancelled whole, with its returns" {
  with_delivery(plant => {
    draw = plant.draw(carrots, 60, [a, b]).int_at("id")
    _ = plant.put_back(draw, 10, a)
    _ = plant.count(carrots, 45)
    _ = plant.put_back(draw, 20)
    expect plant.cancel(draw).status() == 200
    expect used_lost_and_on_shelf() == (0, 55, 45)
    expect cost_and_loss(a) == (0, 0) and cost_and_loss(b) == (0, 0)
  })
}

test "mended draws may have had more out at once than the heaviest delivery" {
  with_delivery(plant => {
    _ = plant.correct_receipt(carrots, delivery(carrot, 100_000, 100))
    first = plant.draw(carrots, 100_000, [a]).int_at("id")
    _ = plant.count(carrots, 0)
    _ = plant.put_back(first, 100_000)
    _ = plant.put_back(plant.draw(carrots, 100_000, [b]).int_at("id"), 100_000)
    expect plant.cancel(first).status() == 200
    expect plant.draw_late(carrots, 100_000, [a]).status() == 201
    expect used_lost_and_on_shelf() == (100_000, 0, 0)
    expect cost_and_loss(a) == (100, 0) and cost_and_loss(b) == (0, 0)
  })
}

test "of two cancellations and a return at once, one cancels, and no return comes after it" {
  set_time_limit(5m)
  with_delivery(plant => {
    draw = plant.draw(carrots, 60, [a, b]).int_at("id")
    _ = plant.count(carrots, 30)
    replies = simulate(only: [], () => tasks.map_index(3, at => {
      if at == 0 { plant.put_back(draw, 20) } else { plant.cancel(draw) }
    }))

    expect replies[1..].count(reply => reply.status() == 200) == 1
    expect replies.all(reply => reply.status() is 200 | 201 or is_conflict(reply, "cancelled"))
    cancelled = replies.first_where(reply => reply.status() == 200) else panic("one did")
    expect plant.cook.get("/draws/{draw}").body == cancelled.body
    expect used_lost_and_on_shelf() == (0, 70, 30)
  })
}

test "a forgotten draw, a draw and a count at once are placed in the order that they acted" {
  set_time_limit(5m)
  with_delivery(plant => {
    _ = plant.count(carrots, 70)
    replies = simulate(only: [], () => tasks.map_index(3, at => match at {
      0 => plant.draw_late(carrots, 30, [a])
      1 => plant.draw(carrots, 10, [b])
      else => plant.count(carrots, 50)
    }))

    expect replies.all(reply => reply.status() == 201)

    // If either had the wrong place, cancelling it would change what the count saw.
    for reply in replies[..2] { expect plant.cancel(reply.int_at("id")).status() == 200 }
    expect used_lost_and_on_shelf() == (0, 50, 50)
  })
}

test "a cancellation that is retried under its key is made once, whatever fails" {
  set_time_limit(5m)
  with_delivery(plant => {
    draw = plant.draw(carrots, 60, [a]).int_at("id")
    retrying = Factory { ..plant, cook: plant.cook.with_header("idempotency-key", "a slip") }
    _ = simulate(() => retrying.cancel(draw))
    expect retrying.cancel(draw).status() == 200
    expect used_lost_and_on_shelf() == (0, 0, 100)
  })
}

// ## Correcting a draw

test "a draw that's corrected to another batch keeps its return, which stays free when it rots" {
  with_delivery(plant => {
    draw = plant.draw(carrots, 100, [b]).int_at("id")
    _ = plant.put_back(draw, 40, b)
    _ = plant.count(carrots, 40)

    reply = plant.correct_draw(draw, 100, [a])
    expect reply.status() == 200 and reply.body == plant.cook.get("/draws/{draw}").body
    expect shares_in(reply) == [(a, 100, 40, none)]
    expect used_lost_and_on_shelf() == (60, 0, 40)

    _ = plant.count(carrots, 0)
    expect cost_and_loss(a) == (60, 0) and cost_and_loss(b) == (0, 0)
    expect loss_not_charged() == 40
  })
}

test "a draw whose weight is corrected keeps its place, so it doesn't use up a later return" {
  is_counted_first = each(false, true)
  with_delivery(plant => {
    draw = plant.draw(carrots, 5, [a]).int_at("id")
    _ = plant.put_back(plant.draw(carrots, 50, [b]).int_at("id"), 20)
    if is_counted_first { _ = plant.count(carrots, 0) }

    code = if is_counted_first { "more_than_lost" } else { "not_on_shelf" }
    expect is_conflict(plant.correct_draw(draw, 70.001, [a]), code)
    expect plant.correct_draw(draw, 50, [a]).status() == 200
    if not is_counted_first { _ = plant.count(carrots, 0) }
    expect cost_and_loss(a) == (50, 0) and cost_and_loss(b) == (30, 0)
    expect loss_not_charged() == 20

    expect plant.correct_draw(draw, 30, [a]).status() == 200
    expect used_lost_and_on_shelf() == (60, 40, 0)
    expect cost_and_loss(a) == (40, 10) and cost_and_loss(b) == (40, 10)
  })
}

test "a correction shares a draw by today's plans, and a refused one changes nothing" {
  with_delivery(plant => {
    _ = plant.correct_receipt(carrots, delivery(carrot, 200, 200))
    expect plant.correct_batch(a, plan(10)).status() == 200
    draw = plant.draw(carrots, 200, [a, b]).int_at("id")
    _ = plant.put_back(draw, 40, b)
    _ = plant.weigh(draw, 16)
    expect plant.correct_batch(a, plan(100)).status() == 200
    expect cost_and_loss(a) == (18.18, 0)

    corrected = plant.correct_draw(draw, 200, [a, b])
    expect shares_in(corrected) == [(a, 100, 0, 10), (b, 100, 40, 6)]
    expect cost_and_loss(a) == (100, 0) and cost_and_loss(b) == (60, 0)

    expect is_conflict(plant.correct_draw(draw, 78, [a, b]), "more_than_drawn")
    expect is_conflict(plant.correct_draw(draw, 39, [b]), "more_than_drawn")
    expect is_conflict(plant.correct_draw(draw, 50, [b]), "more_than_kept")
    expect plant.correct_draw(draw, 0, [a, b]).status() == 400
    expect plant.correct_draw(draw, 200, []).status() == 400
    expect plant.correct_draw(draw, 200, [a, a]).status() == 400
    expect plant.correct_draw(draw, 200, [a, 99]).status() == 400
    for other in [plant.buyer, plant.packer] {
      expect Factory { ..plant, cook: other }.correct_draw(draw, 200, [a]).status() == 403
    }

    expect plant.correct_draw(99, 200, [a]).status() == 404
    expect plant.cook.get("/draws/{draw}").body == corrected.body
    expect cost_and_loss(a) == (100, 0) and cost_and_loss(b) == (60, 0)

    _ = plant.cancel(draw)
    expect is_conflict(plant.correct_draw(draw, 200, [a, b]), "cancelled")
  })
}

test "a correction is judged by the shelf as it is now, and not as it was at the time" {
  with_delivery(plant => {
    draw = plant.draw(carrots, 50, [a]).int_at("id")
    _ = plant.put_back(draw, 40)
    expect is_conflict(plant.correct_draw(draw, 140.001, [a]), "not_on_shelf")
    expect plant.correct_draw(draw, 130, [a]).status() == 200
    expect used_lost_and_on_shelf() == (90, 0, 10)

    _ = plant.count(carrots, 0)
    expect cost_and_loss(a) == (90, 0) and loss_not_charged() == 10
  })
}

test "weight that's added comes out of the loss before the count, and off the shelf after it" {
  with_delivery(plant => {
    _ = plant.count(carrots, 70)
    before = plant.draw_late(carrots, 20, [a]).int_at("id")
    after = plant.draw(carrots, 10, [b]).int_at("id")
    expect is_conflict(plant.correct_draw(before, 30.001, [a]), "more_than_lost")
    expect is_conflict(plant.correct_draw(after, 70.001, [b]), "not_on_shelf")
    expect plant.correct_draw(before, 30, [a]).status() == 200
    expect plant.correct_draw(after, 70, [b]).status() == 200
    expect used_lost_and_on_shelf() == (100, 0, 0)
  })
}

test "a correction that's wrong in several ways is refused for the first" {
  with_delivery(plant => {
    bisque = add_named("/soups", "bisque")
    _ = add_recipe(bisque, "2027-01-01", [(cream, 100, 1)])
    c = plant.start_batch(soup_id: bisque)
    draw = plant.draw(carrots, 50, [a]).int_at("id")
    _ = plant.put_back(draw, 20)
    _ = plant.weigh(draw, 25)
    _ = plant.draw(carrots, 30, [b])

    expect plant.correct_draw(draw, 200, [a, 99]).status() == 400
    expect is_conflict(plant.correct_draw(draw, 200, [a, c]), "not_on_shelf")
    expect is_conflict(plant.correct_draw(draw, 10, [a, c]), "not_in_every_recipe")
    expect is_conflict(plant.correct_draw(draw, 10, [a]), "more_than_drawn")
    expect is_conflict(plant.correct_draw(draw, 44.999, [a]), "more_than_kept")
    expect plant.correct_draw(draw, 45, [a]).status() == 200

    _ = plant.cancel(draw)
    expect is_conflict(plant.correct_draw(draw, 200, [a, 99]), "cancelled")
  })
}

test "a weight that would leave less than nothing used is refused ahead of the recipes" {
  with_delivery(plant => {
    bisque = add_named("/soups", "bisque")
    _ = add_recipe(bisque, "2027-01-01", [(cream, 100, 1)])
    both = [a, plant.start_batch(soup_id: bisque)]
    draw = plant.draw(carrots, 50, [a]).int_at("id")
    _ = plant.put_back(draw, 20)
    expect is_conflict(plant.correct_draw(draw, 19.999, both), "more_than_drawn")
    expect is_conflict(plant.correct_draw(draw, 20, both), "not_in_every_recipe")
  })
}

test "a return names its batch again once that's back in the draw" {
  with_delivery(plant => {
    (draw, c) = (plant.draw(carrots, 60, [a, b]).int_at("id"), plant.start_batch())
    first = plant.put_back(draw, 10, b)
    expect shares_in(plant.correct_draw(draw, 60, [c, a])) == [(a, 30, 5, none), (c, 30, 5, none)]
    expect plant.put_back(draw, 1, b).status() == 400
    expect plant.correct_draw(draw, 60, [a, b]).body == first.body
  })
}

test "cooks who correct their draws at once don't add more than is on the shelf" {
  with_delivery(plant => {
    for _ in 0..4 { _ = plant.draw(carrots, 10, [a]) }
    statuses = tasks.map_index(4, at => plant.correct_draw(at + 1, 35, [a, b]).status())
    expect statuses.sorted() == [200, 200, 409, 409]
    expect used_lost_and_on_shelf() == (90, 0, 10)
  })
}

test "a correction, a return, a weighing and a count at once act as one after the other" {
  set_time_limit(5m)
  with_delivery(plant => {
    draw = plant.draw(carrots, 50, [a]).int_at("id")
    replies = simulate(only: [], () => tasks.map_index(4, at => match at {
      0 => plant.correct_draw(draw, 60, [a, b])
      1 => plant.put_back(draw, 20, a)
      2 => plant.weigh(draw, 8)
      else => plant.count(carrots, 30)
    }))

    expect replies.map(reply => reply.status()) == [200, 201, 200, 201]
    expect shares_in(plant.cook.get("/draws/{draw}")) == [(a, 30, 20, 2), (b, 30, 0, 6)]
    is_returned_since = kg_at(replies[3], "used_kg") >= 50
    expect used_lost_and_on_shelf() == if is_returned_since { (40, 10, 50) } else { (40, 30, 30) }
  })
}

test "a correction that is retried under its key is made whole, whatever fails" {
  set_time_limit(5m)
  with_delivery(plant => {
    draw = plant.draw(carrots, 60, [a]).int_at("id")
    _ = plant.put_back(draw, 10)
    retrying = Factory { ..plant, cook: plant.cook.with_header("idempotency-key", "a slip") }
    _ = simulate(() => retrying.correct_draw(draw, 80, [b]))
    expect shares_in(retrying.correct_draw(draw, 80, [b])) == [(b, 80, 10, none)]
    expect used_lost_and_on_shelf() == (70, 0, 30)
  })
}

// What was entered for one delivery. A return has its draw's position among the delivery's draws.
type Entry = drew(Int) | put_back(Int, Kg, Int?) | counted(Kg)

// A draw as it was last typed, and last weighed.
data Typed { id: Int, kg: Kg, batches: List<Int>, trimmed: Kg? = none }

// Four draws of up to 10 kg, and counts of 40 to 60, fit the delivery however they're typed.
fn Factory.fumble(self, receipt: Int, edit rng: random.Rng) -> (List<Entry>, List<Typed>) {
  var entries = List<Entry>(), typed = List<Typed>()
  for _ in 0..24 {
    (kg, little) = (Kg.units(1 + rng.below(10_000)), Kg.units(1 + rng.below(2000)))
    chosen = 1 + rng.below(7)
    batches: List<Int> = [1, 2, 3].filter(batch => ((chosen >> (batch - 1)) & 1) == 1)
    at = rng.below(min(typed.size + 1, 4))
    if at == typed.size {
      typed.push(Typed { id: @draw(receipt, kg, batches).int_at("id"), kg, batches })
      entries.push(:drew(at))
      continue
    }

    edit draw = typed[at]
    named = draw.batches.get(rng.below(draw.batches.size + 1))
    match rng.below(8) {
      0..=2 => if @put_back(draw.id, little, named).status() == 201 {
        entries.push(:put_back(at, little, named))
      }
      3 => if @weigh(draw.id, little).status() == 200 { draw.trimmed = little }
      4 => {
        expect @count(receipt, 40 + kg * 2).status() == 201
        entries.push(:counted(40 + kg * 2))
      }
      else => {
        reply = @correct_draw(draw.id, kg, batches)
        expect reply.status() is 200 | 409
        if reply.status() == 200 { draw = Typed { ..draw, kg, batches } }
      }
    }
  }

  (entries, typed)
}

// Enters each draw as it was last typed, and returns their ids.
fn Factory.type_rightly(self, receipt: Int, entries: [Entry], typed: [Typed]) -> List<Int> {
  var ids = List<Int>()
  for entry in entries {
    reply = match entry {
      :drew(at) => @draw(receipt, typed[at].kg, typed[at].batches)
      :put_back(at, kg, named) =>
        @put_back(ids[at], kg, typed[at].batches.first_where(batch => named == batch))
      :counted(kg) => @count(receipt, kg)
    }

    expect reply.status() == 201
    if entry is :drew(_) { ids.push(reply.int_at("id")) }
  }

  for at, draw in typed {
    if draw.trimmed is some(kg) { expect @weigh(ids[at], kg).status() == 200 }
  }

  ids
}

test "however often draws are corrected, the books are those of draws that were typed rightly" {
  set_time_limit(5m)
  var rng = random.new(u64(each(0..4)))
  with_delivery(plant => {
    expect plant.correct_batch(b, plan(37)).status() == 200
    _ = plant.start_batch(71)
    for _ in 0..5 {
      (mended, right) = (plant.receive(carrot, 100, 97.31), plant.receive(carrot, 100, 97.31))
      (entries, typed) = plant.fumble(mended, edit rng)
      for at, id in plant.type_rightly(right, entries, typed) {
        expect shares_in(plant.cook.get("/draws/{typed[at].id}"))
          == shares_in(plant.cook.get("/draws/{id}"))
      }

      expect plant.books_of(mended) == plant.books_of(right)

      // The books' idea of what was returned only shows once it's lost.
      for receipt in [mended, right] { _ = plant.count(receipt, 0) }
      expect plant.books_of(mended) == plant.books_of(right)
    }
  })
}

test "corrected draws may have had any number of the heaviest deliveries out at once" {
  with_delivery(plant => {
    _ = plant.correct_receipt(carrots, delivery(carrot, 100_000, 100))
    for _ in 1..=12 { _ = plant.draw(carrots, 1, [a]) }
    for draw in 1..=12 {
      expect plant.correct_draw(draw, 99_000, [a]).status() == 200
      expect plant.put_back(draw, 99_000).status() == 201
    }

    expect plant.draw(carrots, 10_000, [b]).status() == 201
    _ = plant.count(carrots, 0)
    expect cost_and_loss(b) == (10, 0) and loss_not_charged() == 90
  })
}
