// Compares the server with a plain model of the books. The model uses floats and the textbook
// formulas, never rounds, and calls none of the program's code.
import keys { KeyChecks }
import server/scenarios { Reply }
import ./amounts { Kg }
import ./factory {
  Factory, bargain_veg, carrot, controller, cream, dale_farm, open_factory, test_keys, with_server,
}

with scenarios
with Keys, KeyChecks = test_keys()

type Pick = Int where 0 <= it <= 2
type Amount = Int where 1 <= it <= 25

type Action =
  | draw(Pick, Amount, Pick)
  | shared_draw(Pick, Amount)
  | put_back(Pick, Amount, Pick?)
  | count(Pick, Amount?)

type Actions = List<Action> where it.size <= 14

data Sack {
  ingredient: Int,
  kg: F64,
  price: F64,
  lost: F64 = 0,
  returned: F64 = 0,  // Put back, and not drawn again.
}

data Drawn { sack: Int, held: List<F64> }
data Books { sacks: List<Sack>, draws: List<Drawn> = [] }

const planned: List<F64> = [10, 20, 40]
const packed: List<F64> = [9, 21, 33]

// Of the recipe that `open_factory` adds.
fn kg_per_tub(ingredient: Int) -> F64 {
  if ingredient == carrot { 0.8 } else { 0.2 }
}

fn standard_price(ingredient: Int) -> F64 {
  if ingredient == carrot { 1 } else { 4 }
}

fn Books.kept(self, sack: Int, batch: Int) -> F64 {
  @draws.filter(each => each.sack == sack).sum(each => each.held[batch])
}

fn Books.out(self, sack: Int) -> F64 { [0, 1, 2].sum(batch => @kept(sack, batch)) }

fn is_near(a: F64, b: F64, within: F64) -> Bool { (a - b).abs() <= within }
fn number(reply: Reply, path: Str) -> F64 { reply.json_at(path).to_float() else panic("a number") }

// Less than a gram, for the floats' own error.
const dust: F64 = 0.0001

// The server's shares have to be within a gram of `exact`. The model then goes on from them.
fn held_in(reply: Reply, exact: [F64]) -> List<F64> {
  var held = List.filled(3, 0.0)
  for at in 0..reply.int_at("shares.size") {
    held[reply.int_at("shares.{at}.batch_id") - 1] =
      number(reply, "shares.{at}.drawn_kg") - number(reply, "shares.{at}.returned_kg")
  }

  expect [0, 1, 2].all(batch => is_near(held[batch], exact[batch], 0.001))
  expect is_near(held.sum(), exact.sum(), dust)
  held
}

fn Books.draw(edit self, plant: Factory, sack: Int, kg: Int, batches: [Int]) {
  reply = plant.draw(sack + 1, Kg(kg), batches.map(batch => batch + 1))
  fits = F64(kg) <= @sacks[sack].kg - @sacks[sack].lost - @out(sack) + dust
  expect reply.status() == if fits { 201 } else { 409 }
  if not fits { return }

  whole = batches.sum(batch => planned[batch])
  exact =
    [0, 1, 2].map(batch => if batches.has(batch) { F64(kg) * planned[batch] / whole } else { 0.0 })
  @draws.push(Drawn { sack, held: held_in(reply, exact) })
  @sacks[sack].returned = max(@sacks[sack].returned - F64(kg), 0.0)
}

fn Books.put_back(edit self, plant: Factory, draw: Int, kg: Int, named: Pick?) {
  reply = plant.put_back(draw + 1, Kg(kg), named.map(batch => batch + 1))
  held = copy @draws[draw].held
  open = [0, 1, 2].map(batch => if named is none or named == batch { held[batch] } else { 0.0 })
  fits = F64(kg) <= open.sum() + dust
  expect (reply.status() == 201) == fits
  if not fits { return }

  exact = [0, 1, 2].map(batch => held[batch] - F64(kg) * open[batch] / open.sum())
  @draws[draw].held = held_in(reply, exact)
  @sacks[@draws[draw].sack].returned += F64(kg)
}

fn Books.count(edit self, plant: Factory, sack: Int, kg: Int) {
  missing = @sacks[sack].kg - @out(sack) - F64(kg)
  expect plant.count(sack + 1, Kg(kg)).status() == if missing >= -dust { 201 } else { 409 }
  if missing >= -dust { @sacks[sack].lost = missing }
}

fn Books.check_cost(self, batch: Int) {
  var paid = 0.0, loss = 0.0, at_standard = 0.0, weight = 0.0
  for at, sack in @sacks {
    kept = @kept(at, batch)
    if kept < dust { continue }
    never_drawn = sack.kg - @out(at) - sack.returned
    paid += kept * sack.price
    loss += min(sack.lost, never_drawn) * sack.price * kept / (sack.kg - sack.lost)
    at_standard += kept * standard_price(sack.ingredient)
    weight += kept
  }

  // A tub is a kilogram, at $1.60. Each of three sacks is off by under a cent for its goods and
  // two for its loss, and each valuation of two ingredients by half a cent each.
  report = controller().get("/batches/{batch + 1}/cost")
  expect is_near(number(report, "cost.expected"), packed[batch] * 1.6, dust)
  expect is_near(number(report, "cost.actual"), paid + loss, 0.09)
  expect is_near(number(report, "cost.price"), paid - at_standard, 0.04)
  expect is_near(number(report, "cost.proportions"), at_standard - weight * 1.6, 0.02)
  expect is_near(number(report, "cost.yield"), (weight - packed[batch]) * 1.6, 0.01)
  expect is_near(number(report, "cost.storeroom_loss"), loss, 0.06)
}

fn Books.check_suppliers(self, plant: Factory) {
  report = plant.buyer.get("/supplier-yields")
  in_use = [0, 1, 2].filter(sack => @out(sack) > dust)
  expect report.int_at("items.size") == in_use.size

  for row, at in in_use {
    sack = @sacks[at]
    alike = [0, 1, 2].filter(other => @sacks[other].ingredient == sack.ingredient)
    users = [0, 1, 2].filter(batch => @kept(at, batch) > dust)
    tubs =
      users.sum(batch => packed[batch] * @kept(at, batch) / alike.sum(each => @kept(each, batch)))
    expect report.int_at("items.{row}.batches") == users.size
    expect users.size == 3 or report.json_at("items.{row}.flagged") == "false"
    expect is_near(number(report, "items.{row}.cost_per_tub"), @out(at) * sack.price / tubs, 0.001)
    expect is_near(
      number(report, "items.{row}.yield_percent"),
      100 * tubs * kg_per_tub(sack.ingredient) / @out(at),
      0.05 + dust,
    )
  }
}

test "the server agrees with the model" (actions: Actions) {
  set_time_limit(5m)
  with_server(() => {
    plant = open_factory()
    for tubs in [10, 20, 40] { _ = plant.start_batch(tubs) }
    for at, tubs in [9, 21, 33] { plant.pack(at + 1, tubs) }
    _ = plant.receive(carrot, 47, 50, dale_farm)
    _ = plant.receive(carrot, 61, 43.21, bargain_veg)
    _ = plant.receive(cream, 30, 130, dale_farm)
    var books = Books {
      sacks: [
        Sack { ingredient: carrot, kg: 47, price: 50.0 / 47.0 },
        Sack { ingredient: carrot, kg: 61, price: 43.21 / 61.0 },
        Sack { ingredient: cream, kg: 30, price: 130.0 / 30.0 },
      ],
    }

    for action in actions {
      match action {
        :draw(sack, kg, batch) => books.draw(plant, sack, kg, [batch])
        :shared_draw(sack, kg) => books.draw(plant, sack, kg, [0, 1, 2])
        :put_back(age, kg, batch) => if age < books.draws.size {
          books.put_back(plant, books.draws.size - 1 - age, kg, batch)
        }
        :count(sack, kg) => books.count(plant, sack, kg else 0)
      }
    }

    for batch in 0..3 { books.check_cost(batch) }
    books.check_suppliers(plant)
  })
}
