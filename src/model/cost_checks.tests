// Compares the server's costs, traces and totals with the model.
import server/scenarios { Reply }
import /src/factory { Factory, carrot, controller, cream, parsnip }
import /src/replies { float_at }
import ./state { Model, dust, is_near, picks }

const half_cent: F64 = 0.005 + 0.000_001

const cost_fields: List<Text> = [
  "expected", "actual", "difference", "price", "proportions", "yield", "yield_from_trim",
  "storeroom_loss",
]

pub fn check_cost(model: Model, batch: Int) {
  report = controller().get("/batches/{batch + 1}/cost")
  expect report.status() == if model.batches[batch].tubs is none { 409 } else { 200 }
  tubs = model.batches[batch].tubs else return

  made = model.formula_of(batch)
  ids = [carrot, cream, parsnip].filter(
    id => made.line(id) is not none or not model.receipts_in(batch, id).is_empty()
  )
  rows = List.filled_by(report.int_at("ingredients.size"), at => "ingredients.{at}")
  expect rows.map(row => report.int_at("{row}.ingredient_id")).sorted() == ids
  for row in rows { model.check_ingredient(report, row, batch, tubs) }

  for field in cost_fields {
    total = rows.sum(row => float_at(report, "{row}.cost.{field}"))
    expect is_near(float_at(report, "cost.{field}"), total, dust)
  }
}

// Each receipt is off by under a cent for its goods and two for its loss, and each valuation by
// half a cent.
fn Model.check_ingredient(self, report: Reply, row: Str, batch: Int, tubs: Int) {
  id = report.int_at("{row}.ingredient_id")
  receipts = @receipts_in(batch, id)
  used = receipts.sum(receipt => @kept(receipt, batch))
  loss = float_at(report, "{row}.cost.storeroom_loss")
  paid = float_at(report, "{row}.cost.actual") - loss
  expect is_near(float_at(report, "{row}.used_kg"), used, dust)
  expect is_near(loss, receipts.sum(receipt => @loss(receipt, batch)), 0.02 * F64(receipts.size))
  expect is_near(
    paid,
    receipts.sum(receipt => @kept(receipt, batch) * @receipts[receipt].price()),
    0.01 * F64(receipts.size),
  )

  made = @formula_of(batch)
  good = @good_kg(batch, id)
  expect is_near(float_at(report, "{row}.good_kg"), good, dust)
  var at_standard = paid, at_good = paid, in_mix = 0.0, expected = 0.0
  if made.line(id) is some(line) {
    weight = [carrot, cream, parsnip].sum(each => @good_kg(batch, each))
    at_standard = used * line.price_per_kg
    at_good = good * line.price_per_kg
    in_mix = weight * line.kg / made.lines.sum(each => each.kg) * line.price_per_kg
    expected = F64(tubs) * line.kg / F64(made.tubs) * line.price_per_kg
  }

  less_price = paid - float_at(report, "{row}.cost.price")
  less_trim = less_price - float_at(report, "{row}.cost.yield_from_trim")
  less_proportions = less_trim - float_at(report, "{row}.cost.proportions")
  other_yield =
    float_at(report, "{row}.cost.yield") - float_at(report, "{row}.cost.yield_from_trim")
  expect is_near(less_price, at_standard, half_cent)
  expect is_near(less_trim, at_good, half_cent)
  expect is_near(less_proportions, in_mix, half_cent)
  expect is_near(less_proportions - other_yield, expected, half_cent)
  expect is_near(float_at(report, "{row}.cost.expected"), expected, half_cent)
}

// Every cent of each delivery is somewhere, and each finished batch pays just what's traced to it.
pub fn check_deliveries(model: Model, plant: Factory) {
  var charged = List.filled(4, 0.0)
  for at, receipt in model.receipts {
    shown = plant.cook.get("/receipts/{at + 1}")
    expect is_near(float_at(shown, "on_shelf_kg"), model.on_shelf(at), dust)
    expect is_near(float_at(shown, "lost_kg"), model.lost(at), dust)
    trace = plant.cook.get("/receipts/{at + 1}/trace")
    var found = float_at(trace, "on_shelf") + float_at(trace, "loss_not_charged")
    for link in 0..trace.int_at("links.size") {
      charge =
        float_at(trace, "links.{link}.goods") + float_at(trace, "links.{link}.storeroom_loss")
      charged[trace.int_at("links.{link}.batch_id") - 1] += charge
      found += charge
    }

    expect is_near(found, receipt.cost, dust)
  }

  costs = controller().get("/costs")
  finished = picks.filter(batch => model.batches[batch].tubs is not none)
  expect costs.int_at("items.size") == finished.size
  for at, batch in finished {
    expect is_near(float_at(costs, "items.{at}.cost.actual"), charged[batch], dust)
  }
}

// Adds up the batches' own reports, as the controller would by hand. `batches` are those that the
// query lets through.
pub fn check_total(model: Model, query: Str, batches: [Int]) {
  total = controller().get("/costs/total{query}")
  finished = batches.filter(batch => model.batches[batch].tubs is not none)
  reports = finished.map(batch => controller().get("/batches/{batch + 1}/cost"))
  tubs = reports.sum(report => report.int_at("tubs"))
  expect total.int_at("batches") == finished.size and total.int_at("tubs") == tubs
  for field in cost_fields {
    sum = reports.sum(report => float_at(report, "cost.{field}"))
    expect is_near(float_at(total, "cost.{field}"), sum, dust)
  }

  ids = [carrot, cream, parsnip].filter(id => reports.any(each => row_of(each, id) is not none))
  expect total.int_at("ingredients.size") == ids.size
  for at, id in ids {
    expect total.int_at("ingredients.{at}.ingredient_id") == id
    own = reports.filter_map(report => row_of(report, id).map(row => (report, row)))
    for field in cost_fields.map(name => "cost.{name}") + ["used_kg", "good_kg"] {
      sum = own.sum(((report, row)) => float_at(report, "{row}.{field}"))
      expect is_near(float_at(total, "ingredients.{at}.{field}"), sum, dust)
    }
  }

  expect (total.json_at("per_100_tubs") == "null") == (tubs == 0)
  if tubs > 0 { check_per_100(total, tubs) }
}

// Whatever the deliveries of those days cost is charged to a batch, on the shelf, or in the total's
// loss.
pub fn check_total_loss(model: Model, plant: Factory, query: Str, from: Int, to: Int) {
  var left = 0.0
  for at, receipt in model.receipts {
    if not (from <= receipt.day <= to) { continue }
    trace = plant.cook.get("/receipts/{at + 1}/trace")
    left += receipt.cost - float_at(trace, "on_shelf")
    for link in 0..trace.int_at("links.size") {
      left -= float_at(trace, "links.{link}.goods") + float_at(trace, "links.{link}.storeroom_loss")
    }
  }

  expect is_near(float_at(controller().get("/costs/total{query}"), "loss_not_charged"), left, dust)
}

fn row_of(report: Reply, ingredient: Int) -> Text? {
  List
    .filled_by(report.int_at("ingredients.size"), at => "ingredients.{at}")
    .first_where(row => report.int_at("{row}.ingredient_id") == ingredient)
}

fn check_per_100(total: Reply, tubs: Int) {
  cents = cost_fields.map(field => (float_at(total, "cost.{field}") * 100).round())
  exact = cents.map(each => each * 100 / F64(tubs))
  nearest = exact.map(each => each.round())
  shown = cost_fields.map(field => (float_at(total, "per_100_tubs.{field}") * 100).round())
  for at, each in shown { expect (each - exact[at]).abs() < 1 }
  expect adds_up(shown)
  expect shown == nearest or not adds_up(nearest)
}

fn adds_up(cents: [F64]) -> Bool {
  [expected, actual, difference, price, proportions, yield, _, loss] = cents else return false
  actual - expected == difference and price + proportions + yield + loss == difference
}
