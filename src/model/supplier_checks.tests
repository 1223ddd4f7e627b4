// Works out from the model how each supplier did and who has to be flagged, and compares the
// server's report with that.
import server/scenarios { Reply }
import /src/factory { Factory, carrot, cream, parsnip }
import /src/replies { float_at, value_at }
import ./state { Model, dust, is_near }

// What one supplier's goods of one ingredient did, in the finished batches whose recipes have it.
data Record {
  ingredient: Int,
  supplier: Int,
  batches: Int = 0,
  kg: F64 = 0,
  cost: F64 = 0,
  tubs: F64 = 0,
  allowed_kg: F64 = 0,
  goods_by_recipe: F64 = 0,  // What the recipes price these goods at.
  tubs_by_recipe: F64 = 0,   // What they price these tubs at.
}

fn Model.record(self, ingredient: Int, supplier: Int, batches: [Int]) -> Record {
  var record = Record { ingredient, supplier }
  for batch in batches {
    packed = @batches[batch].tubs else continue
    line = @formula_of(batch).line(ingredient) else continue
    kg_per_tub = @kg_per_tub(batch, ingredient) else continue
    alike = @receipts_in(batch, ingredient)
    own = alike.filter(receipt => @receipts[receipt].supplier == supplier)
    if own.is_empty() { continue }

    kg = own.sum(receipt => @kept(receipt, batch))
    tubs = F64(packed) * kg / alike.sum(receipt => @kept(receipt, batch))
    record.batches += 1
    record.kg += kg
    record.cost += own.sum(receipt => @kept(receipt, batch) * @receipts[receipt].price())
    record.tubs += tubs
    record.allowed_kg += tubs * kg_per_tub
    record.goods_by_recipe += kg * line.price_per_kg
    record.tubs_by_recipe += tubs * kg_per_tub * line.price_per_kg
  }

  record
}

// The same for its weighed draws alone, with the tubs that their good weight is enough for.
fn Model.weighed_record(self, ingredient: Int, supplier: Int, batches: [Int]) -> Record {
  var record = Record { ingredient, supplier }
  for batch in batches.filter(each => @batches[each].tubs is not none) {
    line = @formula_of(batch).line(ingredient) else continue
    kg_per_tub = @kg_per_tub(batch, ingredient) else continue
    own = @draws_in(batch, ingredient)
      .filter(draw => draw.trimmed is not none and @receipts[draw.receipt].supplier == supplier)
    if own.is_empty() { continue }

    kg = own.sum(draw => draw.held[batch])
    good = own.sum(draw => @good_weight(draw, batch))
    record.batches += 1
    record.kg += kg
    record.cost += own.sum(draw => draw.held[batch] * @receipts[draw.receipt].price())
    record.tubs += good / kg_per_tub
    record.allowed_kg += good
    record.goods_by_recipe += kg * line.price_per_kg
    record.tubs_by_recipe += good * line.price_per_kg
  }

  record
}

// To four places, with a half rounded up in spite of the floats' error.
fn as_shown(price: F64) -> F64 { (price * 10_000 + 0.000_001).round() / 10_000 }

fn Record.price(self) -> F64 { as_shown(@cost / @kg) }
fn Record.recipe_price(self) -> F64 { as_shown(@goods_by_recipe / @kg) }

// Given no rival, it's compared with the recipes. Each total is moved in its favor by `doubt` times
// a hundredth of a cent, or a milligram.
fn Record.loses_to(self, rival: Record?, doubt: F64) -> Bool {
  (usd, kg) = (doubt * 0.0001, doubt * 0.000_001)
  other = rival else return @price() < @recipe_price() and @cost - usd > @tubs_by_recipe + usd
  @price() < other.price()
    and (@cost - usd) * (other.allowed_kg - kg) > (other.cost + usd) * (@allowed_kg + kg)
}

pub type Verdict = too_few_batches | cleared | beaten_by_rival | beaten_by_recipes

// The server allows a doubt of one, on totals that it has rounded by up to a half. So it has to
// flag a supplier that loses with more than one and a half, and can't one that needs under a half.
fn Model.check_flag(self, report: Reply, row: Str, own: Record, all: [Record]) -> Verdict {
  is_flagged = report.json_at("{row}.flagged") == "true"
  expect is_flagged == (report.json_at("{row}.beaten_by") != "null")
  if own.batches < @required_batches {
    expect not is_flagged
    return :too_few_batches
  }

  rivals = all.filter(other => {
    other.ingredient == own.ingredient
      and other.supplier != own.supplier
      and other.batches >= @required_batches
  })

  all_are_cheap = rivals.all(rival => rival.price() < rival.recipe_price())
  is_beaten = rivals.any(rival => own.loses_to(rival, 1.51))
  if not is_flagged {
    expect not is_beaten
    expect not (all_are_cheap and own.loses_to(none, 1.51))
    return :cleared
  }

  named = value_at<Int?>(report, "{row}.beaten_by.supplier_id")
  rival = rivals.first_where(other => named == other.supplier)
  expect if named is none { all_are_cheap and not is_beaten } else { rival is not none }
  expect own.loses_to(rival, 0.49)

  price = rival?.price() else own.recipe_price()
  cost = rival.map(other => other.cost * own.allowed_kg / other.allowed_kg) else own.tubs_by_recipe
  expect is_near(float_at(report, "{row}.beaten_by.price_per_kg"), price, 0.000_001)
  expect is_near(float_at(report, "{row}.beaten_by.saving"), own.cost - cost, 0.01)
  for other in rivals.filter(each => own.loses_to(each, 1.51)) {
    expect cost <= other.cost * own.allowed_kg / other.allowed_kg + 0.01
  }

  if rival is none { :beaten_by_recipes } else { :beaten_by_rival }
}

fn Record.check_figures(self, report: Reply, path: Str) {
  expect report.int_at("{path}.batches") == @batches
  expect is_near(float_at(report, "{path}.used_kg"), @kg, dust)
  expect is_near(float_at(report, "{path}.price_per_kg"), @price(), 0.000_001)
  expect is_near(float_at(report, "{path}.yield_percent"), 100 * @allowed_kg / @kg, 0.05 + dust)
  if @tubs == 0 {
    expect report.json_at("{path}.cost_per_tub") == "null"
  } else {
    expect is_near(float_at(report, "{path}.cost_per_tub"), @cost / @tubs, 0.000_051)
  }
}

pub data Finding { is_on_trimmings: Bool, verdict: Verdict }

// `batches` are those that the query lets through.
pub fn check_suppliers(model: Model, plant: Factory, query: Str, batches: [Int]) -> List<Finding> {
  report = plant.buyer.get("/supplier-yields{query}")
  records = [carrot, cream, parsnip]
    .flat_map(ingredient => [1, 2, 3].map(supplier => model.record(ingredient, supplier, batches)))
    .filter(record => record.batches > 0)
  weighed = records.map(record => model.weighed_record(record.ingredient, record.supplier, batches))
  var findings = List<Finding>()
  expect report.int_at("items.size") == records.size

  for at, record in records {
    row = "items.{at}"
    expect report.int_at("{row}.ingredient_id") == record.ingredient
    expect report.int_at("{row}.supplier_id") == record.supplier
    record.check_figures(report, row)
    if weighed[at].batches == 0 {
      expect report.json_at("{row}.weighed") == "null"
    } else {
      weighed[at].check_figures(report, "{row}.weighed")
    }

    is_on_trimmings = weighed[at].batches >= model.required_batches
    expect report.text_at("{row}.judged_on") == if is_on_trimmings { "trimmings" } else { "tubs" }
    evidence = if is_on_trimmings { weighed } else { records }
    verdict = model.check_flag(report, row, evidence[at], evidence)
    findings.push(Finding { is_on_trimmings, verdict })
  }

  findings
}
