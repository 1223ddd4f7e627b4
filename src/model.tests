// Compares the server with a plain model of the books. The model uses floats and the textbook
// formulas, never rounds, and calls none of the program's code.
import json
import keys { KeyChecks }
import random
import server/scenarios { Reply }
import ./amounts { Kg, Usd }
import ./factory {
  Factory, add_named, add_recipe, bargain_veg, carrot, carrot_soup, controller, cream, dale_farm,
  delivery, open_factory, parsnip, plan, set_required_batches, test_keys, with_server,
}
import ./replies { float_at, value_at }

with scenarios
with Keys, KeyChecks = test_keys()

// One of four receipts, batches, days or formulas, or of the latest four draws, newest first.
type Pick = Int where 0 <= it <= 3
type Amount = Int where 1 <= it <= 25
type Trimmed = Int where 0 <= it <= 25
type Soup = Int where 1 <= it <= 2
type OneOfThree = Int where 1 <= it <= 3

type Sharing = only(Pick) | all_but(Pick?)

type Action =
  | draw(Pick, Amount, Pick)
  | shared_draw(Pick, Amount, Pick?)  // For all the batches, or all but one.
  | late_draw(Pick, Amount, Pick?)    // For one batch, or all of them.
  | put_back(Pick, Amount, Pick?)
  | cancel(Pick)
  | correct_draw(Pick, Amount, Sharing)
  | weigh(Pick, Trimmed?)  // With no weight, it's withdrawn.
  | count(Pick, Amount?)
  | correct_weight(Pick, Amount)  // These three correct a receipt. Amounts are in fives.
  | correct_cost(Pick, Amount)
  | correct_labels(Pick, OneOfThree, OneOfThree)  // Its ingredient and supplier.
  | correct_batch(Pick, Soup, Pick, Amount)
  | pack(Pick, Amount?)
  | add_recipe(Soup, Pick, Pick)
  | set_required(OneOfThree)

type Actions = List<Action> where it.size <= 30

// ## The model

// What left the storeroom, came back to it, or was seen in it.
type Event = took(draw: Int, kg: F64) | gave_back(draw: Int, kg: F64) | saw(F64)

// A delivery. Its events are in the order that they happened, whenever they were entered.
data Receipt {
  ingredient: Int,
  supplier: Int,
  day: Int,
  kg: F64,
  cost: F64,
  events: List<Event> = [],
}

data Line is json.Json { ingredient_id: Int, kg: F64, price_per_kg: F64, trim_percent: F64 }

// What a recipe says, apart from its soup and day: these lines make this many tubs.
data Formula { tubs: Int, lines: List<Line> }

data Recipe { soup: Int, day: Int, formula: Formula }

// It's unfinished until it has `tubs`.
data Batch { soup: Int, day: Int, planned: Int, tubs: Int? = none }

// A draw. `held` and `trimmed` have a weight for each of the four batches.
data Drawn {
  receipt: Int,
  held: List<F64>,
  returns: List<(F64, Pick?)> = [],  // Each with the batch that it named.
  trimmed: List<F64>? = none,
  is_cancelled: Bool = false,
}

// The whole factory. It knows a receipt, batch or draw by its position, which is one less than its
// id, and a day by its position in `days`.
data Model {
  recipes: List<Recipe>,
  receipts: List<Receipt> = [],
  batches: List<Batch> = [],
  draws: List<Drawn> = [],
  required_batches: Int = 3,
}

const picks: List<Int> = [0, 1, 2, 3]
const days: List<Text> = ["2026-12-31", "2027-01-01", "2027-03-01", "2027-03-02"]
const broth = 2

fn formula(tubs: Int, lines: [(Int, F64, F64, F64)]) -> Formula {
  Formula {
    tubs,
    lines: lines.map(((id, kg, price, trim_percent)) => Line {
      ingredient_id: id,
      kg,
      price_per_kg: price,
      trim_percent,
    }),
  }
}

// The first is the one that `open_factory` adds.
const formulas: List<Formula> = [
  formula(100, [(carrot, 80, 1, 0), (cream, 20, 4, 0)]),
  formula(30, [(carrot, 41, 0.85, 20), (cream, 3, 4.5, 0), (parsnip, 1, 1.1, 90)]),
  formula(7, [(parsnip, 2.25, 0.9, 33.3), (carrot, 3.5, 1.3333, 12.5)]),
  formula(50, [(cream, 11, 5, 0.1)]),
]

// The last to be entered, of those with the latest day that has come.
fn Model.in_force(self, batch: Batch) -> Formula? {
  for day in reverse 0..=batch.day {
    if @recipes.last_where(each => each.soup == batch.soup and each.day == day) is some(recipe) {
      return recipe.formula
    }
  }

  none
}

fn Model.formula_of(self, batch: Int) -> Formula {
  @in_force(@batches[batch]) else panic("a batch always has a recipe")
}

fn Formula.line(self, ingredient: Int) -> Line? {
  @lines.first_where(line => line.ingredient_id == ingredient)
}

fn Model.kg_per_tub(self, batch: Int, ingredient: Int) -> F64? {
  made = @formula_of(batch)
  (try made.line(ingredient)).kg / F64(made.tubs)
}

fn Receipt.price(self) -> F64 { @cost / @kg }

// Put back, and not drawn again.
fn Receipt.returned(self) -> F64 {
  var returned = 0.0
  for event in @events {
    returned = match event {
      :took(_, kg) => max(returned - kg, 0.0)
      :gave_back(_, kg) => returned + kg
      :saw(_) => returned
    }
  }

  returned
}

// What the last count saw, less what has left the storeroom since.
fn Receipt.seen(self) -> F64? {
  var seen: F64? = none
  for event in @events {
    seen = match event {
      :took(_, kg) => seen.map(before => before - kg)
      :gave_back(_, kg) => seen.map(before => before + kg)
      :saw(kg) => kg
    }
  }

  seen
}

fn Model.kept(self, receipt: Int, batch: Int) -> F64 {
  @draws.filter(each => each.receipt == receipt).sum(each => each.held[batch])
}

fn Model.out(self, receipt: Int) -> F64 { picks.sum(batch => @kept(receipt, batch)) }
fn Model.not_used(self, receipt: Int) -> F64 { @receipts[receipt].kg - @out(receipt) }

fn Model.on_shelf(self, receipt: Int) -> F64 {
  min(@receipts[receipt].seen() else @not_used(receipt), @not_used(receipt))
}

fn Model.lost(self, receipt: Int) -> F64 { @not_used(receipt) - @on_shelf(receipt) }

// The receipts of an ingredient that a batch kept some of.
fn Model.receipts_in(self, batch: Int, ingredient: Int) -> List<Int> {
  picks.filter(
    receipt => @receipts[receipt].ingredient == ingredient and @kept(receipt, batch) > dust
  )
}

// The draws of an ingredient that a batch kept some of.
fn Model.draws_in(self, batch: Int, ingredient: Int) -> List<Drawn> {
  @draws.filter(
    each => @receipts[each.receipt].ingredient == ingredient and each.held[batch] > dust
  )
}

fn Model.good_weight(self, draw: Drawn, batch: Int) -> F64 {
  trimmed = draw.trimmed else return draw.held[batch]
  percent = @formula_of(batch).line(@receipts[draw.receipt].ingredient)?.trim_percent else 0.0
  left = draw.held[batch] - trimmed[batch]
  if left < dust { 0 } else { left / (1 - percent / 100) }
}

// To the nearest gram, with a half rounded up in spite of the floats' error.
fn Model.good_kg(self, batch: Int, ingredient: Int) -> F64 {
  exact = @draws_in(batch, ingredient).sum(draw => @good_weight(draw, batch))
  (exact * 1000 + 0.000_001).round() / 1000
}

fn Model.loss(self, at: Int, batch: Int) -> F64 {
  receipt = @receipts[at]
  lost = @lost(at)
  never_drawn = max(@not_used(at) - receipt.returned(), 0.0)
  min(lost, never_drawn) * receipt.price() * @kept(at, batch) / (receipt.kg - lost)
}

fn is_near(a: F64, b: F64, within: F64) -> Bool { (a - b).abs() <= within }

// Less than a gram, for the floats' own error.
const dust: F64 = 0.0001

// ## Actions, each taken in the server and in the model

// The server's shares have to be within a gram of `exact`, for each time that they've been rounded.
// The model then goes on from them.
fn held_in(reply: Reply, exact: [F64], roundings: Int = 1) -> List<F64> {
  var held = List.filled(4, 0.0)
  for at in 0..reply.int_at("shares.size") {
    held[reply.int_at("shares.{at}.batch_id") - 1] =
      float_at(reply, "shares.{at}.drawn_kg") - float_at(reply, "shares.{at}.returned_kg")
  }

  expect picks.all(batch => is_near(held[batch], exact[batch], 0.001 * F64(roundings)))
  expect is_near(held.sum(), exact.sum(), dust)
  held
}

// The same goes for each batch's part of `kg` of trimmings, which can't be more than it holds.
fn trimmed_in(reply: Reply, held: [F64], kg: F64?) -> List<F64>? {
  shares = List.filled_by(reply.int_at("shares.size"), at => "shares.{at}")
  whole = kg else {
    expect reply.json_at("trimmed_kg") == "null"
    expect shares.all(share => reply.json_at("{share}.trimmed_kg") == "null")
    return none
  }

  var parts = List.filled(4, 0.0)
  for share in shares {
    parts[reply.int_at("{share}.batch_id") - 1] = float_at(reply, "{share}.trimmed_kg")
  }

  expect is_near(float_at(reply, "trimmed_kg"), whole, dust) and is_near(parts.sum(), whole, dust)
  for batch in picks {
    expect parts[batch] <= held[batch] + dust
    expect whole == 0 or is_near(parts[batch], whole * held[batch] / held.sum(), 0.001)
  }

  parts
}

// Each batch's exact share of a draw. None if only some of their recipes have the ingredient.
fn Model.share_out(self, receipt: Int, kg: Int, batches: [Int]) -> List<F64>? {
  needs = batches.map(batch => @kg_per_tub(batch, @receipts[receipt].ingredient))
  if needs.any(need => need is none) and needs.any(need => need is not none) { return none }

  var weights = List.filled(4, 0.0)
  for at, batch in batches {
    weights[batch] = F64(@batches[batch].planned) * (needs[at] else 1.0)
  }

  weights.map(weight => F64(kg) * weight / weights.sum())
}

fn Model.draw(
  edit self,
  plant: Factory,
  receipt: Int,
  kg: Int,
  batches: [Int],
  is_late: Bool = false,
) {
  ids = batches.map(batch => batch + 1)
  reply = if is_late {
    plant.draw_late(receipt + 1, Kg(kg), ids)
  } else {
    plant.draw(receipt + 1, Kg(kg), ids)
  }

  available = if is_late { @lost(receipt) } else { @on_shelf(receipt) }
  shared = if F64(kg) <= available + dust { @share_out(receipt, kg, batches) } else { none }
  expect reply.status() == if shared is none { 409 } else { 201 }
  exact = shared else return

  @draws.push(Drawn { receipt, held: held_in(reply, exact) })
  edit events = @receipts[receipt].events
  last_count = events.find_last_where(event => event is :saw(_))
  at = if is_late { last_count else panic("only a count finds a loss") } else { events.size }
  events.insert(at, :took(@draws.size - 1, F64(kg)))
}

fn Model.put_back(edit self, plant: Factory, draw: Int, kg: Int, named: Pick?) {
  reply = plant.put_back(draw + 1, Kg(kg), named.map(batch => batch + 1))
  held = copy @draws[draw].held
  open = picks.map(batch => if named is none or named == batch { held[batch] } else { 0.0 })
  trimmed = @draws[draw].trimmed.map(parts => parts.sum())
  fits = F64(kg) <= min(open.sum(), held.sum() - (trimmed else 0.0)) + dust
  expect (reply.status() == 201) == fits
  if not fits { return }

  exact = picks.map(batch => held[batch] - F64(kg) * open[batch] / open.sum())
  @draws[draw].held = held_in(reply, exact)
  @draws[draw].trimmed = trimmed_in(reply, @draws[draw].held, trimmed)
  @draws[draw].returns.push((F64(kg), named))
  @receipts[@draws[draw].receipt].events.push(:gave_back(draw, F64(kg)))
}

fn Model.weigh(edit self, plant: Factory, draw: Int, kg: Trimmed?) {
  reply = if kg is some(whole) {
    plant.weigh(draw + 1, Kg(whole))
  } else {
    plant.withdraw(draw + 1)
  }

  edit drawn = @draws[draw]
  fits = not drawn.is_cancelled and F64(kg else 0) <= drawn.held.sum() + dust
  expect reply.status() == if fits { 200 } else { 409 }
  if fits {
    drawn.trimmed = trimmed_in(reply, drawn.held, kg.map(whole => F64(whole)))
  }
}

// It's struck out with its returns, and whatever else was entered stays.
fn Model.cancel(edit self, plant: Factory, draw: Int) {
  receipt = @draws[draw].receipt
  var after = copy self
  after.draws[draw] = Drawn { receipt, held: List.filled(4, 0.0), is_cancelled: true }
  after.receipts[receipt].events.retain(event => match event {
    :took(from, _) | :gave_back(from, _) => from != draw
    :saw(_) => true
  })

  fits = not @draws[draw].is_cancelled and after.on_shelf(receipt) >= -dust
  expect plant.cancel(draw + 1).status() == if fits { 200 } else { 409 }
  if fits { self = after }
}

// It's typed again where it stands among the events, and its returns are made again.
fn Model.correct_draw(edit self, plant: Factory, draw: Int, kg: Int, batches: [Int]) {
  reply = plant.correct_draw(draw + 1, Kg(kg), batches.map(batch => batch + 1))
  outcome = if reply.status() == 409 { reply.text_at("code") } else { "{reply.status()}" }
  was = copy @draws[draw]
  if was.is_cancelled {
    expect outcome == "cancelled"
    return
  }

  events = copy @receipts[was.receipt].events
  at = events.find_where(event => event is :took(from, _) and from == draw) else panic("it stands")
  :took(_, typed) = events[at] else panic("that's the draw")
  is_counted = events[at..].any(event => event is :saw(_))
  if F64(kg) - typed
      > (if is_counted { @lost(was.receipt) } else { @on_shelf(was.receipt) }) + dust {
    expect outcome == if is_counted { "more_than_lost" } else { "not_on_shelf" }
    return
  }

  var exact = @share_out(was.receipt, kg, batches) else {
    expect outcome == "not_in_every_recipe"
    return
  }

  // Odd grams decide whether a return fits that takes just about all of one batch's share.
  var may_not_fit = false
  for before, (returned, named) in was.returns {
    from = batches.filter(batch => named == batch or not batches.any(other => named == other))
    open = from.sum(batch => exact[batch])
    doubt = if from.size < batches.size { 0.001 * F64(before + 1) } else { 0.0 }
    if returned > open + doubt + dust {
      expect outcome == "more_than_drawn"
      return
    }

    if returned > open - doubt + dust { may_not_fit = true }
    for batch in from { exact[batch] -= returned * exact[batch] / open }
  }

  if may_not_fit and outcome == "more_than_drawn" { return }
  trimmed = was.trimmed.map(parts => parts.sum())
  fits = (trimmed else 0.0) <= exact.sum() + dust
  expect outcome == if fits { "200" } else { "more_than_kept" }
  if not fits { return }

  held = held_in(reply, exact, roundings: was.returns.size + 1)
  @draws[draw] = Drawn { ..was, held, trimmed: trimmed_in(reply, held, trimmed) }
  @receipts[was.receipt].events[at] = :took(draw, F64(kg))
}

fn Model.count(edit self, plant: Factory, receipt: Int, kg: Int) {
  fits = F64(kg) <= @not_used(receipt) + dust
  expect plant.count(receipt + 1, Kg(kg)).status() == if fits { 201 } else { 409 }
  if fits { @receipts[receipt].events.push(:saw(F64(kg))) }
}

fn Receipt.invoice(self) -> Text {
  kg = Kg.from_float(@kg, :half_up) else panic("it's small")
  cost = Usd.from_float(@cost, :half_up) else panic("it's small")
  delivery(@ingredient, kg, cost, @supplier, days[@day])
}

fn Model.correct_receipt(edit self, plant: Factory, at: Int, right: Receipt) {
  fits = @out(at) <= right.kg + dust
  expect plant.correct_receipt(at + 1, right.invoice()).status() == if fits { 200 } else { 409 }
  if fits { @receipts[at] = right }
}

fn Model.correct_batch(edit self, plant: Factory, batch: Int, right: Batch) {
  fits = @in_force(right) is not none
  expect plant.correct_batch(batch + 1, plan(right.planned, days[right.day], right.soup)).status()
    == if fits { 200 } else { 409 }
  if fits { @batches[batch] = right }
}

fn Model.add_recipe(edit self, recipe: Recipe) {
  body = json.object()
    .put("soup_id", recipe.soup)
    .put("effective_from", days[recipe.day])
    .put("tubs", recipe.formula.tubs)
    .put("lines", recipe.formula.lines)
  expect controller().post("/recipes", body.finish()).status() == 201
  @recipes.push(recipe)
}

fn Model.act(edit self, plant: Factory, action: Action) {
  match action {
    :draw(receipt, kg, batch) => @draw(plant, receipt, kg, [batch])
    :shared_draw(receipt, kg, but) => @draw(plant, receipt, kg, picks.filter(batch => but != batch))
    :late_draw(receipt, kg, only) =>
      @draw(plant, receipt, kg, picks.filter(batch => only is none or only == batch), is_late: true)
    :put_back(age, kg, batch) => if age < @draws.size {
      @put_back(plant, @draws.size - 1 - age, kg, batch)
    }
    :cancel(age) => if age < @draws.size { @cancel(plant, @draws.size - 1 - age) }
    :correct_draw(age, kg, sharing) => if age < @draws.size {
      @correct_draw(plant, @draws.size - 1 - age, kg, match sharing {
        :only(batch) => [batch]
        :all_but(but) => picks.filter(batch => but != batch)
      })
    }
    :weigh(age, kg) => if age < @draws.size { @weigh(plant, @draws.size - 1 - age, kg) }
    :count(receipt, kg) => @count(plant, receipt, kg else 0)
    :correct_weight(at, fives) =>
      @correct_receipt(plant, at, Receipt { ..@receipts[at], kg: F64(5 * fives) })
    :correct_cost(at, fives) =>
      @correct_receipt(plant, at, Receipt { ..@receipts[at], cost: F64(5 * fives) })
    :correct_labels(at, ingredient, supplier) =>
      @correct_receipt(plant, at, Receipt { ..@receipts[at], ingredient, supplier })
    :correct_batch(at, soup, day, planned) =>
      @correct_batch(plant, at, Batch { ..@batches[at], soup, day, planned })
    :pack(batch, tubs) => {
      plant.pack(batch + 1, tubs else 0)
      @batches[batch].tubs = tubs else 0
    }
    :add_recipe(soup, day, pick) => @add_recipe(Recipe { soup, day, formula: formulas[pick] })
    :set_required(batches) => {
      expect set_required_batches(batches).status() == 200
      @required_batches = batches
    }
  }
}

// Three finished batches and an unfinished one, and four receipts that nobody has drawn on.
fn open_model(plant: Factory) -> Model {
  _ = add_named("/soups", "broth")
  _ = add_named("/suppliers", "Hill Roots")
  var model = Model { recipes: [Recipe { soup: carrot_soup, day: 1, formula: formulas[0] }] }
  model.add_recipe(Recipe { soup: broth, day: 2, formula: formulas[1] })

  model.batches = [
    Batch { soup: carrot_soup, day: 1, planned: 10, tubs: 9 },
    Batch { soup: carrot_soup, day: 2, planned: 20, tubs: 21 },
    Batch { soup: carrot_soup, day: 3, planned: 40, tubs: 33 },
    Batch { soup: broth, day: 2, planned: 15 },
  ]
  for batch in model.batches {
    id = plant.start_batch(batch.planned, days[batch.day], batch.soup)
    if batch.tubs is some(tubs) { plant.pack(id, tubs) }
  }

  model.receipts = [
    Receipt { ingredient: carrot, supplier: dale_farm, day: 1, kg: 47, cost: 50 },
    Receipt { ingredient: carrot, supplier: bargain_veg, day: 2, kg: 61, cost: 43.21 },
    Receipt { ingredient: cream, supplier: dale_farm, day: 0, kg: 30, cost: 130 },
    Receipt { ingredient: parsnip, supplier: bargain_veg, day: 3, kg: 70, cost: 55.55 },
  ]
  for receipt in model.receipts {
    expect plant.buyer.post("/receipts", receipt.invoice()).status() == 201
  }

  model
}

// ## The reports

const half_cent: F64 = 0.005 + 0.000_001

const cost_fields: List<Text> = [
  "expected", "actual", "difference", "price", "proportions", "yield", "yield_from_trim",
  "storeroom_loss",
]

fn Model.check_cost(self, batch: Int) {
  report = controller().get("/batches/{batch + 1}/cost")
  expect report.status() == if @batches[batch].tubs is none { 409 } else { 200 }
  tubs = @batches[batch].tubs else return

  made = @formula_of(batch)
  ids = [carrot, cream, parsnip].filter(
    id => made.line(id) is not none or not @receipts_in(batch, id).is_empty()
  )
  rows = List.filled_by(report.int_at("ingredients.size"), at => "ingredients.{at}")
  expect rows.map(row => report.int_at("{row}.ingredient_id")).sorted() == ids
  for row in rows { @check_ingredient(report, row, batch, tubs) }

  for field in cost_fields {
    total = rows.sum(row => float_at(report, "{row}.cost.{field}"))
    expect is_near(float_at(report, "cost.{field}"), total, dust)
  }
}

// Each receipt is off by under a cent for its goods and two for its loss, and each valuation by
// half a cent.
fn Model.check_ingredient(self, report: Reply, row: Str, batch: Int, tubs: Int) {
  id = report.int_at("{row}.ingredient_id")
  receipts = @receipts_in(batch, id)
  used = receipts.sum(receipt => @kept(receipt, batch))
  loss = float_at(report, "{row}.cost.storeroom_loss")
  paid = float_at(report, "{row}.cost.actual") - loss
  expect is_near(float_at(report, "{row}.used_kg"), used, dust)
  expect is_near(loss, receipts.sum(receipt => @loss(receipt, batch)), 0.02 * F64(receipts.size))
  expect is_near(
    paid,
    receipts.sum(receipt => @kept(receipt, batch) * @receipts[receipt].price()),
    0.01 * F64(receipts.size),
  )

  made = @formula_of(batch)
  good = @good_kg(batch, id)
  expect is_near(float_at(report, "{row}.good_kg"), good, dust)
  var at_standard = paid, at_good = paid, in_mix = 0.0, expected = 0.0
  if made.line(id) is some(line) {
    weight = [carrot, cream, parsnip].sum(each => @good_kg(batch, each))
    at_standard = used * line.price_per_kg
    at_good = good * line.price_per_kg
    in_mix = weight * line.kg / made.lines.sum(each => each.kg) * line.price_per_kg
    expected = F64(tubs) * line.kg / F64(made.tubs) * line.price_per_kg
  }

  less_price = paid - float_at(report, "{row}.cost.price")
  less_trim = less_price - float_at(report, "{row}.cost.yield_from_trim")
  less_proportions = less_trim - float_at(report, "{row}.cost.proportions")
  other_yield =
    float_at(report, "{row}.cost.yield") - float_at(report, "{row}.cost.yield_from_trim")
  expect is_near(less_price, at_standard, half_cent)
  expect is_near(less_trim, at_good, half_cent)
  expect is_near(less_proportions, in_mix, half_cent)
  expect is_near(less_proportions - other_yield, expected, half_cent)
  expect is_near(float_at(report, "{row}.cost.expected"), expected, half_cent)
}

// Every cent of each delivery is somewhere, and each finished batch pays just what's traced to it.
fn Model.check_deliveries(self, plant: Factory) {
  var charged = List.filled(4, 0.0)
  for at, receipt in @receipts {
    shown = plant.cook.get("/receipts/{at + 1}")
    expect is_near(float_at(shown, "on_shelf_kg"), @on_shelf(at), dust)
    expect is_near(float_at(shown, "lost_kg"), @lost(at), dust)
    trace = plant.cook.get("/receipts/{at + 1}/trace")
    var found = float_at(trace, "on_shelf") + float_at(trace, "loss_not_charged")
    for link in 0..trace.int_at("links.size") {
      charge =
        float_at(trace, "links.{link}.goods") + float_at(trace, "links.{link}.storeroom_loss")
      charged[trace.int_at("links.{link}.batch_id") - 1] += charge
      found += charge
    }

    expect is_near(found, receipt.cost, dust)
  }

  costs = controller().get("/costs")
  finished = picks.filter(batch => @batches[batch].tubs is not none)
  expect costs.int_at("items.size") == finished.size
  for at, batch in finished {
    expect is_near(float_at(costs, "items.{at}.cost.actual"), charged[batch], dust)
  }
}

// Adds up the batches' own reports, as the controller would by hand. `batches` are those that the
// query lets through.
fn Model.check_total(self, query: Str, batches: [Int]) {
  total = controller().get("/costs/total{query}")
  finished = batches.filter(batch => @batches[batch].tubs is not none)
  reports = finished.map(batch => controller().get("/batches/{batch + 1}/cost"))
  tubs = reports.sum(report => report.int_at("tubs"))
  expect total.int_at("batches") == finished.size and total.int_at("tubs") == tubs
  for field in cost_fields {
    sum = reports.sum(report => float_at(report, "cost.{field}"))
    expect is_near(float_at(total, "cost.{field}"), sum, dust)
  }

  ids = [carrot, cream, parsnip].filter(id => reports.any(each => row_of(each, id) is not none))
  expect total.int_at("ingredients.size") == ids.size
  for at, id in ids {
    expect total.int_at("ingredients.{at}.ingredient_id") == id
    own = reports.filter_map(report => row_of(report, id).map(row => (report, row)))
    for field in cost_fields.map(name => "cost.{name}") + ["used_kg", "good_kg"] {
      sum = own.sum(((report, row)) => float_at(report, "{row}.{field}"))
      expect is_near(float_at(total, "ingredients.{at}.{field}"), sum, dust)
    }
  }

  expect (total.json_at("per_100_tubs") == "null") == (tubs == 0)
  if tubs > 0 { check_per_100(total, tubs) }
}

// Whatever the deliveries of those days cost is charged to a batch, on the shelf, or in the total's
// loss.
fn Model.check_total_loss(self, plant: Factory, query: Str, from: Int, to: Int) {
  var left = 0.0
  for at, receipt in @receipts {
    if not (from <= receipt.day <= to) { continue }
    trace = plant.cook.get("/receipts/{at + 1}/trace")
    left += receipt.cost - float_at(trace, "on_shelf")
    for link in 0..trace.int_at("links.size") {
      left -= float_at(trace, "links.{link}.goods") + float_at(trace, "links.{link}.storeroom_loss")
    }
  }

  expect is_near(float_at(controller().get("/costs/total{query}"), "loss_not_charged"), left, dust)
}

fn row_of(report: Reply, ingredient: Int) -> Text? {
  List
    .filled_by(report.int_at("ingredients.size"), at => "ingredients.{at}")
    .first_where(row => report.int_at("{row}.ingredient_id") == ingredient)
}

fn check_per_100(total: Reply, tubs: Int) {
  cents = cost_fields.map(field => (float_at(total, "cost.{field}") * 100).round())
  exact = cents.map(each => each * 100 / F64(tubs))
  nearest = exact.map(each => each.round())
  shown = cost_fields.map(field => (float_at(total, "per_100_tubs.{field}") * 100).round())
  for at, each in shown { expect (each - exact[at]).abs() < 1 }
  expect adds_up(shown)
  expect shown == nearest or not adds_up(nearest)
}

fn adds_up(cents: [F64]) -> Bool {
  [expected, actual, difference, price, proportions, yield, _, loss] = cents else return false
  actual - expected == difference and price + proportions + yield + loss == difference
}

// What one supplier's goods of one ingredient did, in the finished batches whose recipes have it.
data Record {
  ingredient: Int,
  supplier: Int,
  batches: Int = 0,
  kg: F64 = 0,
  cost: F64 = 0,
  tubs: F64 = 0,
  allowed_kg: F64 = 0,
  goods_by_recipe: F64 = 0,  // What the recipes price these goods at.
  tubs_by_recipe: F64 = 0,   // What they price these tubs at.
}

fn Model.record(self, ingredient: Int, supplier: Int, batches: [Int]) -> Record {
  var record = Record { ingredient, supplier }
  for batch in batches {
    packed = @batches[batch].tubs else continue
    line = @formula_of(batch).line(ingredient) else continue
    kg_per_tub = @kg_per_tub(batch, ingredient) else continue
    alike = @receipts_in(batch, ingredient)
    own = alike.filter(receipt => @receipts[receipt].supplier == supplier)
    if own.is_empty() { continue }

    kg = own.sum(receipt => @kept(receipt, batch))
    tubs = F64(packed) * kg / alike.sum(receipt => @kept(receipt, batch))
    record.batches += 1
    record.kg += kg
    record.cost += own.sum(receipt => @kept(receipt, batch) * @receipts[receipt].price())
    record.tubs += tubs
    record.allowed_kg += tubs * kg_per_tub
    record.goods_by_recipe += kg * line.price_per_kg
    record.tubs_by_recipe += tubs * kg_per_tub * line.price_per_kg
  }

  record
}

// The same for its weighed draws alone, with the tubs that their good weight is enough for.
fn Model.weighed_record(self, ingredient: Int, supplier: Int, batches: [Int]) -> Record {
  var record = Record { ingredient, supplier }
  for batch in batches.filter(each => @batches[each].tubs is not none) {
    line = @formula_of(batch).line(ingredient) else continue
    kg_per_tub = @kg_per_tub(batch, ingredient) else continue
    own = @draws_in(batch, ingredient)
      .filter(draw => draw.trimmed is not none and @receipts[draw.receipt].supplier == supplier)
    if own.is_empty() { continue }

    kg = own.sum(draw => draw.held[batch])
    good = own.sum(draw => @good_weight(draw, batch))
    record.batches += 1
    record.kg += kg
    record.cost += own.sum(draw => draw.held[batch] * @receipts[draw.receipt].price())
    record.tubs += good / kg_per_tub
    record.allowed_kg += good
    record.goods_by_recipe += kg * line.price_per_kg
    record.tubs_by_recipe += good * line.price_per_kg
  }

  record
}

// To four places, with a half rounded up in spite of the floats' error.
fn as_shown(price: F64) -> F64 { (price * 10_000 + 0.000_001).round() / 10_000 }

fn Record.price(self) -> F64 { as_shown(@cost / @kg) }
fn Record.recipe_price(self) -> F64 { as_shown(@goods_by_recipe / @kg) }

// Given no rival, it's compared with the recipes. Each total is moved in its favor by `doubt` times
// a hundredth of a cent, or a milligram.
fn Record.loses_to(self, rival: Record?, doubt: F64) -> Bool {
  (usd, kg) = (doubt * 0.0001, doubt * 0.000_001)
  other = rival else return @price() < @recipe_price() and @cost - usd > @tubs_by_recipe + usd
  @price() < other.price()
    and (@cost - usd) * (other.allowed_kg - kg) > (other.cost + usd) * (@allowed_kg + kg)
}

type Verdict = too_few_batches | cleared | beaten_by_rival | beaten_by_recipes

// The server allows a doubt of one, on totals that it has rounded by up to a half. So it has to
// flag a supplier that loses with more than one and a half, and can't one that needs under a half.
fn Model.check_flag(self, report: Reply, row: Str, own: Record, all: [Record]) -> Verdict {
  is_flagged = report.json_at("{row}.flagged") == "true"
  expect is_flagged == (report.json_at("{row}.beaten_by") != "null")
  if own.batches < @required_batches {
    expect not is_flagged
    return :too_few_batches
  }

  rivals = all.filter(other => {
    other.ingredient == own.ingredient
      and other.supplier != own.supplier
      and other.batches >= @required_batches
  })

  all_are_cheap = rivals.all(rival => rival.price() < rival.recipe_price())
  is_beaten = rivals.any(rival => own.loses_to(rival, 1.51))
  if not is_flagged {
    expect not is_beaten
    expect not (all_are_cheap and own.loses_to(none, 1.51))
    return :cleared
  }

  named = value_at<Int?>(report, "{row}.beaten_by.supplier_id")
  rival = rivals.first_where(other => named == other.supplier)
  expect if named is none { all_are_cheap and not is_beaten } else { rival is not none }
  expect own.loses_to(rival, 0.49)

  price = rival?.price() else own.recipe_price()
  cost = rival.map(other => other.cost * own.allowed_kg / other.allowed_kg) else own.tubs_by_recipe
  expect is_near(float_at(report, "{row}.beaten_by.price_per_kg"), price, 0.000_001)
  expect is_near(float_at(report, "{row}.beaten_by.saving"), own.cost - cost, 0.01)
  for other in rivals.filter(each => own.loses_to(each, 1.51)) {
    expect cost <= other.cost * own.allowed_kg / other.allowed_kg + 0.01
  }

  if rival is none { :beaten_by_recipes } else { :beaten_by_rival }
}

fn Record.check_figures(self, report: Reply, path: Str) {
  expect report.int_at("{path}.batches") == @batches
  expect is_near(float_at(report, "{path}.used_kg"), @kg, dust)
  expect is_near(float_at(report, "{path}.price_per_kg"), @price(), 0.000_001)
  expect is_near(float_at(report, "{path}.yield_percent"), 100 * @allowed_kg / @kg, 0.05 + dust)
  if @tubs == 0 {
    expect report.json_at("{path}.cost_per_tub") == "null"
  } else {
    expect is_near(float_at(report, "{path}.cost_per_tub"), @cost / @tubs, 0.000_051)
  }
}

data Finding { is_on_trimmings: Bool, verdict: Verdict }

// `batches` are those that the query lets through.
fn Model.check_suppliers(self, plant: Factory, query: Str, batches: [Int]) -> List<Finding> {
  report = plant.buyer.get("/supplier-yields{query}")
  records = [carrot, cream, parsnip]
    .flat_map(ingredient => [1, 2, 3].map(supplier => @record(ingredient, supplier, batches)))
    .filter(record => record.batches > 0)
  weighed = records.map(record => @weighed_record(record.ingredient, record.supplier, batches))
  var findings = List<Finding>()
  expect report.int_at("items.size") == records.size

  for at, record in records {
    row = "items.{at}"
    expect report.int_at("{row}.ingredient_id") == record.ingredient
    expect report.int_at("{row}.supplier_id") == record.supplier
    record.check_figures(report, row)
    if weighed[at].batches == 0 {
      expect report.json_at("{row}.weighed") == "null"
    } else {
      weighed[at].check_figures(report, "{row}.weighed")
    }

    is_on_trimmings = weighed[at].batches >= @required_batches
    expect report.text_at("{row}.judged_on") == if is_on_trimmings { "trimmings" } else { "tubs" }
    evidence = if is_on_trimmings { weighed } else { records }
    verdict = @check_flag(report, row, evidence[at], evidence)
    findings.push(Finding { is_on_trimmings, verdict })
  }

  findings
}

fn Model.check(self, plant: Factory) -> List<Finding> {
  for batch in picks { @check_cost(batch) }
  @check_deliveries(plant)

  chosen = picks.filter(at => @batches[at].soup == carrot_soup and @batches[at].day >= 2)
  query = "?soup_id={carrot_soup}&from={days[2]}"
  @check_total("", picks)
  @check_total(query, chosen)
  @check_total_loss(plant, "", 0, 3)
  @check_total_loss(plant, "?from={days[1]}&to={days[2]}", 1, 2)
  @check_suppliers(plant, "", picks) + @check_suppliers(plant, query, chosen)
}

test "the server agrees with the model" (actions: Actions) {
  set_time_limit(5m)
  with_server(() => {
    plant = open_factory()
    var model = open_model(plant)
    for action in actions { model.act(plant, action) }
    _ = model.check(plant)
  })
}

// Generated lists are mostly short. This leans toward draws and returns, so the rest have something
// to restate.
fn next_action(edit rng: random.Rng) -> Action {
  (first, second) = (Pick(rng.below(4)), Pick(rng.below(4)))
  (amount, few) = (Amount(1 + rng.below(25)), Amount(1 + rng.below(6)))
  (soup, maybe): (Soup, Pick?) =
    (Soup(1 + rng.below(2)), if rng.below(2) == 0 { second } else { none })
  match rng.below(17) {
    0..=2 => :draw(first, amount, second)
    3..=4 => :shared_draw(first, amount, maybe)
    5..=7 => :put_back(first, few, maybe)
    8 => :count(first, amount)
    9..=10 => :correct_weight(first, amount)
    11 => :correct_cost(first, amount)
    12 => :correct_labels(first, OneOfThree(1 + rng.below(3)), OneOfThree(1 + rng.below(3)))
    13 => :correct_batch(first, soup, second, amount)
    14 => :pack(first, if maybe == 0 { none } else { amount })
    15 => :set_required(OneOfThree(1 + rng.below(3)))
    else => :add_recipe(soup, first, second)
  }
}

// A late draw needs a loss, so this counts more often too.
fn next_action_with_slips(edit rng: random.Rng) -> Action {
  (receipt, few) = (Pick(rng.below(4)), Amount(1 + rng.below(6)))
  match rng.below(10) {
    0 => :count(receipt, Amount(1 + rng.below(25)))
    1..=2 => :late_draw(receipt, few, if rng.below(2) == 0 { Pick(rng.below(4)) } else { none })
    3 => :cancel(Pick(rng.below(4)))
    else => next_action(edit rng)
  }
}

fn next_action_with_weighings(edit rng: random.Rng) -> Action {
  age = Pick(rng.below(4))
  match rng.below(12) {
    0 => :weigh(age, none)
    1..=3 => :weigh(age, Trimmed(rng.below(8)))
    4..=7 => next_action(edit rng)
    else => next_action_with_slips(edit rng)
  }
}

// Returns the finding on each row of each supplier report.
fn work_a_long_day(seed: u64, next: fn(edit random.Rng) -> Action) -> List<Finding> {
  var rng = random.new(seed), findings = List<Finding>()
  with_server(() => {
    plant = open_factory()
    var model = open_model(plant)
    for _ in 0..12 {
      for _ in 0..5 { model.act(plant, next(edit rng)) }
      findings += model.check(plant)
    }
  })

  findings
}

test "the server agrees with the model all through long days, which reach every verdict" {
  set_time_limit(5m)
  var findings = List<Finding>()
  for seed in 0..12 { findings += work_a_long_day(u64(seed), next_action) }
  for verdict in Verdict.all { expect findings.count(each => each.verdict == verdict) >= 10 }
}

test "the server agrees with the model all through long days with slips to mend" {
  set_time_limit(5m)
  _ = work_a_long_day(u64(each(0..4)), next_action_with_slips)
}

test "the server agrees with the model all through long days with weighings" {
  set_time_limit(5m)
  var findings = List<Finding>()
  for seed in 0..8 {
    findings += work_a_long_day(u64(seed), next_action_with_weighings)
  }

  expect findings.count(each => each.is_on_trimmings) >= 10
}

// Those days seldom come back to one delivery often enough to count it, and then correct its weight
// both ways.
test "the server agrees with the model as one delivery is counted and its weight is corrected" {
  set_time_limit(5m)
  var rng = random.new(u64(each(0..4)))
  with_server(() => {
    plant = open_factory()
    var model = open_model(plant)
    for _ in 0..40 {
      (batch, few) = (Pick(rng.below(4)), Amount(1 + rng.below(6)))
      model.act(plant, match rng.below(6) {
        0 => :draw(0, few, batch)
        1 => :put_back(0, 1, none)
        2 => :count(0, Amount(1 + rng.below(25)))
        else => :correct_weight(0, Amount(1 + rng.below(10)))
      })

      model.check_deliveries(plant)
    }

    _ = model.check(plant)
  })
}

test "the server agrees with the model as one delivery's draws are mended" {
  set_time_limit(5m)
  var rng = random.new(u64(each(0..12)))
  with_server(() => {
    plant = open_factory()
    var model = open_model(plant)
    for _ in 0..25 {
      (batch, amount) = (Pick(rng.below(4)), Amount(1 + rng.below(12)))
      model.act(plant, match rng.below(10) {
        0..=1 => :draw(0, amount, batch)
        2..=4 => :put_back(Pick(rng.below(2)), Amount(1 + rng.below(6)), none)
        5 => :count(0, Amount(1 + rng.below(25)))
        6..=7 => :cancel(Pick(rng.below(4)))
        else => :late_draw(0, amount, if batch == 0 { none } else { batch })
      })

      model.check_deliveries(plant)
    }

    // The books' idea of what was returned only shows once it's lost.
    model.act(plant, :count(0, none))
    _ = model.check(plant)
  })
}

test "the server agrees with the model as one delivery's draws are corrected" {
  set_time_limit(5m)
  var rng = random.new(u64(each(0..10)))
  with_server(() => {
    plant = open_factory()
    var model = open_model(plant)
    for _ in 0..40 {
      (age, batch) = (Pick(rng.below(3)), Pick(rng.below(4)))
      (amount, few) = (Amount(1 + rng.below(20)), Amount(1 + rng.below(4)))
      maybe: Pick? = if rng.below(2) == 0 { batch } else { none }
      model.act(plant, match rng.below(20) {
        0..=1 => :draw(0, amount, batch)
        2 => :shared_draw(0, amount, maybe)
        3 => :late_draw(0, few, maybe)
        4..=8 => :put_back(age, few, maybe)
        9 => :count(0, amount)
        10 => :weigh(age, Trimmed(few))
        11 => :correct_weight(0, Amount(1 + rng.below(10)))
        12 => :correct_batch(batch, Soup(1 + rng.below(2)), 2, amount)
        13 => :cancel(age)
        14..=16 => :correct_draw(age, amount, :only(batch))
        else => :correct_draw(age, amount, :all_but(maybe))
      })

      model.check_deliveries(plant)
    }

    model.act(plant, :count(0, none))
    _ = model.check(plant)
  })
}

// Each supplier has a batch to itself, at prices on both sides of the recipe's.
test "the server agrees with the model as three suppliers' prices and yields change" {
  set_time_limit(5m)
  var rng = random.new(u64(each(0..2)))
  with_server(() => {
    plant = open_factory()
    var model = open_model(plant)
    model.act(plant, :set_required(1))
    for at in 0..3 {
      model.act(plant, :correct_labels(Pick(at), carrot, OneOfThree(at + 1)))
      model.act(plant, :draw(Pick(at), 20, Pick(at)))
    }

    for _ in 0..30 {
      at = Pick(rng.below(3))
      model.act(plant, :correct_cost(at, Amount(4 + rng.below(6))))
      model.act(plant, :pack(at, Amount(10 + rng.below(10))))
      _ = model.check_suppliers(plant, "", picks)
    }
  })
}

test "the server agrees with the model as three suppliers' trimmings change, reaching every verdict" {
  set_time_limit(5m)
  var rng = random.new(0), findings = List<Finding>()
  with_server(() => {
    plant = open_factory()
    var model = open_model(plant)
    model.act(plant, :set_required(1))
    model.act(plant, :add_recipe(carrot_soup, 3, 1))
    for at in 0..3 {
      model.act(plant, :correct_labels(Pick(at), carrot, OneOfThree(at + 1)))
      model.act(plant, :draw(Pick(at), 20, Pick(at)))
    }

    for _ in 0..80 {
      (at, kg) = (Pick(rng.below(3)), Trimmed(rng.below(12)))
      model.act(plant, :correct_cost(at, Amount(4 + rng.below(6))))
      model.act(plant, :weigh(Pick(rng.below(3)), if rng.below(5) == 0 { none } else { kg }))
      findings += model.check_suppliers(plant, "", picks)
    }
  })

  for verdict in [Verdict.cleared, :beaten_by_rival, :beaten_by_recipes] {
    expect findings.count(each => each == Finding { is_on_trimmings: true, verdict }) >= 10
  }
}
