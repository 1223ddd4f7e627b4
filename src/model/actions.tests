// Takes each action in the server and in the model, and checks that they accept the same ones.
import json
import server/scenarios { Reply }
import /src/amounts { Kg, Usd }
import /src/factory {
  Factory, add_named, bargain_veg, carrot, carrot_soup, controller, cream, dale_farm, delivery,
  parsnip, plan, set_required_batches,
}
import /src/replies { float_at }
import ./state { Batch, Drawn, Model, Receipt, Recipe, broth, days, dust, formulas, is_near, picks }

// One of four receipts, batches, days or formulas, or of the latest four draws, newest first.
pub type Pick = Int where 0 <= it <= 3
pub type Amount = Int where 1 <= it <= 25
pub type Trimmed = Int where 0 <= it <= 25
pub type Soup = Int where 1 <= it <= 2
pub type OneOfThree = Int where 1 <= it <= 3

pub type Sharing = only(Pick) | all_but(Pick?)

pub type Action =
  | draw(Pick, Amount, Pick)
  | shared_draw(Pick, Amount, Pick?)  // For all the batches, or all but one.
  | late_draw(Pick, Amount, Pick?)    // For one batch, or all of them.
  | put_back(Pick, Amount, Pick?)
  | cancel(Pick)
  | correct_draw(Pick, Amount, Sharing)
  | weigh(Pick, Trimmed?)  // With no weight, it's withdrawn.
  | count(Pick, Amount?)
  | correct_weight(Pick, Amount)  // These three correct a receipt. Amounts are in fives.
  | correct_cost(Pick, Amount)
  | correct_labels(Pick, OneOfThree, OneOfThree)  // Its ingredient and supplier.
  | correct_batch(Pick, Soup, Pick, Amount)
  | pack(Pick, Amount?)
  | add_recipe(Soup, Pick, Pick)
  | set_required(OneOfThree)

pub type Actions = List<Action> where it.size <= 30

// The server's shares have to be within a gram of `exact`, for each time that they've been rounded.
// The model then goes on from them.
fn held_in(reply: Reply, exact: [F64], roundings: Int = 1) -> List<F64> {
  var held = List.filled(4, 0.0)
  for at in 0..reply.int_at("shares.size") {
    held[reply.int_at("shares.{at}.batch_id") - 1] =
      float_at(reply, "shares.{at}.drawn_kg") - float_at(reply, "shares.{at}.returned_kg")
  }

  expect picks.all(batch => is_near(held[batch], exact[batch], 0.001 * F64(roundings)))
  expect is_near(held.sum(), exact.sum(), dust)
  held
}

// The same goes for each batch's part of `kg` of trimmings, which can't be more than it holds.
fn trimmed_in(reply: Reply, held: [F64], kg: F64?) -> List<F64>? {
  shares = List.filled_by(reply.int_at("shares.size"), at => "shares.{at}")
  whole = kg else {
    expect reply.json_at("trimmed_kg") == "null"
    expect shares.all(share => reply.json_at("{share}.trimmed_kg") == "null")
    return none
  }

  var parts = List.filled(4, 0.0)
  for share in shares {
    parts[reply.int_at("{share}.batch_id") - 1] = float_at(reply, "{share}.trimmed_kg")
  }

  expect is_near(float_at(reply, "trimmed_kg"), whole, dust) and is_near(parts.sum(), whole, dust)
  for batch in picks {
    expect parts[batch] <= held[batch] + dust
    expect whole == 0 or is_near(parts[batch], whole * held[batch] / held.sum(), 0.001)
  }

  parts
}

// Each batch's exact share of a draw. None if only some of their recipes have the ingredient.
fn Model.share_out(self, receipt: Int, kg: Int, batches: [Int]) -> List<F64>? {
  needs = batches.map(batch => @kg_per_tub(batch, @receipts[receipt].ingredient))
  if needs.any(need => need is none) and needs.any(need => need is not none) { return none }

  var weights = List.filled(4, 0.0)
  for at, batch in batches {
    weights[batch] = F64(@batches[batch].planned) * (needs[at] else 1.0)
  }

  weights.map(weight => F64(kg) * weight / weights.sum())
}

fn Model.draw(
  edit self,
  plant: Factory,
  receipt: Int,
  kg: Int,
  batches: [Int],
  is_late: Bool = false,
) {
  ids = batches.map(batch => batch + 1)
  reply = if is_late {
    plant.draw_late(receipt + 1, Kg(kg), ids)
  } else {
    plant.draw(receipt + 1, Kg(kg), ids)
  }

  available = if is_late { @lost(receipt) } else { @on_shelf(receipt) }
  shared = if F64(kg) <= available + dust { @share_out(receipt, kg, batches) } else { none }
  expect reply.status() == if shared is none { 409 } else { 201 }
  exact = shared else return

  @draws.push(Drawn { receipt, held: held_in(reply, exact) })
  edit events = @receipts[receipt].events
  last_count = events.find_last_where(event => event is :saw(_))
  at = if is_late { last_count else panic("only a count finds a loss") } else { events.size }
  events.insert(at, :took(@draws.size - 1, F64(kg)))
}

fn Model.put_back(edit self, plant: Factory, draw: Int, kg: Int, named: Pick?) {
  reply = plant.put_back(draw + 1, Kg(kg), named.map(batch => batch + 1))
  held = copy @draws[draw].held
  open = picks.map(batch => if named is none or named == batch { held[batch] } else { 0.0 })
  trimmed = @draws[draw].trimmed.map(parts => parts.sum())
  fits = F64(kg) <= min(open.sum(), held.sum() - (trimmed else 0.0)) + dust
  expect (reply.status() == 201) == fits
  if not fits { return }

  exact = picks.map(batch => held[batch] - F64(kg) * open[batch] / open.sum())
  @draws[draw].held = held_in(reply, exact)
  @draws[draw].trimmed = trimmed_in(reply, @draws[draw].held, trimmed)
  @draws[draw].returns.push((F64(kg), named))
  @receipts[@draws[draw].receipt].events.push(:gave_back(draw, F64(kg)))
}

fn Model.weigh(edit self, plant: Factory, draw: Int, kg: Trimmed?) {
  reply = if kg is some(whole) {
    plant.weigh(draw + 1, Kg(whole))
  } else {
    plant.withdraw(draw + 1)
  }

  edit drawn = @draws[draw]
  fits = not drawn.is_cancelled and F64(kg else 0) <= drawn.held.sum() + dust
  expect reply.status() == if fits { 200 } else { 409 }
  if fits {
    drawn.trimmed = trimmed_in(reply, drawn.held, kg.map(whole => F64(whole)))
  }
}

// It's struck out with its returns, and whatever else was entered stays.
fn Model.cancel(edit self, plant: Factory, draw: Int) {
  receipt = @draws[draw].receipt
  var after = copy self
  after.draws[draw] = Drawn { receipt, held: List.filled(4, 0.0), is_cancelled: true }
  after.receipts[receipt].events.retain(event => match event {
    :took(from, _) | :gave_back(from, _) => from != draw
    :saw(_) => true
  })

  fits = not @draws[draw].is_cancelled and after.on_shelf(receipt) >= -dust
  expect plant.cancel(draw + 1).status() == if fits { 200 } else { 409 }
  if fits { self = after }
}

// It's typed again where it stands among the events, and its returns are made again.
fn Model.correct_draw(edit self, plant: Factory, draw: Int, kg: Int, batches: [Int]) {
  reply = plant.correct_draw(draw + 1, Kg(kg), batches.map(batch => batch + 1))
  outcome = if reply.status() == 409 { reply.text_at("code") } else { "{reply.status()}" }
  was = copy @draws[draw]
  if was.is_cancelled {
    expect outcome == "cancelled"
    return
  }

  events = copy @receipts[was.receipt].events
  at = events.find_where(event => event is :took(from, _) and from == draw) else panic("it stands")
  :took(_, typed) = events[at] else panic("that's the draw")
  is_counted = events[at..].any(event => event is :saw(_))
  if F64(kg) - typed
      > (if is_counted { @lost(was.receipt) } else { @on_shelf(was.receipt) }) + dust {
    expect outcome == if is_counted { "more_than_lost" } else { "not_on_shelf" }
    return
  }

  var exact = @share_out(was.receipt, kg, batches) else {
    expect outcome == "not_in_every_recipe"
    return
  }

  // Odd grams decide whether a return fits that takes just about all of one batch's share.
  var may_not_fit = false
  for before, (returned, named) in was.returns {
    from = batches.filter(batch => named == batch or not batches.any(other => named == other))
    open = from.sum(batch => exact[batch])
    doubt = if from.size < batches.size { 0.001 * F64(before + 1) } else { 0.0 }
    if returned > open + doubt + dust {
      expect outcome == "more_than_drawn"
      return
    }

    if returned > open - doubt + dust { may_not_fit = true }
    for batch in from { exact[batch] -= returned * exact[batch] / open }
  }

  if may_not_fit and outcome == "more_than_drawn" { return }
  trimmed = was.trimmed.map(parts => parts.sum())
  fits = (trimmed else 0.0) <= exact.sum() + dust
  expect outcome == if fits { "200" } else { "more_than_kept" }
  if not fits { return }

  held = held_in(reply, exact, roundings: was.returns.size + 1)
  @draws[draw] = Drawn { ..was, held, trimmed: trimmed_in(reply, held, trimmed) }
  @receipts[was.receipt].events[at] = :took(draw, F64(kg))
}

fn Model.count(edit self, plant: Factory, receipt: Int, kg: Int) {
  fits = F64(kg) <= @not_used(receipt) + dust
  expect plant.count(receipt + 1, Kg(kg)).status() == if fits { 201 } else { 409 }
  if fits { @receipts[receipt].events.push(:saw(F64(kg))) }
}

fn Receipt.invoice(self) -> Text {
  kg = Kg.from_float(@kg, :half_up) else panic("it's small")
  cost = Usd.from_float(@cost, :half_up) else panic("it's small")
  delivery(@ingredient, kg, cost, @supplier, days[@day])
}

fn Model.correct_receipt(edit self, plant: Factory, at: Int, right: Receipt) {
  fits = @out(at) <= right.kg + dust
  expect plant.correct_receipt(at + 1, right.invoice()).status() == if fits { 200 } else { 409 }
  if fits { @receipts[at] = right }
}

fn Model.correct_batch(edit self, plant: Factory, batch: Int, right: Batch) {
  fits = @in_force(right) is not none
  expect plant.correct_batch(batch + 1, plan(right.planned, days[right.day], right.soup)).status()
    == if fits { 200 } else { 409 }
  if fits { @batches[batch] = right }
}

fn Model.add_recipe(edit self, recipe: Recipe) {
  body = json.object()
    .put("soup_id", recipe.soup)
    .put("effective_from", days[recipe.day])
    .put("tubs", recipe.formula.tubs)
    .put("lines", recipe.formula.lines)
  expect controller().post("/recipes", body.finish()).status() == 201
  @recipes.push(recipe)
}

pub fn act(edit model: Model, plant: Factory, action: Action) {
  match action {
    :draw(receipt, kg, batch) => model.draw(plant, receipt, kg, [batch])
    :shared_draw(receipt, kg, but) =>
      model.draw(plant, receipt, kg, picks.filter(batch => but != batch))
    :late_draw(receipt, kg, only) => model.draw(
      plant,
      receipt,
      kg,
      picks.filter(batch => only is none or only == batch),
      is_late: true,
    )
    :put_back(age, kg, batch) => if age < model.draws.size {
      model.put_back(plant, model.draws.size - 1 - age, kg, batch)
    }
    :cancel(age) => if age < model.draws.size { model.cancel(plant, model.draws.size - 1 - age) }
    :correct_draw(age, kg, sharing) => if age < model.draws.size {
      model.correct_draw(plant, model.draws.size - 1 - age, kg, match sharing {
        :only(batch) => [batch]
        :all_but(but) => picks.filter(batch => but != batch)
      })
    }
    :weigh(age, kg) => if age < model.draws.size {
      model.weigh(plant, model.draws.size - 1 - age, kg)
    }
    :count(receipt, kg) => model.count(plant, receipt, kg else 0)
    :correct_weight(at, fives) =>
      model.correct_receipt(plant, at, Receipt { ..model.receipts[at], kg: F64(5 * fives) })
    :correct_cost(at, fives) =>
      model.correct_receipt(plant, at, Receipt { ..model.receipts[at], cost: F64(5 * fives) })
    :correct_labels(at, ingredient, supplier) =>
      model.correct_receipt(plant, at, Receipt { ..model.receipts[at], ingredient, supplier })
    :correct_batch(at, soup, day, planned) =>
      model.correct_batch(plant, at, Batch { ..model.batches[at], soup, day, planned })
    :pack(batch, tubs) => {
      plant.pack(batch + 1, tubs else 0)
      model.batches[batch].tubs = tubs else 0
    }
    :add_recipe(soup, day, pick) => model.add_recipe(Recipe { soup, day, formula: formulas[pick] })
    :set_required(batches) => {
      expect set_required_batches(batches).status() == 200
      model.required_batches = batches
    }
  }
}

// Three finished batches and an unfinished one, and four receipts that nobody has drawn on.
pub fn open_model(plant: Factory) -> Model {
  _ = add_named("/soups", "broth")
  _ = add_named("/suppliers", "Hill Roots")
  var model = Model { recipes: [Recipe { soup: carrot_soup, day: 1, formula: formulas[0] }] }
  model.add_recipe(Recipe { soup: broth, day: 2, formula: formulas[1] })

  model.batches = [
    Batch { soup: carrot_soup, day: 1, planned: 10, tubs: 9 },
    Batch { soup: carrot_soup, day: 2, planned: 20, tubs: 21 },
    Batch { soup: carrot_soup, day: 3, planned: 40, tubs: 33 },
    Batch { soup: broth, day: 2, planned: 15 },
  ]
  for batch in model.batches {
    id = plant.start_batch(batch.planned, days[batch.day], batch.soup)
    if batch.tubs is some(tubs) { plant.pack(id, tubs) }
  }

  model.receipts = [
    Receipt { ingredient: carrot, supplier: dale_farm, day: 1, kg: 47, cost: 50 },
    Receipt { ingredient: carrot, supplier: bargain_veg, day: 2, kg: 61, cost: 43.21 },
    Receipt { ingredient: cream, supplier: dale_farm, day: 0, kg: 30, cost: 130 },
    Receipt { ingredient: parsnip, supplier: bargain_veg, day: 3, kg: 70, cost: 55.55 },
  ]
  for receipt in model.receipts {
    expect plant.buyer.post("/receipts", receipt.invoice()).status() == 201
  }

  model
}
