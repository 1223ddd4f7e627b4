// A plain model of the factory's books. It uses floats and the textbook formulas, never rounds, and
// calls none of the program's code.
import json
import /src/factory { carrot, cream, parsnip }

// What left the storeroom, came back to it, or was seen in it.
pub type Event = took(draw: Int, kg: F64) | gave_back(draw: Int, kg: F64) | saw(F64)

// A delivery. Its events are in the order that they happened, whenever they were entered.
pub data Receipt {
  ingredient: Int,
  supplier: Int,
  day: Int,
  kg: F64,
  cost: F64,
  events: List<Event> = [],
}

pub data Line is json.Json { ingredient_id: Int, kg: F64, price_per_kg: F64, trim_percent: F64 }

// What a recipe says, apart from its soup and day: these lines make this many tubs.
pub data Formula { tubs: Int, lines: List<Line> }

pub data Recipe { soup: Int, day: Int, formula: Formula }

// It's unfinished until it has `tubs`.
pub data Batch { soup: Int, day: Int, planned: Int, tubs: Int? = none }

// A draw. `held` and `trimmed` have a weight for each of the four batches.
pub data Drawn {
  receipt: Int,
  held: List<F64>,
  returns: List<(F64, Int?)> = [],  // Each with the batch that it named.
  trimmed: List<F64>? = none,
  is_cancelled: Bool = false,
}

// The whole factory. It knows a receipt, batch or draw by its position, which is one less than its
// id, and a day by its position in `days`.
pub data Model {
  recipes: List<Recipe>,
  receipts: List<Receipt> = [],
  batches: List<Batch> = [],
  draws: List<Drawn> = [],
  required_batches: Int = 3,
}

pub const picks: List<Int> = [0, 1, 2, 3]
pub const days: List<Text> = ["2026-12-31", "2027-01-01", "2027-03-01", "2027-03-02"]
pub const broth = 2

fn formula(tubs: Int, lines: [(Int, F64, F64, F64)]) -> Formula {
  Formula {
    tubs,
    lines: lines.map(((id, kg, price, trim_percent)) => Line {
      ingredient_id: id,
      kg,
      price_per_kg: price,
      trim_percent,
    }),
  }
}

// The first is the one that `open_factory` adds.
pub const formulas: List<Formula> = [
  formula(100, [(carrot, 80, 1, 0), (cream, 20, 4, 0)]),
  formula(30, [(carrot, 41, 0.85, 20), (cream, 3, 4.5, 0), (parsnip, 1, 1.1, 90)]),
  formula(7, [(parsnip, 2.25, 0.9, 33.3), (carrot, 3.5, 1.3333, 12.5)]),
  formula(50, [(cream, 11, 5, 0.1)]),
]

// The last to be entered, of those with the latest day that has come.
pub fn Model.in_force(self, batch: Batch) -> Formula? {
  for day in reverse 0..=batch.day {
    if @recipes.last_where(each => each.soup == batch.soup and each.day == day) is some(recipe) {
      return recipe.formula
    }
  }

  none
}

pub fn Model.formula_of(self, batch: Int) -> Formula {
  @in_force(@batches[batch]) else panic("a batch always has a recipe")
}

pub fn Formula.line(self, ingredient: Int) -> Line? {
  @lines.first_where(line => line.ingredient_id == ingredient)
}

pub fn Model.kg_per_tub(self, batch: Int, ingredient: Int) -> F64? {
  made = @formula_of(batch)
  (try made.line(ingredient)).kg / F64(made.tubs)
}

pub fn Receipt.price(self) -> F64 { @cost / @kg }

// Put back, and not drawn again.
pub fn Receipt.returned(self) -> F64 {
  var returned = 0.0
  for event in @events {
    returned = match event {
      :took(_, kg) => max(returned - kg, 0.0)
      :gave_back(_, kg) => returned + kg
      :saw(_) => returned
    }
  }

  returned
}

// What the last count saw, less what has left the storeroom since.
pub fn Receipt.seen(self) -> F64? {
  var seen: F64? = none
  for event in @events {
    seen = match event {
      :took(_, kg) => seen.map(before => before - kg)
      :gave_back(_, kg) => seen.map(before => before + kg)
      :saw(kg) => kg
    }
  }

  seen
}

pub fn Model.kept(self, receipt: Int, batch: Int) -> F64 {
  @draws.filter(each => each.receipt == receipt).sum(each => each.held[batch])
}

pub fn Model.out(self, receipt: Int) -> F64 { picks.sum(batch => @kept(receipt, batch)) }
pub fn Model.not_used(self, receipt: Int) -> F64 { @receipts[receipt].kg - @out(receipt) }

pub fn Model.on_shelf(self, receipt: Int) -> F64 {
  min(@receipts[receipt].seen() else @not_used(receipt), @not_used(receipt))
}

pub fn Model.lost(self, receipt: Int) -> F64 { @not_used(receipt) - @on_shelf(receipt) }

// The receipts of an ingredient that a batch kept some of.
pub fn Model.receipts_in(self, batch: Int, ingredient: Int) -> List<Int> {
  picks.filter(
    receipt => @receipts[receipt].ingredient == ingredient and @kept(receipt, batch) > dust
  )
}

// The draws of an ingredient that a batch kept some of.
pub fn Model.draws_in(self, batch: Int, ingredient: Int) -> List<Drawn> {
  @draws.filter(
    each => @receipts[each.receipt].ingredient == ingredient and each.held[batch] > dust
  )
}

pub fn Model.good_weight(self, draw: Drawn, batch: Int) -> F64 {
  trimmed = draw.trimmed else return draw.held[batch]
  percent = @formula_of(batch).line(@receipts[draw.receipt].ingredient)?.trim_percent else 0.0
  left = draw.held[batch] - trimmed[batch]
  if left < dust { 0 } else { left / (1 - percent / 100) }
}

// To the nearest gram, with a half rounded up in spite of the floats' error.
pub fn Model.good_kg(self, batch: Int, ingredient: Int) -> F64 {
  exact = @draws_in(batch, ingredient).sum(draw => @good_weight(draw, batch))
  (exact * 1000 + 0.000_001).round() / 1000
}

pub fn Model.loss(self, at: Int, batch: Int) -> F64 {
  receipt = @receipts[at]
  lost = @lost(at)
  never_drawn = max(@not_used(at) - receipt.returned(), 0.0)
  min(lost, never_drawn) * receipt.price() * @kept(at, batch) / (receipt.kg - lost)
}

pub fn is_near(a: F64, b: F64, within: F64) -> Bool { (a - b).abs() <= within }

// Less than a gram, for the floats' own error.
pub const dust: F64 = 0.0001
