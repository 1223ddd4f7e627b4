// Adds up the costs of any number of batches.
import arrays
import json { Json }
import ./amounts { Kg, Tubs, Usd }
import ./variance { Breakdown, Explanation, IngredientCost }

// A Usd holds only about 92,000 of the dearest batches that the limits allow.
pub type Cents = distinct i128

// JSON shows it just as it does a Usd.
pub Cents is StandIn {
  As = json.Number

  fn stand_in(self) -> json.Number {
    (sign, cents) = (if self < 0 { "-" } else { "" }, i128(self).abs())
    json.Number.of("{sign}{cents / 100}.{Int(cents % 100).zero_pad(2)}") else panic("it's a number")
  }

  fn from_stand_in(take value: json.Number) -> Cents? { Cents((try Usd.read(value.source)).units) }
}

// A Breakdown's figures, for many batches.
pub type Figures {
  pub readonly expected: Cents = 0,
  pub readonly actual: Cents = 0,
  pub readonly difference: Cents = 0,
  pub readonly price: Cents = 0,
  pub readonly proportions: Cents = 0,
  pub readonly yield: Cents = 0,
  pub readonly yield_from_trim: Cents = 0,
  pub readonly storeroom_loss: Cents = 0,
}
  claim @difference == @actual - @expected
  claim @price + @proportions + @yield + @storeroom_loss == @difference

pub Figures is Json

fn Figures.plus(self, cost: Breakdown) -> Figures {
  Figures {
    expected: @expected + Cents(cost.expected.units),
    actual: @actual + Cents(cost.actual.units),
    difference: @difference + Cents(cost.difference.units),
    price: @price + Cents(cost.price.units),
    proportions: @proportions + Cents(cost.proportions.units),
    yield: @yield + Cents(cost.yield.units),
    yield_from_trim: @yield_from_trim + Cents(cost.yield_from_trim.units),
    storeroom_loss: @storeroom_loss + Cents(cost.storeroom_loss.units),
  }
}

// Each figure is the nearest cent, unless those wouldn't add up.
fn Figures.per_100(self, tubs: Int) -> Figures {
  require tubs > 0 and @expected >= 0 and @actual >= 0

  (expected, actual) = (@expected.per_100(tubs), @actual.per_100(tubs))
  difference = actual - expected
  causes = round_to_fit([@price, @proportions, @yield, @storeroom_loss], tubs, difference)
  Figures {
    expected,
    actual,
    difference,
    price: causes[0],
    proportions: causes[1],
    yield: causes[2],
    yield_from_trim: @yield_from_trim.per_100(tubs),
    storeroom_loss: causes[3],
  }
}

// The causes per 100 tubs. Each odd cent goes to the one that it leaves closest to exact.
fn round_to_fit(causes: [Cents; 4], tubs: Int, difference: Cents) -> [Cents; 4] {
  var rounded = arrays.map(causes, cause => cause.per_100(tubs))
  while rounded.sum() != difference {
    step = if rounded.sum() < difference { 1 } else { -1 }
    at = [0, 1, 2, 3].max_by(each => (causes[each] * 100 - rounded[each] * tubs) * step) else never
    rounded[at] += Cents(step)
  }

  rounded
}

fn Cents.per_100(self, tubs: Int) -> Cents {
  require tubs > 0

  Cents((i128(self) * 100).div_round(tubs, :half_up) else never)
}

pub data IngredientTotal is Json {
  ingredient_id: Int,
  used_kg: Kg = 0,
  good_kg: Kg = 0,
  cost: Figures = Figures {},
}

pub type Totals {
  pub readonly batches: Int = 0,
  pub readonly tubs: Int = 0,
  pub readonly cost: Figures = Figures {},
  by_ingredient: Map<Int, IngredientTotal> = Map(),
}

pub fn Totals.new() -> Totals { Totals {} }

pub fn Totals.add(edit self, tubs: Tubs, batch: Explanation) {
  @batches += 1
  @tubs += tubs
  @cost = @cost.plus(batch.total)
  for row in batch.ingredients {
    id = row.ingredient_id
    edit total = @by_ingredient.get_or_insert(id, IngredientTotal { ingredient_id: id })
    total.used_kg += row.used_kg
    total.good_kg += row.good_kg
    total.cost = total.cost.plus(row.cost)
  }
}

pub fn Totals.ingredients(self) -> List<IngredientTotal> {
  @by_ingredient.values().sorted_by(total => total.ingredient_id)
}

pub fn Totals.per_100_tubs(self) -> Figures? {
  if @tubs == 0 { none } else { @cost.per_100(@tubs) }
}
