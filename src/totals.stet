// Adds up the costs of any number of batches.
import json { Json }
import ./amounts { Kg, Tubs, Usd }
import ./variance { Breakdown, Explanation, IngredientCost }

// A Usd holds only about 92,000 of the dearest batches that the limits allow.
pub type Cents = distinct i128

// JSON shows it just as it does a Usd.
pub Cents is StandIn {
  As = json.Number

  fn stand_in(self) -> json.Number {
    (sign, cents) = (if self < 0 { "-" } else { "" }, i128(self).abs())
    json.Number.of("{sign}{cents / 100}.{Int(cents % 100).zero_pad(2)}") else panic("it's a number")
  }

  fn from_stand_in(take value: json.Number) -> Cents? { Cents((try Usd.read(value.source)).units) }
}

// A Breakdown's figures, for many batches.
pub type Figures {
  pub readonly expected: Cents = 0,
  pub readonly actual: Cents = 0,
  pub readonly difference: Cents = 0,
  pub readonly price: Cents = 0,
  pub readonly proportions: Cents = 0,
  pub readonly yield: Cents = 0,
  pub readonly yield_from_trim: Cents = 0,
  pub readonly storeroom_loss: Cents = 0,
}
  claim @difference == @actual - @expected
  claim @price + @proportions + @yield + @storeroom_loss == @difference

pub Figures is Json

fn Figures.plus(self, cost: Breakdown) -> Figures {
  Figures {
    expected: @expected + Cents(cost.expected.units),
    actual: @actual + Cents(cost.actual.units),
    difference: @difference + Cents(cost.difference.units),
    price: @price + Cents(cost.price.units),
    proportions: @proportions + Cents(cost.proportions.units),
    yield: @yield + Cents(cost.yield.units),
    yield_from_trim: @yield_from_trim + Cents(cost.yield_from_trim.units),
    storeroom_loss: @storeroom_loss + Cents(cost.storeroom_loss.units),
  }
}

// Each figure is the nearest cent, unless those wouldn't add up.
fn Figures.per_100(self, tubs: Int) -> Figures {
  require tubs > 0 and @expected >= 0 and @actual >= 0
  claim is_rounded(result, self, tubs)

  (expected, actual) = (@expected.per_100(tubs), @actual.per_100(tubs))
  difference = actual - expected
  causes = round_to_fit([@price, @proportions, @yield, @storeroom_loss], tubs, difference)
  Figures {
    expected,
    actual,
    difference,
    price: causes[0],
    proportions: causes[1],
    yield: causes[2],
    yield_from_trim: @yield_from_trim.per_100(tubs),
    storeroom_loss: causes[3],
  }
}

// The causes per 100 tubs. Each odd cent goes to the one that it leaves closest to exact.
fn round_to_fit(causes: [Cents; 4], tubs: Int, difference: Cents) -> List<Cents> {
  require tubs > 0

  spec sum = i128(causes[0]) + i128(causes[1]) + i128(causes[2]) + i128(causes[3])
  proved require -tubs < i128(difference) * tubs - sum * 100 < tubs
  claim terminates
  claim result.size == 4 and result[0] + result[1] + result[2] + result[3] == difference
  claim every at in 0..4 { is_within_a_cent(result[at], causes[at], tubs) }

  spec fits = nearest(causes[0], tubs)
      + nearest(causes[1], tubs)
      + nearest(causes[2], tubs)
      + nearest(causes[3], tubs)
    == i128(difference)
  claim if fits {
    every at in 0..4 { i128(result[at]) == nearest(causes[at], tubs) }
  }

  var rounded = causes.map(cause => cause.per_100(tubs))
  while rounded.sum() != difference {
    invariant every at in 0..4 { is_within_a_cent(rounded[at], causes[at], tubs) }
    decreases gap(rounded, difference)

    step = if rounded.sum() < difference { 1 } else { -1 }
    owed = [0, 1, 2, 3].map(each => (causes[each] * 100 - rounded[each] * tubs) * step)
    at = owed.find_max_by(each => each) else never

    // The sum is at least a cent out, so some cause was rounded away from where it has to go.
    prove i128(rounded.sum())
      == i128(rounded[0]) + i128(rounded[1]) + i128(rounded[2]) + i128(rounded[3])
    prove owed[0] > 0 or owed[1] > 0 or owed[2] > 0 or owed[3] > 0
    rounded[at] += Cents(step)
  }

  rounded
}

fn Cents.per_100(self, tubs: Int) -> Cents {
  require tubs > 0
  claim i128(result) == nearest(self, tubs)

  Cents((i128(self) * 100).div_round(tubs, :half_up) else never)
}

pub data IngredientTotal is Json {
  ingredient_id: Int,
  used_kg: Kg = 0,
  good_kg: Kg = 0,
  cost: Figures = Figures {},
}

pub type Totals {
  pub readonly batches: Int = 0,
  pub readonly tubs: Int = 0,
  pub readonly cost: Figures = Figures {},
  by_ingredient: Map<Int, IngredientTotal> = Map(),
}
  claim every id, total in @by_ingredient { total.ingredient_id == id }

pub fn Totals.new() -> Totals {
  claim result.batches == 0 and result.tubs == 0 and result.by_ingredient.is_empty()
  claim result.cost == Figures {}

  Totals {}
}

pub fn Totals.add(edit self, tubs: Tubs, batch: Explanation) {
  claim @batches == old @batches + 1 and @tubs == old @tubs + tubs
  claim adds(@cost, old @cost, [batch.total])
  claim adds_rows(@by_ingredient, old @by_ingredient, batch.ingredients)

  @batches += 1
  @tubs += tubs
  @cost = @cost.plus(batch.total)
  for at, row in batch.ingredients {
    // The lemma below extends this by one row.
    invariant adds_rows(@by_ingredient, old @by_ingredient, batch.ingredients[..at])

    spec (done, so_far) = (batch.ingredients[..at], @by_ingredient)
    add_row(edit @by_ingredient, row)
    proof one_after_another(old @by_ingredient, so_far, @by_ingredient, done, [row])
  }
}

fn add_row(edit totals: Map<Int, IngredientTotal>, row: IngredientCost) {
  claim adds_rows(totals, old totals, [row])

  id = row.ingredient_id
  edit total = totals.get_or_insert(id, IngredientTotal { ingredient_id: id })
  total.used_kg += row.used_kg
  total.good_kg += row.good_kg
  total.cost = total.cost.plus(row.cost)
}

pub fn Totals.ingredients(self) -> List<IngredientTotal> {
  claim is_permutation(result, @by_ingredient.values())
  claim every at in 1..result.size { result[at - 1].ingredient_id <= result[at].ingredient_id }

  @by_ingredient.values().sorted_by(total => total.ingredient_id)
}

pub fn Totals.per_100_tubs(self) -> Figures? {
  claim (result is none) == (@tubs == 0)
  claim if result is some(shown) { is_rounded(shown, @cost, @tubs) }

  if @tubs == 0 { none } else { @cost.per_100(@tubs) }
}

// ## What the figures mean

spec fn adds(after: Figures, before: Figures, costs: [Breakdown]) -> Bool {
  i128(after.expected - before.expected) == costs.sum(cost => cost.expected.units)
    and i128(after.actual - before.actual) == costs.sum(cost => cost.actual.units)
    and i128(after.difference - before.difference) == costs.sum(cost => cost.difference.units)
    and i128(after.price - before.price) == costs.sum(cost => cost.price.units)
    and i128(after.proportions - before.proportions) == costs.sum(cost => cost.proportions.units)
    and i128(after.yield - before.yield) == costs.sum(cost => cost.yield.units)
    and i128(after.yield_from_trim - before.yield_from_trim)
      == costs.sum(cost => cost.yield_from_trim.units)
    and i128(after.storeroom_loss - before.storeroom_loss)
      == costs.sum(cost => cost.storeroom_loss.units)
}

// Each row goes to its own ingredient, and an ingredient only has a total once it has had a row.
spec fn adds_rows(
  after: Map<Int, IngredientTotal>,
  before: Map<Int, IngredientTotal>,
  rows: [IngredientCost],
) -> Bool {
  every id: Int {
    zero = IngredientTotal { ingredient_id: id }
    (now, was) = (after.get(id) else zero, before.get(id) else zero)
    own = rows.filter(row => row.ingredient_id == id)
    after.has(id) == (before.has(id) or own.size > 0)
      and now.used_kg == was.used_kg + own.sum(row => row.used_kg)
      and now.good_kg == was.good_kg + own.sum(row => row.good_kg)
      and adds(now.cost, was.cost, costs_of(id, rows))
  }
}

spec fn costs_of(id: Int, rows: [IngredientCost]) -> [Breakdown] {
  rows.filter(row => row.ingredient_id == id).map(row => row.cost)
}

// So however many rows are added, in however many steps, each total is the sum of its own.
proof fn one_after_another(
  before: Map<Int, IngredientTotal>,
  between: Map<Int, IngredientTotal>,
  after: Map<Int, IngredientTotal>,
  first: [IngredientCost],
  second: [IngredientCost],
) {
  require adds_rows(between, before, first) and adds_rows(after, between, second)
  claim adds_rows(after, before, first + second)

  prove every id: Int {
    costs_of(id, first + second) == costs_of(id, first) + costs_of(id, second)
  }
}

// Every figure is within a cent. Three are always the nearest cent, and so are the rest if those
// add up.
spec fn is_rounded(shown: Figures, total: Figures, tubs: Int) -> Bool {
  difference = nearest(total.difference, tubs)
  (price, proportions) = (nearest(total.price, tubs), nearest(total.proportions, tubs))
  (yield, loss) = (nearest(total.yield, tubs), nearest(total.storeroom_loss, tubs))
  add_up = difference == nearest(total.actual, tubs) - nearest(total.expected, tubs)
    and difference == price + proportions + yield + loss

  is_within_a_cent(shown.expected, total.expected, tubs)
    and is_within_a_cent(shown.actual, total.actual, tubs)
    and is_within_a_cent(shown.difference, total.difference, tubs)
    and is_within_a_cent(shown.price, total.price, tubs)
    and is_within_a_cent(shown.proportions, total.proportions, tubs)
    and is_within_a_cent(shown.yield, total.yield, tubs)
    and is_within_a_cent(shown.yield_from_trim, total.yield_from_trim, tubs)
    and is_within_a_cent(shown.storeroom_loss, total.storeroom_loss, tubs)
    and i128(shown.expected) == nearest(total.expected, tubs)
    and i128(shown.actual) == nearest(total.actual, tubs)
    and i128(shown.yield_from_trim) == nearest(total.yield_from_trim, tubs)
    and if add_up {
      i128(shown.price) == price
        and i128(shown.proportions) == proportions
        and i128(shown.yield) == yield
        and i128(shown.storeroom_loss) == loss
    }
}

spec fn is_within_a_cent(shown: Cents, total: Cents, tubs: Int) -> Bool {
  -tubs < i128(shown) * tubs - i128(total) * 100 < tubs
}

// The nearest cent to `total` per 100 tubs, with a half going away from zero.
spec fn nearest(total: Cents, tubs: Int) -> Int {
  require tubs > 0

  cents = i128(total)
  if cents >= 0 { (200 * cents + tubs) / (2 * tubs) } else { -((tubs - 200 * cents) / (2 * tubs)) }
}

spec fn gap(causes: [Cents], difference: Cents) -> Int {
  require causes.size == 4

  over = i128(causes[0]) + i128(causes[1]) + i128(causes[2]) + i128(causes[3]) - i128(difference)
  max(over, -over)
}
