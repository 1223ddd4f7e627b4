// Splits the difference between a batch's actual and expected cost into its causes.
//
// Each ingredient is valued six times, changing one thing at each step from what happened to what
// the recipe says. A cause is the difference between two neighbors, and yield has two such steps,
// one on each side of proportions. Only the valuations are rounded, so no cent is left over.
import json { Json }
import sql { Row }
import ./amounts { Kg, PositiveTubs, PositiveWeight, Price, TrimPercent, Tubs, Usd }
import ./lots { Charge }

pub data Line is Json, Row {
  ingredient_id: Int,
  kg: PositiveWeight,
  price_per_kg: Price,
  trim_percent: TrimPercent = 0,  // The part of `kg` that's ordinarily thrown away.
}

// These lines make this many tubs.
pub data Standard { tubs: PositiveTubs, lines: List<Line> }

pub fn Standard.line_for(self, ingredient_id: Int) -> Line? {
  @lines.first_where(line => line.ingredient_id == ingredient_id)
}

// How much of what a batch kept is from draws that were weighed, and its part of their trimmings.
pub data WeighedPart is Row { weighed_kg: Kg = 0, trimmed_kg: Kg = 0 }

// What a batch kept of one delivery.
pub data Usage { ingredient_id: Int, kg: Kg, weighed: WeighedPart = WeighedPart {}, charge: Charge }

// A positive cause made the batch dearer, and a negative one saved money.
pub type Breakdown {
  pub readonly expected: Usd,
  pub readonly actual: Usd,
  pub readonly difference: Usd,
  pub readonly price: Usd,
  pub readonly proportions: Usd,
  pub readonly yield: Usd,
  pub readonly yield_from_trim: Usd,  // This is part of `yield`, and no cause of its own.
  pub readonly storeroom_loss: Usd,
}
  claim @difference == @actual - @expected
  claim @price + @proportions + @yield + @storeroom_loss == @difference

pub Breakdown is Json

pub data IngredientCost is Json { ingredient_id: Int, used_kg: Kg, good_kg: Kg, cost: Breakdown }
pub data Explanation { total: Breakdown, ingredients: List<IngredientCost> }

// The recipe's ingredients come first, and then any others that were used.
pub fn explain(standard: Standard, tubs: Tubs, usages: [Usage]) -> Explanation {
  claim result.total.actual == usages.sum(usage => usage.charge.goods + usage.charge.storeroom_loss)
  claim result.total.storeroom_loss == usages.sum(usage => usage.charge.storeroom_loss)

  claim has_a_row_for_each(result.ingredients, standard.lines, usages)
  claim are_right(result.ingredients, standard, tubs, usages)

  // The batch's figures are the sums of its rows'.
  claim result.total.expected == result.ingredients.sum(row => row.cost.expected)
  claim result.total.price == result.ingredients.sum(row => row.cost.price)
  claim result.total.proportions == result.ingredients.sum(row => row.cost.proportions)
  claim result.total.yield == result.ingredients.sum(row => row.cost.yield)
  claim result.total.yield_from_trim == result.ingredients.sum(row => row.cost.yield_from_trim)

  ingredients = explain_ingredients(standard, tubs, usages)
  Explanation { total: total_of(ingredients), ingredients }
}

fn explain_ingredients(standard: Standard, tubs: Tubs, usages: [Usage]) -> List<IngredientCost> {
  claim result.sum(row => row.cost.actual)
    == usages.sum(usage => usage.charge.goods + usage.charge.storeroom_loss)
  claim result.sum(row => row.cost.storeroom_loss)
    == usages.sum(usage => usage.charge.storeroom_loss)
  claim has_a_row_for_each(result, standard.lines, usages)
  claim are_right(result, standard, tubs, usages)

  totals = by_ingredient(standard.lines, usages).entry_list()
  batch = Scale {
    good_kg: totals.sum(entry => entry.value.good_kg(standard.line_for(entry.key))),
    recipe_kg: standard.lines.sum(line => Kg(line.kg)),
    tubs,
    recipe_tubs: standard.tubs,
  }

  rows = totals.map(entry => {
    batch.explain_ingredient(entry.key, standard.line_for(entry.key), entry.value)
  })

  prove rows.sum(row => row.good_kg) == batch.good_kg
  rows
}

data Used {
  kg: Kg = 0,
  weighed_kg: Kg = 0,
  trimmed_kg: Kg = 0,
  goods: Usd = 0,
  storeroom_loss: Usd = 0,
}

// How much ordinary goods would have given as much. What wasn't weighed is taken to be ordinary.
fn Used.good_kg(self, line: Line?) -> Kg {
  require 0 <= @trimmed_kg <= @weighed_kg <= @kg
  claim is_good_weight(result, @kg, @weighed_kg, @trimmed_kg, line)

  // In thousandths, since a percentage has one place.
  ordinarily_left = 1000 - (line?.trim_percent.units else 0)
  @kg - @weighed_kg + ((@weighed_kg - @trimmed_kg) * 1000).div(ordinarily_left, :half_up)
}

fn by_ingredient(lines: [Line], usages: [Usage]) -> Map<Int, Used> {
  claim result.values().sum(used => used.goods) == usages.sum(usage => usage.charge.goods)
  claim result.values().sum(used => used.storeroom_loss)
    == usages.sum(usage => usage.charge.storeroom_loss)
  claim every id: Int { result.has(id) == is_named(id, lines, usages) }
  claim every id, used in result { is_total_of(used, id, usages) }

  var totals = Map<Int, Used>()
  for at, line in lines {
    invariant every _, used in totals { used == Used {} }
    invariant every id: Int { totals.has(id) == is_named(id, lines[..at], []) }

    totals[line.ingredient_id] = Used {}
  }

  for at, usage in usages {
    invariant totals.values().sum(used => used.goods) == usages[..at].sum(done => done.charge.goods)
    invariant totals.values().sum(used => used.storeroom_loss)
      == usages[..at].sum(done => done.charge.storeroom_loss)
    invariant every id: Int { totals.has(id) == is_named(id, lines, usages[..at]) }
    invariant every id: Int { is_total_of(totals.get(id) else Used {}, id, usages[..at]) }

    edit total = totals.get_or_insert(usage.ingredient_id, Used {})
    total.kg += usage.kg
    total.weighed_kg += usage.weighed.weighed_kg
    total.trimmed_kg += usage.weighed.trimmed_kg
    total.goods += usage.charge.goods
    total.storeroom_loss += usage.charge.storeroom_loss
  }

  totals
}

// How the whole batch compares with one making of its recipe.
data Scale { good_kg: Kg, recipe_kg: Kg, tubs: Tubs, recipe_tubs: PositiveTubs }

fn Scale.explain_ingredient(self, id: Int, line: Line?, used: Used) -> IngredientCost {
  claim result.cost.actual == used.goods + used.storeroom_loss
  claim result.cost.storeroom_loss == used.storeroom_loss
  claim result.ingredient_id == id and result.used_kg == used.kg
  claim result.good_kg == used.good_kg(line)
  claim is_valued_right(result, line, @good_kg, @recipe_kg, @tubs, @recipe_tubs)

  good_kg = used.good_kg(line)
  cost = if line is some(listed) {
    @explain_line(listed, used, good_kg)
  } else {
    explain_extra(used)
  }

  IngredientCost { ingredient_id: id, used_kg: used.kg, good_kg, cost }
}

fn Scale.explain_line(self, line: Line, used: Used, good_kg: Kg) -> Breakdown {
  require used.kg >= 0 and good_kg >= 0 and @good_kg >= 0 and @recipe_kg > 0

  // No cause is blamed for what went just as the recipe says.
  claim if used.goods.units * 100_000 == used.kg.units * line.price_per_kg.units {
    result.price == 0
  }

  claim if good_kg.units * @recipe_kg.units == line.kg.units * @good_kg.units {
    result.proportions == 0
  }

  claim if good_kg == used.kg { result.yield_from_trim == 0 }
  claim if @good_kg.units * @recipe_tubs == @recipe_kg.units * @tubs {
    result.yield == result.yield_from_trim
  }

  between(
    used,
    at_standard_price: worth(used.kg, line.price_per_kg, 1, 1),
    at_good_weight: worth(good_kg, line.price_per_kg, 1, 1),
    in_standard_mix: worth(line.kg, line.price_per_kg, @good_kg.units, @recipe_kg.units),
    expected: worth(line.kg, line.price_per_kg, @tubs, @recipe_tubs),
  )
}

// An ingredient that the recipe lacks has no standard price, so all that it cost is a change of
// proportions.
fn explain_extra(used: Used) -> Breakdown {
  between(
    used,
    at_standard_price: used.goods,
    at_good_weight: used.goods,
    in_standard_mix: 0,
    expected: 0,
  )
}

fn between(
  used: Used,
  at_standard_price: Usd,
  at_good_weight: Usd,
  in_standard_mix: Usd,
  expected: Usd,
) -> Breakdown {
  actual = used.goods + used.storeroom_loss
  yield_from_trim = at_standard_price - at_good_weight
  Breakdown {
    expected,
    actual,
    difference: actual - expected,
    price: used.goods - at_standard_price,
    proportions: at_good_weight - in_standard_mix,
    yield: yield_from_trim + in_standard_mix - expected,
    yield_from_trim,
    storeroom_loss: used.storeroom_loss,
  }
}

// The value of `kg * times / per`, to the nearest cent. A half rounds up.
fn worth(kg: Kg, price: Price, times: Int, per: Int) -> Usd {
  require kg >= 0 and times >= 0 and per > 0
  spec exact = kg.units * price.units * times
  claim (result.units * 100_000 - 50_000) * per <= exact < (result.units * 100_000 + 50_000) * per

  // Kg has three places and Price four, which is five more than Usd.
  divisor = i128(per) * 100_000
  Usd.units(Int((i128(kg.units) * price.units * times + divisor / 2) / divisor))
}

fn total_of(ingredients: [IngredientCost]) -> Breakdown {
  claim result.actual == ingredients.sum(each => each.cost.actual)
  claim result.storeroom_loss == ingredients.sum(each => each.cost.storeroom_loss)
  claim result.expected == ingredients.sum(each => each.cost.expected)
  claim result.price == ingredients.sum(each => each.cost.price)
  claim result.proportions == ingredients.sum(each => each.cost.proportions)
  claim result.yield == ingredients.sum(each => each.cost.yield)
  claim result.yield_from_trim == ingredients.sum(each => each.cost.yield_from_trim)

  var total = between(Used {}, 0, 0, 0, 0)
  for ingredient in ingredients { total = total.plus(ingredient.cost) }
  total
}

fn Breakdown.plus(self, other: Breakdown) -> Breakdown {
  Breakdown {
    expected: @expected + other.expected,
    actual: @actual + other.actual,
    difference: @difference + other.difference,
    price: @price + other.price,
    proportions: @proportions + other.proportions,
    yield: @yield + other.yield,
    yield_from_trim: @yield_from_trim + other.yield_from_trim,
    storeroom_loss: @storeroom_loss + other.storeroom_loss,
  }
}

// ## What the figures mean

// Each ingredient of the recipe or the batch has one row, and no other has any.
pub spec fn has_a_row_for_each(rows: [IngredientCost], lines: [Line], usages: [Usage]) -> Bool {
  every id: Int {
    rows.any(row => row.ingredient_id == id) == is_named(id, lines, usages)
  } and every a in 0..rows.size, b in 0..a { rows[a].ingredient_id != rows[b].ingredient_id }
}

spec fn is_named(id: Int, lines: [Line], usages: [Usage]) -> Bool {
  lines.any(line => line.ingredient_id == id) or usages.any(usage => usage.ingredient_id == id)
}

// The batch's total weight is the sum of its rows' good weights.
pub spec fn are_right(
  rows: [IngredientCost],
  standard: Standard,
  tubs: Int,
  usages: [Usage],
) -> Bool {
  every row in rows {
    is_right(row, rows.sum(each => each.good_kg), standard, tubs, usages)
  }
}

spec fn is_right(
  row: IngredientCost,
  batch_kg: Kg,
  standard: Standard,
  tubs: Int,
  usages: [Usage],
) -> Bool {
  (id, cost) = (row.ingredient_id, row.cost)
  own = usages.filter(usage => usage.ingredient_id == id)
  listed = standard.lines.first_where(line => line.ingredient_id == id)
  row.used_kg == own.sum(usage => usage.kg)
    and is_good_weight(
      row.good_kg,
      row.used_kg,
      own.sum(usage => usage.weighed.weighed_kg),
      own.sum(usage => usage.weighed.trimmed_kg),
      listed,
    )
    and cost.actual - cost.storeroom_loss == own.sum(usage => usage.charge.goods)
    and cost.storeroom_loss == own.sum(usage => usage.charge.storeroom_loss)
    and is_valued_right(
      row,
      listed,
      batch_kg,
      standard.lines.sum(line => Kg(line.kg)),
      tubs,
      standard.tubs,
    )
}

spec fn is_total_of(used: Used, id: Int, usages: [Usage]) -> Bool {
  own = usages.filter(usage => usage.ingredient_id == id)
  used.kg == own.sum(usage => usage.kg)
    and used.weighed_kg == own.sum(usage => usage.weighed.weighed_kg)
    and used.trimmed_kg == own.sum(usage => usage.weighed.trimmed_kg)
    and used.goods == own.sum(usage => usage.charge.goods)
    and used.storeroom_loss == own.sum(usage => usage.charge.storeroom_loss)
}

// Leave out what wasn't weighed. Ordinary trimming of the rest would leave what the real trimming
// did, to the nearest gram of good weight.
spec fn is_good_weight(good: Kg, kept: Kg, weighed: Kg, trimmed: Kg, listed: Line?) -> Bool {
  left_of_1000 = if listed is some(line) { 1000 - line.trim_percent.units } else { 1000 }
  grams = good.units - (kept.units - weighed.units)
  (2 * grams - 1) * left_of_1000
    <= 2000 * (weighed.units - trimmed.units)
    < (2 * grams + 1) * left_of_1000
}

// README.md's table. Take the causes off what was paid for the goods, one at a time, and what's
// left is the recipe's price for what was used, for its good weight, for the batch's good weight in
// the recipe's proportions, and for the tubs. The causes add up, so that settles `yield` too.
spec fn is_valued_right(
  row: IngredientCost,
  listed: Line?,
  batch_kg: Kg,
  recipe_kg: Kg,
  tubs: Int,
  recipe_tubs: Int,
) -> Bool {
  opaque
  cost = row.cost
  line = listed
    else return cost.expected == 0
      and cost.price == 0
      and cost.yield == 0
      and cost.yield_from_trim == 0

  (paid, price) = (cost.actual - cost.storeroom_loss, line.price_per_kg.units)
  is_nearest_cent(paid - cost.price, row.used_kg.units * price, 1)
    and is_nearest_cent(paid - cost.price - cost.yield_from_trim, row.good_kg.units * price, 1)
    and is_nearest_cent(
      paid - cost.price - cost.yield_from_trim - cost.proportions,
      line.kg.units * price * batch_kg.units,
      recipe_kg.units,
    )
    and is_nearest_cent(cost.expected, line.kg.units * price * tubs, recipe_tubs)
}

// `value / per` is grams times ten-thousandths of a dollar a kilogram, so 100,000 make a cent.
spec fn is_nearest_cent(amount: Usd, value: Int, per: Int) -> Bool {
  (amount.units * 100_000 - 50_000) * per <= value < (amount.units * 100_000 + 50_000) * per
}

// ## What weighing can't do

// Whatever is weighed, and however it comes out, it only moves money between proportions and yield.
pub proof fn weighing_only_moves_money(
  standard: Standard,
  tubs: Tubs,
  one: [Usage],
  other: [Usage],
) {
  require differ_only_in_weighing(one, other)

  claim if explain(standard, tubs, one) returns a and explain(standard, tubs, other) returns b {
    is_same_money(a.total, b.total) and have_same_money(a.ingredients, b.ingredients)
  }

  if explain(standard, tubs, one) returns a and explain(standard, tubs, other) returns b {
    same_rows(a.ingredients, b.ingredients, standard, tubs, one, other)
    same_sums(a.ingredients, b.ingredients)
  }
}

spec fn differ_only_in_weighing(one: [Usage], other: [Usage]) -> Bool {
  one.size == other.size
    and every at, usage in one { other[at] == Usage { ..usage, weighed: other[at].weighed } }
}

spec fn is_same_money(a: Breakdown, b: Breakdown) -> Bool {
  a.expected == b.expected
    and a.actual == b.actual
    and a.price == b.price
    and a.storeroom_loss == b.storeroom_loss
    and a.proportions + a.yield == b.proportions + b.yield
}

// They list the same ingredients, and agree on each.
spec fn have_same_money(a: [IngredientCost], b: [IngredientCost]) -> Bool {
  every row in a { b.any(twin => twin.ingredient_id == row.ingredient_id) }
    and every twin in b { a.any(row => twin.ingredient_id == row.ingredient_id) }
    and every row in a, twin in b {
      if row.ingredient_id == twin.ingredient_id { is_same_money(row.cost, twin.cost) }
    }
}

proof fn same_goods(one: [Usage], other: [Usage], id: Int) {
  require differ_only_in_weighing(one, other)

  spec a = one.filter(usage => usage.ingredient_id == id)
  spec b = other.filter(usage => usage.ingredient_id == id)
  claim one.any(usage => usage.ingredient_id == id) == other.any(usage => usage.ingredient_id == id)
  claim a.sum(usage => usage.kg) == b.sum(usage => usage.kg)
  claim a.sum(usage => usage.charge.goods) == b.sum(usage => usage.charge.goods)
  claim a.sum(usage => usage.charge.storeroom_loss) == b.sum(usage => usage.charge.storeroom_loss)

  if one.size > 0 { same_goods(one[..one.size - 1], other[..one.size - 1], id) }
}

proof fn same_rows(
  a: [IngredientCost],
  b: [IngredientCost],
  standard: Standard,
  tubs: Tubs,
  one: [Usage],
  other: [Usage],
) {
  require differ_only_in_weighing(one, other)
  require has_a_row_for_each(a, standard.lines, one) and are_right(a, standard, tubs, one)
  require has_a_row_for_each(b, standard.lines, other) and are_right(b, standard, tubs, other)
  claim have_same_money(a, b)

  prove every row in a { b.any(twin => twin.ingredient_id == row.ingredient_id) } by {
    same_goods(one, other, row.ingredient_id)
    prove is_named(row.ingredient_id, standard.lines, one)
  }

  prove every twin in b { a.any(row => twin.ingredient_id == row.ingredient_id) } by {
    same_goods(one, other, twin.ingredient_id)
    prove is_named(twin.ingredient_id, standard.lines, other)
  }

  prove every row in a, twin in b {
    if row.ingredient_id == twin.ingredient_id { is_same_money(row.cost, twin.cost) }
  } by {
    same_goods(one, other, row.ingredient_id)
  }
}

proof fn same_sums(a: [IngredientCost], b: [IngredientCost]) {
  require have_same_money(a, b)
  require a.all_distinct(row => row.ingredient_id) and b.all_distinct(row => row.ingredient_id)
  claim a.sum(row => row.cost.expected) == b.sum(row => row.cost.expected)
  claim a.sum(row => row.cost.price) == b.sum(row => row.cost.price)

  last = a.last() else return
  at = b.find_where(twin => twin.ingredient_id == last.ingredient_id) else return
  same_sums(a[..a.size - 1], b.without(at))
}
