// Splits the difference between a batch's actual and expected cost into its causes.
//
// Each ingredient is valued five times, changing one thing at each step from what happened to what
// the recipe says. A cause is the difference between two neighbors. Only the valuations are
// rounded, so no cent is left over.
import json { Json }
import sql { Row }
import ./amounts { Kg, PositiveTubs, PositiveWeight, Price, TrimPercent, Tubs, Usd }
import ./lots { Charge }

pub data Line is Json, Row {
  ingredient_id: Int,
  kg: PositiveWeight,
  price_per_kg: Price,
  trim_percent: TrimPercent = 0,  // The part of `kg` that's ordinarily thrown away.
}

// These lines make this many tubs.
pub data Standard { tubs: PositiveTubs, lines: List<Line> }

pub fn Standard.line_for(self, ingredient_id: Int) -> Line? {
  @lines.first_where(line => line.ingredient_id == ingredient_id)
}

// What a batch kept of one delivery.
pub data Usage { ingredient_id: Int, kg: Kg, charge: Charge }

// A positive cause made the batch dearer, and a negative one saved money.
pub type Breakdown {
  pub readonly expected: Usd,
  pub readonly actual: Usd,
  pub readonly difference: Usd,
  pub readonly price: Usd,
  pub readonly proportions: Usd,
  pub readonly yield: Usd,
  pub readonly storeroom_loss: Usd,
}
  claim @difference == @actual - @expected
  claim @price + @proportions + @yield + @storeroom_loss == @difference

pub Breakdown is Json

pub data IngredientCost is Json { ingredient_id: Int, used_kg: Kg, cost: Breakdown }
pub data Explanation { total: Breakdown, ingredients: List<IngredientCost> }

// The recipe's ingredients come first, and then any others that were used.
pub fn explain(standard: Standard, tubs: Tubs, usages: [Usage]) -> Explanation {
  claim result.total.actual == usages.sum(usage => usage.charge.goods + usage.charge.storeroom_loss)
  claim result.total.storeroom_loss == usages.sum(usage => usage.charge.storeroom_loss)

  claim has_a_row_for_each(result.ingredients, standard.lines, usages)
  claim every row in result.ingredients { is_right(row, standard, tubs, usages) }

  // The batch's figures are the sums of its rows'.
  claim result.total.expected == result.ingredients.sum(row => row.cost.expected)
  claim result.total.price == result.ingredients.sum(row => row.cost.price)
  claim result.total.proportions == result.ingredients.sum(row => row.cost.proportions)
  claim result.total.yield == result.ingredients.sum(row => row.cost.yield)

  ingredients = explain_ingredients(standard, tubs, usages)
  Explanation { total: total_of(ingredients), ingredients }
}

fn explain_ingredients(standard: Standard, tubs: Tubs, usages: [Usage]) -> List<IngredientCost> {
  claim result.sum(row => row.cost.actual)
    == usages.sum(usage => usage.charge.goods + usage.charge.storeroom_loss)
  claim result.sum(row => row.cost.storeroom_loss)
    == usages.sum(usage => usage.charge.storeroom_loss)
  claim has_a_row_for_each(result, standard.lines, usages)
  claim every row in result { is_right(row, standard, tubs, usages) }

  batch = Scale {
    used_kg: usages.sum(usage => usage.kg),
    recipe_kg: standard.lines.sum(line => Kg(line.kg)),
    tubs,
    recipe_tubs: standard.tubs,
  }

  by_ingredient(standard.lines, usages).entry_list().map(entry => {
    batch.explain_ingredient(entry.key, standard.line_for(entry.key), entry.value)
  })
}

data Used { kg: Kg = 0, goods: Usd = 0, storeroom_loss: Usd = 0 }

fn by_ingredient(lines: [Line], usages: [Usage]) -> Map<Int, Used> {
  claim result.values().sum(used => used.goods) == usages.sum(usage => usage.charge.goods)
  claim result.values().sum(used => used.storeroom_loss)
    == usages.sum(usage => usage.charge.storeroom_loss)
  claim every id: Int { result.has(id) == is_named(id, lines, usages) }
  claim every id, used in result { is_total_of(used, id, usages) }

  var totals = Map<Int, Used>()
  for at, line in lines {
    invariant every _, used in totals { used == Used {} }
    invariant every id: Int { totals.has(id) == is_named(id, lines[..at], []) }

    totals[line.ingredient_id] = Used {}
  }

  for at, usage in usages {
    invariant totals.values().sum(used => used.goods) == usages[..at].sum(done => done.charge.goods)
    invariant totals.values().sum(used => used.storeroom_loss)
      == usages[..at].sum(done => done.charge.storeroom_loss)
    invariant every id: Int { totals.has(id) == is_named(id, lines, usages[..at]) }
    invariant every id: Int { is_total_of(totals.get(id) else Used {}, id, usages[..at]) }

    edit total = totals.get_or_insert(usage.ingredient_id, Used {})
    total.kg += usage.kg
    total.goods += usage.charge.goods
    total.storeroom_loss += usage.charge.storeroom_loss
  }

  totals
}

// How the whole batch compares with one making of its recipe.
data Scale { used_kg: Kg, recipe_kg: Kg, tubs: Tubs, recipe_tubs: PositiveTubs }

fn Scale.explain_ingredient(self, id: Int, line: Line?, used: Used) -> IngredientCost {
  claim result.cost.actual == used.goods + used.storeroom_loss
  claim result.cost.storeroom_loss == used.storeroom_loss
  claim result.ingredient_id == id and result.used_kg == used.kg
  claim is_valued_right(result, line, @used_kg, @recipe_kg, @tubs, @recipe_tubs)

  cost = if line is some(listed) { @explain_line(listed, used) } else { explain_extra(used) }
  IngredientCost { ingredient_id: id, used_kg: used.kg, cost }
}

fn Scale.explain_line(self, line: Line, used: Used) -> Breakdown {
  require used.kg >= 0 and @used_kg >= 0 and @recipe_kg > 0

  // No cause is blamed for what went just as the recipe says.
  claim if used.goods.units * 100_000 == used.kg.units * line.price_per_kg.units {
    result.price == 0
  }

  claim if used.kg.units * @recipe_kg.units == line.kg.units * @used_kg.units {
    result.proportions == 0
  }

  claim if @used_kg.units * @recipe_tubs == @recipe_kg.units * @tubs { result.yield == 0 }

  between(
    used,
    at_standard_price: worth(used.kg, line.price_per_kg, 1, 1),
    in_standard_mix: worth(line.kg, line.price_per_kg, @used_kg.units, @recipe_kg.units),
    expected: worth(line.kg, line.price_per_kg, @tubs, @recipe_tubs),
  )
}

// An ingredient that the recipe lacks has no standard price, so all that it cost is a change of
// proportions.
fn explain_extra(used: Used) -> Breakdown {
  between(used, at_standard_price: used.goods, in_standard_mix: 0, expected: 0)
}

fn between(used: Used, at_standard_price: Usd, in_standard_mix: Usd, expected: Usd) -> Breakdown {
  actual = used.goods + used.storeroom_loss
  Breakdown {
    expected,
    actual,
    difference: actual - expected,
    price: used.goods - at_standard_price,
    proportions: at_standard_price - in_standard_mix,
    yield: in_standard_mix - expected,
    storeroom_loss: used.storeroom_loss,
  }
}

// The value of `kg * times / per`, to the nearest cent. A half rounds up.
fn worth(kg: Kg, price: Price, times: Int, per: Int) -> Usd {
  require kg >= 0 and times >= 0 and per > 0
  spec exact = kg.units * price.units * times
  claim (result.units * 100_000 - 50_000) * per <= exact < (result.units * 100_000 + 50_000) * per

  // Kg has three places and Price four, which is five more than Usd.
  divisor = i128(per) * 100_000
  Usd.units(Int((i128(kg.units) * price.units * times + divisor / 2) / divisor))
}

fn total_of(ingredients: [IngredientCost]) -> Breakdown {
  claim result.actual == ingredients.sum(each => each.cost.actual)
  claim result.storeroom_loss == ingredients.sum(each => each.cost.storeroom_loss)
  claim result.expected == ingredients.sum(each => each.cost.expected)
  claim result.price == ingredients.sum(each => each.cost.price)
  claim result.proportions == ingredients.sum(each => each.cost.proportions)
  claim result.yield == ingredients.sum(each => each.cost.yield)

  var total = between(Used {}, 0, 0, 0)
  for ingredient in ingredients { total = total.plus(ingredient.cost) }
  total
}

fn Breakdown.plus(self, other: Breakdown) -> Breakdown {
  Breakdown {
    expected: @expected + other.expected,
    actual: @actual + other.actual,
    difference: @difference + other.difference,
    price: @price + other.price,
    proportions: @proportions + other.proportions,
    yield: @yield + other.yield,
    storeroom_loss: @storeroom_loss + other.storeroom_loss,
  }
}

// ## What the figures mean

// Each ingredient of the recipe or the batch has one row, and no other has any.
pub spec fn has_a_row_for_each(rows: [IngredientCost], lines: [Line], usages: [Usage]) -> Bool {
  every id: Int {
    rows.any(row => row.ingredient_id == id) == is_named(id, lines, usages)
  } and every a in 0..rows.size, b in 0..a { rows[a].ingredient_id != rows[b].ingredient_id }
}

spec fn is_named(id: Int, lines: [Line], usages: [Usage]) -> Bool {
  lines.any(line => line.ingredient_id == id) or usages.any(usage => usage.ingredient_id == id)
}

pub spec fn is_right(row: IngredientCost, standard: Standard, tubs: Int, usages: [Usage]) -> Bool {
  (id, cost) = (row.ingredient_id, row.cost)
  own = usages.filter(usage => usage.ingredient_id == id)
  row.used_kg == own.sum(usage => usage.kg)
    and cost.actual - cost.storeroom_loss == own.sum(usage => usage.charge.goods)
    and cost.storeroom_loss == own.sum(usage => usage.charge.storeroom_loss)
    and is_valued_right(
      row,
      standard.lines.first_where(line => line.ingredient_id == id),
      usages.sum(usage => usage.kg),
      standard.lines.sum(line => Kg(line.kg)),
      tubs,
      standard.tubs,
    )
}

spec fn is_total_of(used: Used, id: Int, usages: [Usage]) -> Bool {
  own = usages.filter(usage => usage.ingredient_id == id)
  used.kg == own.sum(usage => usage.kg)
    and used.goods == own.sum(usage => usage.charge.goods)
    and used.storeroom_loss == own.sum(usage => usage.charge.storeroom_loss)
}

// README.md's table. Take the causes off what was paid for the goods, one at a time, and what's
// left is the recipe's price for what was used, for the batch's weight in the recipe's proportions,
// and for the tubs. The causes add up, so that settles `yield` too.
spec fn is_valued_right(
  row: IngredientCost,
  listed: Line?,
  batch_kg: Kg,
  recipe_kg: Kg,
  tubs: Int,
  recipe_tubs: Int,
) -> Bool {
  opaque
  cost = row.cost
  line = listed else return cost.expected == 0 and cost.price == 0 and cost.yield == 0
  (paid, price) = (cost.actual - cost.storeroom_loss, line.price_per_kg.units)
  is_nearest_cent(paid - cost.price, row.used_kg.units * price, 1)
    and is_nearest_cent(
      paid - cost.price - cost.proportions,
      line.kg.units * price * batch_kg.units,
      recipe_kg.units,
    )
    and is_nearest_cent(cost.expected, line.kg.units * price * tubs, recipe_tubs)
}

// `value / per` is grams times ten-thousandths of a dollar a kilogram, so 100,000 make a cent.
spec fn is_nearest_cent(amount: Usd, value: Int, per: Int) -> Bool {
  (amount.units * 100_000 - 50_000) * per <= value < (amount.units * 100_000 + 50_000) * per
}
