// Splits the difference between a batch's actual and expected cost into its causes.
//
// Each ingredient is valued five times, changing one thing at each step from what happened to what
// the recipe says. A cause is the difference between two neighbors. Only the valuations are
// rounded, so no cent is left over.
import json { Json }
import sql { Row }
import ./amounts { Kg, PositiveTubs, PositiveWeight, Price, Tubs, Usd }
import ./lots { Charge }

pub data Line is Json, Row { ingredient_id: Int, kg: PositiveWeight, price_per_kg: Price }

// These lines make this many tubs.
pub data Standard { tubs: PositiveTubs, lines: List<Line> }

pub fn Standard.line_for(self, ingredient_id: Int) -> Line? {
  @lines.first_where(line => line.ingredient_id == ingredient_id)
}

// What a batch kept of one delivery.
pub data Usage { ingredient_id: Int, kg: Kg, charge: Charge }

// A positive cause made the batch dearer, and a negative one saved money.
pub type Breakdown {
  pub readonly expected: Usd,
  pub readonly actual: Usd,
  pub readonly difference: Usd,
  pub readonly price: Usd,
  pub readonly proportions: Usd,
  pub readonly yield: Usd,
  pub readonly storeroom_loss: Usd,
}
  claim @difference == @actual - @expected
  claim @price + @proportions + @yield + @storeroom_loss == @difference

pub Breakdown is Json

pub data IngredientCost is Json { ingredient_id: Int, used_kg: Kg, cost: Breakdown }
pub data Explanation { total: Breakdown, ingredients: List<IngredientCost> }

// The recipe's ingredients come first, and then any others that were used.
pub fn explain(standard: Standard, tubs: Tubs, usages: [Usage]) -> Explanation {
  claim result.total.actual == usages.sum(usage => usage.charge.goods + usage.charge.storeroom_loss)
  claim result.total.storeroom_loss == usages.sum(usage => usage.charge.storeroom_loss)

  batch = Scale {
    used_kg: usages.sum(usage => usage.kg),
    recipe_kg: standard.lines.sum(line => Kg(line.kg)),
    tubs,
    recipe_tubs: standard.tubs,
  }

  ingredients = by_ingredient(standard.lines, usages).entry_list().map(entry => {
    batch.explain_ingredient(entry.key, standard.line_for(entry.key), entry.value)
  })

  Explanation { total: total_of(ingredients), ingredients }
}

data Used { kg: Kg = 0, goods: Usd = 0, storeroom_loss: Usd = 0 }

fn by_ingredient(lines: [Line], usages: [Usage]) -> Map<Int, Used> {
  claim result.values().sum(used => used.goods) == usages.sum(usage => usage.charge.goods)
  claim result.values().sum(used => used.storeroom_loss)
    == usages.sum(usage => usage.charge.storeroom_loss)

  var totals = Map<Int, Used>()
  for line in lines {
    invariant every _, used in totals { used == Used {} }

    totals[line.ingredient_id] = Used {}
  }

  for at, usage in usages {
    invariant totals.values().sum(used => used.goods) == usages[..at].sum(done => done.charge.goods)
    invariant totals.values().sum(used => used.storeroom_loss)
      == usages[..at].sum(done => done.charge.storeroom_loss)

    edit total = totals.get_or_insert(usage.ingredient_id, Used {})
    total.kg += usage.kg
    total.goods += usage.charge.goods
    total.storeroom_loss += usage.charge.storeroom_loss
  }

  totals
}

// How the whole batch compares with one making of its recipe.
data Scale { used_kg: Kg, recipe_kg: Kg, tubs: Tubs, recipe_tubs: PositiveTubs }

fn Scale.explain_ingredient(self, id: Int, line: Line?, used: Used) -> IngredientCost {
  claim result.cost.actual == used.goods + used.storeroom_loss
  claim result.cost.storeroom_loss == used.storeroom_loss

  cost = if line is some(listed) { @explain_line(listed, used) } else { explain_extra(used) }
  IngredientCost { ingredient_id: id, used_kg: used.kg, cost }
}

fn Scale.explain_line(self, line: Line, used: Used) -> Breakdown {
  require used.kg >= 0 and @used_kg >= 0 and @recipe_kg > 0

  // No cause is blamed for what went just as the recipe says.
  claim if used.goods.units * 100_000 == used.kg.units * line.price_per_kg.units {
    result.price == 0
  }

  claim if used.kg.units * @recipe_kg.units == line.kg.units * @used_kg.units {
    result.proportions == 0
  }

  claim if @used_kg.units * @recipe_tubs == @recipe_kg.units * @tubs { result.yield == 0 }

  between(
    used,
    at_standard_price: worth(used.kg, line.price_per_kg, 1, 1),
    in_standard_mix: worth(line.kg, line.price_per_kg, @used_kg.units, @recipe_kg.units),
    expected: worth(line.kg, line.price_per_kg, @tubs, @recipe_tubs),
  )
}

// An ingredient that the recipe lacks has no standard price, so all that it cost is a change of
// proportions.
fn explain_extra(used: Used) -> Breakdown {
  between(used, at_standard_price: used.goods, in_standard_mix: 0, expected: 0)
}

fn between(used: Used, at_standard_price: Usd, in_standard_mix: Usd, expected: Usd) -> Breakdown {
  actual = used.goods + used.storeroom_loss
  Breakdown {
    expected,
    actual,
    difference: actual - expected,
    price: used.goods - at_standard_price,
    proportions: at_standard_price - in_standard_mix,
    yield: in_standard_mix - expected,
    storeroom_loss: used.storeroom_loss,
  }
}

// The value of `kg * times / per`, to the nearest cent. A half rounds up.
fn worth(kg: Kg, price: Price, times: Int, per: Int) -> Usd {
  require kg >= 0 and times >= 0 and per > 0
  spec exact = kg.units * price.units * times
  claim (result.units * 100_000 - 50_000) * per <= exact < (result.units * 100_000 + 50_000) * per

  // Kg has three places and Price four, which is five more than Usd.
  divisor = i128(per) * 100_000
  Usd.units(Int((i128(kg.units) * price.units * times + divisor / 2) / divisor))
}

fn total_of(ingredients: [IngredientCost]) -> Breakdown {
  claim result.actual == ingredients.sum(each => each.cost.actual)
  claim result.storeroom_loss == ingredients.sum(each => each.cost.storeroom_loss)

  var total = between(Used {}, 0, 0, 0)
  for ingredient in ingredients { total = total.plus(ingredient.cost) }
  total
}

fn Breakdown.plus(self, other: Breakdown) -> Breakdown {
  Breakdown {
    expected: @expected + other.expected,
    actual: @actual + other.actual,
    difference: @difference + other.difference,
    price: @price + other.price,
    proportions: @proportions + other.proportions,
    yield: @yield + other.yield,
    storeroom_loss: @storeroom_loss + other.storeroom_loss,
  }
}
