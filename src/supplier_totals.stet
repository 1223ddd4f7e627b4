// Adds up what each supplier's goods cost, and what they made. Only what finished batches kept
// counts, and only of ingredients that their recipes have. Storeroom loss is left out.
import sql { Row }
import server/db { Tx }
import ./access
import ./amounts { Kg, Rate }
import ./bargains { FineUsd, Tally }
import ./batches
import ./draw_shares { kept_kg }

// What says how much soup some goods made: the batches' counts, or the weight of their trimmings.
pub type Evidence = tubs | trimmings

// One supplier's goods of one ingredient.
pub data Supply is Row {
  ingredient_id: Int,
  used_kg: Kg,
  // In ten-thousandths. A recipe with a gram for a million tubs can take this past an Int.
  tub_parts: i128,
  cost_per_tub: Rate?,
  tally: Tally,
}

// None if no tubs were made.
pub fn Supply.per_tub(self, cost: FineUsd) -> Rate? {
  units = try (i128(cost.units) * 10_000).div_round(@tub_parts, :half_up)
  Rate.units(Int(units))
}

// The divisions' own error can leave an exact half just under it, so the price is first rounded to
// ten places. Otherwise two equal prices could go different ways, and one be flagged as cheaper.
//
// The cost per tub decides no flag. On trimmings it's rounded twice too. On tubs it has always been
// rounded straight to four places, and doing it twice would change the last digit of some answers.
pub fn add_up(edit tx: Tx, filter: batches.Filter, evidence: Evidence) -> List<Supply> {
  // Counted goods have one row for each batch, so they're spared the slower count.
  (goods, batch_count, first_places): (sql.Rows<Goods>, sql.Fragment<Goods>, Int) = match evidence {
    :tubs => (counted_goods(filter), "count(*)", 4)
    :trimmings => (weighed_goods(filter), "count(distinct batch_id)", 10)
  }

  tx.all<Supply>("""
    select ingredient_id, supplier_id, {batch_count} as batches, sum(kg) as used_kg,
      round(sum(cost), 4) as cost,
      round(round(sum(cost) / sum(kg), 10), 4) as price_per_kg,
      round(sum(tubs) * 10000)::text as tub_parts,
      case when round(sum(tubs), 4) > 0
        then round(round(sum(cost) / sum(tubs), {first_places}::int), 4) end as cost_per_tub,
      round(sum(allowed_kg), 6) as allowed_kg,
      round(sum(kg * recipe_price) / sum(kg), 4) as standard_price,
      round(sum(standard_cost), 4) as standard_cost
    from {goods} goods
    group by ingredient_id, supplier_id
    order by ingredient_id, supplier_id
    """)
}

// Some of a supplier's goods that one batch kept. Only the database reads these, unrounded.
data Goods is Row {
  batch_id: Int,
  ingredient_id: Int,
  supplier_id: Int,
  kg: Kg,
  cost: F64,
  tubs: F64,
  allowed_kg: F64,  // What the recipe allows for those tubs.
  recipe_price: Rate,
  standard_cost: F64,  // The allowed weight at that price.
}

// Where a batch mixed suppliers, they share its counted tubs by weight.
fn counted_goods(filter: batches.Filter) -> sql.Rows<Goods> {
  """
    select kept.batch_id, kept.ingredient_id, kept.supplier_id, kept.kg, kept.cost, kept.tubs,
      kept.tubs * recipe_line.kg / recipe.tubs as allowed_kg,
      recipe_line.price_per_kg as recipe_price,
      kept.tubs * recipe_line.kg * recipe_line.price_per_kg / recipe.tubs as standard_cost
    from (
      select made.id as batch_id, made.recipe_id, receipt.ingredient_id, receipt.supplier_id,
        sum({kept_kg}) as kg,
        sum({kept_kg} * receipt.cost / receipt.kg) as cost,
        made.tubs * sum({kept_kg})
          / sum(sum({kept_kg})) over (partition by made.id, receipt.ingredient_id) as tubs
      from {filter.batches()} made
        join {access.shares()} on share.batch_id = made.id
        join {access.receipts()} on receipt.id = share.receipt_id
      where made.tubs is not null and drawn_kg > returned_kg
      group by made.id, made.tubs, made.recipe_id, receipt.ingredient_id, receipt.supplier_id
    ) kept
      join {access.recipes()} on recipe.id = kept.recipe_id
      join {access.recipe_lines()}
        on recipe_line.recipe_id = recipe.id and recipe_line.ingredient_id = kept.ingredient_id
    """
}

const good_kg: Sql = "(({kept_kg} - trimmed_kg) * 100 / (100 - trim_percent))"

// The same goods, but only from draws that were weighed. Their tubs are those that their good
// weight is enough for, so nothing else in the batch matters, and its count only says that it's
// finished.
fn weighed_goods(filter: batches.Filter) -> sql.Rows<Goods> {
  """
    select share.batch_id, receipt.ingredient_id, receipt.supplier_id,
      {kept_kg} as kg,
      {kept_kg} * receipt.cost / receipt.kg as cost,
      ({kept_kg} - trimmed_kg) * 100 * recipe.tubs / ((100 - trim_percent) * recipe_line.kg)
        as tubs,
      {good_kg} as allowed_kg,
      recipe_line.price_per_kg as recipe_price,
      {good_kg} * recipe_line.price_per_kg as standard_cost
    from {filter.batches()} made
      join {access.shares()} on share.batch_id = made.id
      join {access.receipts()} on receipt.id = share.receipt_id
      join {access.recipes()} on recipe.id = made.recipe_id
      join {access.recipe_lines()}
        on recipe_line.recipe_id = recipe.id and recipe_line.ingredient_id = receipt.ingredient_id
    where made.tubs is not null and drawn_kg > returned_kg and trimmed_kg is not null
    """
}
