// What each supplier's goods really cost per tub.
import json { Json }
import sql { Row }
import server/db { Tx }
import server/http
import server/verbs { Verbs }
import ./access { Buyer }
import ./amounts { Kg, Percent, Rate, Usd }
import ./bargains { Benchmark, FineUsd, Tally }
import ./batches
import ./draw_shares { kept_kg }
import ./settings

pub fn add_routes(edit router: http.Router<Text>) {
  router.query("GET /supplier-yields", show_yields)
}

// ## Adding up

data Supply is Row {
  ingredient_id: Int,
  used_kg: Kg,
  // In ten-thousandths. A recipe with a gram for a million tubs can take this past an Int.
  tub_parts: i128,
  cost_per_tub: Rate?,
  tally: Tally,
}

// Only what finished batches kept counts, and only of ingredients that their recipes have. Where
// a batch mixed suppliers, they share its tubs by weight. Storeroom loss isn't held against them.
//
// The price is rounded twice, so that the divisions' own error can't send equal prices that end in
// a half different ways.
fn supplies(edit tx: Tx, filter: batches.Filter) -> List<Supply> {
  tx.all<Supply>("""
    select kept.ingredient_id, kept.supplier_id, count(*) as batches, sum(kept.kg) as used_kg,
      round(sum(kept.cost), 4) as cost,
      round(round(sum(kept.cost) / sum(kept.kg), 10), 4) as price_per_kg,
      round(sum(kept.tubs) * 10000)::text as tub_parts,
      case when round(sum(kept.tubs), 4) > 0 then round(sum(kept.cost) / sum(kept.tubs), 4) end
        as cost_per_tub,
      round(sum(kept.tubs * recipe_line.kg / recipe.tubs), 6) as allowed_kg,
      round(sum(kept.kg * recipe_line.price_per_kg) / sum(kept.kg), 4) as standard_price,
      round(sum(kept.tubs * recipe_line.kg * recipe_line.price_per_kg / recipe.tubs), 4)
        as standard_cost
    from (
      select made.recipe_id, receipt.ingredient_id, receipt.supplier_id,
        sum({kept_kg}) as kg,
        sum({kept_kg} * receipt.cost / receipt.kg) as cost,
        made.tubs * sum({kept_kg})
          / sum(sum({kept_kg})) over (partition by made.id, receipt.ingredient_id)
          as tubs
      from {filter.batches()} made
        join {access.shares()} on share.batch_id = made.id
        join {access.receipts()} on receipt.id = share.receipt_id
      where made.tubs is not null and drawn_kg > returned_kg
      group by made.id, made.tubs, made.recipe_id, receipt.ingredient_id, receipt.supplier_id
    ) kept
      join {access.recipes()} on recipe.id = kept.recipe_id
      join {access.recipe_lines()}
        on recipe_line.recipe_id = recipe.id and recipe_line.ingredient_id = kept.ingredient_id
    group by kept.ingredient_id, kept.supplier_id
    order by kept.ingredient_id, kept.supplier_id
    """)
}

// The same goods, but only from draws that were weighed. Their tubs are those that their good
// weight is enough for, so nothing else in the batch matters, and its count only says that it's
// finished.
fn weighed_supplies(edit tx: Tx, filter: batches.Filter) -> List<Supply> {
  tx.all<Supply>("""
    select ingredient_id, supplier_id, count(distinct batch_id) as batches, sum(kg) as used_kg,
      round(sum(cost), 4) as cost,
      round(round(sum(cost) / sum(kg), 10), 4) as price_per_kg,
      round(sum(tubs) * 10000)::text as tub_parts,
      case when round(sum(tubs), 4) > 0 then round(round(sum(cost) / sum(tubs), 10), 4) end
        as cost_per_tub,
      round(sum(good_kg), 6) as allowed_kg,
      round(sum(kg * recipe_price) / sum(kg), 4) as standard_price,
      round(sum(good_kg * recipe_price), 4) as standard_cost
    from (
      select share.batch_id, receipt.ingredient_id, receipt.supplier_id,
        recipe_line.price_per_kg as recipe_price,
        {kept_kg} as kg,
        {kept_kg} * receipt.cost / receipt.kg as cost,
        ({kept_kg} - trimmed_kg) * 100 / (100 - trim_percent) as good_kg,
        ({kept_kg} - trimmed_kg) * 100 * recipe.tubs
          / ((100 - trim_percent) * recipe_line.kg) as tubs
      from {filter.batches()} made
        join {access.shares()} on share.batch_id = made.id
        join {access.receipts()} on receipt.id = share.receipt_id
        join {access.recipes()} on recipe.id = made.recipe_id
        join {access.recipe_lines()}
          on recipe_line.recipe_id = recipe.id and recipe_line.ingredient_id = receipt.ingredient_id
      where made.tubs is not null and drawn_kg > returned_kg and trimmed_kg is not null
    ) weighed
    group by ingredient_id, supplier_id
    order by ingredient_id, supplier_id
    """)
}

// ## The report

data Report is Json { required_batches: Int, items: List<SupplyView> }

data SupplyView {
  ingredient_id: Int,
  supplier_id: Int,
  batches: Int,
  used_kg: Kg,
  price_per_kg: Rate,
  yield_percent: Percent,  // 100 is just what the recipes allow.
  cost_per_tub: Rate?,
  weighed: Weighed? = none,
  judged_on: Evidence = :tubs,
  flagged: Bool,
  beaten_by: Alternative?,
}

SupplyView is Json { writes_null = true }

data Weighed {
  batches: Int,
  used_kg: Kg,
  price_per_kg: Rate,
  yield_percent: Percent,
  cost_per_tub: Rate?,
}

Weighed is Json { writes_null = true }

type Evidence = tubs | trimmings

// What the same tubs would have cost from another supplier, or with no id, by the recipes.
data Alternative { supplier_id: Int?, price_per_kg: Rate, cost_per_tub: Rate?, saving: Usd }
Alternative is Json { writes_null = true }

fn show_yields(_: Buyer, edit tx: Tx, filter: batches.Filter) -> Report {
  // Whatever the database holds, no reply flags a supplier that's short of the batches it requires.
  claim if succeeds {
    every item in result.items {
      if item.flagged or item.beaten_by is not none { item.batches >= result.required_batches }
    }
  }

  // It's judged on trimmings just when that many of them were weighed.
  claim if succeeds {
    every item in result.items {
      (item.judged_on is :trimmings)
        == (item.weighed is some(weighed) and weighed.batches >= result.required_batches)
    }
  }

  required_batches = settings.load(edit tx).required_batches
  by_tubs = judge(supplies(edit tx, filter), required_batches)
  by_trimmings = judge(weighed_supplies(edit tx, filter), required_batches)
  Report { required_batches, items: combine(by_tubs, by_trimmings, required_batches) }
}

// Adds to each row what its weighed goods show, which were judged among weighed goods alone.
fn combine(
  rows: [SupplyView],
  by_trimmings: [SupplyView],
  required_batches: Int,
) -> List<SupplyView> {
  claim result.size == rows.size
  claim every at, own in rows {
    (result[at] == own and not by_trimmings.any(part => is_same_goods(part, own)))
      or by_trimmings.any(part => {
        is_same_goods(part, own) and adds_weighed(result[at], own, part, required_batches)
      })
  }

  weighed = Map.of(by_trimmings, each => ((each.ingredient_id, each.supplier_id), each))
  rows.map(own => {
    found = weighed.get((own.ingredient_id, own.supplier_id)) else return own
    own.with_weighed(found, required_batches)
  })
}

spec fn is_same_goods(a: SupplyView, b: SupplyView) -> Bool {
  a.ingredient_id == b.ingredient_id and a.supplier_id == b.supplier_id
}

// The row keeps its own figures, and takes the verdict on its weighed part if that has enough
// batches.
spec fn adds_weighed(item: SupplyView, own: SupplyView, part: SupplyView, required: Int) -> Bool {
  (evidence, judged) = if part.batches >= required {
    (Evidence.trimmings, part)
  } else {
    (own.judged_on, own)
  }

  item.weighed is some(weighed)
    and weighed.batches == part.batches
    and part.batches <= own.batches
    and item == SupplyView {
      ..own,
      weighed,
      judged_on: evidence,
      flagged: judged.flagged,
      beaten_by: judged.beaten_by,
    }
}

fn SupplyView.with_weighed(self, part: SupplyView, required_batches: Int) -> SupplyView {
  require part.batches <= @batches

  weighed = Weighed {
    batches: part.batches,
    used_kg: part.used_kg,
    price_per_kg: part.price_per_kg,
    yield_percent: part.yield_percent,
    cost_per_tub: part.cost_per_tub,
  }

  if part.batches < required_batches { return SupplyView { ..self, weighed } }
  SupplyView {
    ..self,
    weighed,
    judged_on: :trimmings,
    flagged: part.flagged,
    beaten_by: part.beaten_by,
  }
}

fn judge(all: [Supply], required_batches: Int) -> List<SupplyView> {
  claim result.size == all.size

  // Each is judged against all the suppliers of its own ingredient, and no others.
  claim every at, supply in all {
    competing = all.filter(other => other.ingredient_id == supply.ingredient_id)
    shows(
      result[at],
      supply,
      bargains.flag(supply.tally, competing.map(other => other.tally), required_batches),
    )
  }

  by_ingredient = all.group_by(supply => supply.ingredient_id)
  all.map(supply => {
    tallies = by_ingredient[supply.ingredient_id].map(other => other.tally)
    supply.view(bargains.flag(supply.tally, tallies, required_batches))
  })
}

spec fn shows(item: SupplyView, supply: Supply, verdict: Benchmark?) -> Bool {
  item.ingredient_id == supply.ingredient_id
    and item.supplier_id == supply.tally.supplier_id
    and item.batches == supply.tally.batches
    and item.weighed is none
    and item.judged_on is :tubs
    and item.flagged == (verdict is not none)
    and match verdict {
      none => item.beaten_by is none
      some(:recipes) => item.beaten_by is some(better) and better.supplier_id is none
      some(:rival(rival)) =>
        item.beaten_by is some(better) and better.supplier_id == rival.supplier_id
    }
}

fn Supply.view(self, better: Benchmark?) -> SupplyView {
  claim shows(result, self, better)

  performance = @tally.performance

  // These are milligrams and grams, so a thousand to one is 100%.
  yield_percent = Percent.from_ratio(performance.allowed_kg.units, @used_kg.units * 10, :half_up)
    else panic("some weight was used")

  SupplyView {
    ingredient_id: @ingredient_id,
    supplier_id: @tally.supplier_id,
    batches: @tally.batches,
    used_kg: @used_kg,
    price_per_kg: performance.price_per_kg,
    yield_percent,
    cost_per_tub: @cost_per_tub,
    flagged: better is not none,
    beaten_by: better.map(benchmark => @alternative(benchmark)),
  }
}

fn Supply.alternative(self, better: Benchmark) -> Alternative {
  own = @tally.performance
  (supplier_id, price_per_kg, cost): (Int?, Rate, FineUsd) = match better {
    :recipes => (none, @tally.standard_price, @tally.standard_cost)
    :rival(rival) =>
      (rival.supplier_id, rival.performance.price_per_kg, own.cost_from(rival.performance))
  }

  Alternative {
    supplier_id,
    price_per_kg,
    cost_per_tub: @per_tub(cost),
    saving: own.saving_at(cost),
  }
}

// None if no tubs were made.
fn Supply.per_tub(self, cost: FineUsd) -> Rate? {
  units = try (i128(cost.units) * 10_000).div_round(@tub_parts, :half_up)
  Rate.units(Int(units))
}
