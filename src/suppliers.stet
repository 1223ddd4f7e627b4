// What each supplier's goods really cost per tub.
import json { Json }
import server/db { Tx }
import server/http
import server/verbs { Verbs }
import ./access { Buyer }
import ./amounts { Kg, Percent, Rate, Usd }
import ./bargains { Benchmark, FineUsd }
import ./batches
import ./settings
import ./supplier_totals { Evidence, Supply }

pub fn add_routes(edit router: http.Router<Text>) {
  router.query("GET /supplier-yields", show_yields)
}

// ## The report

data Report is Json { required_batches: Int, items: List<SupplyView> }

data SupplyView {
  ingredient_id: Int,
  supplier_id: Int,
  batches: Int,
  used_kg: Kg,
  price_per_kg: Rate,
  yield_percent: Percent,  // 100 is just what the recipes allow.
  cost_per_tub: Rate?,
  weighed: Weighed? = none,
  judged_on: Evidence = :tubs,
  flagged: Bool,
  beaten_by: Alternative?,
}

SupplyView is Json { writes_null = true }

data Weighed {
  batches: Int,
  used_kg: Kg,
  price_per_kg: Rate,
  yield_percent: Percent,
  cost_per_tub: Rate?,
}

Weighed is Json { writes_null = true }

// What the same tubs would have cost from another supplier, or with no id, by the recipes.
data Alternative { supplier_id: Int?, price_per_kg: Rate, cost_per_tub: Rate?, saving: Usd }
Alternative is Json { writes_null = true }

fn show_yields(_: Buyer, edit tx: Tx, filter: batches.Filter) -> Report {
  // Whatever the database holds, no reply flags a supplier that's short of the batches it requires.
  claim if succeeds {
    every item in result.items {
      if item.flagged or item.beaten_by is not none { item.batches >= result.required_batches }
    }
  }

  // It's judged on trimmings just when that many of them were weighed.
  claim if succeeds {
    every item in result.items {
      (item.judged_on is :trimmings)
        == (item.weighed is some(weighed) and weighed.batches >= result.required_batches)
    }
  }

  required_batches = settings.load(edit tx).required_batches
  by_tubs = judge(supplier_totals.add_up(edit tx, filter, :tubs), required_batches)
  by_trimmings = judge(supplier_totals.add_up(edit tx, filter, :trimmings), required_batches)
  Report { required_batches, items: combine(by_tubs, by_trimmings, required_batches) }
}

// Adds to each row what its weighed goods show, which were judged among weighed goods alone.
fn combine(
  rows: [SupplyView],
  by_trimmings: [SupplyView],
  required_batches: Int,
) -> List<SupplyView> {
  claim result.size == rows.size
  claim every at, own in rows {
    (result[at] == own and not by_trimmings.any(part => is_same_goods(part, own)))
      or by_trimmings.any(part => {
        is_same_goods(part, own) and adds_weighed(result[at], own, part, required_batches)
      })
  }

  weighed = Map.of(by_trimmings, each => ((each.ingredient_id, each.supplier_id), each))
  rows.map(own => {
    found = weighed.get((own.ingredient_id, own.supplier_id)) else return own
    own.with_weighed(found, required_batches)
  })
}

spec fn is_same_goods(a: SupplyView, b: SupplyView) -> Bool {
  a.ingredient_id == b.ingredient_id and a.supplier_id == b.supplier_id
}

// The row keeps its own figures, and takes the verdict on its weighed part if that has enough
// batches.
spec fn adds_weighed(item: SupplyView, own: SupplyView, part: SupplyView, required: Int) -> Bool {
  (evidence, judged) = if part.batches >= required {
    (Evidence.trimmings, part)
  } else {
    (own.judged_on, own)
  }

  item.weighed is some(weighed)
    and weighed.batches == part.batches
    and part.batches <= own.batches
    and item == SupplyView {
      ..own,
      weighed,
      judged_on: evidence,
      flagged: judged.flagged,
      beaten_by: judged.beaten_by,
    }
}

fn SupplyView.with_weighed(self, part: SupplyView, required_batches: Int) -> SupplyView {
  require part.batches <= @batches

  weighed = Weighed {
    batches: part.batches,
    used_kg: part.used_kg,
    price_per_kg: part.price_per_kg,
    yield_percent: part.yield_percent,
    cost_per_tub: part.cost_per_tub,
  }

  if part.batches < required_batches { return SupplyView { ..self, weighed } }
  SupplyView {
    ..self,
    weighed,
    judged_on: :trimmings,
    flagged: part.flagged,
    beaten_by: part.beaten_by,
  }
}

fn judge(all: [Supply], required_batches: Int) -> List<SupplyView> {
  claim result.size == all.size

  // Each is judged against all the suppliers of its own ingredient, and no others.
  claim every at, supply in all {
    competing = all.filter(other => other.ingredient_id == supply.ingredient_id)
    shows(
      result[at],
      supply,
      bargains.flag(supply.tally, competing.map(other => other.tally), required_batches),
    )
  }

  by_ingredient = all.group_by(supply => supply.ingredient_id)
  all.map(supply => {
    tallies = by_ingredient[supply.ingredient_id].map(other => other.tally)
    view(supply, bargains.flag(supply.tally, tallies, required_batches))
  })
}

spec fn shows(item: SupplyView, supply: Supply, verdict: Benchmark?) -> Bool {
  item.ingredient_id == supply.ingredient_id
    and item.supplier_id == supply.tally.supplier_id
    and item.batches == supply.tally.batches
    and item.weighed is none
    and item.judged_on is :tubs
    and item.flagged == (verdict is not none)
    and match verdict {
      none => item.beaten_by is none
      some(:recipes) => item.beaten_by is some(better) and better.supplier_id is none
      some(:rival(rival)) =>
        item.beaten_by is some(better) and better.supplier_id == rival.supplier_id
    }
}

fn view(supply: Supply, better: Benchmark?) -> SupplyView {
  claim shows(result, supply, better)

  performance = supply.tally.performance

  // These are milligrams and grams, so a thousand to one is 100%.
  yield_percent = Percent.from_ratio(
    performance.allowed_kg.units,
    supply.used_kg.units * 10,
    :half_up,
  ) else panic("some weight was used")

  SupplyView {
    ingredient_id: supply.ingredient_id,
    supplier_id: supply.tally.supplier_id,
    batches: supply.tally.batches,
    used_kg: supply.used_kg,
    price_per_kg: performance.price_per_kg,
    yield_percent,
    cost_per_tub: supply.cost_per_tub,
    flagged: better is not none,
    beaten_by: better.map(benchmark => alternative(supply, benchmark)),
  }
}

fn alternative(supply: Supply, better: Benchmark) -> Alternative {
  own = supply.tally.performance
  (supplier_id, price_per_kg, cost): (Int?, Rate, FineUsd) = match better {
    :recipes => (none, supply.tally.standard_price, supply.tally.standard_cost)
    :rival(rival) =>
      (rival.supplier_id, rival.performance.price_per_kg, own.cost_from(rival.performance))
  }

  Alternative {
    supplier_id,
    price_per_kg,
    cost_per_tub: supply.per_tub(cost),
    saving: own.saving_at(cost),
  }
}
