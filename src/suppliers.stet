// What each supplier's goods really cost per tub.
import format { Flat }
import json { Json }
import server/db { Tx }
import server/http
import server/verbs { Verbs }
import ./access { Buyer }
import ./amounts { Kg, Percent, Rate, Usd }
import ./bargains { Benchmark, FineUsd }
import ./batches
import ./settings
import ./supplier_totals { Evidence, Supply }

pub fn add_routes(edit router: http.Router<Text>) {
  router.query("GET /supplier-yields", show_yields)
}

data Report is Json { required_batches: Int, items: List<SupplyView> }

data SupplyView {
  ingredient_id: Int,
  supplier_id: Int,
  overall: Flat<Yield>,
  weighed: Yield?,
  judged_on: Evidence,
  flagged: Bool,
  beaten_by: Alternative?,
}

SupplyView is Json { writes_null = true }

// How some goods did, whether they're all of a supply or just its weighed part.
data Yield {
  batches: Int,
  used_kg: Kg,
  price_per_kg: Rate,
  yield_percent: Percent,  // 100 is just what the recipes allow.
  cost_per_tub: Rate?,
}

Yield is Json { writes_null = true }

// What the same tubs would have cost from another supplier, or with no id, by the recipes.
data Alternative { supplier_id: Int?, price_per_kg: Rate, cost_per_tub: Rate?, saving: Usd }
Alternative is Json { writes_null = true }

fn show_yields(_: Buyer, edit tx: Tx, filter: batches.Filter) -> Report {
  // Whatever the database holds, no reply flags a supplier that's short of the batches it requires.
  claim if succeeds {
    every item in result.items {
      if item.flagged or item.beaten_by is not none {
        item.overall.value.batches >= result.required_batches
      }
    }
  }

  // It's judged on trimmings just when that many of them were weighed.
  claim if succeeds {
    every item in result.items {
      (item.judged_on is :trimmings)
        == (item.weighed is some(weighed) and weighed.batches >= result.required_batches)
    }
  }

  required_batches = settings.load(edit tx).required_batches
  by_tubs = judge(supplier_totals.add_up(edit tx, filter, :tubs), required_batches)
  by_trimmings = judge(supplier_totals.add_up(edit tx, filter, :trimmings), required_batches)
  Report { required_batches, items: rows(by_tubs, by_trimmings, required_batches) }
}

// ## Judging by one kind of evidence

// A supply, and whatever shows it to be a false economy.
data Judged { ingredient_id: Int, supplier_id: Int, yield: Yield, beaten_by: Alternative? }

fn judge(all: [Supply], required_batches: Int) -> List<Judged> {
  claim result.size == all.size

  // Each is judged against all the suppliers of its own ingredient, and no others.
  claim every at, supply in all {
    competing = all.filter(other => other.ingredient_id == supply.ingredient_id)
    has_verdict(
      result[at],
      supply,
      bargains.flag(supply.tally, competing.map(other => other.tally), required_batches),
    )
  }

  by_ingredient = all.group_by(supply => supply.ingredient_id)
  all.map(supply => {
    tallies = by_ingredient[supply.ingredient_id].map(other => other.tally)
    Judged(supply, bargains.flag(supply.tally, tallies, required_batches))
  })
}

spec fn has_verdict(judged: Judged, supply: Supply, verdict: Benchmark?) -> Bool {
  judged.ingredient_id == supply.ingredient_id
    and judged.supplier_id == supply.tally.supplier_id
    and judged.yield.batches == supply.tally.batches
    and match verdict {
      none => judged.beaten_by is none
      some(:recipes) => judged.beaten_by is some(better) and better.supplier_id is none
      some(:rival(rival)) =>
        judged.beaten_by is some(better) and better.supplier_id == rival.supplier_id
    }
}

fn Judged.new(supply: Supply, better: Benchmark?) -> Judged {
  claim has_verdict(result, supply, better)

  Judged {
    ingredient_id: supply.ingredient_id,
    supplier_id: supply.tally.supplier_id,
    yield: yield_of(supply),
    beaten_by: better.map(benchmark => alternative(supply, benchmark)),
  }
}

fn yield_of(supply: Supply) -> Yield {
  (performance, used_kg) = (supply.tally.performance, supply.used_kg)

  // These are milligrams and grams, so a thousand to one is 100%.
  yield_percent = Percent.from_ratio(performance.allowed_kg.units, used_kg.units * 10, :half_up)
    else panic("some weight was used")

  Yield {
    batches: supply.tally.batches,
    used_kg,
    price_per_kg: performance.price_per_kg,
    yield_percent,
    cost_per_tub: supply.cost_per_tub,
  }
}

fn alternative(supply: Supply, better: Benchmark) -> Alternative {
  own = supply.tally.performance
  (supplier_id, price_per_kg, cost): (Int?, Rate, FineUsd) = match better {
    :recipes => (none, supply.tally.standard_price, supply.tally.standard_cost)
    :rival(rival) =>
      (rival.supplier_id, rival.performance.price_per_kg, own.cost_from(rival.performance))
  }

  Alternative {
    supplier_id,
    price_per_kg,
    cost_per_tub: supply.per_tub(cost),
    saving: own.saving_at(cost),
  }
}

// ## Choosing between the two

// A row for each supply, with what its weighed goods show, which were judged among weighed goods
// alone.
fn rows(by_tubs: [Judged], by_trimmings: [Judged], required_batches: Int) -> List<SupplyView> {
  claim result.size == by_tubs.size
  claim every at, whole in by_tubs {
    (shows(result[at], whole, none, required_batches)
        and not by_trimmings.any(part => is_same_goods(part, whole)))
      or by_trimmings.any(part => {
        is_same_goods(part, whole) and shows(result[at], whole, part, required_batches)
      })
  }

  weighed = Map.of(by_trimmings, part => ((part.ingredient_id, part.supplier_id), part))
  by_tubs.map(whole => {
    row(whole, weighed.get((whole.ingredient_id, whole.supplier_id)), required_batches)
  })
}

spec fn is_same_goods(a: Judged, b: Judged) -> Bool {
  a.ingredient_id == b.ingredient_id and a.supplier_id == b.supplier_id
}

// The row has the figures of both, and the verdict on its weighed part if that has enough batches.
spec fn shows(item: SupplyView, whole: Judged, weighed: Judged?, required: Int) -> Bool {
  (evidence, judged) = if weighed is some(part) and part.yield.batches >= required {
    (Evidence.trimmings, part)
  } else {
    (Evidence.tubs, whole)
  }

  item.ingredient_id == whole.ingredient_id
    and item.supplier_id == whole.supplier_id
    and item.overall.value == whole.yield
    and item.weighed == weighed?.yield
    and (if weighed is some(part) { part.yield.batches <= whole.yield.batches })
    and item.judged_on == evidence
    and item.flagged == (judged.beaten_by is not none)
    and item.beaten_by == judged.beaten_by
}

fn row(whole: Judged, weighed: Judged?, required_batches: Int) -> SupplyView {
  require if weighed is some(part) { part.yield.batches <= whole.yield.batches }

  (judged_on, beaten_by) = if weighed is some(part) and part.yield.batches >= required_batches {
    (Evidence.trimmings, part.beaten_by)
  } else {
    (Evidence.tubs, whole.beaten_by)
  }

  SupplyView {
    ingredient_id: whole.ingredient_id,
    supplier_id: whole.supplier_id,
    overall: Flat(whole.yield),
    weighed: weighed?.yield,
    judged_on,
    flagged: beaten_by is not none,
    beaten_by,
  }
}
