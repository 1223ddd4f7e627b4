// Decides which suppliers are a false economy: cheaper by the kilogram, but dearer by the tub.
//
// Soups differ in how much of an ingredient a tub takes, so tubs aren't compared directly. They're
// measured by the weight that their recipes allow for them.
import sql { Row }
import ./amounts { Rate }

pub type FineKg = Decimal(6)
pub type FineUsd = Decimal(4)

// What goods cost, and what they made.
pub data Performance is Row { price_per_kg: Rate, cost: FineUsd, allowed_kg: FineKg }

// How one supplier's deliveries of one ingredient did, in the finished batches that used them.
pub data Tally is Row {
  supplier_id: Int,
  batches: Int,
  performance: Performance,
  standard_price: Rate,  // The recipes' price for the same goods.
}

// Another supplier, or with no id, the recipes' standard.
pub data Benchmark { supplier_id: Int?, performance: Performance }

// Returns what shows the supplier to be a false economy, or none if it isn't flagged. `all` has a
// tally for each supplier of the ingredient.
pub fn flag(own: Tally, all: [Tally], required_batches: Int) -> Benchmark? {
  claim if own.batches < required_batches { result is none }
  claim if result is some(better) { is_false_economy(own.performance, better.performance) }

  // A supplier with too few batches is no evidence against another.
  claim if result is some(better) and better.supplier_id is some(id) {
    any other in all {
      other.supplier_id == id
        and other.batches >= required_batches
        and other.performance == better.performance
    }
  }

  // None is missed.
  claim every other in all {
    if own.batches >= required_batches
        and other.batches >= required_batches
        and other.supplier_id != own.supplier_id
        and is_false_economy(own.performance, other.performance) {
      result is not none
    }
  }

  if own.batches < required_batches { return none }
  benchmarks(own, all, required_batches)
    .first_where(other => own.performance.loses_to(other.performance))
}

spec fn is_false_economy(cheap: Performance, dear: Performance) -> Bool {
  cheap.price_per_kg < dear.price_per_kg
    and cheap.cost.units * dear.allowed_kg.units > dear.cost.units * cheap.allowed_kg.units
}

fn benchmarks(own: Tally, all: [Tally], required_batches: Int) -> List<Benchmark> {
  rivals = all.filter(other => {
    other.supplier_id != own.supplier_id and other.batches >= required_batches
  })

  if rivals.is_empty() { return [standard_at(own.standard_price)] }
  rivals.map(rival => Benchmark { supplier_id: rival.supplier_id, performance: rival.performance })
}

// By the recipe, a kilogram bought makes the tubs that a kilogram is allowed for.
fn standard_at(price_per_kg: Rate) -> Benchmark {
  cost = FineUsd.units(price_per_kg.units)
  Benchmark { supplier_id: none, performance: Performance { price_per_kg, cost, allowed_kg: 1 } }
}

// It multiplies across, since goods that made no tubs have nothing to divide by.
fn Performance.loses_to(self, other: Performance) -> Bool {
  own_cost = i128(@cost.units) * other.allowed_kg.units
  other_cost = i128(other.cost.units) * @allowed_kg.units
  @price_per_kg < other.price_per_kg and own_cost > other_cost
}
