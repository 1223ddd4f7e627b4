// Decides which suppliers are a false economy: cheaper by the kilogram, but dearer by the tub.
//
// Soups differ in how much of an ingredient a tub takes, so tubs aren't compared directly. They're
// measured by the weight that their recipes allow for them.
import sql { Row }
import ./amounts { Rate }

pub type FineKg = Decimal(6)
pub type FineUsd = Decimal(4)

// What goods cost, and what they made.
pub data Performance is Row { price_per_kg: Rate, cost: FineUsd, allowed_kg: FineKg }

// How one supplier's deliveries of one ingredient did, in the finished batches that used them.
pub data Tally is Row {
  supplier_id: Int,
  batches: Int,
  performance: Performance,
  standard_price: Rate,    // The recipes' price for the same goods.
  standard_cost: FineUsd,  // The recipes' cost for the same tubs.
}

// What shows a supplier to be a false economy.
pub type Benchmark = rival(Tally) | recipes

// Returns none if the supplier isn't flagged. `all` has a tally for each supplier of the
// ingredient.
pub fn flag(own: Tally, all: [Tally], required_batches: Int) -> Benchmark? {
  claim if own.batches < required_batches { result is none }

  // A supplier with too few batches is no evidence against another.
  claim if result is some(:rival(other)) {
    all.has(other)
      and is_rival(other, own, required_batches)
      and is_false_economy(own.performance, other.performance)
  }

  // None is missed.
  claim every other in all {
    if own.batches >= required_batches
        and is_rival(other, own, required_batches)
        and is_false_economy(own.performance, other.performance) {
      result is not none
    }
  }

  // The recipes are the benchmark just when there's no rival.
  claim (result is some(:recipes))
    == (own.batches >= required_batches
      and not all.any(other => is_rival(other, own, required_batches))
      and own.performance.price_per_kg < own.standard_price
      and own.performance.cost > own.standard_cost)

  if own.batches < required_batches { return none }
  rivals = all.filter(other => {
    other.supplier_id != own.supplier_id and other.batches >= required_batches
  })

  if rivals.is_empty() {
    return if own.loses_to_recipes() { :recipes } else { none }
  }

  :rival(try rivals.first_where(other => own.performance.loses_to(other.performance)))
}

spec fn is_rival(other: Tally, own: Tally, required_batches: Int) -> Bool {
  other.supplier_id != own.supplier_id and other.batches >= required_batches
}

spec fn is_false_economy(cheap: Performance, dear: Performance) -> Bool {
  cheap.price_per_kg < dear.price_per_kg
    and cheap.cost.units * dear.allowed_kg.units > dear.cost.units * cheap.allowed_kg.units
}

fn Tally.loses_to_recipes(self) -> Bool {
  @performance.price_per_kg < @standard_price and @performance.cost > @standard_cost
}

// It multiplies across, since goods that made no tubs have nothing to divide by.
fn Performance.loses_to(self, other: Performance) -> Bool {
  own_cost = i128(@cost.units) * other.allowed_kg.units
  other_cost = i128(other.cost.units) * @allowed_kg.units
  @price_per_kg < other.price_per_kg and own_cost > other_cost
}
