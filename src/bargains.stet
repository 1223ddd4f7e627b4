// Decides which suppliers are a false economy: cheaper by the kilogram, but dearer by the tub.
//
// Soups differ in how much of an ingredient a tub takes, so tubs aren't compared directly. They're
// measured by the weight that their recipes allow for them.
//
// The totals arrive rounded, so each may be off by one in its last place. A supplier gets the
// benefit of that doubt, or a tie could be flagged.
part best_rival

import sql { Row }
import ./amounts { Rate, Usd }

pub type FineKg = Decimal(6)
pub type FineUsd = Decimal(4)
pub type TotalKg = FineKg where it >= 0
pub type TotalUsd = FineUsd where it >= 0

// What goods cost, and what they made.
pub data Performance is Row { price_per_kg: Rate, cost: TotalUsd, allowed_kg: TotalKg }

// How one supplier's deliveries of one ingredient did, in the finished batches that used them.
pub data Tally is Row {
  supplier_id: Int,
  batches: Int,
  performance: Performance,
  standard_price: Rate,     // The recipes' price for the same goods.
  standard_cost: TotalUsd,  // The recipes' cost for the same tubs.
}

// What shows a supplier to be a false economy.
pub type Benchmark = rival(Tally) | recipes

// Returns none if the supplier isn't flagged. `all` has a tally for each supplier of the
// ingredient.
pub fn flag(own: Tally, all: [Tally], required_batches: Int) -> Benchmark? {
  claim if own.batches < required_batches { result is none }

  // A supplier with too few batches is no evidence against another.
  claim if result is some(:rival(other)) {
    all.has(other)
      and is_rival(other, own, required_batches)
      and is_false_economy(own.performance, other.performance)
  }

  // Of all the rivals that beat it, the best is named.
  spec beating = all.filter(
    other => is_rival(other, own, required_batches)
      and is_false_economy(own.performance, other.performance)
  )
  claim if result is some(:rival(named)) { is_best(own.performance, named, beating) }

  // None is missed.
  claim every other in all {
    if own.batches >= required_batches
        and is_rival(other, own, required_batches)
        and is_false_economy(own.performance, other.performance) {
      result is not none
    }
  }

  // The recipes are the benchmark unless a rival beats it, or charges at least their price.
  claim (result is some(:recipes))
    == (own.batches >= required_batches
      and not all.any(other => {
        is_rival(other, own, required_batches)
          and (is_false_economy(own.performance, other.performance) or not is_cheap(other))
      })
      and is_cheap(own)
      and own.performance.cost.units - 1 > own.standard_cost.units + 1)

  if own.batches < required_batches { return none }
  rivals = all.filter(other => {
    other.supplier_id != own.supplier_id and other.batches >= required_batches
  })

  better = rivals.filter(other => own.performance.loses_to(other.performance))
  prove every other in beating { better.has(other) }
  prove every other in better { beating.has(other) }
  if own.performance.best_of(better) is some(best) { return :rival(best) }

  // If goods at the full price did no better, the waste may be the factory's own.
  if rivals.any(other => other.performance.price_per_kg >= other.standard_price) { return none }
  if own.loses_to_recipes() { :recipes } else { none }
}

spec fn is_rival(other: Tally, own: Tally, required_batches: Int) -> Bool {
  other.supplier_id != own.supplier_id and other.batches >= required_batches
}

spec fn is_cheap(tally: Tally) -> Bool { tally.performance.price_per_kg < tally.standard_price }

spec fn is_false_economy(cheap: Performance, dear: Performance) -> Bool {
  cheap.price_per_kg < dear.price_per_kg and is_dearer(cheap, dear)
}

// For the same tubs, whichever way the totals were rounded.
spec fn is_dearer(worse: Performance, better: Performance) -> Bool {
  opaque
  (worse.cost.units - 1) * (better.allowed_kg.units - 1)
    > (better.cost.units + 1) * (worse.allowed_kg.units + 1)
}

fn Tally.loses_to_recipes(self) -> Bool {
  @performance.price_per_kg < @standard_price and (@performance.cost - @standard_cost).units > 2
}

fn Performance.loses_to(self, other: Performance) -> Bool {
  @price_per_kg < other.price_per_kg and @is_dearer_than(other)
}

// It multiplies across, since goods that made no tubs have nothing to divide by.
fn Performance.is_dearer_than(self, other: Performance) -> Bool {
  claim result == is_dearer(self, other)

  own_at_least = (i128(@cost.units) - 1) * (other.allowed_kg.units - 1)
  other_at_most = (i128(other.cost.units) + 1) * (i128(@allowed_kg.units) + 1)
  own_at_least > other_at_most
}

// A supplier that's flagged alone stays flagged, however many other cheap ones there are.
pub proof fn cheap_suppliers_hide_nobody(own: Tally, all: [Tally], required_batches: Int) {
  require every other in all { is_cheap(other) or other.batches < required_batches }
  claim if flag(own, [own], required_batches) is not none {
    flag(own, all, required_batches) is not none
  }
}

// ## Before the rounding

// A supplier's true totals, as fractions over `per` of their last places.
pub spec data Unrounded { cost: Int, allowed_kg: Int, standard_cost: Int }

pub spec fn is_rounding_of(tally: Tally, exact: Unrounded, per: Int) -> Bool {
  per > 0
    and is_within_one(tally.performance.cost.units, exact.cost, per)
    and is_within_one(tally.performance.allowed_kg.units, exact.allowed_kg, per)
    and is_within_one(tally.standard_cost.units, exact.standard_cost, per)
}

spec fn is_within_one(rounded: Int, exact: Int, per: Int) -> Bool {
  exact >= 0 and (rounded - 1) * per <= exact <= (rounded + 1) * per
}

// A supplier that's flagged really did cost more per tub, whichever way the totals were rounded.
pub proof fn rounding_flags_nobody(
  own: Tally,
  all: [Tally],
  required_batches: Int,
  exact: Unrounded,
  theirs: Unrounded,
  per: Int,
) {
  require is_rounding_of(own, exact, per)

  spec verdict = flag(own, all, required_batches)
  claim if verdict is some(:recipes) { exact.cost > exact.standard_cost }
  claim if verdict is some(:rival(other)) and is_rounding_of(other, theirs, per) {
    exact.cost * theirs.allowed_kg > theirs.cost * exact.allowed_kg
  }

  if verdict is some(:rival(other)) and is_rounding_of(other, theirs, per) {
    spec cheap = own.performance
    spec dear = other.performance
    product_grows(
      (cheap.cost.units - 1) * per,
      (dear.allowed_kg.units - 1) * per,
      exact.cost,
      theirs.allowed_kg,
    )
    product_grows(
      theirs.cost,
      exact.allowed_kg,
      (dear.cost.units + 1) * per,
      (cheap.allowed_kg.units + 1) * per,
    )
  }
}

proof fn product_grows(a: Int, b: Int, larger_a: Int, larger_b: Int) {
  require 0 <= a <= larger_a and 0 <= b <= larger_b
  claim a * b <= larger_a * larger_b
}
