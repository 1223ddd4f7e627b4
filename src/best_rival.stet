// Of the rivals that beat a supplier, which is cheapest for the same tubs. A gap that rounding
// could explain is a tie, but only between rivals that would save the same, since for a few grams
// that gap can be wide.
part of bargains

fn Performance.best_of(self, better: [Tally]) -> Tally? {
  proved require every rival in better { is_dearer(self, rival.performance) }
  claim (result is none) == better.is_empty()
  claim if result is some(named) { better.has(named) and is_best(self, named, better) }

  shortlist = @saving_most(better)
  named = try cheapest(shortlist)
  prove every other in better {
    if is_dearer(named.performance, other.performance) { shortlist.has(other) }
  } by {
    cheaper_saves_no_less(self, named.performance, other.performance)
  }

  prove every other in shortlist {
    if is_unbeaten(other, better) { is_unbeaten(other, shortlist) }
  }

  named
}

// None would save more, or is cheaper for the same tubs by more than rounding could explain. One
// with a lower id is worse in one of those ways.
spec fn is_best(own: Performance, named: Tally, rivals: [Tally]) -> Bool {
  is_unbeaten(named, rivals) and every other in rivals {
    own.saving_from(other.performance) < own.saving_from(named.performance)
      or (own.saving_from(other.performance) == own.saving_from(named.performance)
        and (other.supplier_id >= named.supplier_id or not is_unbeaten(other, rivals)))
  }
}

fn Performance.saving_most(self, better: [Tally]) -> List<Tally> {
  proved require every rival in better { is_dearer(self, rival.performance) }
  claim never panics
  claim result.is_empty() == better.is_empty()
  claim every kept in result { better.has(kept) }
  claim every kept in result {
    every other in better {
      @saving_from(other.performance) < @saving_from(kept.performance)
        or (@saving_from(other.performance) == @saving_from(kept.performance) and result.has(other))
    }
  }

  savings = better.map(rival => (@saving_from(rival.performance), rival))
  (most, _) = savings.max_by(((saving, _)) => saving) else return []
  savings.filter(((saving, _)) => saving == most).map(((_, rival)) => rival)
}

// In a tie, the lowest id.
fn cheapest(rivals: [Tally]) -> Tally? {
  claim (result is none) == rivals.is_empty()
  claim if result is some(named) { rivals.has(named) and is_unbeaten(named, rivals) }
  claim if result is some(named) {
    every other in rivals {
      other.supplier_id >= named.supplier_id or not is_unbeaten(other, rivals)
    }
  }

  if rivals.is_empty() { return none }
  proof one_is_cheapest(rivals)
  var found: Tally? = none
  for at, rival in rivals {
    invariant every other in rivals[..at] {
      (found is some(named) and named.supplier_id <= other.supplier_id)
        or not is_unbeaten(other, rivals)
    }

    // They come in order of id, so this saves comparing all that tie with each other.
    if found is some(named) and named.supplier_id <= rival.supplier_id { continue }
    if not rivals.any(other => rival.performance.is_dearer_than(other.performance)) {
      found = rival
    }
  }

  found
}

spec fn is_unbeaten(rival: Tally, rivals: [Tally]) -> Bool {
  every other in rivals { not is_dearer(rival.performance, other.performance) }
}

// ## Savings

// What the same tubs would have cost from a rival that beats it.
pub fn Performance.cost_from(self, rival: Performance) -> FineUsd {
  require @is_dearer_than(rival)
  claim never panics
  claim result >= 0
  claim is_nearest(result.units, rival.cost.units * @allowed_kg.units, rival.allowed_kg.units)

  rival.cost.mul_div(@allowed_kg.units, rival.allowed_kg.units, :half_up)
    else panic("the better one made tubs, and for less than this one did")
}

spec fn is_nearest(rounded: Int, over: Int, under: Int) -> Bool {
  2 * rounded * under <= 2 * over + under < 2 * (rounded + 1) * under
}

pub fn Performance.saving_at(self, cost: FineUsd) -> Usd {
  Usd.from_decimal(@cost - cost, :half_up) else panic("fewer places always fit")
}

fn Performance.saving_from(self, rival: Performance) -> Usd {
  require @is_dearer_than(rival)
  claim never panics

  @saving_at(@cost_from(rival))
}

// ## Lemmas

proof fn cheaper_saves_no_less(own: Performance, worse: Performance, better: Performance) {
  require is_dearer(own, worse) and is_dearer(own, better)
  claim if is_dearer(worse, better) { own.saving_from(worse) <= own.saving_from(better) }

  if is_dearer(worse, better) {
    prove better.cost.units * worse.allowed_kg.units <= worse.cost.units * better.allowed_kg.units
  }
}

spec fn a_cheapest(rivals: [Tally], first: Tally) -> Tally {
  last = rivals.last() else return first
  so_far = a_cheapest(rivals[..rivals.size - 1], first)
  if is_dearer(so_far.performance, last.performance) { last } else { so_far }
}

// Rivals can't each be dearer than another, so some rival is always named.
proof fn one_is_cheapest(rivals: [Tally]) {
  require rivals.size > 0

  spec found = a_cheapest(rivals, rivals[0])
  claim rivals.has(found)
  claim every other in rivals { not is_dearer(found.performance, other.performance) }

  if rivals.size > 1 { one_is_cheapest(rivals[..rivals.size - 1]) }
}
