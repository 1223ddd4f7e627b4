// What holds of a delivery's books after any run of draws, returns, counts and corrections.
part of lots

pub type Movement = draw(Weight) | put_back(Weight) | count(Weight) | correct(PositiveWeight, Cost)

// All but `lot` is kept from the movements alone, and knows nothing of the books.
pub spec data Story {
  lot: Lot,
  returned: Int,  // Grams that were put back, and not drawn again.
  is_counted: Bool,
  seen: Int,  // Grams that the last count saw, less what has left the storeroom since.
}

pub spec fn story_of(first: Lot, movements: [Movement]) -> Story {
  last = movements.last() else return Story { lot: first, returned: 0, is_counted: false, seen: 0 }
  story_after(story_of(first, movements[..movements.size - 1]), last)
}

// A movement that's refused changes nothing. Cooks use returned goods first.
spec fn story_after(story: Story, movement: Movement) -> Story {
  lot = moved(story.lot, movement) else return story
  returned = match movement {
    :draw(kg) => max(story.returned - kg.units, 0)
    :put_back(kg) => story.returned + kg.units
    :count(_) | :correct(_, _) => story.returned
  }

  seen = match movement {
    :count(kg) => kg.units
    :draw(kg) => story.seen - kg.units
    :put_back(kg) => story.seen + kg.units
    :correct(_, _) => story.seen
  }

  Story { lot, returned, is_counted: story.is_counted or movement is :count(_), seen }
}

spec fn moved(lot: Lot, movement: Movement) -> Lot? {
  match movement {
    :draw(kg) => lot.after_draw(kg)
    :put_back(kg) => lot.after_return(kg)
    :count(kg) => lot.after_count(kg)
    :correct(kg, cost) => lot.after_correction(kg, cost)
  }
}

// The books know just how much is returned. So they neither charge for it, nor write off a loss of
// goods that nobody returned.
pub proof fn returns_are_remembered(kg: PositiveWeight, cost: Cost, movements: [Movement]) {
  spec story = story_of(Lot.new(kg, cost), movements)
  claim story.lot.most_used.units - story.lot.used.units == story.returned

  if movements.size > 0 {
    returns_are_remembered(kg, cost, movements[..movements.size - 1])
  }
}

// Whatever has happened since, the batches pay for none of the returned goods, but for a cent of
// rounding. They pay at most for the rest of the delivery, or for what they kept if a correction
// has left less than that.
pub proof fn returned_goods_stay_free(kg: PositiveWeight, cost: Cost, movements: [Movement]) {
  spec story = story_of(Lot.new(kg, cost), movements)
  spec lot = story.lot
  spec charged = lot.charge(0, lot.used)
  claim (charged.goods.units + charged.storeroom_loss.units - 1) * lot.kg.units
    < lot.cost.units * max(lot.kg.units - story.returned, lot.used.units)

  returns_are_remembered(kg, cost, movements)
  only_used_and_untouched_goods_are_charged(lot, min(lot.most_used, lot.kg) - lot.used)
}

// No paperwork puts goods on the shelf that a count didn't see, or hides ones that it did. The
// shelf only has less while the receipt is too light for them. Until a count, nothing is lost.
pub proof fn the_last_count_stands(kg: PositiveWeight, cost: Cost, movements: [Movement]) {
  spec story = story_of(Lot.new(kg, cost), movements)
  spec not_used = story.lot.kg.units - story.lot.used.units
  claim story.lot.on_shelf().units
    == if story.is_counted { min(story.seen, not_used) } else { not_used }

  counts_are_remembered(kg, cost, movements)
}

proof fn counts_are_remembered(kg: PositiveWeight, cost: Cost, movements: [Movement]) {
  spec story = story_of(Lot.new(kg, cost), movements)
  claim (story.lot.found is not none) == story.is_counted
  claim if story.lot.found is some(found) { found.units == story.lot.used.units + story.seen }

  if movements.size > 0 {
    counts_are_remembered(kg, cost, movements[..movements.size - 1])
  }
}
