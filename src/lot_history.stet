// What holds of a delivery's books after any run of draws, returns, counts, late draws,
// cancellations, and corrections of it or its draws. New books agree with an empty story, and each
// of those keeps them in agreement with what really happened. The rest follows from that.
part of lots

// What happened to a delivery, in the order that it did. It knows nothing of the books.
pub spec data Story {
  before_count: [Move],
  count: Int?,  // Grams that the last count saw.
  since_count: [Move],
}

pub spec fn grams_out(moves: [Move]) -> Int { moves.sum(move => move.kg.units) }

// Grams that were put back, and not drawn again. Cooks use returned goods first.
pub spec fn grams_returned(moves: [Move]) -> Int {
  claim result >= 0 and result >= -grams_out(moves)

  last = moves.last() else return 0
  max(grams_returned(moves[..moves.size - 1]) - last.kg.units, 0)
}

spec fn Story.moves(self) -> [Move] { @before_count + @since_count }

pub spec fn Story.as_entered(self) -> Moves {
  require @moves().size <= Size.max_items()

  Moves { before_count: @before_count, since_count: @since_count }
}

pub spec fn Story.agrees_with(self, lot: Lot) -> Bool {
  lot.used.units == grams_out(@moves())
    and lot.most_used.units - lot.used.units == grams_returned(@moves())
    and match @count {
      none => lot.found is none and @before_count.size == 0
      some(seen) => lot.found is some(found) and found.units == grams_out(@before_count) + seen
    }
}

// ## The books keep up with the story

pub proof fn new_books_agree(kg: PositiveWeight, cost: Cost) {
  claim Story { before_count: [], count: none, since_count: [] }.agrees_with(Lot.new(kg, cost))
}

pub proof fn draws_and_returns_are_remembered(story: Story, lot: Lot, draw_id: Int, kg: Weight) {
  require story.agrees_with(lot)
  claim if lot.after_draw(kg) is some(after) {
    Story { ..story, since_count: story.since_count + [Move { draw_id, kg }] }.agrees_with(after)
  }

  claim if lot.after_return(kg) is some(after) {
    Story { ..story, since_count: story.since_count + [Move { draw_id, kg: -Kg(kg) }] }.agrees_with(
      after
    )
  }
}

pub proof fn counts_are_remembered(story: Story, lot: Lot, seen: Weight) {
  require story.agrees_with(lot)
  claim if lot.after_count(seen) is some(after) {
    Story { before_count: story.moves(), count: seen.units, since_count: [] }.agrees_with(after)
  }
}

pub proof fn receipt_corrections_forget_nothing(
  story: Story,
  lot: Lot,
  kg: PositiveWeight,
  cost: Cost,
) {
  require story.agrees_with(lot)
  claim if lot.after_receipt_correction(kg, cost) is some(after) { story.agrees_with(after) }
}

pub proof fn a_late_draw_is_as_if_on_time(
  story: Story,
  lot: Lot,
  draw_id: Int,
  kg: PositiveWeight,
) {
  require story.agrees_with(lot)
  require story.moves().size <= Size.max_items()
  claim if lot.after_late_draw(kg, story.since_count) is some(after) {
    Story { ..story, before_count: story.before_count + [Move { draw_id, kg }] }.agrees_with(after)
  }

  returned_across(story.before_count, story.since_count)
  returned_across(story.before_count + [Move { draw_id, kg }], story.since_count)
}

proof fn returned_across(first: [Move], then: [Move]) {
  claim grams_returned(first + then)
    == max(grams_returned(first) - grams_out(then), grams_returned(then))

  if then.size > 0 { returned_across(first, then[..then.size - 1]) }
}

pub spec fn without(draw_id: Int, moves: [Move]) -> [Move] {
  moves.filter(move => move.draw_id != draw_id)
}

// At no time had more been returned from that draw than it took. A return is refused otherwise.
pub spec fn is_never_overreturned(draw_id: Int, moves: [Move]) -> Bool {
  moves.size == 0
    or (grams_out(without(draw_id, moves)) <= grams_out(moves)
      and is_never_overreturned(draw_id, moves[..moves.size - 1]))
}

pub proof fn a_cancelled_draw_is_as_if_never_entered(story: Story, lot: Lot, draw_id: Int) {
  require story.agrees_with(lot) and is_never_overreturned(draw_id, story.moves())
  require story.moves().size <= Size.max_items()

  spec rest = Story {
    before_count: without(draw_id, story.before_count),
    count: story.count,
    since_count: without(draw_id, story.since_count),
  }

  claim if lot.after_cancel(draw_id, story.as_entered()) is some(after) { rest.agrees_with(after) }

  cancelling_raises_no_peak(draw_id, story.moves())
}

proof fn cancelling_raises_no_peak(draw_id: Int, moves: [Move]) {
  require is_never_overreturned(draw_id, moves)

  spec rest = without(draw_id, moves)
  claim grams_out(rest) + grams_returned(rest) <= grams_out(moves) + grams_returned(moves)

  if moves.size > 0 { cancelling_raises_no_peak(draw_id, moves[..moves.size - 1]) }
}

// The same moves in the same order, but that draw took `kg`. Its returns are as they were.
pub spec fn retyped(draw_id: Int, kg: Kg, moves: [Move]) -> [Move] {
  moves.map(move => if move.draw_id == draw_id and move.kg > 0 {
    Move { draw_id, kg }
  } else {
    move
  })
}

pub spec fn grams_added(draw_id: Int, kg: Kg, moves: [Move]) -> Int {
  grams_out(retyped(draw_id, kg, moves)) - grams_out(moves)
}

pub proof fn a_corrected_draw_is_as_if_typed_so(
  story: Story,
  lot: Lot,
  draw_id: Int,
  kg: PositiveWeight,
) {
  require story.agrees_with(lot)
  require story.moves().size <= Size.max_items()

  spec right = Story {
    before_count: retyped(draw_id, kg, story.before_count),
    count: story.count,
    since_count: retyped(draw_id, kg, story.since_count),
  }

  claim if lot.after_draw_correction(draw_id, kg, story.as_entered()) returns after {
    right.agrees_with(after)
  }
}

// ## What follows

// So books that were mended are the very books that the right draws would have left, and every
// charge is the same.
pub proof fn one_story_has_one_set_of_books(story: Story, mended: Lot, on_time: Lot) {
  require story.agrees_with(mended) and story.agrees_with(on_time)
  require mended.kg == on_time.kg and mended.cost == on_time.cost
  claim mended == on_time
}

// Whatever has happened since, the batches pay for none of the returned goods, but for a cent of
// rounding. They pay at most for the rest of the delivery, or for what they kept if a correction
// has left less than that.
pub proof fn returned_goods_stay_free(story: Story, lot: Lot) {
  require story.agrees_with(lot)

  spec charged = lot.charge(0, lot.used)
  claim (charged.goods.units + charged.storeroom_loss.units - 1) * lot.kg.units
    < lot.cost.units * max(lot.kg.units - grams_returned(story.moves()), lot.used.units)

  only_used_and_untouched_goods_are_charged(lot, min(lot.most_used, lot.kg) - lot.used)
}

proof fn only_used_and_untouched_goods_are_charged(lot: Lot, returned: Weight) {
  require returned <= min(lot.most_used, lot.kg) - lot.used

  spec charged = lot.charge(0, lot.used)
  claim (charged.goods.units + charged.storeroom_loss.units - 1) * lot.kg.units
    < lot.cost.units * (lot.kg.units - returned.units)

  spec untouched = min(lot.lost, max(lot.kg - lot.most_used, 0)).units
  prove lot.cost.units * (lot.used.units + untouched)
    <= lot.cost.units * (lot.kg.units - returned.units)
}

// No paperwork puts goods on the shelf that a count didn't see, or hides ones that it did. The
// shelf only has less while the receipt is too light for them. Until a count, nothing is lost.
pub proof fn the_last_count_stands(story: Story, lot: Lot) {
  require story.agrees_with(lot)

  spec not_used = lot.kg.units - lot.used.units
  claim lot.on_shelf().units == match story.count {
    some(seen) => min(seen - grams_out(story.since_count), not_used)
    none => not_used
  }
}
