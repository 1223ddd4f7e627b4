// The books of one delivery: where its weight has gone, and who pays for it.
part lot_history

import sql { Row }
import ./amounts { Cost, Kg, PositiveWeight, Usd, Weight }
import ./shares

// A draw is mended by the books as they are now, so any number may have had all of it out at once.
type Peak = Kg where it >= 0

pub type Lot {
  pub readonly kg: PositiveWeight,
  pub readonly cost: Cost,
  pub readonly used: Weight,     // Drawn, and not returned.
  pub readonly most_used: Peak,  // The highest that `used` has been, even if `kg` is now less.
  pub readonly found: Weight?,   // Used or on the shelf at the last count, whatever `kg` is now.
  pub readonly lost: Weight,     // The rest of `kg`.
}
  claim @used + @lost <= @kg
  claim @used <= @most_used
  claim @lost == max(@kg - (@found else @kg), 0)

pub Lot is Row

pub fn Lot.new(kg: PositiveWeight, cost: Cost) -> Lot {
  Lot { kg, cost, used: 0, most_used: 0, found: none, lost: 0 }
}

pub fn Lot.on_shelf(self) -> Kg { @kg - @used - @lost }

// What's lost of a delivery that weighs `kg`. Until a count, nothing is.
fn not_found(kg: Kg, found: Weight?) -> Kg { max(kg - (found else kg), 0) }

// ## Movements
// Each returns none if the books don't allow it.

pub fn Lot.after_draw(self, drawn: Weight) -> Lot? {
  claim (result is not none) == (drawn + @used + @lost <= @kg)
  claim if result is some(after) { after.used == @used + drawn and after.lost == @lost }
  claim if result is some(after) { after.kg == @kg and after.cost == @cost }

  if drawn > @on_shelf() { return none }
  Lot { ..self, used: @used + drawn, most_used: max(@most_used, @used + drawn) }
}

pub fn Lot.after_return(self, returned: Weight) -> Lot? {
  claim (result is not none) == (returned <= @used)
  claim if result is some(after) { after.used == @used - returned and after.lost == @lost }
  claim if result is some(after) { after.kg == @kg and after.cost == @cost }

  if returned > @used { return none }
  Lot { ..self, used: @used - returned }
}

// A count replaces the last one, so goods that turn up again are no longer lost.
pub fn Lot.after_count(self, counted: Weight) -> Lot? {
  claim (result is not none) == (counted + @used <= @kg)
  claim if result is some(after) {
    after.kg - after.used - after.lost == counted and after.used == @used
  }

  claim if result is some(after) { after.kg == @kg and after.cost == @cost }

  if counted > @kg - @used { return none }
  Lot { ..self, found: @used + counted, lost: @kg - @used - counted }
}

// After a count the shelf is known, so a change of weight is a change of loss. `most_used` and
// `found` stay, since this weight may be a slip too, and the next one mustn't forget either.
pub fn Lot.after_receipt_correction(self, kg: PositiveWeight, cost: Cost) -> Lot? {
  claim (result is not none) == (@used <= kg)
  claim if result is some(after) {
    after.kg == kg and after.cost == cost and after.used == @used and after.most_used == @most_used
  }

  claim if result is some(after) { after.found == @found }

  if kg < @used { return none }
  Lot { ..self, kg, cost, lost: not_found(kg, @found) }
}

// ## Mending a draw
// The totals don't say how high `used` would have gone, so these also need the delivery's moves,
// in the order that they happened.

// A draw, or a return from one, whose `kg` is then negative.
pub data Move is Row { draw_id: Int, kg: Kg }

// A delivery's moves on each side of its last count. If it was never counted, none is before.
pub data Moves { before_count: List<Move>, since_count: List<Move> }

// How much of what these moves returned they didn't draw again.
fn still_returned(moves: [Move]) -> Kg {
  claim result.units == grams_returned(moves)

  var out: Kg = 0, most_out: Kg = 0
  for move in moves {
    out += move.kg
    most_out = max(most_out, out)
  }

  most_out - out
}

// A draw that was made just before the last count, which took its goods to be lost.
pub fn Lot.after_late_draw(self, drawn: PositiveWeight, since_count: [Move]) -> Lot? {
  claim (result is not none) == (drawn <= @lost)
  claim if result is some(after) { after.used == @used + drawn and after.lost == @lost - drawn }
  claim if result is some(after) { after.kg == @kg and after.cost == @cost }

  found = try @found
  if drawn > @lost { return none }
  Lot {
    ..self,
    used: @used + drawn,
    most_used: max(@most_used, @used + drawn + still_returned(since_count)),
    found: found + drawn,
    lost: @lost - drawn,
  }
}

// As if that draw and its returns had never been entered. The last count still saw what it saw, so
// what the draw held at the time is now lost.
pub fn Lot.after_cancel(self, draw_id: Int, moves: Moves) -> Lot? {
  // It's refused just when putting back what it took since the count leaves less than nothing.
  spec taken_since = grams_out(moves.since_count) - grams_out(without(draw_id, moves.since_count))
  claim (result is none)
    == (@found is some(weight) and weight.units - @used.units + taken_since < 0)
  claim if result is some(after) { after.kg == @kg and after.cost == @cost }

  held_at_count: Weight = taken_by(draw_id, moves.before_count)
  held: Weight = held_at_count + taken_by(draw_id, moves.since_count)
  used = @used - held
  if @found is some(weight) and used > weight - held_at_count { return none }
  found = @found.map(weight => Weight(weight - held_at_count))

  // It can only fall. Where an earlier build forgot a return, the moves would raise it.
  others = (moves.before_count + moves.since_count).filter(move => move.draw_id != draw_id)
  most_used = min(@most_used, used + still_returned(others))
  Lot { ..self, used, most_used, found, lost: not_found(@kg, found) }
}

fn taken_by(draw_id: Int, moves: [Move]) -> Kg {
  claim result.units == grams_out(moves) - grams_out(without(draw_id, moves))

  moves.filter(move => move.draw_id == draw_id).sum(move => move.kg)
}

// Why a draw can't have been of some other weight.
pub type Refusal = more_than_lost | not_on_shelf | more_than_drawn

// As if that draw had been of `kg` in the first place. The last count still saw what it saw, so
// weight that's added before it comes out of the loss, and weight that's added since, off the
// shelf.
pub fn Lot.after_draw_correction(self, draw_id: Int, kg: PositiveWeight, moves: Moves) -> Lot {
  // It's refused just when that's more than there is, or would leave less than nothing used.
  spec more_before = grams_added(draw_id, kg, moves.before_count)
  spec more_since = grams_added(draw_id, kg, moves.since_count)
  claim if more_before > @lost.units {
    fails Refusal.more_than_lost
  } else if more_since > @kg.units - @used.units - @lost.units {
    fails Refusal.not_on_shelf
  } else if @used.units + more_before + more_since < 0 {
    fails Refusal.more_than_drawn
  } else {
    succeeds and result.kg == @kg and result.cost == @cost
  }

  before = retype(draw_id, kg, moves.before_count)
  since = retype(draw_id, kg, moves.since_count)
  added_before = before.sum(move => move.kg) - moves.before_count.sum(move => move.kg)
  added_since = since.sum(move => move.kg) - moves.since_count.sum(move => move.kg)
  used = @used + added_before + added_since
  if added_before > @lost { fail Refusal.more_than_lost }
  if added_since > @on_shelf() { fail Refusal.not_on_shelf }
  if used < 0 { fail Refusal.more_than_drawn }

  found = @found.map(weight => Weight(weight + added_before))
  most_used = used + still_returned(before + since)
  Lot { ..self, used, most_used, found, lost: not_found(@kg, found) }
}

fn retype(draw_id: Int, kg: Kg, moves: [Move]) -> List<Move> {
  claim result == retyped(draw_id, kg, moves)

  moves.map(move => if move.draw_id == draw_id and move.kg > 0 {
    Move { draw_id, kg }
  } else {
    move
  })
}

// ## Charges

pub data Charge { goods: Usd, storeroom_loss: Usd }

// What a batch pays for using `own`, where the batches before it used `before`.
pub fn Lot.charge(self, before: Weight, own: Weight) -> Charge {
  require before + own <= @used
  claim result.goods >= 0 and result.storeroom_loss >= 0
  claim if own == 0 { result.goods == 0 and result.storeroom_loss == 0 }

  // The goods cost what the delivery did for that weight, to within a cent.
  claim (result.goods.units * @kg.units - @cost.units * own.units).abs() < @kg.units

  // Its loss is its part, by weight, of the loss of goods that were never drawn. That's rounded
  // twice, so it's within two cents.
  spec survived = @kg.units - @lost.units
  spec untouched = min(@lost.units, max(@kg.units - @most_used.units, 0))
  claim if own > 0 {
    (result.storeroom_loss.units * survived * @kg.units - @cost.units * untouched * own.units).abs()
      < 2 * survived * @kg.units
  }

  claim if untouched == 0 { result.storeroom_loss == 0 }

  if own == 0 { return Charge { goods: 0, storeroom_loss: 0 } }
  Charge {
    goods: share_of(@cost, before, own, @kg),
    storeroom_loss: share_of(@chargeable_loss(), before, own, @kg - @lost),
  }
}

// No more is charged than the weight that never left the storeroom. Anything lost beyond that had
// been returned unused, which no batch may pay for.
fn Lot.chargeable_loss(self) -> Usd {
  never_drawn = max(@kg - @most_used, 0)
  share_of(@cost, @kg - @lost, min(@lost, never_drawn), @kg)
}

fn share_of(cost: Usd, before: Kg, own: Kg, whole: Kg) -> Usd {
  Usd.units(shares.portion(cost.units, before.units, own.units, whole.units))
}

// Where the delivery's cost stands.
pub data Balance { charged: Charge, on_shelf: Usd, loss_not_charged: Usd }

pub fn Lot.balance(self) -> Balance {
  claim result.charged.goods
      + result.charged.storeroom_loss
      + result.on_shelf
      + result.loss_not_charged
    == @cost
  claim result.on_shelf >= 0 and result.loss_not_charged >= 0
  claim if @lost == 0 { result.loss_not_charged == 0 }
  claim result.charged == @charge(0, @used)

  // The shelf is valued at the delivery's price, to within a cent.
  spec shelf = @kg.units - @used.units - @lost.units
  claim (result.on_shelf.units * @kg.units - @cost.units * shelf).abs() < @kg.units

  charged = @charge(0, @used)
  Balance {
    charged,
    on_shelf: share_of(@cost, @used, @on_shelf(), @kg),
    loss_not_charged: share_of(@cost, @kg - @lost, @lost, @kg) - charged.storeroom_loss,
  }
}

// ## What follows for the batches

// Drawing too much and returning the excess costs each batch just what the right draw would have.
pub proof fn a_return_undoes_its_draw(
  lot: Lot,
  kept: Weight,
  returned: Weight,
  before: Weight,
  own: Weight,
) {
  require kept + returned <= lot.on_shelf() and before + own <= lot.used + kept
  claim lot.after_draw(kept + returned) is some(drawn)
    and drawn.after_return(returned) is some(corrected)
    and lot.after_draw(kept) is some(exact)
    and corrected.charge(before, own) == exact.charge(before, own)
}

// A slip that's put right leaves no mark on the books.
pub proof fn only_the_last_receipt_correction_counts(
  lot: Lot,
  slip_kg: PositiveWeight,
  slip_cost: Cost,
  kg: PositiveWeight,
  cost: Cost,
) {
  claim if lot.after_receipt_correction(slip_kg, slip_cost) is some(slipped) {
    slipped.after_receipt_correction(kg, cost) == lot.after_receipt_correction(kg, cost)
      and slipped.after_receipt_correction(lot.kg, lot.cost) == lot
  }
}

// The batches so far and the next one pay together what one batch would for all of it. So however
// many there are, their charges come to the balance's.
pub proof fn charges_add_up(lot: Lot, before: Weight, own: Weight) {
  require before + own <= lot.used
  claim lot.charge(0, before).goods + lot.charge(before, own).goods
    == lot.charge(0, before + own).goods
  claim lot.charge(0, before).storeroom_loss + lot.charge(before, own).storeroom_loss
    == lot.charge(0, before + own).storeroom_loss
}
