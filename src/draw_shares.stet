// Each batch's share of a draw, and how a return or the trimmings fall on those shares.
import json { Json }
import sql { Row }
import ./amounts { Kg, PositiveWeight, Weight }
import ./shares

// One batch's part of a draw. `trimmed_kg` is none unless the draw is weighed.
pub data Share is Row { batch_id: Int, drawn_kg: Weight, returned_kg: Weight, trimmed_kg: Weight? }
  where returned_kg <= drawn_kg

pub Share is Json { writes_null = true }

// What the batch drew and hasn't returned. That includes its part of the trimmings.
pub fn Share.kept(self) -> Kg { @drawn_kg - @returned_kg }

// The same, for a statement that reads the table of shares.
pub const kept_kg: Sql = "(share.drawn_kg - share.returned_kg)"

// The same again for the claims, so that they check `kept` too.
spec fn grams_kept(share: Share) -> Int { share.drawn_kg.units - share.returned_kg.units }

pub data Return is Json, Row { kg: PositiveWeight, batch_id: Int? = none }

// Credits a return to the batch that it names, or if that's none of these, to them all. Returns
// none if they hold less than that.
pub fn with_return(held: [Share], returned: Return) -> List<Share>? {
  named = held.find_where(share => returned.batch_id == share.batch_id)
  (from, to) = if named is some(at) { (at, at + 1) } else { (0, held.size) }
  parts = try apportion(held[from..to], returned.kg)

  var left = copy held
  for at, part in parts {
    share = held[from + at]
    left[from + at] = Share { ..share, returned_kg: share.returned_kg + part }
  }

  left
}

// The same shares, each with its part of these trimmings in place of any that it had. Returns none
// if they keep less than that.
pub fn with_trimmings(held: [Share], trimmed: Weight?) -> List<Share>? {
  spec whole = held.sum(share => grams_kept(share))
  claim (result is none) == (trimmed is some(weighed) and weighed.units > whole)
  claim if result is some(new) {
    new.size == held.size and every at, share in new {
      share == Share { ..held[at], trimmed_kg: share.trimmed_kg }
        and (share.trimmed_kg is none) == (trimmed is none)
    }
  }

  // The parts add up, none is more than its batch keeps, and each is within a gram of exact.
  claim if result is some(new) and trimmed is some(weighed) {
    new.sum(share => share.trimmed_kg?.units else 0) == weighed.units and every share in new {
      (part, kept) = (share.trimmed_kg?.units else 0, grams_kept(share))
      part <= kept and (whole == 0 or (part * whole - weighed.units * kept).abs() < whole)
    }
  }

  kg = trimmed else return held.map(share => Share { ..share, trimmed_kg: none })
  parts = try apportion(held, kg)
  List.filled_by(held.size, at => Share { ..held[at], trimmed_kg: Weight(parts[at]) })
}

// How much of a return, or of the trimmings, falls on each share, in proportion to what it keeps.
fn apportion(held: [Share], kg: Weight) -> List<Kg>? {
  spec whole = held.sum(share => grams_kept(share))
  claim (result is not none) == (kg.units <= whole)
  claim if result is some(parts) {
    parts.size == held.size and parts.sum(part => part.units) == kg.units
  }

  claim if result is some(parts) {
    every at in 0..held.size { 0 <= parts[at].units <= grams_kept(held[at]) }
  }

  // Each part is less than a gram from its exact share.
  claim if result is some(parts) and whole > 0 {
    every at, share in held {
      (parts[at].units * whole - kg.units * grams_kept(share)).abs() < whole
    }
  }

  // A draw that was all returned can be weighed at 0, and has no proportions to go by.
  if kg == 0 { return List.filled(held.size, Kg(0)) }

  kept = held.map(share => share.kept().units)
  if kg.units > kept.sum() { return none }
  shares.split(kg, kept)
}
