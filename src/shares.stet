// Divides grams or cents among several parties, so that rounding never makes or loses one.
import ./amounts { Kg }

// The part of `total` that goes to a party of weight `own`, who stands after `before` of `whole`.
// It gets the rounded-down share of everyone up to and including itself, less that of those before
// it. So one party's part can be worked out without listing the others.
pub fn portion(total: Size, before: Size, own: Size, whole: Int) -> Size {
  require before + own <= whole and whole > 0
  claim result == total * (before + own) / whole - total * before / whole
  claim result <= total

  // It's less than one unit from the exact share.
  claim total * own - whole < result * whole < total * own + whole
  claim if own == 0 { result == 0 }
  claim if total <= whole { result <= own }

  up_to(total, before + own, whole) - up_to(total, before, whole)
}

fn up_to(total: Size, weight: Int, whole: Int) -> Int {
  total.mul_div(weight, whole, :floor) else panic("a part of the total fits, as the total does")
}

// A share of `total` for each weight. Odd grams go to those who are closest to earning them.
pub fn split(total: Kg, weights: [Int]) -> List<Kg> {
  require total >= 0 and weights.all(weight => weight >= 0) and weights.sum() > 0
  claim result.size == weights.size and result.sum(share => share.units) == total.units
  claim every share in result { share >= 0 }
  claim if total.units <= weights.sum() {
    every at in 0..weights.size { result[at].units <= weights[at] }
  }

  // Each is less than a gram from its exact share.
  spec whole = weights.sum()
  claim every at in 0..weights.size {
    (result[at].units * whole - total.units * weights[at]).abs() < whole
  }

  total.split_by_weights(weights) else panic("some weight is positive")
}
