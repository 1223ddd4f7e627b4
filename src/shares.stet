// Divides grams or cents among several parties, so that rounding never makes or loses one.
//
// The parties stand in a row. Each gets the rounded-down share of everyone up to and including
// itself, less that of those before it. So a share can be worked out without knowing the others.

// The part of `total` that goes to a party of weight `own`, who stands after `before` of `whole`.
pub fn portion(total: Size, before: Size, own: Size, whole: Int) -> Size {
  require before + own <= whole and whole > 0
  claim result == total * (before + own) / whole - total * before / whole
  claim result <= total

  // It's less than one unit from the exact share.
  claim total * own - whole < result * whole < total * own + whole
  claim if own == 0 { result == 0 }
  claim if total <= whole { result <= own }

  up_to(total, before + own, whole) - up_to(total, before, whole)
}

fn up_to(total: Size, weight: Int, whole: Int) -> Int {
  total.mul_div(weight, whole, :floor) else panic("a part of the total fits, as the total does")
}

// A share of `total` for each weight.
pub fn split(total: Size, weights: [Size]) -> List<Size> {
  require weights.sum() > 0
  claim result.size == weights.size and result.sum() == total
  claim if total <= weights.sum() {
    every at in 0..weights.size { result[at] <= weights[at] }
  }

  whole = weights.sum()
  var shares = List<Size>(), before = 0
  for at, weight in weights {
    invariant before == weights[..at].sum() and shares.size == at
    invariant shares.sum() == total * before / whole
    invariant if total <= whole {
      every done in 0..at { shares[done] <= weights[done] }
    }

    shares.push(portion(total, before, weight, whole))
    before += weight
  }

  shares
}
