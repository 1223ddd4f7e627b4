import ./variance { Line, Standard }

test "cents are shown as dollars are" (amount: Usd) {
  expect json.encode(Cents(amount.units)) == json.encode(amount)
}

expect json.encode([Cents(0), -5, -100, 1234]) == "[0.00,-0.05,-1.00,12.34]"

test "the dearest batches add up to more than a Usd holds" {
  line = Line { ingredient_id: 1, kg: 100, price_per_kg: 10_000 }
  dearest = variance.explain(Standard { tubs: 1, lines: [line] }, 1_000_000, [])
  var totals = Totals()
  for _ in 0..100_000 { totals.add(1_000_000, dearest) }

  expect json.encode(totals.cost.expected) == "100000000000000000.00"
  expect json.encode(totals.cost.yield) == "-100000000000000000.00"
  expect totals.ingredients().map(row => row.cost) == [totals.cost]
  expect json.encode(totals.per_100_tubs()?.expected) == "100000000.00"
}

// Returns `expected`, `actual`, `difference` and the four causes.
fn per_100(tubs: Int, expected: Cents, causes: [Cents; 4]) -> List<Cents> {
  shown = Figures {
    expected,
    actual: expected + causes.sum(),
    difference: causes.sum(),
    price: causes[0],
    proportions: causes[1],
    yield: causes[2],
    storeroom_loss: causes[3],
  }.per_100(tubs)

  [
    shown.expected,
    shown.actual,
    shown.difference,
    shown.price,
    shown.proportions,
    shown.yield,
    shown.storeroom_loss,
  ]
}

test "nearest cents that add up are left alone, and a half goes away from zero" {
  expect per_100(1000, 100, [14, 26, -33, 0]) == [10, 11, 1, 1, 3, -3, 0]
  expect per_100(1000, 100, [-5, 5, 0, 0]) == [10, 10, 0, -1, 1, 0, 0]
}

test "an odd cent goes to the cause that it leaves closest to exact, or else to the first" {
  expect per_100(1000, 100, [0, 3, 4, 2]) == [10, 11, 1, 0, 0, 1, 0]
  expect per_100(1000, 100, [0, 7, 8, 6]) == [10, 12, 2, 0, 1, 1, 0]
  expect per_100(1000, 100, [4, 4, 4, 4]) == [10, 12, 2, 1, 1, 0, 0]
  expect per_100(1000, 100, [-5, -5, -5, -5]) == [10, 8, -2, 0, 0, -1, -1]
}

test "the difference per 100 tubs is actual less expected, as they're shown" {
  expect per_100(1000, 104, [0, 0, 2, 0]) == [10, 11, 1, 0, 0, 1, 0]
  expect per_100(1000, 100, [-5, 0, 0, 0]) == [10, 10, 0, 0, 0, 0, 0]
}
