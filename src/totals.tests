import ./variance { Line, Standard }

test "cents are shown as dollars are" (amount: Usd) {
  expect json.encode(Cents(amount.units)) == json.encode(amount)
}

expect json.encode([Cents(0), -5, -100, 1234]) == "[0.00,-0.05,-1.00,12.34]"

test "the dearest batches add up to more than a Usd holds" {
  line = Line { ingredient_id: 1, kg: 100, price_per_kg: 10_000 }
  dearest = variance.explain(Standard { tubs: 1, lines: [line] }, 1_000_000, [])
  var totals = Totals()
  for _ in 0..100_000 { totals.add(1_000_000, dearest) }

  expect json.encode(totals.cost.expected) == "100000000000000000.00"
  expect json.encode(totals.cost.yield) == "-100000000000000000.00"
  expect totals.ingredients().map(row => row.cost) == [totals.cost]
}
