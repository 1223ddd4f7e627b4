// A supplier of whom 100 kg were used, where the recipes' price is $1.
fn tally(supplier_id: Int, price_per_kg: Rate, allowed_kg: FineKg, batches: Int = 3) -> Tally {
  cost = FineUsd.units(price_per_kg.units * 100)
  performance = Performance { price_per_kg, cost, allowed_kg }
  standard_cost = FineUsd.units(allowed_kg.units / 100)
  Tally { supplier_id, batches, performance, standard_price: 1, standard_cost }
}

fn flagged(all: [Tally]) -> List<Int> {
  all.filter(own => flag(own, all, 3) is not none).map(own => own.supplier_id)
}

test "a cheap supplier is flagged only if it costs more per tub" {
  good = tally(1, 1, 100)
  expect flagged([good, tally(2, 0.8, 79.9)]) == [2]
  expect flagged([good, tally(2, 0.8, 80)]) == []
  expect flagged([good, tally(2, 0.8, 90)]) == []
  expect flagged([good, tally(2, 0.8, 0)]) == [2]
}

test "a supplier that isn't cheaper is no false economy" {
  expect flagged([tally(1, 1, 100), tally(2, 1, 50), tally(3, 1.2, 50)]) == []
}

test "neither side counts before it has the required batches" {
  expect flagged([tally(1, 1, 100), tally(2, 0.8, 10, batches: 2)]) == []
  expect flagged([tally(1, 1, 150, batches: 2), tally(2, 0.8, 90)]) == []
}

test "two poor suppliers don't hide each other" {
  expect flagged([tally(1, 1, 100), tally(2, 0.8, 60), tally(3, 0.7, 50)]) == [2, 3]
}

test "the recipe is the benchmark only while no rival charges its price" {
  expect flagged([tally(2, 0.8, 70)]) == [2]
  expect flagged([tally(2, 0.8, 80)]) == []
  expect flagged([tally(1, 1, 70), tally(2, 0.8, 70)]) == []
  expect flagged([tally(1, 0.9999, 70), tally(2, 0.8, 70)]) == [1, 2]
}

test "a rival's price is compared with the recipes' for its own goods" {
  own = tally(2, 0.8, 70)
  expect flagged([Tally { ..tally(1, 0.9, 70), standard_price: 0.9 }, own]) == []
  expect flagged([Tally { ..tally(1, 1.1, 70), standard_price: 1.2 }, own]) == [1, 2]
}

test "a rival who beats a supplier is named ahead of the recipes" {
  (own, better) = (tally(2, 0.8, 60), tally(1, 0.9, 80))
  expect flag(own, [better, own], 3) == some(:rival(better))
}
