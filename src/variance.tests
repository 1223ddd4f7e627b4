const carrot = 1
const cream = 2
const parsnip = 3

// 100 tubs should cost $160, at $1.60 for each kilogram of the mix.
fn carrot_soup() -> Standard {
  Standard {
    tubs: 100,
    lines: [
      Line { ingredient_id: carrot, kg: 80, price_per_kg: 1 },
      Line { ingredient_id: cream, kg: 20, price_per_kg: 4 },
    ],
  }
}

fn used(ingredient_id: Int, kg: Kg, goods: Usd, storeroom_loss: Usd = 0) -> Usage {
  Usage { ingredient_id, kg, charge: Charge { goods, storeroom_loss } }
}

fn causes(tubs: Tubs, usages: [Usage]) -> (Usd, Usd, Usd, Usd) {
  total = explain(carrot_soup(), tubs, usages).total
  (total.price, total.proportions, total.yield, total.storeroom_loss)
}

test "a batch that follows its recipe has no difference, whatever its size" {
  expect causes(100, [used(carrot, 80, 80), used(cream, 20, 80)]) == (0, 0, 0, 0)
  expect causes(250, [used(carrot, 200, 200), used(cream, 50, 200)]) == (0, 0, 0, 0)
}

test "each mistake shows under its own cause alone" {
  expect causes(100, [used(carrot, 80, 88), used(cream, 20, 80)]) == (8, 0, 0, 0)
  expect causes(100, [used(carrot, 70, 70), used(cream, 30, 120)]) == (0, 30, 0, 0)
  expect causes(90, [used(carrot, 80, 80), used(cream, 20, 80)]) == (0, 0, 16, 0)
  expect causes(100, [used(carrot, 80, 80, 5), used(cream, 20, 80)]) == (0, 0, 0, 5)
}

test "savings are negative" {
  expect causes(110, [used(carrot, 90, 81), used(cream, 10, 40)]) == (-9, -30, -16, 0)
}

test "a substitute is a change of proportions" {
  usages = [used(parsnip, 80, 120), used(cream, 20, 80)]
  expect causes(100, usages) == (0, 40, 0, 0)
  expect explain(carrot_soup(), 100, usages).ingredients.map(each => each.ingredient_id)
    == [carrot, cream, parsnip]
}

test "a ruined batch is all poor yield" {
  expect causes(0, [used(carrot, 50, 50), used(carrot, 30, 30), used(cream, 20, 80)])
    == (0, 0, 160, 0)
}

expect worth(0.005, 1, 1, 1) == 0.01 and worth(0.004, 1, 1, 1) == 0
expect worth(100, 1, 2, 3) == 66.67
