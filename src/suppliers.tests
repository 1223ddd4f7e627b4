import keys { KeyChecks }
import server/scenarios
import ./factory {
  Factory, add_named, add_recipe, allow_trimming, bargain_veg, carrot, carrot_soup, cream,
  dale_farm, delivery, open_factory, parsnip, set_required_batches, test_keys, use_plain_recipe,
  with_server,
}
import ./replies { value_at }

with scenarios
with Keys, KeyChecks = test_keys()

fn Factory.make(self, receipt: Int, kg: Kg, tubs: Int, soup_id: Int = 1) {
  batch = @start_batch(soup_id: soup_id)
  _ = @draw(receipt, kg, [batch])
  @pack(batch, tubs)
}

fn Factory.yields(self, query: Str = "") -> List<SupplyView> {
  value_at<List<SupplyView>>(@buyer.get("/supplier-yields{query}"), "items")
}

test "a cheap supplier with a poor yield is flagged at its third batch" {
  with_server(() => {
    plant = open_factory()
    (good, cheap) = (plant.receive(carrot, 999, 999), plant.receive(carrot, 1000, 900, bargain_veg))
    for _ in 0..3 { plant.make(good, 80, 100) }
    for _ in 0..2 { plant.make(cheap, 100, 100) }

    // None of these is a third batch: one is unfinished, and one returned everything.
    (unfinished, unused) = (plant.start_batch(), plant.start_batch())
    for _ in 0..2 { _ = plant.draw(cheap, 50, [unfinished]) }
    _ = plant.put_back(plant.draw(cheap, 100, [unused]).int_at("id"), 100)
    plant.pack(unused, 100)
    expect plant.yields().map(each => (each.overall.value.batches, each.flagged))
      == [(3, false), (2, false)]

    plant.pack(unfinished, 100)
    expect plant.yields()[1] == SupplyView {
      ingredient_id: carrot,
      supplier_id: bargain_veg,
      overall: Flat(Yield {
        batches: 3,
        used_kg: 300,
        price_per_kg: 0.9,
        yield_percent: 80,
        cost_per_tub: 0.9,
      }),
      weighed: none,
      judged_on: :tubs,
      flagged: true,
      beaten_by: Alternative {
        supplier_id: dale_farm,
        price_per_kg: 1,
        cost_per_tub: 0.8,
        saving: 30,
      },
    }

    expect not plant.yields()[0].flagged
    expect plant.yields("?to=2027-02-28").is_empty()
  })
}

test "the controller sets the required number of batches" {
  with_server(() => {
    plant = open_factory()
    plant.make(plant.receive(carrot, 100, 90, bargain_veg), 100, 0)
    expect not plant.yields()[0].flagged

    expect set_required_batches(0).status() == 400
    expect set_required_batches(1).status() == 200
    expect plant.buyer.get("/settings").int_at("required_batches") == 1
    expect plant.yields()[0].beaten_by
      == Alternative { supplier_id: none, price_per_kg: 1, cost_per_tub: none, saving: 90 }
  })
}

test "a supplier isn't blamed for a soup that takes more, or for the storeroom" {
  with_server(() => {
    plant = open_factory()
    broth = add_named("/soups", "broth")
    _ = add_recipe(broth, "2027-01-01", [(carrot, 10, 1)])
    (good, cheap) = (plant.receive(carrot, 99, 99), plant.receive(carrot, 1000, 900, bargain_veg))
    for _ in 0..3 {
      plant.make(good, 10, 100, broth)
      plant.make(cheap, 80, 100)
    }

    _ = plant.count(cheap, 0)
    expect plant.yields().map(each => (each.overall.value.yield_percent, each.flagged))
      == [(100, false), (100, false)]
  })
}

test "suppliers in one batch share its tubs by weight" {
  with_server(() => {
    plant = open_factory()
    batch = plant.start_batch()
    _ = plant.draw(plant.receive(carrot, 75, 75), 75, [batch])
    _ = plant.draw(plant.receive(carrot, 25, 20, bargain_veg), 25, [batch])
    _ = plant.draw(plant.receive(parsnip, 5, 5), 5, [batch])
    plant.pack(batch, 100)
    expect plant.yields()
        .map(each => (each.overall.value.yield_percent, each.overall.value.cost_per_tub))
      == [(80, 1), (80, 0.8)]
  })
}

test "a lone supplier is compared with what each batch's own recipe says that its tubs cost" {
  with_server(() => {
    plant = open_factory()
    _ = set_required_batches(1)
    broth = add_named("/soups", "broth")
    _ = add_recipe(broth, "2027-01-01", [(carrot, 80, 3)])
    cheap = plant.receive(carrot, 1000, 900)

    // These cost $216. By their recipes, they'd have cost $8 and $240.
    plant.make(cheap, 160, 10)
    plant.make(cheap, 80, 100, broth)
    expect not plant.yields()[0].flagged

    // Now it's $270 for the same tubs.
    plant.make(cheap, 60, 0)
    expect plant.yields()[0].beaten_by
      == Alternative { supplier_id: none, price_per_kg: 1.5333, cost_per_tub: 2.2545, saving: 22 }
  })
}

fn Factory.flags(self) -> List<Bool> { @yields().map(each => each.flagged) }

// In these, a kilogram costs a third or two thirds of a dollar, so every total is rounded.
test "a tie with a rival in cost per tub isn't flagged, but one gram more is" {
  with_server(() => {
    plant = open_factory()
    _ = set_required_batches(1)
    (good, cheap) = (plant.receive(carrot, 300, 200), plant.receive(carrot, 600, 200, bargain_veg))
    plant.make(good, 80, 100)
    plant.make(cheap, 80, 50)
    expect plant.yields().map(each => (each.overall.value.cost_per_tub, each.flagged))
      == [(0.5333, false), (0.5333, false)]

    _ = plant.draw(cheap, 0.001, [2])
    expect plant.flags() == [false, true]
  })
}

test "a tie with the recipe in cost per tub isn't flagged, but one gram more is" {
  with_server(() => {
    plant = open_factory()
    _ = set_required_batches(1)
    cheap = plant.receive(carrot, 600, 200)
    for _ in 0..3 { plant.make(cheap, 80, 0) }
    plant.pack(1, 100)
    expect plant.flags() == [false]

    _ = plant.draw(cheap, 0.001, [1])
    expect plant.flags() == [true]
  })
}

test "a tie in price isn't flagged, even halfway between two figures" {
  with_server(() => {
    plant = open_factory()
    _ = set_required_batches(1)

    // Neither is under the recipe's price, so only the other can beat it.
    _ = add_recipe(carrot_soup, "2027-01-01", [(carrot, 80, 0.5)])
    plant.make(plant.receive(carrot, 400, 200.02), 80, 100)

    // These come to the same $0.50005 a kilogram, by way of thirds of a dollar.
    thirds = plant.receive(carrot, 300, 100, bargain_veg)
    for _ in 0..3 { plant.make(thirds, 100, 10) }
    plant.make(plant.receive(carrot, 100, 100.02, bargain_veg), 100, 10)
    expect plant.yields().map(each => (each.overall.value.price_per_kg, each.flagged))
      == [(0.5001, false), (0.5001, false)]

    _ = plant.correct_receipt(3, delivery(carrot, 100, 100.01, bargain_veg))
    expect plant.flags() == [false, true]
  })
}

test "the cost per tub is exact for a supplier that made only part of a tub" {
  with_server(() => {
    plant = open_factory()
    plant.make(plant.receive(carrot, 17, 47.6), 17, 1)
    _ = plant.draw(plant.receive(carrot, 9, 9, bargain_veg), 2.379, [1])
    expect plant.yields().map(each => each.overall.value.cost_per_tub) == [54.2612, 19.379]
  })
}

// The recipe is 100 kg of carrots at $1 for 100 tubs. Each supplier's batches make 80 from that.
fn Factory.make_poorly(self, supplier: Int, cost: Usd, batches: Int) {
  for _ in 0..batches { @make(@receive(carrot, 100, cost, supplier), 100, 80) }
}

fn with_two_cheap_suppliers(scene: fn(Factory)) {
  with_server(() => {
    plant = open_factory()
    use_plain_recipe()
    plant.make_poorly(dale_farm, 90, 3)
    plant.make_poorly(bargain_veg, 91, 3)
    scene(plant)
  })
}

test "two cheap suppliers with the same poor yield are both flagged" {
  with_two_cheap_suppliers(plant => {
    expect plant.flags() == [true, true]
    expect plant.yields().map(each => each.beaten_by) == [
      Alternative { supplier_id: none, price_per_kg: 1, cost_per_tub: 1, saving: 30 },
      Alternative { supplier_id: none, price_per_kg: 1, cost_per_tub: 1, saving: 33 },
    ]

    expect plant.cancel(1).status() == 200
    expect plant.yields().map(each => (each.overall.value.batches, each.flagged))
      == [(2, false), (3, true)]
  })
}

test "two cheap suppliers are cleared once one at the recipe's price has done no better" {
  with_two_cheap_suppliers(plant => {
    hill_roots = add_named("/suppliers", "Hill Roots")
    plant.make_poorly(hill_roots, 100, 2)
    expect plant.flags() == [true, true, false]
    plant.make_poorly(hill_roots, 100, 1)
    expect plant.flags() == [false, false, false]
  })
}

test "two cheap suppliers are cleared by a rival's price to four places" {
  with_two_cheap_suppliers(plant => {
    hill_roots = add_named("/suppliers", "Hill Roots")
    carrots = plant.receive(carrot, 1000, 999.95, hill_roots)
    for _ in 0..3 { plant.make(carrots, 100, 80) }
    expect plant.flags() == [false, false, false]

    _ = plant.correct_receipt(carrots, delivery(carrot, 1000, 999.94, hill_roots))
    expect plant.flags() == [true, true, true]
  })
}

// ## Trimmings

const dairy = 3
const carrot_draws: List<Int> = [1, 3, 5]
const cream_draws: List<Int> = [2, 4, 6]

// Three batches each draw Bargain's carrots at $0.90 and Dairy's cream at $3.80, and make 84 tubs.
fn with_poor_carrots(scene: fn(Factory)) {
  with_server(() => {
    plant = open_factory()
    _ = add_named("/suppliers", "Dairy")
    carrots = plant.receive(carrot, 1000, 900, bargain_veg)
    creams = plant.receive(cream, 100, 380, dairy)
    for batch in 1..=3 {
      plant.make(carrots, 80, 84)
      _ = plant.draw(creams, 20, [batch])
    }

    scene(plant)
  })
}

fn Factory.weigh_each(self, draws: [Int], kg: Kg) {
  for draw in draws { expect @weigh(draw, kg).status() == 200 }
}

fn with_poor_carrots_weighed(scene: fn(Factory)) {
  with_poor_carrots(plant => {
    plant.weigh_each(carrot_draws, 16)
    plant.weigh_each(cream_draws, 0)
    scene(plant)
  })
}

// What each row is judged on, and the saving if it's flagged.
fn Factory.verdicts(self) -> List<(Evidence, Usd?)> {
  rows = @yields()
  expect rows.all(each => each.flagged == (each.beaten_by is not none))
  rows.map(each => (each.judged_on, each.beaten_by?.saving))
}

test "a good dairy is cleared of the carrots' poor yield at the third batch that's weighed" {
  with_poor_carrots(plant => {
    expect plant.verdicts() == [(:tubs, 14.4), (:tubs, 26.4)]
    expect plant.buyer.get("/supplier-yields").json_at("items.0.weighed") == "null"
    unweighed = plant.yields()

    plant.weigh_each(carrot_draws[..2], 16)
    plant.weigh_each(cream_draws[..2], 0)
    expect plant.yields().map(each => each.weighed?.batches) == [2, 2]
    expect plant.yields().map(each => SupplyView { ..each, weighed: none }) == unweighed

    plant.weigh_each(carrot_draws[2..], 16)
    plant.weigh_each(cream_draws[2..], 0)
    expect plant.buyer.get("/supplier-yields").text_at("items.0.judged_on") == "trimmings"
    expect plant.verdicts() == [(:trimmings, 24), (:trimmings, none)]
    expect plant.yields()[0].beaten_by
      == Alternative { supplier_id: none, price_per_kg: 1, cost_per_tub: 0.8, saving: 24 }
    expect plant.yields().map(each => each.weighed) == [
      Yield { batches: 3, used_kg: 240, price_per_kg: 0.9, yield_percent: 80, cost_per_tub: 0.9 },
      Yield { batches: 3, used_kg: 60, price_per_kg: 3.8, yield_percent: 100, cost_per_tub: 0.76 },
    ]

    expect plant.yields().map(each => each.overall.value.yield_percent) == [84, 84]
  })
}

test "a rival counts on trimmings once it has the required weighed batches too" {
  with_poor_carrots_weighed(plant => {
    alone = plant.yields()[0]
    dale = plant.receive(carrot, 240, 240)
    for _ in 0..3 { plant.make(dale, 80, 84) }
    expect plant.yields()[1] == alone
    plant.weigh_each([7, 8], 4)
    expect plant.yields()[1] == alone

    plant.weigh_each([9], 4)
    expect plant.yields()[1].beaten_by == Alternative {
      supplier_id: dale_farm,
      price_per_kg: 1,
      cost_per_tub: 0.8421,
      saving: 13.89,
    }

    plant.weigh_each([7, 8, 9], 16)
    expect plant.flags() == [false, false, false]
  })
}

test "a supplier that's judged on tubs still has rivals that aren't" {
  with_poor_carrots_weighed(plant => {
    cheapest = plant.receive(carrot, 240, 192)
    for _ in 0..3 { plant.make(cheapest, 80, 42) }
    expect plant.verdicts()[0] == (:tubs, 84)
    expect plant.yields()[0].beaten_by?.supplier_id == bargain_veg
  })
}

test "a recount changes no weighed figure, and a withdrawal goes back to the tubs" {
  with_poor_carrots_weighed(plant => {
    before = plant.yields().map(each => (each.weighed, each.flagged, each.beaten_by))
    plant.pack(1, 0)
    expect plant.yields().map(each => (each.weighed, each.flagged, each.beaten_by)) == before

    _ = plant.withdraw(cream_draws[1])
    expect plant.verdicts() == [(:trimmings, 24), (:tubs, 93.6)]
  })
}

test "nothing that's done with the carrots changes the dairy's weighed figures" {
  with_poor_carrots_weighed(plant => {
    before = plant.yields()[1]
    _ = plant.weigh(carrot_draws[0], 80)
    _ = plant.put_back(carrot_draws[1], 30)
    _ = plant.cancel(carrot_draws[2])
    allow_trimming(35)
    expect plant.yields()[1] == before
  })
}

test "a weighed batch counts once, and only if it's finished and keeps some of a draw that stands" {
  with_poor_carrots(plant => {
    plant.weigh_each(carrot_draws[..2], 16)
    (unfinished, unused) = (plant.start_batch(), plant.start_batch())
    plant.pack(unused, 100)
    [again, waiting, returned, mistyped] = [1, unfinished, unused, 3].map(
      batch => plant.draw(1, 10, [batch]).int_at("id")
    ) else panic("that's four")
    plant.weigh_each([again, waiting, returned, mistyped], 0)
    _ = plant.put_back(returned, 10)
    _ = plant.cancel(mistyped)

    shown = plant.yields()[0]
    expect (shown.judged_on, shown.weighed?.batches, shown.weighed?.used_kg) == (:tubs, 2, 170)
    plant.pack(unfinished, 0)
    expect plant.yields()[0].judged_on == :trimmings
  })
}

test "a tie on trimmings isn't flagged, but one gram more of them is" {
  with_poor_carrots(plant => {
    // They're a tenth cheaper, and leave a tenth less than the 56 kg that the recipe expects.
    allow_trimming(30)
    plant.weigh_each(carrot_draws, 29.6)
    expect plant.verdicts()[0] == (:trimmings, none)
    plant.weigh_each([1], 29.601)
    expect plant.verdicts()[0] == (:trimmings, 0)
  })
}

test "a rival's substitute flags a good supplier, until that supplier's draws are weighed" {
  with_server(() => {
    plant = open_factory()
    use_plain_recipe()
    for _ in 0..3 { plant.make(plant.receive(carrot, 100, 95), 100, 100) }
    for batch in 4..=6 {
      plant.make(plant.receive(carrot, 100, 100, bargain_veg), 50, 100)
      _ = plant.draw(plant.receive(parsnip, 100, 100, bargain_veg), 50, [batch])
    }

    expect plant.verdicts() == [(:tubs, 135), (:tubs, none)]
    expect plant.yields()[0].beaten_by?.supplier_id == bargain_veg
    plant.weigh_each([1, 2, 3], 0)
    expect plant.verdicts() == [(:trimmings, none), (:tubs, none)]
  })
}

// The same goods cost $0.50005 a tub either way, by way of thirds of a dollar.
test "a cost per tub that ends in a half can round down, unless it's of weighed goods" {
  with_server(() => {
    plant = open_factory()
    use_plain_recipe()
    thirds = plant.receive(carrot, 300, 100)
    for _ in 0..3 { plant.make(thirds, 100, 100) }
    plant.make(plant.receive(carrot, 100, 100.02), 100, 100)
    plant.weigh_each([1, 2, 3, 4], 0)

    shown = plant.yields()[0]
    expect (shown.overall.value.cost_per_tub, shown.weighed?.cost_per_tub) == (0.5, 0.5001)
  })
}

test "a weighed cost per tub that ends in a half rounds up, though its tubs never come out even" {
  with_server(() => {
    plant = open_factory()
    allow_trimming(12.5)
    plant.make(plant.receive(carrot, 80, 76), 80, 0)
    plant.weigh_each([1], 16)
    expect plant.yields()[0].weighed?.cost_per_tub == 0.8313
  })
}

test "goods that were all thrown away have no cost per tub, and are flagged" {
  with_poor_carrots(plant => {
    plant.weigh_each(carrot_draws, 80)
    shown = plant.yields()[0]
    expect shown.weighed
      == Yield { batches: 3, used_kg: 240, price_per_kg: 0.9, yield_percent: 0, cost_per_tub: none }

    expect shown.beaten_by
      == Alternative { supplier_id: none, price_per_kg: 1, cost_per_tub: none, saving: 216 }
  })
}

// ## Which rival is named

// Each flagged supplier, with the rival that's named and the saving.
fn Factory.referrals(self) -> List<(Int, Int?, Usd)> {
  @yields().filter_map(row => {
    row.beaten_by.map(better => (row.supplier_id, better.supplier_id, better.saving))
  })
}

// The recipe is 100 kg of carrots at $1 for 100 tubs.
fn with_five_suppliers(scene: fn(Factory)) {
  with_server(() => {
    plant = open_factory()
    use_plain_recipe()
    for name in ["third", "fourth", "fifth"] { _ = add_named("/suppliers", name) }
    scene(plant)
  })
}

test "the rival that's cheapest for the same tubs is named, on tubs and on trimmings" {
  with_five_suppliers(plant => {
    for at, (cost, tubs) in [(90, 70), (95, 75), (100, 100), (100, 100), (110, 100)] {
      for _ in 0..3 {
        plant.make(plant.receive(carrot, 100, Usd(cost), at + 1), 100, tubs)
      }
    }

    expect plant.flags() == [true, true, false, false, false]
    expect plant.referrals() == [(1, 3, 60), (2, 3, 60)]

    for at, kg in [30, 25, 0, 0, 0] { plant.weigh_each([1, 2, 3].map(nth => 3 * at + nth), Kg(kg)) }
    expect plant.yields().all(row => row.judged_on is :trimmings)
    expect plant.flags() == [true, true, false, false, false]
    expect plant.referrals() == [(1, 3, 60), (2, 3, 60)]
  })
}

// A kilogram costs two thirds of a dollar, so the rivals' totals are rounded opposite ways.
test "of rivals that tie, the lowest id is named, but a gram less for the same tubs wins" {
  with_five_suppliers(plant => {
    _ = set_required_batches(1)
    plant.make(plant.receive(carrot, 100, 60, 1), 100, 60)
    plant.make(plant.receive(carrot, 300, 200, 2), 100, 100)
    plant.make(plant.receive(carrot, 300, 200, 3), 200, 200)
    expect plant.referrals() == [(1, 2, 20)]

    _ = plant.put_back(3, 0.001)
    expect plant.referrals() == [(1, 3, 20)]
  })
}

test "a rival of a few grams isn't named over one that would save more" {
  with_five_suppliers(plant => {
    _ = set_required_batches(1)
    for at, (cost, kg, trimmed) in [(90, 100_000, 30), (102, 3, 0), (100, 100_000, 0)] {
      plant.make(plant.receive(carrot, 100, Usd(cost), at + 1), Kg.units(kg), 100)
      plant.weigh_each([at + 1], Kg(trimmed))
    }

    expect plant.referrals() == [(1, 3, 20)]
  })
}

test "a supplier that made no tubs is still sent to the best rival" {
  with_five_suppliers(plant => {
    _ = set_required_batches(1)
    for at, (cost, tubs) in [(90, 0), (95, 75), (100, 100)] {
      plant.make(plant.receive(carrot, 100, Usd(cost), at + 1), 100, tubs)
    }

    expect plant.referrals() == [(1, 3, 90), (2, 3, 20)]
  })
}
