// Compares the server with a plain model of the books, on generated days of work. The model, its
// actions and its checks are in model/.
import keys { KeyChecks }
import random
import server/scenarios
import ./factory { Factory, carrot, carrot_soup, open_factory, test_keys, with_server }
import ./model/actions { Action, Actions, Amount, OneOfThree, Pick, Soup, Trimmed, act, open_model }
import ./model/cost_checks { check_cost, check_deliveries, check_total, check_total_loss }
import ./model/state { Model, days, picks }
import ./model/supplier_checks { Finding, Verdict, check_suppliers }

with scenarios
with Keys, KeyChecks = test_keys()

// The server, and the model that follows it.
data Trial { plant: Factory, model: Model }

fn with_trial(scene: fn(edit Trial)) {
  with_server(() => {
    plant = open_factory()
    var trial = Trial { plant, model: open_model(plant) }
    scene(edit trial)
  })
}

fn Trial.act(edit self, action: Action) { act(edit @model, @plant, action) }

// Every report. Returns the finding on each row of the supplier reports.
fn Trial.check(self) -> List<Finding> {
  for batch in picks { check_cost(@model, batch) }
  check_deliveries(@model, @plant)

  chosen =
    picks.filter(at => @model.batches[at].soup == carrot_soup and @model.batches[at].day >= 2)
  query = "?soup_id={carrot_soup}&from={days[2]}"
  check_total(@model, "", picks)
  check_total(@model, query, chosen)
  check_total_loss(@model, @plant, "", 0, 3)
  check_total_loss(@model, @plant, "?from={days[1]}&to={days[2]}", 1, 2)
  check_suppliers(@model, @plant, "", picks) + check_suppliers(@model, @plant, query, chosen)
}

test "the server agrees with the model" (actions: Actions) {
  set_time_limit(5m)
  with_trial(trial => {
    for action in actions { trial.act(action) }
    _ = trial.check()
  })
}

// ## Long days
// Generated lists are mostly short. These lean toward draws and returns, so the rest have something
// to restate.

// How often each kind of action comes up, on each kind of day. A late draw needs a loss, so days
// that have those count more often too. It takes many draws and packings for a rival to beat a
// supplier, which the ordinary days have to reach.
table Kind       | ordinary: Int | with_slips: Int | with_weighings: Int {
  draw           | 7             | 3               | 3
  shared_draw    | 2             | 2               | 2
  late_draw      | 0             | 6               | 2
  put_back       | 3             | 3               | 3
  cancel         | 0             | 3               | 1
  correct_draw   | 2             | 3               | 2
  weigh          | 0             | 0               | 8
  withdraw       | 0             | 0               | 3
  count          | 1             | 4               | 2
  correct_weight | 2             | 2               | 2
  correct_cost   | 1             | 1               | 1
  correct_labels | 1             | 1               | 1
  correct_batch  | 1             | 1               | 1
  pack           | 2             | 1               | 1
  add_recipe     | 1             | 1               | 1
  set_required   | 2             | 1               | 1
}

fn any_action(kind: Kind, edit rng: random.Rng) -> Action {
  (first, second) = (Pick(rng.below(4)), Pick(rng.below(4)))
  (amount, few) = (Amount(1 + rng.below(25)), Amount(1 + rng.below(6)))
  (soup, maybe): (Soup, Pick?) =
    (Soup(1 + rng.below(2)), if rng.below(2) == 0 { second } else { none })
  match kind {
    :draw => :draw(first, amount, second)
    :shared_draw => :shared_draw(first, amount, maybe)
    :late_draw => :late_draw(first, few, maybe)
    :put_back => :put_back(first, few, maybe)
    :cancel => :cancel(first)
    :correct_draw =>
      :correct_draw(first, amount, if rng.below(2) == 0 { :only(second) } else { :all_but(maybe) })
    :weigh => :weigh(first, Trimmed(rng.below(8)))
    :withdraw => :weigh(first, none)
    :count => :count(first, amount)
    :correct_weight => :correct_weight(first, amount)
    :correct_cost => :correct_cost(first, amount)
    :correct_labels =>
      :correct_labels(first, OneOfThree(1 + rng.below(3)), OneOfThree(1 + rng.below(3)))
    :correct_batch => :correct_batch(first, soup, second, amount)
    :pack => :pack(first, if maybe == 0 { none } else { amount })
    :add_recipe => :add_recipe(soup, first, second)
    :set_required => :set_required(OneOfThree(1 + rng.below(3)))
  }
}

// Returns the finding on each row of each supplier report.
fn work_a_long_day(seed: u64, how_often: fn(Kind) -> Int) -> List<Finding> {
  kinds = Kind.all.flat_map(kind => List.filled(how_often(kind), kind))
  var rng = random.new(seed), findings = List<Finding>()
  with_trial(trial => {
    for _ in 0..12 {
      for _ in 0..8 {
        kind = kinds[rng.below(kinds.size)]
        trial.act(any_action(kind, edit rng))
      }

      findings += trial.check()
    }
  })

  findings
}

test "the server agrees with the model all through long days, which reach every verdict" {
  set_time_limit(5m)
  var findings = List<Finding>()
  for seed in 0..12 {
    findings += work_a_long_day(u64(seed), kind => kind.ordinary)
  }

  for verdict in Verdict.all { expect findings.count(each => each.verdict == verdict) >= 10 }
}

test "the server agrees with the model all through long days with slips to mend" {
  set_time_limit(5m)
  _ = work_a_long_day(u64(each(0..4)), kind => kind.with_slips)
}

test "the server agrees with the model all through long days with weighings" {
  set_time_limit(5m)
  var findings = List<Finding>()
  for seed in 0..8 {
    findings += work_a_long_day(u64(seed), kind => kind.with_weighings)
  }

  expect findings.count(each => each.is_on_trimmings) >= 10
}

// ## One delivery
// Those days seldom come back to one delivery often enough to count it, and then mend it both ways.

// Takes this many actions on the first delivery, and checks the deliveries after each.
fn Trial.work_one_delivery(edit self, seed: Int, steps: Int, next: fn(edit random.Rng) -> Action) {
  var rng = random.new(u64(seed))
  for _ in 0..steps {
    @act(next(edit rng))
    check_deliveries(@model, @plant)
  }

  _ = @check()

  // The books' idea of what was returned only shows once it's lost.
  @act(:count(0, none))
  _ = @check()
}

test "the server agrees with the model as one delivery is counted and its weight is corrected" {
  set_time_limit(5m)
  seed = each(0..4)
  with_trial(trial => trial.work_one_delivery(seed, 40, rng => {
    (batch, few) = (Pick(rng.below(4)), Amount(1 + rng.below(6)))
    match rng.below(6) {
      0 => :draw(0, few, batch)
      1 => :put_back(0, 1, none)
      2 => :count(0, Amount(1 + rng.below(25)))
      else => :correct_weight(0, Amount(1 + rng.below(10)))
    }
  }))
}

test "the server agrees with the model as one delivery's draws are mended" {
  set_time_limit(5m)
  seed = each(0..12)
  with_trial(trial => trial.work_one_delivery(seed, 25, rng => {
    (batch, amount) = (Pick(rng.below(4)), Amount(1 + rng.below(12)))
    match rng.below(10) {
      0..=1 => :draw(0, amount, batch)
      2..=4 => :put_back(Pick(rng.below(2)), Amount(1 + rng.below(6)), none)
      5 => :count(0, Amount(1 + rng.below(25)))
      6..=7 => :cancel(Pick(rng.below(4)))
      else => :late_draw(0, amount, if batch == 0 { none } else { batch })
    }
  }))
}

test "the server agrees with the model as one delivery's draws are corrected" {
  set_time_limit(5m)
  seed = each(0..10)
  with_trial(trial => trial.work_one_delivery(seed, 40, rng => {
    (age, batch) = (Pick(rng.below(3)), Pick(rng.below(4)))
    (amount, few) = (Amount(1 + rng.below(20)), Amount(1 + rng.below(4)))
    maybe: Pick? = if rng.below(2) == 0 { batch } else { none }
    match rng.below(20) {
      0..=1 => :draw(0, amount, batch)
      2 => :shared_draw(0, amount, maybe)
      3 => :late_draw(0, few, maybe)
      4..=8 => :put_back(age, few, maybe)
      9 => :count(0, amount)
      10 => :weigh(age, Trimmed(few))
      11 => :correct_weight(0, Amount(1 + rng.below(10)))
      12 => :correct_batch(batch, Soup(1 + rng.below(2)), 2, amount)
      13 => :cancel(age)
      14..=16 => :correct_draw(age, amount, :only(batch))
      else => :correct_draw(age, amount, :all_but(maybe))
    }
  }))
}

// ## Three suppliers
// Each has a batch to itself, at prices on both sides of the recipe's.

fn with_three_suppliers(scene: fn(edit Trial)) {
  with_trial(trial => {
    trial.act(:set_required(1))
    for at in 0..3 {
      trial.act(:correct_labels(Pick(at), carrot, OneOfThree(at + 1)))
      trial.act(:draw(Pick(at), 20, Pick(at)))
    }

    scene(edit trial)
  })
}

test "the server agrees with the model as three suppliers' prices and yields change" {
  set_time_limit(5m)
  var rng = random.new(u64(each(0..2)))
  with_three_suppliers(trial => {
    for _ in 0..30 {
      at = Pick(rng.below(3))
      trial.act(:correct_cost(at, Amount(4 + rng.below(6))))
      trial.act(:pack(at, Amount(10 + rng.below(10))))
      _ = check_suppliers(trial.model, trial.plant, "", picks)
    }
  })
}

test "the server agrees with the model as three suppliers' trimmings change, reaching every verdict" {
  set_time_limit(5m)
  var rng = random.new(0), findings = List<Finding>()
  with_three_suppliers(trial => {
    trial.act(:add_recipe(carrot_soup, 3, 1))
    for _ in 0..80 {
      (at, kg) = (Pick(rng.below(3)), Trimmed(rng.below(12)))
      trial.act(:correct_cost(at, Amount(4 + rng.below(6))))
      trial.act(:weigh(Pick(rng.below(3)), if rng.below(5) == 0 { none } else { kg }))
      findings += check_suppliers(trial.model, trial.plant, "", picks)
    }
  })

  for verdict in [Verdict.cleared, :beaten_by_rival, :beaten_by_recipes] {
    expect findings.count(each => each == Finding { is_on_trimmings: true, verdict }) >= 10
  }
}
