// Upgrades databases that earlier builds wrote.
import keys { KeyChecks }
import random
import sql
import server/db { Schema }
import server/scenarios { Reply, anonymous, becomes_true, start }
import server/test_db
import ./amounts { Kg, Percent, Usd }
import ./factory { Factory, carrot, controller, delivery, hire_crew, test_keys }
import ./main as server
import ./replies { float_at, is_conflict, kg_at, usd_at, value_at }

with scenarios
with Keys, KeyChecks = test_keys()

// Each old build had every step before the first one that has these words.
table OldBuild     | first_lacked: Str {
  without_found    | "add column found"  // The first two builds.
  with_admin_token | "add constraint admin_has_no_stored_token"
  without_places   | "create sequence next_place"
}

// Starts today's server on that build's tables, with these rows in them.
fn upgrade_from(build: OldBuild, inserts: [Sql], autostart: Bool = true, scene: fn()) {
  statements = Migrations.steps.map(step => step.statement().with_placeholders())
  lacked = statements.find_where(text => text.contains(build.first_lacked))
    else panic("a step that has run is never edited")
  test_db.run(
    server.main,
    Migrations.steps[..lacked],
    autostart: autostart,
    inserts: inserts,
    scene,
  )
}

// One delivery was never counted, one was all there, and one was 30 kg short.
const before_found: Sql = """
  insert into ingredient (name) values ('carrot');
  insert into supplier (name) values ('Dale Farm');
  insert into receipt (supplier_id, ingredient_id, received_on, kg, cost, lost, recorded_by)
    select 1, 1, '2027-02-01', 100, 100, lost, 1 from unnest(array[0, 0, 30]) lost;
  insert into stock_count (receipt_id, kg, recorded_by) values (2, 100, 1), (3, 80, 1), (3, 70, 1)
  """

fn shelves() -> List<Kg> {
  [1, 2, 3].map(id => kg_at(controller().get("/receipts/{id}"), "on_shelf_kg"))
}

test "counts from before `found` was stored stand too" {
  upgrade_from(:without_found, [before_found], () => {
    expect shelves() == [100, 100, 70]
    plant = hire_crew()
    for id in 1..=3 {
      expect plant.correct_receipt(id, delivery(carrot, 110, 100)).status() == 200
    }

    expect shelves() == [110, 100, 70]
  })
}

const stored_tokens: Sql = """
  update account set token_hash = sha256('for the admin');
  insert into account (name, role, token_hash) values ('ann', 'cook', sha256('for ann'))
  """

fn status_with(token: Str) -> Int {
  anonymous().with_header("authorization", "Bearer {token}").get("/soups").status()
}

test "a token that was stored for the admin ends, and nobody else's does" {
  upgrade_from(:with_admin_token, [stored_tokens], () => {
    expect status_with("for the admin") == 401
    expect status_with("for ann") == 200
    expect controller().get("/soups").status() == 200
  })
}

const two_batches: Sql = """
  insert into ingredient (name) values ('carrot');
  insert into supplier (name) values ('Dale Farm');
  insert into soup (name) values ('carrot soup');
  insert into recipe (soup_id, effective_from, tubs) values (1, '2027-01-01', 100);
  insert into recipe_line values (1, 1, 100, 1);
  insert into batch (soup_id, made_on, planned_tubs, tubs, recorded_by)
    select 1, '2027-02-01', 100, 100, 1 from generate_series(1, 2)
  """

// Of 100 kg, batch 1 drew 60 and returned 30, and a count saw 50. Batch 2 drew 20, drew 10 and
// returned 5. The request for the 10 kg began first of all, and waited for the lock.
const before_places: Sql = """
  do $$ begin
    insert into receipt
      (supplier_id, ingredient_id, received_on, kg, cost, used, most_used, found, lost, recorded_by)
      values (1, 1, '2027-02-01', 100, 100, 55, 60, 80, 20, 1);
    insert into draw (receipt_id, kg, recorded_by, recorded_at) values
      (1, 60, 1, '2027-02-01 09:01Z'), (1, 20, 1, '2027-02-01 09:04Z'),
      (1, 10, 1, '2027-02-01 09:00Z');
    insert into share values (1, 1, 1, 60, 30), (2, 1, 2, 20, 5), (3, 1, 2, 10, 0);
    insert into draw_return (draw_id, kg, recorded_by, recorded_at) values
      (1, 30, 1, '2027-02-01 09:02Z'), (2, 5, 1, '2027-02-01 09:05Z');
  end $$;
  insert into stock_count (receipt_id, kg, recorded_by, recorded_at)
    values (1, 50, 1, '2027-02-01 09:03Z')
  """

fn with_old_draws(scene: fn()) {
  upgrade_from(:without_places, [two_batches, before_places], scene)
}

test "older draws, returns and counts are put in order, before any new one" {
  with_old_draws(() => {
    expect controller().post("/draws", `{"receipt_id":1,"kg":1,"batch_ids":[1]}`).status() == 201
    with db.Pool = db.new_pool(), db.Db = test_db.of_scene() {
      in_order = db.all<Text>("""
        select name from (
          select 'draw ' || id as name, place from draw
          union all select 'return ' || id, place from draw_return
          union all select 'count ' || id, place from stock_count) every_row
        order by place
        """)
      expect in_order.join(", ") == "draw 1, return 1, count 1, draw 2, draw 3, return 2, draw 4"
    }
  })
}

// What's used, lost and on the shelf of delivery 1, and then what batches 1 and 2 cost.
fn weights_and_costs() -> (List<Kg>, List<Usd>) {
  shown = controller().get("/receipts/1")
  (
    ["used_kg", "lost_kg", "on_shelf_kg"].map(name => kg_at(shown, name)),
    [1, 2].map(id => usd_at(controller().get("/batches/{id}/cost"), "cost.actual")),
  )
}

test "a forgotten draw goes before a count that's older than the places" {
  with_old_draws(() => {
    expect weights_and_costs() == ([55, 20, 25], [37.5, 31.25])
    late = `{"receipt_id":1,"kg":20,"batch_ids":[1],"before_count":true}`
    expect controller().post("/draws", late).status() == 201

    // 80 kg have been out at once, so 5 kg of this loss were returned.
    expect controller().post("/receipts/1/counts", `{"kg":0}`).status() == 201
    expect weights_and_costs() == ([75, 25, 0], [63.33, 31.67])
  })
}

test "draws that are older than the places can be cancelled, on either side of the count" {
  with_old_draws(() => {
    expect controller().post("/draws/2/cancel", "").status() == 200
    expect weights_and_costs() == ([40, 20, 40], [37.5, 12.5])
    expect controller().post("/draws/1/cancel", "").status() == 200
    expect weights_and_costs() == ([10, 50, 40], [0, 20])
  })
}

test "draws and recipes from before trimmings are unweighed and untrimmed, and can be weighed" {
  with_old_draws(() => {
    expect value_at<Percent>(controller().get("/recipes/1"), "lines.0.trim_percent") == 0
    shown = controller().get("/draws/1")
    expect shown.json_at("trimmed_kg") == "null" and shown.json_at("shares.0.trimmed_kg") == "null"
    expect kg_at(controller().get("/batches/1/cost"), "ingredients.0.good_kg") == 30
    expect controller().get("/supplier-yields").json_at("items.0.weighed") == "null"

    before = weights_and_costs()
    expect controller().put("/draws/1/trimmings", `{"kg":30.001}`).status() == 409
    expect controller().put("/draws/1/trimmings", `{"kg":12}`).status() == 200
    expect usd_at(controller().get("/batches/1/cost"), "cost.yield_from_trim") == 12
    expect weights_and_costs() == before
  })
}

// An earlier build forgot 5 kg of a return, and put 10 kg on the shelf that the count didn't see.
const wrong_books: Sql = """
  do $$ begin
    alter table receipt disable trigger user;
    update receipt set most_used = 55, found = 90, lost = 10;
    alter table receipt enable trigger user;
  end $$
  """

test "books that an earlier build got wrong are mended from where they stand" {
  upgrade_from(:without_places, [two_batches, before_places, wrong_books], () => {
    expect weights_and_costs() == ([55, 10, 35], [33.33, 27.78])
    expect controller().post("/draws/3/cancel", "").status() == 200
    expect weights_and_costs() == ([45, 10, 45], [33.33, 16.67])
    expect test_db.rows("select most_used from receipt") == [["55.000"]]

    late = `{"receipt_id":1,"kg":10,"batch_ids":[1],"before_count":true}`
    expect controller().post("/draws", late).status() == 201
    expect weights_and_costs() == ([55, 0, 45], [40, 15])
  })
}

// ## Books from before `found` was stored

// 80 kg were entered as 100. Batch 1 drew 50, a count saw 50, it returned 20, and the receipt was
// put right.
const lightened_after_count: Sql = """
  do $$ begin
    insert into receipt
      (supplier_id, ingredient_id, received_on, kg, cost, used, most_used, lost, recorded_by)
      values (1, 1, '2027-02-01', 80, 80, 30, 50, 0, 1);
    insert into draw values (default, 1, 50, 1, '2027-02-01 09:01Z');
    insert into share values (1, 1, 1, 50, 20);
    insert into stock_count values (default, 1, 50, 1, '2027-02-01 09:02Z');
    insert into draw_return values (default, 1, null, 20, 1, '2027-02-01 09:03Z');
  end $$
  """

// 10 kg were entered as 100. Batch 1 drew 100, a count saw 0, it returned 90, and the receipt was
// put right.
const far_lighter_after_count: Sql = """
  do $$ begin
    insert into receipt
      (supplier_id, ingredient_id, received_on, kg, cost, used, most_used, lost, recorded_by)
      values (1, 1, '2027-02-01', 10, 10, 10, 100, 0, 1);
    insert into draw values (default, 1, 100, 1, '2027-02-01 09:01Z');
    insert into share values (1, 1, 1, 100, 90);
    insert into stock_count values (default, 1, 0, 1, '2027-02-01 09:02Z');
    insert into draw_return values (default, 1, null, 90, 1, '2027-02-01 09:03Z');
  end $$
  """

fn with_early_books(books: Sql, scene: fn()) {
  upgrade_from(:without_found, [two_batches, books], scene)
}

test "an old draw is cancelled and entered again, and the shelf keeps what was counted" {
  with_early_books(lightened_after_count, () => {
    plant = hire_crew()
    expect weights_and_costs() == ([30, 0, 50], [30, 0])
    expect plant.cancel(1).status() == 200
    expect weights_and_costs() == ([0, 30, 50], [0, 0])
    expect plant.draw_late(1, 30, [1]).status() == 201
    expect weights_and_costs() == ([30, 0, 50], [30, 0])
  })
}

test "an old draw is corrected, and the shelf keeps what was counted" {
  with_early_books(lightened_after_count, () => {
    expect hire_crew().correct_draw(1, 30, [2]).status() == 200
    expect weights_and_costs() == ([10, 0, 70], [0, 10])
  })
}

test "an old draw can be cancelled, though it held more at the count than its delivery now weighs" {
  with_early_books(far_lighter_after_count, () => {
    expect hire_crew().cancel(1).status() == 200
    expect weights_and_costs() == ([0, 10, 0], [0, 0])
  })
}

// A later build took 10 kg as all that the count found. So it wrongly showed 90 kg as lost, when
// the receipt was made 100 kg again.
const made_heavier_since: Sql = "update receipt set kg = 100, found = 10, lost = 90"

test "where the books are already wrong about a count, a cancellation waits for another" {
  upgrade_from(:without_places, [two_batches, far_lighter_after_count, made_heavier_since], () => {
    plant = hire_crew()
    expect weights_and_costs() == ([10, 90, 0], [1, 0])
    reply = plant.cancel(1)
    expect is_conflict(reply, "not_on_shelf")
    expect plant.count(1, 90).status() == 201 and plant.cancel(1).status() == 200
    expect weights_and_costs() == ([0, 10, 90], [0, 0])
  })
}

// ## Any books of the first two builds

// In kilograms. A draw is known by its position among its delivery's, and is batch 1's.
type Entry = draw(Int) | put_back(Int, Int) | count(Int) | correct_weight(Int)

// A delivery that cost $100, and was first entered as 100 kg.
data Early {
  kg: Int = 100,
  most_used: Int = 0,
  lost: Int = 0,
  held: List<Int> = [],
  entries: List<Entry> = [],
}

// Those builds' rules. The very first also cut `most_used` down to a corrected weight.
fn Early.enter(edit self, entry: Entry, is_first_build: Bool) {
  used = @held.sum()
  match entry {
    :draw(kg) => {
      if used + kg + @lost > @kg { return }
      @held.push(kg)
      @most_used = max(@most_used, used + kg)
    }
    :put_back(at, kg) => {
      if at >= @held.size or kg > @held[at] { return }
      @held[at] -= kg
    }
    :count(kg) => {
      if used + kg > @kg { return }
      @lost = @kg - used - kg
    }
    :correct_weight(kg) => {
      if kg < used { return }
      if @lost > 0 { @lost = max(@lost + kg - @kg, 0) }
      if is_first_build { @most_used = min(@most_used, kg) }
      @kg = kg
    }
  }

  @entries.push(entry)
}

fn any_entry(edit rng: random.Rng) -> Entry {
  match rng.below(9) {
    0..=1 => :draw(10 + 10 * rng.below(8))
    2..=4 => :put_back(rng.below(2), 10 + 10 * rng.below(5))
    5 => :count(10 * rng.below(7))
    else => :correct_weight(10 + 10 * rng.below(11))
  }
}

// Writes the rows that the build would have, and returns the receipt's id.
fn Early.store(self) -> Int {
  db.transaction(tx => {
    id = tx.execute_one<Int>("""
      insert into receipt
        (supplier_id, ingredient_id, received_on, kg, cost, used, most_used, lost, recorded_by)
      values (1, 1, '2027-02-01', {Kg(@kg)}, 100, {Kg(@held.sum())}, {Kg(@most_used)}, {Kg(@lost)}, 1)
      returning id
      """)
      else panic("it was added")

    var draws = List<Int>()
    for second, entry in @entries {
      at = Moment.from_seconds(second)
      match entry {
        :draw(kg) => {
          draw = tx.execute_one<Int>(
            "insert into draw values (default, {id}, {Kg(kg)}, 1, {at}) returning id"
          ) else panic("it was added")
          tx.execute(
            "insert into share values ({draw}, {id}, 1, {Kg(kg)}, {Kg(kg - @held[draws.size])})"
          )
          draws.push(draw)
        }
        :put_back(from, kg) => tx.execute(
          "insert into draw_return values (default, {draws[from]}, null, {Kg(kg)}, 1, {at})"
        )
        :count(kg) =>
          tx.execute("insert into stock_count values (default, {id}, {Kg(kg)}, 1, {at})")
        :correct_weight(_) => {}
      }
    }

    id
  })
}

// The shelf and the batch's share of the loss are what that build showed.
fn Early.check_figures(self, plant: Factory, receipt: Int) {
  used = @held.sum()
  expect plant.on_shelf(receipt) == Kg(@kg - used - @lost)
  if used == 0 { return }

  shown = float_at(plant.cook.get("/receipts/{receipt}/trace"), "links.0.storeroom_loss")
  loss = F64(100 * min(@lost, max(@kg - @most_used, 0)) * used) / F64(@kg * (@kg - @lost))
  expect (shown - loss).abs() < 0.02
}

fn Factory.draw_id(self, receipt: Int, at: Int) -> Int {
  draws = @cook.get("/draws?receipt_id={receipt}")
  if at < draws.int_at("items.size") { draws.int_at("items.{at}.id") } else { 0 }
}

fn Factory.enter(self, receipt: Int, entry: Entry) -> Reply {
  match entry {
    :draw(kg) => @draw(receipt, Kg(kg), [1])
    :put_back(at, kg) => @put_back(@draw_id(receipt, at), Kg(kg))
    :count(kg) => @count(receipt, Kg(kg))
    :correct_weight(kg) => @correct_receipt(receipt, delivery(carrot, Kg(kg), 100))
  }
}

// Mends a draw, or enters something else. The same seed does the same.
fn Factory.carry_on(self, receipt: Int, seed: u64) -> Int {
  var rng = random.new(seed)
  (at, kg) = (rng.below(2), Kg(10 + 10 * rng.below(6)))
  reply = match rng.below(5) {
    0 => @cancel(@draw_id(receipt, at))
    1 => @correct_draw(@draw_id(receipt, at), kg, [2])
    2 => @draw_late(receipt, kg, [2])
    else => @enter(receipt, any_entry(edit rng))
  }

  reply.status()
}

test "upgrading changes no figure, and books that were right go on as if they'd been begun today" {
  set_time_limit(5m)
  (is_first_build, seed) = (each(true, false), u64(each(0..2)))
  var rng = random.new(seed), stored = List<(Int, Early)>()
  upgrade_from(:without_found, [two_batches], autostart: false, () => {
    with db.Pool = db.new_pool(), db.Db = test_db.of_scene() {
      for _ in 0..30 {
        var early = Early {}
        for _ in 0..12 { early.enter(any_entry(edit rng), is_first_build) }
        stored.push((early.store(), early))
      }
    }

    start([])
    expect becomes_true(1m, () => anonymous().get("/healthz").end is :status(200))
    plant = hire_crew()
    var right = 0
    for (upgraded, early) in stored {
      early.check_figures(plant, upgraded)
      fresh = plant.receive(carrot, 100, 100)
      was_right = early.entries.all(entry => plant.enter(fresh, entry).status() is 200 | 201)
        and plant.books_of(upgraded) == plant.books_of(fresh)
      if was_right { right += 1 }

      for _ in 0..5 {
        step = u64(rng.below(1_000_000))
        status = plant.carry_on(upgraded, step)
        expect status is 200 | 201 | 404 | 409
        if was_right {
          expect status == plant.carry_on(fresh, step)
          expect plant.books_of(upgraded) == plant.books_of(fresh)
        }
      }

      // The books' idea of what was returned only shows once it's lost.
      if not was_right { continue }
      for receipt in [upgraded, fresh] {
        for entry in [Entry.correct_weight(200), :count(0)] { _ = plant.enter(receipt, entry) }
      }

      expect plant.books_of(upgraded) == plant.books_of(fresh)
    }

    expect 10 <= right < stored.size
  })
}
