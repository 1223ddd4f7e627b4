// What the database refuses, even of a write that doesn't come through the server.
import keys { KeyChecks }
import sql
import server/db
import server/scenarios
import server/test_db
import ./amounts { Kg }
import ./factory { carrot, open_factory, test_keys, with_server }

with scenarios
with Keys, KeyChecks = test_keys()

const database_source: Str = embed "database.stet"

// The checks that compare columns, and the function that server/db_rules makes for each rule.
const rules_in_force: Sql = """
  select conname::text from pg_constraint where contype = 'c' and cardinality(conkey) > 1
  union all select substring(proname from '^st_rule_(.*)') from pg_proc where proname ~ '^st_rule_'
  """

test "the top of database.stet lists just the rules that hold today" {
  listed =
    database_source.lines().filter_map(line => Text((try line.strip_prefix("// - ")).cut(':').0))
  with_server(() => {
    expect test_db.rows(rules_in_force).filter_map(row => row[0]).sorted() == listed.sorted()
  })
}

test "the database refuses books that don't agree, whoever writes them" {
  with_server(() => {
    plant = open_factory()
    _ = plant.draw(plant.receive(carrot, 100, 100), 50, [plant.start_batch()])
    with db.Pool = db.new_pool(), db.Db = test_db.of_scene() {
      expect db.execute("update receipt set recorded_by = 1") succeeds
      expect db.execute("update receipt set lost = 51") fails _
      expect db.execute("update receipt set found = 49, lost = 51") fails _
      expect db.execute("update receipt set found = 90, lost = 10") succeeds
      expect db.execute("update receipt set kg = 110") fails _
      expect db.execute("update receipt set used = 49") fails _
      expect db.execute("update draw set kg = 51") fails _
      expect db.execute(
        "insert into draw_return (draw_id, kg, recorded_by) values (1, 1, 1)"
      ) fails _
    }
  })
}

test "the database doesn't let a write forget a return, or invent one" {
  with_server(() => {
    plant = open_factory()
    draw = plant.draw(plant.receive(carrot, 100, 100), 50, [plant.start_batch()]).int_at("id")
    _ = plant.put_back(draw, 20)
    with db.Pool = db.new_pool(), db.Db = test_db.of_scene() {
      expect db.execute("update receipt set kg = 40") succeeds
      expect db.execute("update receipt set most_used = 40") fails _
      expect db.execute("update receipt set most_used = 51") fails _
    }
  })
}

test "the database doesn't let a write cancel a draw and leave its goods used" {
  with_server(() => {
    plant = open_factory()
    (carrots, batch) = (plant.receive(carrot, 100, 100), plant.start_batch())
    _ = plant.put_back(plant.draw(carrots, 50, [batch]).int_at("id"), 20)
    _ = plant.cancel(plant.draw(carrots, 40, [batch]).int_at("id"))
    with db.Pool = db.new_pool(), db.Db = test_db.of_scene() {
      expect db.execute("update draw set cancelled = true") fails _
      expect db.execute("update draw set cancelled = false") fails _
      expect db.execute("update receipt set most_used = 49") fails _
      expect db.execute("update receipt set most_used = 70") fails _
      expect db.execute("update receipt set most_used = 50") succeeds
    }
  })
}

// Sets the draw's trimmings and its shares' in one statement, behind the server's back.
fn force_trimmings(whole: Kg?, first: Kg?, second: Kg?) {
  _ = db.execute("""
    with parts as (
      update share set trimmed_kg = case when batch_id = 1 then {first}::numeric else {second} end)
    update draw set trimmed_kg = {whole}
    """)
}

test "the database refuses parts that don't add up, or are more than a batch keeps" {
  with_server(() => {
    // The two batches keep 80 and 40 kg.
    plant = open_factory()
    both = [plant.start_batch(100), plant.start_batch(50)]
    _ = plant.draw(plant.receive(carrot, 200, 200), 120, both)
    with db.Pool = db.new_pool(), db.Db = test_db.of_scene() {
      expect force_trimmings(50, 10, 40) succeeds
      expect force_trimmings(50, 10, 39.999) fails _
      expect force_trimmings(49, 10, 40) fails _
      expect force_trimmings(50, 9.999, 40.001) fails _
      expect force_trimmings(50, 51, -1) fails _
      expect force_trimmings(50, 50, none) fails _
      expect force_trimmings(0, none, none) fails _
      expect force_trimmings(none, 0, 0) fails _
      expect force_trimmings(none, none, none) succeeds
    }
  })
}
