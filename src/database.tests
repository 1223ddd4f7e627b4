import keys { KeyChecks }
import sql
import server/db { Schema }
import server/scenarios { anonymous }
import server/test_db
import ./factory { controller, delivery, test_keys }
import ./main as server

with scenarios
with Keys, KeyChecks = test_keys()

// One delivery was never counted, one was all there, and one was 30 kg short.
const before_found: Sql = """
  insert into ingredient (name) values ('carrot');
  insert into supplier (name) values ('Dale Farm');
  insert into receipt (supplier_id, ingredient_id, received_on, kg, cost, lost, recorded_by)
    select 1, 1, '2027-02-01', 100, 100, lost, 1 from unnest(array[0, 0, 30]) lost;
  insert into stock_count (receipt_id, kg, recorded_by) values (2, 100, 1), (3, 80, 1), (3, 70, 1)
  """

fn shelves() -> List<Text> {
  [1, 2, 3].map(id => controller().get("/receipts/{id}").json_at("on_shelf_kg"))
}

test "counts from before `found` was stored stand too" {
  test_db.run(server.main, Migrations.steps[..17], inserts: [before_found], () => {
    expect shelves() == ["100.000", "100.000", "70.000"]
    for id in 1..=3 {
      expect controller().put("/receipts/{id}", delivery(1, 110, 100, 1)).status() == 200
    }

    expect shelves() == ["110.000", "100.000", "70.000"]
  })
}

const stored_tokens: Sql = """
  update account set token_hash = sha256('for the admin');
  insert into account (name, role, token_hash) values ('ann', 'cook', sha256('for ann'))
  """

fn status_with(token: Str) -> Int {
  anonymous().with_header("authorization", "Bearer {token}").get("/soups").status()
}

test "a token that was stored for the admin ends, and nobody else's does" {
  test_db.run(server.main, Migrations.steps[..19], inserts: [stored_tokens], () => {
    expect status_with("for the admin") == 401
    expect status_with("for ann") == 200
    expect controller().get("/soups").status() == 200
  })
}
