// Helpers for the scenes, which run the real server beside an empty database.
import json
import keys { FakeKeys }
import server/db { Schema }
import server/scenarios { Reply, TestClient, as_user }
import server/test_db
import ./access { Role }
import ./amounts { Kg, PositiveWeight, Price, TrimPercent, Usd }
import ./database
import ./main as server
import ./replies { kg_at }
import ./variance { Line }

const admin_token: Str = "the admin's token for tests"

// The test database accepts any client, so its password is empty.
pub fn test_keys() -> FakeKeys {
  FakeKeys.with_keys([("DATABASE_URL", "".bytes), ("ADMIN_TOKEN", admin_token.bytes)])
}

pub fn with_server(scene: fn()) { test_db.run(server.main, database.Migrations.steps, scene) }

fn with_token(name: Str, token: Str) -> TestClient {
  as_user(name).with_header("authorization", "Bearer {token}")
}

pub fn controller() -> TestClient { with_token("controller", admin_token) }

pub fn hire(name: Str, role: Role) -> TestClient {
  body = json.object().text("name", name).text("role", role.name).finish()
  id = controller().post("/accounts", body).int_at("id")
  with_token(name, controller().post("/accounts/{id}/token", "").text_at("token"))
}

// The ids that `fill_catalog` hands out.
pub const carrot = 1
pub const cream = 2
pub const parsnip = 3
pub const carrot_soup = 1
pub const dale_farm = 1
pub const bargain_veg = 2

pub data Factory { buyer: TestClient, cook: TestClient, packer: TestClient }

pub fn open_factory() -> Factory {
  fill_catalog()
  hire_crew()
}

pub fn hire_crew() -> Factory {
  Factory { buyer: hire("bea", :buyer), cook: hire("cal", :cook), packer: hire("pat", :packer) }
}

// From 2027-01-01, 100 tubs of carrot soup take 80 kg of carrots at $1 and 20 kg of cream at $4.
const usual_lines: List<(Int, PositiveWeight, Price)> = [(carrot, 80, 1), (cream, 20, 4)]

pub fn fill_catalog() {
  for name in ["carrot", "cream", "parsnip"] { _ = add_named("/ingredients", name) }
  for name in ["Dale Farm", "Bargain Veg"] { _ = add_named("/suppliers", name) }
  _ = add_named("/soups", "carrot soup")
  _ = add_recipe(carrot_soup, "2027-01-01", usual_lines)
}

pub fn add_named(path: Str, name: Str) -> Int {
  controller().post(path, json.object().put("name", name).finish()).int_at("id")
}

// Each line is an ingredient, its weight for 100 tubs, and its price.
pub fn add_recipe(
  soup_id: Int,
  from: Str,
  lines: [(Int, PositiveWeight, Price)],
  carrot_trim_percent: TrimPercent = 0,
) -> Int {
  body = json.object()
    .put("soup_id", soup_id)
    .put("effective_from", from)
    .put("tubs", 100)
    .put("lines", lines.map(((id, kg, price)) => Line {
      ingredient_id: id,
      kg,
      price_per_kg: price,
      trim_percent: if id == carrot { carrot_trim_percent } else { 0 },
    }))

  reply = controller().post("/recipes", body.finish())
  expect reply.status() == 201
  reply.int_at("id")
}

// The carrot soup's recipe again, with this much of its carrots ordinarily thrown away.
pub fn allow_trimming(trim_percent: TrimPercent, from: Str = "2027-01-01") {
  _ = add_recipe(carrot_soup, from, usual_lines, trim_percent)
}

// The carrot soup's recipe becomes just 100 kg of carrots at $1, for 100 tubs.
pub fn use_plain_recipe() {
  _ = add_recipe(carrot_soup, "2027-01-01", [(carrot, 100, 1)])
}

pub fn set_required_batches(batches: Int) -> Reply {
  controller().put("/settings", json.object().put("required_batches", batches).finish())
}

// The body of a receipt.
pub fn delivery(
  ingredient_id: Int,
  kg: Kg,
  cost: Usd,
  supplier_id: Int = dale_farm,
  day: Str = "2027-02-01",
) -> Text {
  json.object()
    .put("supplier_id", supplier_id)
    .put("ingredient_id", ingredient_id)
    .put("received_on", day)
    .put("kg", kg)
    .put("cost", cost)
    .finish()
}

pub fn Factory.receive(self, ingredient: Int, kg: Kg, cost: Usd, supplier: Int = dale_farm) -> Int {
  @buyer.post("/receipts", delivery(ingredient, kg, cost, supplier)).int_at("id")
}

pub fn Factory.correct_receipt(self, receipt: Int, right: Str) -> Reply {
  @buyer.put("/receipts/{receipt}", right)
}

// The body of a batch.
pub fn plan(planned_tubs: Int, made_on: Str = "2027-03-01", soup_id: Int = carrot_soup) -> Text {
  json.object()
    .put("soup_id", soup_id)
    .put("made_on", made_on)
    .put("planned_tubs", planned_tubs)
    .finish()
}

pub fn Factory.start_batch(
  self,
  planned_tubs: Int = 100,
  made_on: Str = "2027-03-01",
  soup_id: Int = carrot_soup,
) -> Int {
  @cook.post("/batches", plan(planned_tubs, made_on, soup_id)).int_at("id")
}

pub fn Factory.correct_batch(self, batch: Int, right: Str) -> Reply {
  @cook.put("/batches/{batch}", right)
}

pub fn Factory.pack(self, batch: Int, tubs: Int) {
  expect @packer.put("/batches/{batch}/tubs", json.object().put("tubs", tubs).finish()).status()
    == 200
}

pub fn Factory.draw(self, receipt: Int, kg: Kg, batches: [Int]) -> Reply {
  body = json.object().put("receipt_id", receipt).put("kg", kg).put("batch_ids", batches)
  @cook.post("/draws", body.finish())
}

pub fn Factory.draw_late(self, receipt: Int, kg: Kg, batches: [Int]) -> Reply {
  body = json.object().put("receipt_id", receipt).put("kg", kg).put("batch_ids", batches)
  @cook.post("/draws", body.put("before_count", true).finish())
}

pub fn Factory.correct_draw(self, draw: Int, kg: Kg, batches: [Int]) -> Reply {
  @cook.put("/draws/{draw}", json.object().put("kg", kg).put("batch_ids", batches).finish())
}

pub fn Factory.on_shelf(self, receipt: Int) -> Kg {
  kg_at(@cook.get("/receipts/{receipt}"), "on_shelf_kg")
}

// A delivery's weights and charges, without its id.
pub fn Factory.books_of(self, receipt: Int) -> (Text, Text) {
  (
    @cook.get("/receipts/{receipt}").body.replace("\"id\":{receipt},", ""),
    @cook.get("/receipts/{receipt}/trace").body.replace("\"receipt_id\":{receipt},", ""),
  )
}

pub fn Factory.put_back(self, draw: Int, kg: Kg, batch: Int? = none) -> Reply {
  @cook.post("/draws/{draw}/returns", json.object().put("kg", kg).put("batch_id", batch).finish())
}

pub fn Factory.weigh(self, draw: Int, kg: Kg) -> Reply {
  @cook.put("/draws/{draw}/trimmings", json.object().put("kg", kg).finish())
}

pub fn Factory.withdraw(self, draw: Int) -> Reply { @cook.delete("/draws/{draw}/trimmings") }

pub fn Factory.cancel(self, draw: Int) -> Reply { @cook.post("/draws/{draw}/cancel", "") }

pub fn Factory.count(self, receipt: Int, kg: Kg) -> Reply {
  @buyer.post("/receipts/{receipt}/counts", json.object().put("kg", kg).finish())
}
