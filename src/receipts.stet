// A receipt is one delivery of one ingredient. Its row holds that delivery's books.
import error
import json { Json }
import sql { Row }
import server/db { Page, Tx }
import server/http { Created }
import server/row
import server/verbs { Verbs }
import ./access { Buyer, Employee, Receipts, Writable }
import ./amounts { Cost, Day, Kg, PositiveWeight, Usd, Weight }
import ./catalog { Added, Entry, Paging }
import ./lots { Lot }

pub fn add_routes(edit router: http.Router<Text>) {
  router.change("POST /receipts", add_receipt)
  router.read("GET /receipts", list_receipts)
  router.query("GET /receipts/:id", show_receipt)
  router.change("PUT /receipts/:id", correct_receipt)
  router.change("POST /receipts/:id/counts", add_count)
}

pub data Receipt is Row {
  id: Int,
  supplier_id: Int,
  ingredient_id: Int,
  received_on: Day,
  lot: Lot,
}

// Every change to a delivery or its draws takes this lock first, and reads the rest afterward.
pub fn lock(edit tx: Tx, receipt_rows: Writable<Receipts>, id: Int) -> Receipt? {
  tx.find_for_update<Receipt>(receipt_rows, id)
}

pub fn Receipt.save_lot(self, edit tx: Tx, receipt_rows: Writable<Receipts>, lot: Lot) {
  tx.save(receipt_rows, self, Receipt { ..self, lot })
}

data ReceiptView is Json {
  id: Int,
  supplier_id: Int,
  ingredient_id: Int,
  received_on: Day,
  kg: Kg,
  cost: Usd,
  used_kg: Kg,
  lost_kg: Kg,
  on_shelf_kg: Kg,
}

fn Receipt.view(self) -> ReceiptView {
  ReceiptView {
    id: @id,
    supplier_id: @supplier_id,
    ingredient_id: @ingredient_id,
    received_on: @received_on,
    kg: @lot.kg,
    cost: @lot.cost,
    used_kg: @lot.used,
    lost_kg: @lot.lost,
    on_shelf_kg: @lot.on_shelf(),
  }
}

// `cost` is for the whole delivery, as on the invoice.
data Delivery is Json {
  supplier_id: Int,
  ingredient_id: Int,
  received_on: Day,
  kg: PositiveWeight,
  cost: Cost,
}

fn Delivery.check_references(self, edit tx: Tx) {
  supplier = tx.find<Entry>(access.suppliers(), @supplier_id)
  _ = error.check_field("supplier_id", supplier, "isn't a supplier")
  ingredient = tx.find<Entry>(access.ingredients(), @ingredient_id)
  _ = error.check_field("ingredient_id", ingredient, "isn't an ingredient")
}

fn add_receipt(buyer: Buyer, edit tx: Tx, new: Delivery) -> Created<Added> {
  new.check_references(edit tx)
  Created(row.required(tx.execute_one<Added>("""
    insert into {access.receipts_to_write(buyer)}
      (supplier_id, ingredient_id, received_on, kg, cost, recorded_by)
    values ({new.supplier_id}, {new.ingredient_id}, {new.received_on}, {new.kg}, {new.cost},
      {buyer.account_id})
    returning id
    """)))
}

// For a slip, or an invoice that differs. The batches that used the delivery are restated.
fn correct_receipt(buyer: Buyer, edit tx: Tx, id: Int, right: Delivery) -> ReceiptView {
  receipt_rows = access.receipts_to_write(buyer)
  receipt = error.found(lock(edit tx, receipt_rows, id))
  right.check_references(edit tx)
  lot = receipt.lot.after_receipt_correction(right.kg, right.cost)
    else fail error.conflict("More than that has been used.", code: "already_used")

  corrected = Receipt {
    id,
    supplier_id: right.supplier_id,
    ingredient_id: right.ingredient_id,
    received_on: right.received_on,
    lot,
  }

  tx.save(receipt_rows, receipt, corrected)
  corrected.view()
}

data Filter is http.Query {
  ingredient_id: Int? = none,
  supplier_id: Int? = none,
  in_stock: Bool? = none,
}

fn list_receipts(_: Employee, filter: Filter, paging: Paging) -> Page<ReceiptView> {
  var rows = access.receipts()
  if filter.ingredient_id is some(id) { rows = rows.where("ingredient_id = {id}") }
  if filter.supplier_id is some(id) { rows = rows.where("supplier_id = {id}") }
  if filter.in_stock is some(wanted) { rows = rows.where("(used + lost < kg) = {wanted}") }
  page = db.page<Receipt>(rows, "id", paging.page())
  Page { items: page.items.map(receipt => receipt.view()), next: page.next }
}

fn show_receipt(_: Employee, edit tx: Tx, id: Int) -> ReceiptView {
  error.found(tx.find<Receipt>(access.receipts(), id)).view()
}

// What's really on the shelf. Whatever the books have beyond that is storeroom loss.
data Count is Json { kg: Weight }

fn add_count(buyer: Buyer, edit tx: Tx, id: Int, count: Count) -> Created<ReceiptView> {
  receipt_rows = access.receipts_to_write(buyer)
  receipt = error.found(lock(edit tx, receipt_rows, id))
  lot = receipt.lot.after_count(count.kg)
    else fail error.conflict("That's more than was received and not used.", code: "over_receipt")

  receipt.save_lot(edit tx, receipt_rows, lot)
  tx.execute("""
    insert into {access.counts_to_write(buyer)} (receipt_id, kg, recorded_by)
    values ({id}, {count.kg}, {buyer.account_id})
    """)
  Created(Receipt { ..receipt, lot }.view())
}
