// Which deliveries went into which batches, and what each batch pays for them.
import error
import json { Json }
import sql { Row }
import server/db { Tx }
import server/http
import server/verbs { Verbs }
import ./access { Employee }
import ./amounts { Kg, Usd, Weight }
import ./batches
import ./draw_shares { kept_kg }
import ./lots { Charge }
import ./receipts { Receipt }
import ./variance { Usage, WeighedPart }

pub fn add_routes(edit router: http.Router<Text>) {
  router.query("GET /batches/:id/trace", trace_batch)
  router.query("GET /receipts/:id/trace", trace_receipt)
}

// What one batch kept of one delivery, and what the batches with lower ids did.
pub data Link is Row {
  batch_id: Int,
  kept: Weight,
  kept_before: Weight,
  weighed: WeighedPart,
  receipt: Receipt,
}

fn Link.charge(self) -> Charge { @receipt.lot.charge(@kept_before, @kept) }

pub fn Link.usage(self) -> Usage {
  Usage { ingredient_id: @receipt.ingredient_id, kg: @kept, weighed: @weighed, charge: @charge() }
}

// A batch that returned all that it drew from a delivery has no link to it.
fn links_from(receipt_ids: [Int]) -> sql.Rows<Link> {
  """
    select receipt.*, took.batch_id, took.kept, took.weighed_kg, took.trimmed_kg,
      sum(took.kept) over (partition by receipt.id order by took.batch_id) - took.kept as kept_before
    from {access.receipts()} join (
      select receipt_id, batch_id, sum({kept_kg}) as kept,
        coalesce(sum({kept_kg}) filter (where trimmed_kg is not null), 0) as weighed_kg,
        coalesce(sum(trimmed_kg), 0) as trimmed_kg
      from {access.shares()}
      where receipt_id = any({receipt_ids}) group by receipt_id, batch_id
    ) took on took.receipt_id = receipt.id
    where took.kept > 0
    """
}

pub fn links_into(edit tx: Tx, batch_ids: [Int]) -> List<Link> {
  receipt_ids = tx.all<Int>(
    "select distinct receipt_id from {access.shares()} where batch_id = any({batch_ids})"
  )
  tx.all<Link>(
    "select * from {links_from(receipt_ids)} link where batch_id = any({batch_ids}) order by id"
  )
}

data LinkView is Json {
  batch_id: Int,
  receipt_id: Int,
  supplier_id: Int,
  ingredient_id: Int,
  used_kg: Kg,
  goods: Usd,
  storeroom_loss: Usd,
}

fn Link.view(self) -> LinkView {
  charge = @charge()
  LinkView {
    batch_id: @batch_id,
    receipt_id: @receipt.id,
    supplier_id: @receipt.supplier_id,
    ingredient_id: @receipt.ingredient_id,
    used_kg: @kept,
    goods: charge.goods,
    storeroom_loss: charge.storeroom_loss,
  }
}

data BatchTrace is Json { links: List<LinkView> }

fn trace_batch(_: Employee, edit tx: Tx, id: Int) -> BatchTrace {
  batch = error.found(batches.find(edit tx, id))
  BatchTrace { links: links_into(edit tx, [batch.id]).map(link => link.view()) }
}

// The charges in `links`, with `on_shelf` and `loss_not_charged`, come to `cost`.
data ReceiptTrace is Json { cost: Usd, on_shelf: Usd, loss_not_charged: Usd, links: List<LinkView> }

fn trace_receipt(_: Employee, edit tx: Tx, id: Int) -> ReceiptTrace {
  lot = error.found(tx.find<Receipt>(access.receipts(), id)).lot
  links = tx.all<Link>("select * from {links_from([id])} link order by batch_id")
  balance = lot.balance()
  ReceiptTrace {
    cost: lot.cost,
    on_shelf: balance.on_shelf,
    loss_not_charged: balance.loss_not_charged,
    links: links.map(link => link.view()),
  }
}
