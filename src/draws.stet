// A draw takes goods from one delivery, for one batch or for several that share them. A return
// puts some of them back, and a weighing says how much of the rest was thrown away. A correction
// types the draw again, and a cancellation strikes it out.
import error
import format { Flat }
import json { Json }
import sql { Row }
import server/db { Page, Tx }
import server/http { Created }
import server/row
import server/verbs { Verbs }
import ./access { Cook, Employee, Receipts, Writable }
import ./amounts { Kg, PositiveWeight, Weight }
import ./batches { Batch }
import ./catalog { Paging }
import ./draw_shares { Return, Share, with_return, with_trimmings }
import ./inputs { NoBody }
import ./lots { Move, Moves, Refusal }
import ./receipts { Receipt }
import ./recipes
import ./shares

pub fn add_routes(edit router: http.Router<Text>) {
  router.change("POST /draws", add_draw)
  router.read("GET /draws", list_draws)
  router.query("GET /draws/:id", show_draw)
  router.change("PUT /draws/:id", correct_draw)
  router.change("POST /draws/:id/returns", add_return)
  router.change("PUT /draws/:id/trimmings", weigh_trimmings)
  router.change("DELETE /draws/:id/trimmings", withdraw_weighing)
  router.change("POST /draws/:id/cancel", cancel_draw)
}

data Draw is Row { id: Int, receipt_id: Int, kg: Kg, trimmed_kg: Weight?, cancelled: Bool }
Draw is Json { writes_null = true }

data DrawView is Json { draw: Flat<Draw>, shares: List<Share> }

fn Draw.view(self, held: [Share]) -> DrawView { DrawView { draw: Flat(self), shares: held } }

data Filter is http.Query { batch_id: Int? = none, receipt_id: Int? = none }

fn list_draws(_: Employee, filter: Filter, paging: Paging) -> Page<Draw> {
  var rows = access.draws()
  if filter.receipt_id is some(id) { rows = rows.where("receipt_id = {id}") }
  if filter.batch_id is some(id) {
    rows =
      rows.where("id in (select draw_id from {access.shares_as_entered()} where batch_id = {id})")
  }

  db.page<Draw>(rows, "id", paging.page())
}

fn show_draw(_: Employee, edit tx: Tx, id: Int) -> DrawView { load_view(edit tx, id) }

fn load(edit tx: Tx, id: Int) -> Draw { error.found(tx.find<Draw>(access.draws(), id)) }

fn load_shares(edit tx: Tx, id: Int) -> List<Share> {
  tx.all<Share>("select * from {access.shares_as_entered()} where draw_id = {id} order by batch_id")
}

fn load_view(edit tx: Tx, id: Int) -> DrawView { load(edit tx, id).view(load_shares(edit tx, id)) }

// Locks a draw's delivery, and only then reads the draw, which someone may just have cancelled.
fn lock_standing(edit tx: Tx, receipt_rows: Writable<Receipts>, id: Int) -> (Receipt, Draw) {
  receipt_id = load(edit tx, id).receipt_id
  receipt = row.required(receipts.lock(edit tx, receipt_rows, receipt_id))
  draw = load(edit tx, id)
  if draw.cancelled {
    fail error.conflict("That draw has been cancelled.", code: "cancelled")
  }

  (receipt, draw)
}

// Writes those of a locked draw's shares that have changed.
fn save_shares(edit tx: Tx, cook: Cook, draw_id: Int, held: [Share], new: [Share]) {
  for at, share in new {
    if share == held[at] { continue }
    tx.must_change("""
      update {access.shares_to_write(cook)}
      set returned_kg = {share.returned_kg}, trimmed_kg = {share.trimmed_kg}
      where draw_id = {draw_id} and batch_id = {share.batch_id}
      """)
  }
}

fn load_moves(edit tx: Tx, receipt_id: Int) -> Moves {
  Moves {
    before_count: moves_on_one_side(edit tx, receipt_id, before_count: true),
    since_count: moves_on_one_side(edit tx, receipt_id, before_count: false),
  }
}

// A delivery's draws and returns before or since its last count, in the order that they happened.
fn moves_on_one_side(edit tx: Tx, receipt_id: Int, before_count: Bool) -> List<Move> {
  tx.all<Move>("""
    select draw_id, kg from (
      select id as draw_id, receipt_id, cancelled, kg, place from {access.draws()}
      union all select draw_id, receipt_id, cancelled, -draw_return.kg, draw_return.place
        from {access.returns()} join {access.draws()} on draw.id = draw_id
    ) move
    where receipt_id = {receipt_id} and not cancelled
      and ((place <= (select place from {last_count(receipt_id)} counted)) is true) = {before_count}
    order by place
    """)
}

data Place is Row { place: Int? }

// A late draw shares this place, so it comes after all else that's before the count.
fn last_count(receipt_id: Int) -> sql.Rows<Place> {
  "select max(place) as place from {access.counts()} where receipt_id = {receipt_id}"
}

table conflict(refusal: Refusal) -> error.Error {
  :more_than_lost  => error.conflict("That's more than is lost.", code: "more_than_lost")
  :not_on_shelf    => error.conflict("That's more than is on the shelf.", code: "not_on_shelf")
  :more_than_drawn => error.conflict("That's more than is still out.", code: "more_than_drawn")
}

// ## Drawing

type BatchIds = List<Int> where 1 <= it.size <= 100, "must have 1 to 100 batches"

data NewDraw is Json {
  receipt_id: Int,
  kg: PositiveWeight,
  batch_ids: BatchIds,
  before_count: Bool = false,
}

fn add_draw(cook: Cook, edit tx: Tx, new: NewDraw) -> Created<DrawView> {
  sharing = find_batches(edit tx, new.batch_ids)
  receipt_rows = access.receipts_to_draw_on(cook)
  locked = receipts.lock(edit tx, receipt_rows, new.receipt_id)
  receipt = error.check_field("receipt_id", locked, "isn't a receipt")
  lot = if new.before_count {
    since_count = moves_on_one_side(edit tx, receipt.id, before_count: false)
    receipt.lot.after_late_draw(new.kg, since_count) else fail conflict(:more_than_lost)
  } else {
    receipt.lot.after_draw(new.kg) else fail conflict(:not_on_shelf)
  }

  receipt.save_lot(edit tx, receipt_rows, lot)

  held = share_out(edit tx, new.kg, sharing, receipt.ingredient_id)
  id = row.required(tx.execute_one<Int>("""
    insert into {access.draws_to_write(cook)} (receipt_id, kg, recorded_by, place)
    values ({receipt.id}, {new.kg}, {cook.account_id},
      case when {new.before_count} then (select place from {last_count(receipt.id)} counted)
        else nextval('next_place') end)
    returning id
    """))
  add_shares(edit tx, cook, id, receipt.id, held)
  Created(load_view(edit tx, id))
}

fn find_batches(edit tx: Tx, ids: BatchIds) -> List<Batch> {
  found = tx.all<Batch>("select * from {batches.all()} listed where id = any({ids}) order by id")
  error.check(found.size == ids.size, "Each batch has to exist, and be named once.")
  found
}

data StoredShare is Row { draw_id: Int, receipt_id: Int, share: Share }

fn add_shares(edit tx: Tx, cook: Cook, draw_id: Int, receipt_id: Int, held: [Share]) {
  rows = held.map(share => StoredShare { draw_id, receipt_id, share })
  _ = tx.insert_all(access.shares_to_write(cook), rows)
}

fn share_out(edit tx: Tx, kg: PositiveWeight, sharing: [Batch], ingredient_id: Int) -> List<Share> {
  parts = shares.split(kg, needs(edit tx, sharing, ingredient_id))
  List.filled_by(sharing.size, at => {
    Share { batch_id: sharing[at].id, drawn_kg: parts[at], returned_kg: 0, trimmed_kg: none }
  })
}

// How much of the ingredient each batch needs, compared with the others. If it's in none of their
// recipes, that goes by their size.
fn needs(edit tx: Tx, sharing: [Batch], ingredient_id: Int) -> List<Int> {
  planned = sharing.filter_map(batch => {
    standard = recipes.standard(edit tx, batch.recipe_id)
    line = try standard.line_for(ingredient_id)

    // In milligrams, so that a pinch of spice still counts.
    (line.kg.units * 1000 * batch.planned_tubs).ceil_div(standard.tubs)
  })

  if planned.is_empty() { return sharing.map(batch => Int(batch.planned_tubs)) }
  if planned.size < sharing.size {
    fail error.conflict(
      "Only some of those batches' recipes have that ingredient. Draw for the others separately.",
      code: "not_in_every_recipe",
    )
  }

  planned
}

// ## Returning

fn add_return(cook: Cook, edit tx: Tx, id: Int, new: Return) -> Created<DrawView> {
  receipt_rows = access.receipts_to_draw_on(cook)
  (receipt, draw) = lock_standing(edit tx, receipt_rows, id)
  held = load_shares(edit tx, id)
  error.check(
    new.batch_id is none or held.any(share => new.batch_id == share.batch_id),
    "That batch has no share in this draw.",
  )

  left = with_return(held, new) else fail conflict(:more_than_drawn)
  trimmed = with_trimmings(left, draw.trimmed_kg)
    else fail error.conflict("That would leave less than was trimmed.", code: "already_trimmed")
  save_shares(edit tx, cook, id, held, trimmed)

  lot = receipt.lot.after_return(new.kg) else panic("a receipt's used weight includes this draw's")
  receipt.save_lot(edit tx, receipt_rows, lot)
  tx.execute("""
    insert into {access.returns_to_write(cook)} (draw_id, batch_id, kg, recorded_by)
    values ({id}, {new.batch_id}, {new.kg}, {cook.account_id})
    """)

  Created(load_view(edit tx, id))
}

// ## Weighing

data Weighing is Json { kg: Weight }

fn weigh_trimmings(cook: Cook, edit tx: Tx, id: Int, weighing: Weighing) -> DrawView {
  set_trimmings(edit tx, cook, id, weighing.kg)
}

fn withdraw_weighing(cook: Cook, edit tx: Tx, id: Int, _: NoBody) -> DrawView {
  set_trimmings(edit tx, cook, id, none)
}

// This leaves the delivery's books alone, but needs its lock to take turns with returns.
fn set_trimmings(edit tx: Tx, cook: Cook, id: Int, kg: Weight?) -> DrawView {
  (_, draw) = lock_standing(edit tx, access.receipts_to_draw_on(cook), id)
  held = load_shares(edit tx, id)
  trimmed = with_trimmings(held, kg) else fail more_than_kept()
  save_shares(edit tx, cook, id, held, trimmed)
  tx.must_change("""
    update {access.draws_to_write(cook)} set trimmed_kg = {kg}, weighed_by = {cook.account_id}
    where id = {id}
    """)
  Draw { ..draw, trimmed_kg: kg }.view(trimmed)
}

fn more_than_kept() -> error.Error {
  error.conflict("That's more than the draw keeps.", code: "more_than_kept")
}

// ## Correcting

data DrawCorrection is Json { kg: PositiveWeight, batch_ids: BatchIds }

fn correct_draw(cook: Cook, edit tx: Tx, id: Int, right: DrawCorrection) -> DrawView {
  receipt_rows = access.receipts_to_draw_on(cook)
  (receipt, draw) = lock_standing(edit tx, receipt_rows, id)
  sharing = find_batches(edit tx, right.batch_ids)
  moves = load_moves(edit tx, receipt.id)
  lot = receipt.lot.after_draw_correction(id, right.kg, moves) catch why { fail conflict(why) }

  // Each return still names the batch that it did, since a later correction may bring that back.
  returns = tx.all<Return>("select * from {access.returns()} where draw_id = {id} order by place")
  var held = share_out(edit tx, right.kg, sharing, receipt.ingredient_id)
  for returned in returns {
    held = with_return(held, returned) else fail conflict(:more_than_drawn)
  }

  trimmed = with_trimmings(held, draw.trimmed_kg) else fail more_than_kept()

  receipt.save_lot(edit tx, receipt_rows, lot)
  tx.must_change("""
    update {access.draws_to_write(cook)} set kg = {right.kg}, corrected_by = {cook.account_id}
    where id = {id}
    """)
  tx.execute("delete from {access.shares_to_write(cook)} where draw_id = {id}")
  add_shares(edit tx, cook, id, receipt.id, trimmed)
  Draw { ..draw, kg: right.kg }.view(trimmed)
}

// ## Cancelling

fn cancel_draw(cook: Cook, edit tx: Tx, id: Int, _: NoBody) -> DrawView {
  receipt_rows = access.receipts_to_draw_on(cook)
  (receipt, draw) = lock_standing(edit tx, receipt_rows, id)
  held = load_shares(edit tx, id)
  lot = receipt.lot.after_cancel(id, load_moves(edit tx, receipt.id)) else fail error.conflict(
    "That would leave less than nothing on the shelf.",
    code: "not_on_shelf",
  )

  receipt.save_lot(edit tx, receipt_rows, lot)
  tx.must_change("""
    update {access.draws_to_write(cook)} set cancelled = true, cancelled_by = {cook.account_id}
    where id = {id}
    """)
  Draw { ..draw, cancelled: true }.view(held)
}
