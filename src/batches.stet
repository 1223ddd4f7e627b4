// A cook starts a batch, and a packer finishes it by counting its tubs.
import error
import json { Json }
import sql { Row }
import server/db { Page, Tx }
import server/http { Created }
import server/row
import server/verbs { Verbs }
import ./access { Cook, Employee, Packer }
import ./amounts { Day, PositiveTubs, Tubs }
import ./catalog { Entry, Paging }

pub fn add_routes(edit router: http.Router<Text>) {
  router.change("POST /batches", start_batch)
  router.read("GET /batches", list_batches)
  router.query("GET /batches/:id", show_batch)
  router.change("PUT /batches/:id", correct_batch)
  router.change("PUT /batches/:id/tubs", count_tubs)
}

pub data Batch is Row {
  id: Int,
  soup_id: Int,
  made_on: Day,
  recipe_id: Int,
  planned_tubs: PositiveTubs,
  tubs: Tubs?,
}

pub Batch is Json { writes_null = true }

// Every batch, with the recipe in force on its day. Of two from the same day, the newer corrects
// the older. This is looked up each time, so that the controller can mend a mistyped recipe.
pub fn all() -> sql.Rows<Batch> {
  """
    select batch.id, batch.soup_id, batch.made_on, batch.planned_tubs, batch.tubs,
      in_force.id as recipe_id
    from {access.batches()} cross join lateral (
      select recipe.id from {access.recipes()}
      where recipe.soup_id = batch.soup_id and recipe.effective_from <= batch.made_on
      order by recipe.effective_from desc, recipe.id desc limit 1) in_force
    """
}

pub fn find(edit tx: Tx, id: Int) -> Batch? { tx.find<Batch>(all(), id) }

data Plan is Json { soup_id: Int, made_on: Day, planned_tubs: PositiveTubs }

fn Plan.check_soup(self, edit tx: Tx) {
  _ = error.check_field("soup_id", tx.find<Entry>(access.soups(), @soup_id), "isn't a soup")
}

fn start_batch(cook: Cook, edit tx: Tx, plan: Plan) -> Created<Batch> {
  plan.check_soup(edit tx)
  id = row.required(tx.execute_one<Int>("""
    insert into {access.batches_to_write(cook)} (soup_id, made_on, planned_tubs, recorded_by)
    values ({plan.soup_id}, {plan.made_on}, {plan.planned_tubs}, {cook.account_id}) returning id
    """))
  Created(with_recipe(edit tx, id))
}

// Draws that have been shared out stay as they are.
fn correct_batch(cook: Cook, edit tx: Tx, id: Int, plan: Plan) -> Batch {
  plan.check_soup(edit tx)
  tx.must_change("""
    update {access.batches_to_write(cook)}
    set soup_id = {plan.soup_id}, made_on = {plan.made_on}, planned_tubs = {plan.planned_tubs}
    where id = {id}
    """)
  with_recipe(edit tx, id)
}

// Recipes are never removed, so a batch that has one when it's saved always will.
fn with_recipe(edit tx: Tx, id: Int) -> Batch {
  find(edit tx, id)
    else fail error.conflict("That soup has no recipe in force on that day.", code: "no_recipe")
}

pub data Filter is http.Query { soup_id: Int? = none, from: Day? = none, to: Day? = none }

pub fn Filter.batches(self) -> sql.Rows<Batch> {
  var rows = all()
  if @soup_id is some(soup_id) { rows = rows.where("soup_id = {soup_id}") }
  if @from is some(from) { rows = rows.where("made_on >= {from}") }
  if @to is some(to) { rows = rows.where("made_on <= {to}") }
  rows
}

fn list_batches(_: Employee, filter: Filter, paging: Paging) -> Page<Batch> {
  db.page<Batch>(filter.batches(), "id", paging.page())
}

fn show_batch(_: Employee, edit tx: Tx, id: Int) -> Batch { error.found(find(edit tx, id)) }

data TubCount is Json { tubs: Tubs }

// A recount replaces the last one.
fn count_tubs(packer: Packer, edit tx: Tx, id: Int, count: TubCount) -> Batch {
  tx.must_change("""
    update {access.batches_to_count(packer)}
    set tubs = {count.tubs}, counted_by = {packer.account_id} where id = {id}
    """)
  error.found(find(edit tx, id))
}
