// The controller's report of why each finished batch cost what it did.
import error
import format { Flat }
import json { Json }
import server/db { Page, PageRequest, Tx }
import server/http
import server/verbs { Verbs }
import ./access { Controller }
import ./amounts { Day, Tubs, Usd }
import ./batches { Batch }
import ./catalog { Paging }
import ./receipts { Receipt }
import ./recipes
import ./totals { Figures, IngredientTotal, Totals }
import ./tracing { Link }
import ./variance { Breakdown, Explanation, IngredientCost, Standard }

pub fn add_routes(edit router: http.Router<Text>) {
  router.query("GET /batches/:id/cost", show_cost)
  router.query("GET /costs", list_costs)

  // Its work grows with the number of batches, which has no limit.
  router.with(
    http.Options { time_limit: 30m },
    group => group.query("GET /costs/total", show_total),
  )
}

data Report is Json { batch: Flat<Batch>, cost: Breakdown, ingredients: List<IngredientCost> }

fn show_cost(_: Controller, edit tx: Tx, id: Int) -> Report {
  batch = error.found(batches.find(edit tx, id))
  links = tracing.links_into(edit tx, [id])
  explained = explain(batch, recipes.standard(edit tx, batch.recipe_id), links).explanation
  Report { batch: Flat(batch), cost: explained.total, ingredients: explained.ingredients }
}

data Summary is Json { batch: Flat<Batch>, cost: Breakdown }

fn list_costs(_: Controller, edit tx: Tx, filter: batches.Filter, paging: Paging) -> Page<Summary> {
  page = explain_page(edit tx, filter, paging.page())
  items = page.items.map(each => Summary { batch: Flat(each.batch), cost: each.explanation.total })
  Page { items, next: page.next }
}

data Total {
  batches: Int,
  tubs: Int,
  cost: Figures,
  loss_not_charged: Usd?,  // None for one soup, since a delivery belongs to no soup.
  ingredients: List<IngredientTotal>,
  per_100_tubs: Figures?,
}

Total is Json { writes_null = true }

// Only one page is in memory at a time. They all come from the transaction's one snapshot.
fn show_total(_: Controller, edit tx: Tx, filter: batches.Filter) -> Total {
  var sum = Totals(), after: Text? = none
  loop {
    page = explain_page(edit tx, filter, PageRequest { after, limit: 100 })
    for each in page.items { sum.add(each.tubs, each.explanation) }
    after = page.next else break
  }

  Total {
    batches: sum.batches,
    tubs: sum.tubs,
    cost: sum.cost,
    loss_not_charged: if filter.soup_id is none {
      add_up_loss(edit tx, filter.from, filter.to)
    } else {
      none
    },
    ingredients: sum.ingredients(),
    per_100_tubs: sum.per_100_tubs(),
  }
}

// The loss that no batch bears, of the deliveries that were received in those days.
fn add_up_loss(edit tx: Tx, from: Day?, to: Day?) -> Usd {
  var rows = access.receipts().where("lost > 0")
  if from is some(day) { rows = rows.where("received_on >= {day}") }
  if to is some(day) { rows = rows.where("received_on <= {day}") }

  var sum: Usd = 0, after: Text? = none
  loop {
    page = tx.page<Receipt>(rows, "id", PageRequest { after, limit: 100 })
    sum += page.items.sum(receipt => receipt.lot.balance().loss_not_charged)
    after = page.next else return sum
  }
}

data Explained { batch: Batch, tubs: Tubs, explanation: Explanation }

// A page of the finished batches.
fn explain_page(edit tx: Tx, filter: batches.Filter, wanted: PageRequest) -> Page<Explained> {
  page = tx.page<Batch>(filter.batches().where("tubs is not null"), "id", wanted)
  links =
    tracing.links_into(edit tx, page.items.map(batch => batch.id)).group_by(link => link.batch_id)

  var standards = Map<Int, Standard>()
  items = page.items.map(batch => {
    recipe_id = batch.recipe_id
    standard = standards.get_or_insert_by(recipe_id, () => recipes.standard(edit tx, recipe_id))
    explain(batch, standard, links.get(batch.id) else [])
  })

  Page { items, next: page.next }
}

fn explain(batch: Batch, standard: Standard, links: [Link]) -> Explained {
  tubs = batch.tubs else fail error.conflict("Its tubs haven't been counted.", code: "not_counted")
  explanation = variance.explain(standard, tubs, links.map(link => link.usage()))
  Explained { batch, tubs, explanation }
}
