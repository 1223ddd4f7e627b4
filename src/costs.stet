// The controller's report of why each finished batch cost what it did.
import error
import format { Flat }
import json { Json }
import server/db { Page, Tx }
import server/http
import server/verbs { Verbs }
import ./access { Controller }
import ./batches { Batch }
import ./catalog { Paging }
import ./recipes
import ./tracing { Link }
import ./variance { Breakdown, Explanation, IngredientCost }

pub fn add_routes(edit router: http.Router<Text>) {
  router.query("GET /batches/:id/cost", show_cost)
  router.query("GET /costs", list_costs)
}

data Report is Json { batch: Flat<Batch>, cost: Breakdown, ingredients: List<IngredientCost> }

fn show_cost(_: Controller, edit tx: Tx, id: Int) -> Report {
  batch = error.found(batches.find(edit tx, id))
  explained = explain(edit tx, batch, tracing.links_into(edit tx, [id]))
  Report { batch: Flat(batch), cost: explained.total, ingredients: explained.ingredients }
}

data Summary is Json { batch: Flat<Batch>, cost: Breakdown }

fn list_costs(_: Controller, edit tx: Tx, filter: batches.Filter, paging: Paging) -> Page<Summary> {
  page = tx.page<Batch>(filter.batches().where("tubs is not null"), "id", paging.page())
  links = tracing.links_into(edit tx, page.items.map(batch => batch.id))
  items = page.items.map(batch => {
    own = links.filter(link => link.batch_id == batch.id)
    Summary { batch: Flat(batch), cost: explain(edit tx, batch, own).total }
  })

  Page { items, next: page.next }
}

fn explain(edit tx: Tx, batch: Batch, links: [Link]) -> Explanation {
  tubs = batch.tubs else fail error.conflict("Its tubs haven't been counted.", code: "not_counted")
  standard = recipes.standard(edit tx, batch.recipe_id)
  variance.explain(standard, tubs, links.map(link => link.usage()))
}
