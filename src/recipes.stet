// What a soup should take and cost. A recipe is never edited. A new one takes over from its date.
import error
import format
import json { Json }
import sql { Row }
import server/db { Page, Tx }
import server/http { Created }
import server/row
import server/verbs { Verbs }
import ./access { Controller, Employee }
import ./amounts { Day, Kg, PositiveTubs, PositiveWeight, Price }
import ./catalog { Added, Entry, Paging }
import ./variance { Line, Standard }

pub fn add_routes(edit router: http.Router<Text>) {
  router.change("POST /recipes", add_recipe)
  router.read("GET /recipes", list_recipes)
  router.query("GET /recipes/:id", show_recipe)
}

type Lines = List<Line> where 1 <= it.size <= 200, "must have 1 to 200 lines"

data NewRecipe is Json { soup_id: Int, effective_from: Day, tubs: PositiveTubs, lines: Lines }
data StoredLine is Row { recipe_id: Int, line: Line }

// With the limits on tubs and prices, this keeps a batch's expected cost from overflowing.
const max_kg_per_tub: Kg = 100

fn add_recipe(controller: Controller, edit tx: Tx, new: NewRecipe) -> Created<Added> {
  _ = error.check_field("soup_id", tx.find<Entry>(access.soups(), new.soup_id), "isn't a soup")

  ids = new.lines.map(line => line.ingredient_id)
  known = tx.all<Int>("select id from {access.ingredients()} where id = any({ids})")
  error.check(known.size == ids.size, "Each line needs a different, known ingredient.")
  error.check(
    new.lines.sum(line => Kg(line.kg)) <= max_kg_per_tub * new.tubs,
    "A tub can't take more than 100 kg.",
  )

  added = row.required(tx.execute_one<Added>("""
    insert into {access.recipes_to_write(controller)} (soup_id, effective_from, tubs)
    values ({new.soup_id}, {new.effective_from}, {new.tubs}) returning id
    """))
  lines = new.lines.map(line => StoredLine { recipe_id: added.id, line })
  _ = tx.insert_all(access.recipe_lines_to_write(controller), lines)
  Created(added)
}

data Heading is Json, Row { id: Int, soup_id: Int, effective_from: Day, tubs: PositiveTubs }
data Filter is http.Query { soup_id: Int? = none }

fn list_recipes(_: Employee, filter: Filter, paging: Paging) -> Page<Heading> {
  var rows = access.recipes()
  if filter.soup_id is some(soup_id) { rows = rows.where("soup_id = {soup_id}") }
  db.page<Heading>(rows, "id", paging.page())
}

data Recipe is Json { heading: format.Flat<Heading>, lines: List<Line> }

fn show_recipe(_: Employee, edit tx: Tx, id: Int) -> Recipe {
  heading = error.found(tx.find<Heading>(access.recipes(), id))
  Recipe { heading: format.Flat(heading), lines: standard(edit tx, id).lines }
}

pub fn standard(edit tx: Tx, recipe_id: Int) -> Standard {
  Standard {
    tubs: row.required(tx.find<Heading>(access.recipes(), recipe_id)).tubs,
    lines: tx.all<Line>(
      "select * from {access.recipe_lines()} where recipe_id = {recipe_id} order by ingredient_id"
    ),
  }
}
