// Ingredients, soups and suppliers, which have only a name.
import error
import json { Json }
import sql { Row }
import server/db { Page, Tx }
import server/http { Created }
import server/owned
import server/verbs { Verbs }
import ./access { Buyer, Controller, Employee }

pub fn add_routes(edit router: http.Router<Text>) {
  router.change("POST /ingredients", add_ingredient)
  router.read("GET /ingredients", list_ingredients)
  router.change("POST /soups", add_soup)
  router.read("GET /soups", list_soups)
  router.change("POST /suppliers", add_supplier)
  router.read("GET /suppliers", list_suppliers)
}

pub type Name = Text
  where not it.is_blank() and it.char_count() <= 100, "must be 1 to 100 characters"

// Reads a list's `after` and `limit` from the query string.
pub type Paging = owned.Wanted<100>

pub data Entry is Json, Row { id: Int, name: Text }
data NewEntry is Json { name: Name }
pub data Added is Json, Row { id: Int }

fn add_ingredient(controller: Controller, edit tx: Tx, new: NewEntry) -> Created<Added> {
  created(tx.execute_one<Added>("""
    insert into {access.ingredients_to_write(controller)} (name) values ({new.name})
    on conflict (name) do nothing returning id
    """))
}

fn add_soup(controller: Controller, edit tx: Tx, new: NewEntry) -> Created<Added> {
  created(tx.execute_one<Added>("""
    insert into {access.soups_to_write(controller)} (name) values ({new.name})
    on conflict (name) do nothing returning id
    """))
}

fn add_supplier(buyer: Buyer, edit tx: Tx, new: NewEntry) -> Created<Added> {
  created(tx.execute_one<Added>("""
    insert into {access.suppliers_to_write(buyer)} (name) values ({new.name})
    on conflict (name) do nothing returning id
    """))
}

fn created(added: Added?) -> Created<Added> {
  Created(added else fail error.conflict("That name is taken.", code: "name_taken"))
}

fn list_ingredients(_: Employee, paging: Paging) -> Page<Entry> {
  db.page<Entry>(access.ingredients(), "id", paging.page())
}

fn list_soups(_: Employee, paging: Paging) -> Page<Entry> {
  db.page<Entry>(access.soups(), "id", paging.page())
}

fn list_suppliers(_: Employee, paging: Paging) -> Page<Entry> {
  db.page<Entry>(access.suppliers(), "id", paging.page())
}
