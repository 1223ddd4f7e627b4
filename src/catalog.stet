// The things that have only a name.
import error
import json { Json }
import sql { Row }
import server/db { Tx }
import server/http { Created }
import server/verbs { Verbs }
import ./access { Controller }

pub fn add_routes(edit router: http.Router<Text>) {
  router.change("POST /ingredients", add_ingredient)
}

pub type Name = Text
  where not it.is_blank() and it.char_count() <= 100, "must be 1 to 100 characters"

data NewEntry is Json { name: Name }
pub data Added is Json, Row { id: Int }

fn add_ingredient(controller: Controller, edit tx: Tx, new: NewEntry) -> Created<Added> {
  created(tx.execute_one<Added>("""
    insert into {access.ingredients_to_add(controller)} (name) values ({new.name})
    on conflict (name) do nothing returning id
    """))
}

fn created(added: Added?) -> Created<Added> {
  Created(added else fail error.conflict("That name is taken.", code: "name_taken"))
}
