// What the controller can set: how many batches are required before a supplier can be flagged.
import json { Json }
import sql { Row }
import server/db { Tx }
import server/http
import server/row
import server/verbs { Verbs }
import ./access { Buyer, Controller }

pub fn add_routes(edit router: http.Router<Text>) {
  router.query("GET /settings", show_settings)
  router.change("PUT /settings", change_settings)
}

pub type BatchCount = Int where it >= 1
pub data Settings is Json, Row { required_batches: BatchCount }

pub fn load(edit tx: Tx) -> Settings {
  row.required(tx.one<Settings>("select * from {access.settings()}"))
}

fn show_settings(_: Buyer, edit tx: Tx) -> Settings { load(edit tx) }

fn change_settings(controller: Controller, edit tx: Tx, new: Settings) -> Settings {
  stored = access.settings_to_write(controller)
  tx.must_change("update {stored} set required_batches = {new.required_batches}")
  new
}
