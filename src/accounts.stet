// The controller adds accounts, and hands out their tokens.
import error
import json { Json }
import sql { Row }
import server/auth
import server/db { Page, Tx }
import server/http { Created, Staff }
import server/row
import server/verbs { Verbs }
import ./access { Controller, Role }
import ./catalog { Added, Name, Paging }
import ./inputs { NoBody }

pub fn add_routes(edit router: http.Router<Text>) {
  router.change("POST /accounts", add_account)
  router.read("GET /accounts", list_accounts)

  // A token is never stored, so a retry can't be sent the same one. It gets a new one.
  router.change("POST /accounts/:id/token", replace_token, key: :ignored)
}

data NewAccount is Json { name: Name, role: Role }

fn add_account(controller: Controller, edit tx: Tx, new: NewAccount) -> Created<Added> {
  Created(row.required(tx.execute_one<Added>("""
    insert into {access.accounts(controller)} (name, role) values ({new.name}, {new.role})
    returning *
    """)))
}

data Account is Json, Row { id: Int, name: Text, role: Role }

fn list_accounts(controller: Controller, paging: Paging) -> Page<Account> {
  db.page<Account>(access.accounts(controller), "id", paging.page())
}

// The account's last token stops working. `must_change` fails with 404 if no row matches.
fn replace_token(controller: Controller, edit tx: Tx, id: Int, _: NoBody) -> http.Response {
  if id == access.admin_id {
    fail error.conflict(
      "To replace the admin's token, change ADMIN_TOKEN and restart.",
      code: "token_is_a_setting",
    )
  }

  token = auth.new_token()
  tx.must_change(
    "update {access.accounts(controller)} set token_hash = {token.hash} where id = {id}"
  )
  http.json_with_token(201, "token", token)
}
