// Who is calling, and which tables they may reach. A statement takes each table from one of these
// functions, and one that gives the right to write asks for a caller who has that job.

import json { Json }
import keys
import sql { Row }
import server/auth
import server/http { MaybeStaff, SignedIn, Staff }
import server/tables

// ## Callers

// The library knows a role by its number, and the last one is its staff.
pub type Role = buyer | cook | packer | controller
pub Role is Json
pub Role is Row

pub type Controller = Staff<Text>

// The first migration adds this account, which is a controller.
const admin_id: Str = "1"

data TokenOwner is Row { id: Int, role: Role }

// The admin's token is a setting. Every other is stored, as its hash.
pub fn sign_in(request: http.SignInRequest, admin_token: keys.Key) -> auth.SignIn<Text> {
  proof = auth.verify_key("ADMIN_TOKEN", request.bearer(), admin_token) catch e {
    return auth.key_unavailable(e)
  }

  if proof is not none {
    return auth.by_proof_lookup(proof, _ => :found(copy admin_id, Int(Role.controller)))
  }

  auth.by_hash(request.bearer(), hash => {
    owner = Accounts.whole().find_by_token<TokenOwner>("token_hash", hash) else return :unknown
    :found("{owner.id}", Int(owner.role))
  })
}

// ## Tables
// There's one factory, so its rows have no owner.

pub type Accounts {}

Accounts is tables.OfMember {
  name = "account"
  member_column = "id"
}

pub fn accounts(controller: Controller) -> sql.Writable<Accounts, sql.Everyone> {
  Accounts.whole().for_staff(controller)
}

pub type Ingredients {}
Ingredients is tables.Shared { name = "ingredient" }

pub fn ingredients_to_add(_: Controller) -> sql.Writable<Ingredients, sql.Everyone> {
  Ingredients.rows()
}
