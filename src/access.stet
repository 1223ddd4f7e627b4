// Who is calling, and which tables they may reach. A statement takes each table from one of these
// functions, and one that gives the right to write asks for a caller who has that job.

import error
import json { Json }
import keys
import sql { Row }
import server/auth
import server/http { MaybeStaff, SignedIn, Staff }
import server/tables
import server/verbs

// ## Callers

// The library knows a role by its number, and the last one is its staff.
pub type Role = buyer | cook | packer | controller
pub Role is Json
pub Role is Row

pub type Controller = Staff<Text>
pub type Employee = SignedIn<Text>

pub check Buyer { pub readonly account_id: Int }

pub Buyer is verbs.Caller<Text> {
  checks = ["buyer"]
  fn admit(take by: Employee, _given: (), edit _tx: verbs.NoDatabase) -> Buyer {
    Buyer { account_id: account_doing(:buyer, by) }
  }
}

pub check Cook { pub readonly account_id: Int }

pub Cook is verbs.Caller<Text> {
  checks = ["cook"]
  fn admit(take by: Employee, _given: (), edit _tx: verbs.NoDatabase) -> Cook {
    Cook { account_id: account_doing(:cook, by) }
  }
}

pub check Packer { pub readonly account_id: Int }

pub Packer is verbs.Caller<Text> {
  checks = ["packer"]
  fn admit(take by: Employee, _given: (), edit _tx: verbs.NoDatabase) -> Packer {
    Packer { account_id: account_doing(:packer, by) }
  }
}

// The controller may stand in for anyone.
fn account_doing(job: Role, by: Employee) -> Int {
  claim fails == (by.role != Int(job) and by.role != Int(Role.controller))

  if by.role != Int(job) and by.role != Int(Role.controller) { fail error.forbidden() }
  by.id.to_int() else panic("sign_in gives an account's number as its id")
}

// The first migration adds this account, which is a controller.
pub const admin_id = 1

data TokenOwner is Row { id: Int, role: Role }

// The admin's token is a setting. Every other is stored, as its hash.
pub fn sign_in(request: http.SignInRequest, admin_token: keys.Key) -> auth.SignIn<Text> {
  proof = auth.verify_key("ADMIN_TOKEN", request.bearer(), admin_token) catch e {
    return auth.key_unavailable(e)
  }

  if proof is not none {
    return auth.by_proof_lookup(proof, _ => :found("{admin_id}", Int(Role.controller)))
  }

  auth.by_hash(request.bearer(), hash => {
    owner = Accounts.whole().find_by_token<TokenOwner>("token_hash", hash) else return :unknown
    :found("{owner.id}", Int(owner.role))
  })
}

// ## Tables
// There's one factory, so its rows have no owner.

pub type Writable<T> = sql.Writable<T, sql.Everyone>

pub type Accounts {}

Accounts is tables.OfMember {
  name = "account"
  member_column = "id"
}

pub fn accounts(controller: Controller) -> Writable<Accounts> {
  Accounts.whole().for_staff(controller)
}

pub type Ingredients {}
Ingredients is tables.Shared { name = "ingredient" }

pub fn ingredients() -> sql.Rows<Ingredients> { Ingredients.rows().read_only() }
pub fn ingredients_to_write(_: Controller) -> Writable<Ingredients> { Ingredients.rows() }

pub type Soups {}
Soups is tables.Shared { name = "soup" }

pub fn soups() -> sql.Rows<Soups> { Soups.rows().read_only() }
pub fn soups_to_write(_: Controller) -> Writable<Soups> { Soups.rows() }

pub type Suppliers {}
Suppliers is tables.Shared { name = "supplier" }

pub fn suppliers() -> sql.Rows<Suppliers> { Suppliers.rows().read_only() }
pub fn suppliers_to_write(_: Buyer) -> Writable<Suppliers> { Suppliers.rows() }

pub type Recipes {}
Recipes is tables.Shared { name = "recipe" }

pub fn recipes() -> sql.Rows<Recipes> { Recipes.rows().read_only() }
pub fn recipes_to_write(_: Controller) -> Writable<Recipes> { Recipes.rows() }

pub type RecipeLines {}
RecipeLines is tables.Shared { name = "recipe_line" }

pub fn recipe_lines() -> sql.Rows<RecipeLines> { RecipeLines.rows().read_only() }
pub fn recipe_lines_to_write(_: Controller) -> Writable<RecipeLines> { RecipeLines.rows() }

pub type Receipts {}
Receipts is tables.Shared { name = "receipt" }

pub fn receipts() -> sql.Rows<Receipts> { Receipts.rows().read_only() }
pub fn receipts_to_write(_: Buyer) -> Writable<Receipts> { Receipts.rows() }
pub fn receipts_to_draw_on(_: Cook) -> Writable<Receipts> { Receipts.rows() }

pub type Batches {}
Batches is tables.Shared { name = "batch" }

pub fn batches() -> sql.Rows<Batches> { Batches.rows().read_only() }
pub fn batches_to_write(_: Cook) -> Writable<Batches> { Batches.rows() }
pub fn batches_to_count(_: Packer) -> Writable<Batches> { Batches.rows() }

pub type Draws {}
Draws is tables.Shared { name = "draw" }

pub fn draws() -> sql.Rows<Draws> { Draws.rows().read_only() }
pub fn draws_to_write(_: Cook) -> Writable<Draws> { Draws.rows() }

pub type Shares {}
Shares is tables.Shared { name = "share" }

// A cancelled draw's shares count for nothing, and are only kept to be shown with it.
pub fn shares() -> sql.Rows<Shares> {
  shares_as_entered()
    .where("not exists (select 1 from {draws()} where draw.id = share.draw_id and draw.cancelled)")
}

pub fn shares_as_entered() -> sql.Rows<Shares> { Shares.rows().read_only() }
pub fn shares_to_write(_: Cook) -> Writable<Shares> { Shares.rows() }

pub type Returns {}
Returns is tables.Shared { name = "draw_return" }

pub fn returns() -> sql.Rows<Returns> { Returns.rows().read_only() }
pub fn returns_to_write(_: Cook) -> Writable<Returns> { Returns.rows() }

pub type Counts {}
Counts is tables.Shared { name = "stock_count" }

pub fn counts() -> sql.Rows<Counts> { Counts.rows().read_only() }
pub fn counts_to_write(_: Buyer) -> Writable<Counts> { Counts.rows() }

pub type Settings {}
Settings is tables.Shared { name = "settings" }

pub fn settings() -> sql.Rows<Settings> { Settings.rows().read_only() }
pub fn settings_to_write(_: Controller) -> Writable<Settings> { Settings.rows() }
