// The admin adds accounts, and hands out their tokens.
import error
import json { Json }
import sql { Row }
import server/auth
import server/db { Page, Tx }
import server/http { Created, SignedIn }
import server/owned
import server/row
import server/verbs { Verbs }
import ./access
import ./bodies { Added }
import ./sign_in { Admin, Role, User }

pub fn add_routes(edit router: http.Router<User>) {
  router.read("GET /me", show_own_account)
  router.read("GET /accounts", list_accounts)
  router.change("POST /accounts", add_account)

  // A token is never stored, so a retry can't be sent the same one. It gets a new one.
  router.change("POST /accounts/:id/token", replace_token, key: :ignored)
}

pub data Account is Json, Row { id: Int, name: Text, role: Role }

fn show_own_account(caller: SignedIn<User>) -> Account {
  row.required(db.one<Account>("select id, name, role from {access.own_account(caller)}"))
}

fn list_accounts(caller: SignedIn<User>, paging: owned.Wanted<100>) -> Page<Account> {
  db.page<Account>(access.directory(caller), "id", paging.page())
}

type Name = Text where 1 <= it.char_count() <= 100
type GivenRole = Role where it != :admin, "can't be admin"

data NewAccount is Json { name: Name, role: GivenRole }

fn add_account(admin: Admin, edit tx: Tx, new: NewAccount) -> Created<Added> {
  Created(row.required(tx.execute_one<Added>("""
    insert into {access.managed_accounts(admin)} (name, role) values ({new.name}, {new.role})
    returning id
    """)))
}

// The account's last token stops working.
fn replace_token(admin: Admin, edit tx: Tx, id: Int) -> http.Response {
  token = auth.new_token()
  tx.must_change(
    "update {access.managed_accounts(admin)} set token_hash = {token.hash} where id = {id}"
  )
  http.json_with_token(201, "token", token)
}

// Fails with 400, naming the request's field, unless the account has this role.
pub fn check_role(edit tx: Tx, caller: SignedIn<User>, field: Str, id: Int, role: Role) {
  found = find_with_role(edit tx, caller, id, role)
  _ = error.check_field(field, found, "has to be an account with that role")
}

pub fn find_with_role(edit tx: Tx, caller: SignedIn<User>, id: Int, role: Role) -> Account? {
  tx.find<Account>(access.directory(caller).where("role = {role}"), id)
}
