// Who is calling, and which rows they may reach. A statement takes each table from one of these
// functions, so a handler can't forget whose rows they are.

import error
import json { Json }
import keys
import sql { Row }
import server/auth
import server/http { SignedIn, Staff }
import server/tables

// ## Accounts

// The library knows a role by its position here. The admin comes last, as the only staff.
pub type Role = young_person | mentor | coordinator | admin
pub Role is Json
pub Role is Row

pub type Admin = Staff<Text>

// The first migration adds this account.
const admin_id: Str = "1"

pub type Accounts {}

Accounts is tables.OfMember {
  name = "account"
  member_column = "id"
}

data TokenOwner is Row { id: Int, role: Role }

// The admin's token is a setting. Every other is stored, as its hash.
pub fn sign_in(request: http.SignInRequest, admin_token: keys.Key) -> auth.SignIn<Text> {
  proof = auth.verify_key("ADMIN_TOKEN", request.bearer(), admin_token) catch e {
    return auth.key_unavailable(e)
  }

  if proof is not none {
    return auth.by_proof_lookup(proof, _ => :found(copy admin_id, Int(Role.admin)))
  }

  auth.by_hash(request.bearer(), hash => {
    owner = Accounts.whole().find_by_token<TokenOwner>("token_hash", hash) else return :unknown
    :found("{owner.id}", Int(owner.role))
  })
}

// The admin's own account is left out, so that no stored token can stand in for the setting.
pub fn managed_accounts(admin: Admin) -> sql.Writable<Accounts, sql.Everyone> {
  Accounts.whole().for_staff(admin).where("role <> 'admin'")
}

pub fn own_account(caller: SignedIn<Text>) -> sql.Rows<Accounts> {
  Accounts.readable(caller.owner())
}

// Coordinators need everyone's name to make matches. Mentors and young people get 403.
pub fn directory(caller: SignedIn<Text>) -> sql.Rows<Accounts> {
  if caller.role < Int(Role.coordinator) { fail error.forbidden() }
  Accounts.whole().shared().read_only()
}
