// Who is calling, going by their token.
import error
import json { Json }
import keys
import sql { Row }
import server/auth
import server/db { Tx }
import server/http { SignedIn, Staff }
import ./access

// The library knows a role by its position here. The admin comes last, as the only staff.
pub type Role = young_person | mentor | coordinator | admin
pub Role is Json
pub Role is Row

// Whoever signed in, and with which stored token. The admin's isn't stored.
pub type User { pub readonly account_id: Int, token_hash: [u8; 32]? }

pub type Admin = Staff<User>

// The first migration adds this account.
const admin_id = 1

// The admin's token is a setting. Every other is stored, as its hash.
pub fn identify(request: http.SignInRequest, admin_token: keys.Key) -> auth.SignIn<User> {
  proof = auth.verify_key("ADMIN_TOKEN", request.bearer(), admin_token) catch e {
    return auth.key_unavailable(e)
  }

  if proof is not none {
    admin = User { account_id: admin_id, token_hash: none }
    return auth.by_proof_lookup_with_id(proof, _ => :found(admin, Int(Role.admin)), User.id_text)
  }

  auth.by_hash_with_id(request.bearer(), find_user, User.id_text)
}

fn find_user(take hash: [u8; 32]) -> auth.LookupResult<User> {
  owner = access.find_token_owner(hash) else return :unknown
  :found(User { account_id: owner.id, token_hash: hash }, Int(owner.role))
}

fn User.id_text(self) -> Text { "{@account_id}" }

// A write may begin well after it signed in. This refuses it if its token has been replaced since,
// and otherwise makes a replacement wait for the commit. The lock isn't a shared one, since later
// writes could then overtake a waiting replacement for ever. Take it before any notebook's.
pub fn lock_token(edit tx: Tx, caller: SignedIn<User>) {
  hash = caller.id.token_hash else return
  own = access.account_to_lock(caller)
  if tx.one<Int>("select id from {own} where token_hash = {hash[..]} for no key update") is none {
    fail error.new(401, "Your token has been replaced.")
  }
}
