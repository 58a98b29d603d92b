// The admin adds accounts, and hands out their tokens.
import json { Json }
import sql { Row }
import server/db { Tx }
import server/http { Created }
import server/row
import server/verbs { Verbs }
import ./access { Admin, Role }

pub fn add_routes(edit router: http.Router<Text>) { router.change("POST /accounts", add_account) }

type Name = Text where 1 <= it.char_count() <= 100
type GivenRole = Role where it != :admin, "can't be admin"

data NewAccount is Json { name: Name, role: GivenRole }
data Added is Json, Row { id: Int }

fn add_account(admin: Admin, edit tx: Tx, new: NewAccount) -> Created<Added> {
  Created(row.required(tx.execute_one<Added>("""
    insert into {access.managed_accounts(admin)} (name, role) values ({new.name}, {new.role})
    returning id
    """)))
}
