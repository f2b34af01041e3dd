// The registrar adds accounts.
import json { Json }
import sql { Row }
import server/db { Tx }
import server/http { Created }
import server/row
import server/verbs { Verbs }
import ./access { Registrar, Role }

pub fn add_routes(edit router: http.Router<Text>) { router.change("POST /accounts", add_account) }

type Name = Text where 1 <= it.char_count() <= 200

data NewAccount is Json { name: Name, role: Role }
data Added is Json, Row { id: Int }

fn add_account(registrar: Registrar, edit tx: Tx, new: NewAccount) -> Created<Added> {
  Created(row.required(tx.execute_one<Added>("""
    insert into {access.accounts(registrar)} (name, role) values ({new.name}, {new.role})
    returning id
    """)))
}
