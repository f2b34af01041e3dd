// The registrar adds accounts, and hands out their tokens.
import error
import json { Json }
import sql { Row }
import server/auth
import server/db { Page, Tx }
import server/http { Created }
import server/row
import server/verbs { Verbs }
import ./access { Registrar, Role }
import ./inputs { NoBody, Paging, Title }

pub fn add_routes(edit router: http.Router<Text>) {
  router.read("GET /accounts", list_accounts)
  router.change("POST /accounts", add_account)

  // A token is never stored, so a retry can't be sent the same one. It gets a new one.
  router.change("POST /accounts/:id/token", replace_token, key: :ignored)
  router.change("DELETE /accounts/:id/token", revoke_token)
}

data Account is Json, Row { id: Int, name: Text, role: Role }

fn list_accounts(registrar: Registrar, paging: Paging) -> Page<Account> {
  db.page<Account>(access.accounts(registrar), "id", paging.page())
}

data NewAccount is Json { name: Title, role: Role }
data Added is Json, Row { id: Int }

fn add_account(registrar: Registrar, edit tx: Tx, new: NewAccount) -> Created<Added> {
  Created(row.required(tx.execute_one<Added>("""
    insert into {access.accounts(registrar)} (name, role) values ({new.name}, {new.role})
    returning id
    """)))
}

// The account's last token stops working.
fn replace_token(registrar: Registrar, edit tx: Tx, id: Int, _: NoBody) -> http.Response {
  check_token_is_stored(id)
  token = auth.new_token()
  tx.must_change(
    "update {access.accounts(registrar)} set token_hash = {token.hash} where id = {id}"
  )
  http.json_with_token(201, "token", token)
}

fn revoke_token(registrar: Registrar, edit tx: Tx, id: Int, _: NoBody) {
  check_token_is_stored(id)
  tx.must_change("update {access.accounts(registrar)} set token_hash = null where id = {id}")
}

// No request can end the admin's token, so none may be told that it has.
fn check_token_is_stored(id: Int) {
  if id == access.admin_id {
    fail error.conflict("change ADMIN_TOKEN to replace that token", code: "token_is_a_setting")
  }
}
