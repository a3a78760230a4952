// The admin adds accounts, and hands out their tokens.
import error
import json { Json }
import sql { Row }
import server/auth
import server/db { Page, Tx }
import server/http { Created }
import server/row
import server/verbs { Verbs }
import ./access { Role, User }
import ./fields { Name, NoFields, Paging }

pub fn add_routes(edit router: http.Router<Text>) {
  router.query("GET /accounts", list_accounts)
  router.change("POST /accounts", add_account)

  // A token is never stored, so a retry can't be sent the same one. It gets a new one.
  router.change("POST /accounts/:id/token", replace_token, key: :ignored)
  router.change("DELETE /accounts/:id/token", revoke_token)
}

data Account is Json, Row { id: Int, name: Text, role: Role, ship_id: Int? }

fn list_accounts(user: User, edit tx: Tx, paging: Paging) -> Page<Account> {
  tx.page<Account>(user.accounts_to_manage(), "id", paging.page())
}

data NewAccount is Json { name: Name, role: Role, ship_id: Int? = none }
data Added is Json, Row { id: Int }

fn add_account(user: User, edit tx: Tx, new: NewAccount) -> Created<Added> {
  accounts = user.accounts_to_manage()
  error.check(
    new.role.is_aboard == (new.ship_id is not none),
    "Storekeepers and crew need a ship_id, and nobody else has one.",
  )

  if new.ship_id is some(ship_id) { _ = error.found(tx.find<Added>(user.ships(), ship_id)) }
  Created(row.required(tx.execute_one<Added>("""
    insert into {accounts} (name, role, ship_id) values ({new.name}, {new.role}, {new.ship_id})
    returning *
    """)))
}

// The account's last token stops working.
fn replace_token(user: User, edit tx: Tx, id: Int, _: NoFields) -> http.Response {
  token = auth.new_token()
  tx.must_change("update {user.accounts_to_manage()} set token_hash = {token.hash} where id = {id}")
  http.json_with_token(201, "token", token)
}

fn revoke_token(user: User, edit tx: Tx, id: Int, _: NoFields) {
  tx.must_change("update {user.accounts_to_manage()} set token_hash = null where id = {id}")
}
