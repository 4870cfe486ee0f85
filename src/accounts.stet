// Managers add accounts, and hand out their tokens. access.accounts_to_edit says whose.
import error
import json { Json }
import sql { Row }
import server/auth
import server/db { Page, Tx }
import server/http { Created }
import server/row
import server/verbs { Verbs }
import ./access { Manager, Role }
import ./inputs { Name, OnlyQuery, Paging }
import ./tokens { Bearer }

pub fn add_routes(edit router: http.Router<Bearer>) {
  router.read("GET /accounts", list_accounts)
  router.change("POST /accounts", add_account)

  // A token is never stored, so a retry can't be sent the same one. It gets a new one.
  router.change("POST /accounts/:id/token", replace_token, key: :ignored)
}

data Account is Json, Row { id: Int, name: Text, role: Role }

fn list_accounts(manager: Manager, _: OnlyQuery<Paging>, paging: Paging) -> Page<Account> {
  db.page<Account>(access.accounts(manager), "id", paging.page())
}

data NewAccount is Json { name: Name, role: Role }
data Added is Json, Row { id: Int }

fn add_account(manager: Manager, edit tx: Tx, new: NewAccount) -> Created<Added> {
  accounts = access.accounts_to_edit(manager, new.role, id: none)
  Created(
    row.required(
      tx.execute_one<Added>(
        "insert into {accounts} (name, role) values ({new.name}, {new.role}) returning *"
      )
    )
  )
}

// The account's last token stops working.
fn replace_token(manager: Manager, edit tx: Tx, id: Int) -> http.Response {
  if id == access.admin_id {
    fail error.conflict(
      "To replace the admin's token, change ADMIN_TOKEN and restart the server.",
      code: "admin_token",
    )
  }

  account = error.found(tx.find<Account>(access.accounts(manager), id))
  accounts = access.accounts_to_edit(manager, account.role, id)
  token = auth.new_token()
  tx.must_change("update {accounts} set token_hash = {token.hash} where id = {id}")
  http.json_with_token(201, "token", token)
}
