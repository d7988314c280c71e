// The admin adds accounts, and hands out and ends their tokens.
import error
import json { Json }
import sql { Row }
import server/auth
import server/db { Page, Tx }
import server/http { Created, Staff }
import server/owned
import server/row
import server/verbs { Verbs }
import ./access { Role }

pub fn add_routes(edit router: http.Router<Text>) {
  router.read("GET /accounts", list_accounts)
  router.change("POST /accounts", add_account)

  // A token is never stored, so a retry can't be sent the same one. It gets a new one.
  router.change("POST /accounts/:id/token", replace_token, key: :ignored)
  router.change("DELETE /accounts/:id/token", end_token)
}

data Account is Json, Row { id: Int, name: Text, role: Role }

fn list_accounts(admin: Staff<Text>, paging: owned.Wanted<200>) -> Page<Account> {
  db.page<Account>(access.accounts_for(admin).read_only(), "id", paging.page())
}

type AccountName = Text where 1 <= it.char_count() <= 100

data NewAccount is Json { name: AccountName, role: Role }
data Added is Json, Row { id: Int }

fn add_account(admin: Staff<Text>, edit tx: Tx, new: NewAccount) -> Created<Added> {
  Created(row.required(tx.execute_one<Added>("""
    insert into {access.accounts_for(admin)} (name, role) values ({new.name}, {new.role})
    returning *
    """)))
}

// The account's last token stops working. `must_change` fails with 404 if no row matches.
fn replace_token(admin: Staff<Text>, edit tx: Tx, id: Int) -> http.Response {
  accounts = access.accounts_for(admin)
  refuse_admin(id)
  token = auth.new_token()
  tx.must_change("update {accounts} set token_hash = {token.hash} where id = {id}")
  http.json_with_token(201, "token", token)
}

fn end_token(admin: Staff<Text>, edit tx: Tx, id: Int) {
  accounts = access.accounts_for(admin)
  refuse_admin(id)
  tx.must_change("update {accounts} set token_hash = null where id = {id}")
}

// A stored token for the admin would still work after ADMIN_TOKEN had been changed.
fn refuse_admin(id: Int) {
  if "{id}" == access.admin_id { fail error.conflict("the admin's token is a setting") }
}
