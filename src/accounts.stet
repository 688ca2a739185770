// The office adds accounts for its own staff and for parishes' treasurers, and hands out tokens.
import error
import json { Json }
import sql { Row }
import server/auth
import server/db { Page, Tx }
import server/http { Created }
import server/row
import server/verbs { Verbs }
import ./access { AccountId, Credential, Office, ParishId, Role }
import ./fields { Name, Paging }
import ./parishes

pub fn add_routes(edit router: http.Router<Credential>) {
  router.change("POST /accounts", add_account)
  router.read("GET /accounts", list_accounts)
  router.change("DELETE /accounts/:id", remove_account)

  // A token is never stored, so a retry can't be sent the same one. It gets a new one.
  router.change("POST /accounts/:id/token", replace_token, key: :ignored)
}

data Account is Row { id: AccountId, name: Text, role: Role, parish_id: ParishId? }
Account is Json { writes_null = true }

data NewAccount is Json { name: Name, role: Role, parish_id: ParishId? }

fn add_account(office: Office, edit tx: Tx, new: NewAccount) -> Created<Account> {
  if (new.role is :treasurer) != (new.parish_id is not none) {
    fail error.new(422, "a treasurer has a parish, and the office has none", "role_and_parish")
  }

  if new.parish_id is some(parish_id) { parishes.require_active(office, edit tx, [parish_id]) }
  Created(row.required(tx.execute_one<Account>("""
    insert into {access.accounts(office)} (name, role, parish_id)
    values ({new.name}, {new.role}, {new.parish_id}) returning *
    """)))
}

fn list_accounts(office: Office, paging: Paging) -> Page<Account> {
  db.page<Account>(access.accounts(office), "id", paging.page())
}

fn remove_account(office: Office, edit tx: Tx, id: AccountId) {
  tx.must_change("delete from {access.accounts(office)} where id = {id}")
}

// The account's last token stops working.
fn replace_token(office: Office, edit tx: Tx, id: AccountId) -> http.Response {
  account = error.found(tx.find<Account>(access.accounts(office), id))
  if not office.may_get_token(id, account.role) { fail error.forbidden() }

  token = auth.new_token()
  tx.must_change("update {access.accounts(office)} set token_hash = {token.hash} where id = {id}")
  http.json_with_token(201, "token", token)
}
