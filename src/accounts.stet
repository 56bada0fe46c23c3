// A coordinator adds accounts, and hands out their tokens.
import error
import json { Json }
import server/auth
import server/db { Page, Tx }
import server/http { Created }
import server/row
import server/verbs { Verbs }
import ./access { Account, Bearer, Coordinator, Person, Role }
import ./api { Added, Name, Paging }
import ./places

pub fn add_routes(edit router: http.Router<Bearer>) {
  router.query("GET /me", show_own_account)
  router.read("GET /accounts", list_accounts)
  router.change("POST /accounts", add_account)
  router.change("DELETE /accounts/:id/token", end_token)

  // A token is never stored, so a retry can't be sent the same one. It gets a new one.
  router.change("POST /accounts/:id/token", replace_token, key: :ignored)
}

fn show_own_account(person: Person, edit _tx: Tx) -> Account { person.account }

fn list_accounts(coordinator: Coordinator, paging: Paging) -> Page<Account> {
  db.page<Account>(access.accounts_for(coordinator), "id", paging.page())
}

data NewAccount is Json { name: Name, role: Role, shop_id: Int? = none }

fn add_account(coordinator: Coordinator, edit tx: Tx, new: NewAccount) -> Created<Added> {
  if (new.role == :shopkeeper) != (new.shop_id is not none) {
    fail error.bad_request("A shopkeeper needs a shop_id, and nobody else has one.")
  }

  if new.shop_id is some(shop_id) { places.check_shops(edit tx, [shop_id]) }
  Created(row.required(tx.execute_one<Added>("""
    insert into {access.accounts_for(coordinator)} (name, role, shop_id)
    values ({new.name}, {new.role}, {new.shop_id}) returning id
    """)))
}

// The account's last token stops working. `must_change` fails with 404 if no row matches.
fn replace_token(coordinator: Coordinator, edit tx: Tx, id: Int) -> http.Response {
  check_not_admin(id)
  token = auth.new_token()
  tx.must_change(
    "update {access.accounts_for(coordinator)} set token_hash = {token.hash} where id = {id}"
  )
  http.json_with_token(201, "token", token)
}

fn end_token(coordinator: Coordinator, edit tx: Tx, id: Int) {
  check_not_admin(id)
  tx.must_change("update {access.accounts_for(coordinator)} set token_hash = null where id = {id}")
}

fn check_not_admin(id: Int) {
  if id == access.admin_id {
    fail error.conflict(
      "The admin's token is the setting ADMIN_TOKEN. Change that, and restart.",
      code: "token_is_a_setting",
    )
  }
}
