// Admins add staff accounts, say which units each may see, and hand out their tokens.
import json { Json }
import server/auth
import server/db { Page, Tx }
import server/http { Created }
import server/verbs { Verbs }
import ./access { Account, Admin, Role, Viewer }
import ./api { Added, Line, Paging, Unit }
import ./refusals

pub fn add_routes(edit router: http.Router<Text>) {
  router.query("GET /me", show_own_account)
  router.query("GET /accounts", list_accounts)
  router.change("POST /accounts", add_account)
  router.change("PUT /accounts/:id", replace_account)

  // A token is never stored, so a retry can't be sent the same one. It gets a new one.
  router.change("POST /accounts/:id/token", replace_token, key: :ignored)
  router.change("DELETE /accounts/:id/token", revoke_token)
}

fn show_own_account(viewer: Viewer, edit _tx: Tx) -> Account { viewer.account }

fn list_accounts(admin: Admin, edit tx: Tx, paging: Paging) -> Page<Account> {
  tx.page<Account>(access.accounts(admin), "id", paging.page())
}

data AccountInput is Json { name: Line, role: Role, units: List<Unit> }

fn AccountInput.unit_names(self) -> List<Text> { @units.map(unit => Text(unit)) }

fn add_account(admin: Admin, edit tx: Tx, new: AccountInput) -> Created<Added> {
  api.created(tx.execute_one<Added>("""
    insert into {access.accounts(admin)} (name, role, units)
    values ({new.name}, {new.role}, {new.unit_names()}::text[]) returning id
    """))
}

// The first admin can't be changed, so that the office is never locked out.
fn refuse_first_admin(id: Int) {
  if id == access.first_admin_id { fail refusals.first_admin() }
}

fn replace_account(admin: Admin, edit tx: Tx, id: Int, new: AccountInput) {
  refuse_first_admin(id)
  tx.must_change("""
    update {access.accounts(admin)}
    set name = {new.name}, role = {new.role}, units = {new.unit_names()}::text[] where id = {id}
    """)
}

// The account's last token stops working.
fn replace_token(admin: Admin, edit tx: Tx, id: Int) -> http.Response {
  refuse_first_admin(id)
  token = auth.new_token()
  tx.must_change("update {access.accounts(admin)} set token_hash = {token.hash} where id = {id}")
  http.json_with_token(201, "token", token)
}

fn revoke_token(admin: Admin, edit tx: Tx, id: Int) {
  refuse_first_admin(id)
  tx.must_change("update {access.accounts(admin)} set token_hash = null where id = {id}")
}
