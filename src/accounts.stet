// An admin adds accounts, and hands out their tokens. Each supplier has one account.
import json { Json }
import sql { Row }
import server/auth
import server/db { Page, Tx }
import server/http { Created, Staff }
import server/row
import server/verbs { Verbs }
import ./access { Employee, Role }
import ./values { Name, NoBody, Paging }

pub fn add_routes(edit router: http.Router<Text>) {
  router.change("POST /accounts", add_account)
  router.read("GET /suppliers", list_suppliers)

  // A token is never stored, so a retry can't be sent the same one. It gets a new one.
  router.change("POST /accounts/:id/token", replace_token, key: :ignored)
}

data NewAccount is Json { name: Name, role: Role }
data Added is Json, Row { id: Int }

fn add_account(admin: Staff<Text>, edit tx: Tx, new: NewAccount) -> Created<Added> {
  Created(row.required(tx.execute_one<Added>("""
    insert into {access.accounts_for_admin(admin)} (name, role) values ({new.name}, {new.role})
    returning *
    """)))
}

// The account's last token stops working. `must_change` fails with 404 if no row matches.
fn replace_token(admin: Staff<Text>, edit tx: Tx, id: Int, _body: NoBody) -> http.Response {
  token = auth.new_token()
  tx.must_change(
    "update {access.accounts_for_admin(admin)} set token_hash = {token.hash} where id = {id}"
  )
  http.json_with_token(201, "token", token)
}

data SupplierView is Json, Row { id: Int, name: Text }

fn list_suppliers(employee: Employee, paging: Paging) -> Page<SupplierView> {
  db.page<SupplierView>(access.suppliers(employee), "id", paging.page())
}
