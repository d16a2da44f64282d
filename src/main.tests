// These tests run the real server beside an empty database, on a simulated network and clock.
import keys { FakeKeys }
import server/db { Schema }
import server/scenarios { anonymous }
import server/test_db
import ./clients { add_account, admin, admin_token }

with scenarios

// The test database accepts any client, so its password is empty.
with Keys, KeyChecks =
  FakeKeys.with_keys([("DATABASE_URL", "".bytes), ("ADMIN_TOKEN", admin_token.bytes)])

fn with_server(scene: fn()) { test_db.run(main, database.Migrations.steps, scene) }

// ## Accounts

test "only an admin hands out tokens, and a new token ends the last one" {
  with_server(() => {
    lead = add_account("Lena", "lead")
    path = "/accounts/{lead.id}/token"
    expect anonymous().post(path, "").status() == 401
    expect lead.client.post(path, "").status() == 403
    expect admin().post(path, "").status() == 201
    expect lead.client.post(path, "").status() == 401
  })
}

// ## Projects

test "a lead starts a project, which employees see and suppliers don't" {
  with_server(() => {
    (lead, buyer) = (add_account("Lena", "lead").client, add_account("Bo", "buyer").client)
    expect buyer.post("/projects", `{"name":"Weld cell"}`).status() == 403
    expect lead.post("/projects", `{"name":"Weld cell"}`).status() == 201
    expect lead.post("/projects", `{"name":"Weld cell"}`).text_at("code") == "name_taken"
    expect buyer.get("/projects").json_at("items") == `[{"id":1,"name":"Weld cell"}]`
    expect add_account("Acme", "supplier").client.get("/projects").status() == 403
  })
}
