// These tests run the real server beside an empty database, on a simulated network and clock.
import keys { FakeKeys }
import server/db { Schema }
import server/scenarios { anonymous }
import server/test_db
import ./clients { add_account, admin, admin_token }

with scenarios

// The test database accepts any client, so its password is empty.
with Keys, KeyChecks =
  FakeKeys.with_keys([("DATABASE_URL", "".bytes), ("ADMIN_TOKEN", admin_token.bytes)])

fn with_server(scene: fn()) { test_db.run(main, database.Migrations.steps, scene) }

// ## Accounts

test "only an admin hands out tokens, and a new token ends the last one" {
  with_server(() => {
    lead = add_account("Lena", "lead")
    path = "/accounts/{lead.id}/token"
    expect anonymous().post(path, "").status() == 401
    expect lead.client.post(path, "").status() == 403
    expect admin().post(path, "").status() == 201
    expect lead.client.post(path, "").status() == 401
  })
}
