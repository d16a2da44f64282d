// Who can sign in, and who starts and sees a project.
import keys
import server/scenarios { anonymous }
import ../clients { add_account, admin, test_keys, with_token }
import ../main { with_server }

with scenarios
with Keys, keys.KeyChecks = test_keys()

test "only an admin hands out tokens, and a new token ends the last one" {
  with_server(() => {
    lead = add_account("Lena", "lead")
    path = "/accounts/{lead.id}/token"
    expect anonymous().post(path, "").status() == 401
    expect lead.client.post(path, "").status() == 403
    expect admin().post(path, "").status() == 201
    expect lead.client.post(path, "").status() == 401
  })
}

test "a token for account 1 is an admin's, and ends the last one but never ADMIN_TOKEN" {
  with_server(() => {
    first = with_token("first", admin().post("/accounts/1/token", "").text_at("token"))
    second = with_token("second", first.post("/accounts/1/token", "").text_at("token"))
    statuses = [admin(), first, second].map(client => client.get("/projects").status())
    expect statuses == [200, 401, 200]
    expect admin().post("/accounts/99/token", "").status() == 404
  })
}

test "a lead starts a project, which employees see and suppliers don't" {
  with_server(() => {
    (lead, buyer) = (add_account("Lena", "lead").client, add_account("Bo", "buyer").client)
    expect buyer.post("/projects", `{"name":"Weld cell"}`).status() == 403
    expect lead.post("/projects", `{"name":"Weld cell"}`).status() == 201
    expect lead.post("/projects", `{"name":"Weld cell"}`).text_at("code") == "name_taken"
    expect buyer.get("/projects").json_at("items") == `[{"id":1,"name":"Weld cell"}]`
    expect add_account("Acme", "supplier").client.get("/projects").status() == 403
  })
}
