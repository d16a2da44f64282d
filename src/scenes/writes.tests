// Who may send each write, and how its body is read.
import keys
import server/scenarios { Reply, TestClient, anonymous }
import ../clients { Cell, admin, cylinder_cell, new_cell, test_keys }
import ../main { with_server }

with scenarios
with Keys, keys.KeyChecks = test_keys()

// ## Every write

// The role, the method and the path of each.
const write_routes: [(Str, Str, Str)] = [
  ("admin", "POST", "/accounts"),
  ("admin", "POST", "/accounts/99/token"),
  ("lead", "POST", "/projects"),
  ("engineer", "POST", "/projects/1/revisions"),
  ("buyer", "POST", "/projects/1/lines"),
  ("buyer", "PUT", "/projects/1/lines/1/status"),
  ("buyer", "POST", "/projects/1/lines/1/deliveries"),
  ("buyer", "POST", "/projects/1/deliveries/1/undo"),
  ("buyer", "POST", "/projects/1/lines/1/discard"),
  ("buyer", "DELETE", "/projects/1/lines/1/refusals"),
  ("buyer", "POST", "/projects/1/changes/1/approve"),
  ("supplier", "POST", "/supplier/changes/1/accept"),
  ("supplier", "POST", "/supplier/changes/1/refuse"),
]

fn people_by_role(cell: Cell) -> List<(Text, TestClient)> {
  [
    ("admin", admin()),
    ("lead", cell.lead),
    ("engineer", cell.engineer),
    ("buyer", cell.buyer),
    ("supplier", cell.supplier.client),
  ]
}

test "each write is for one role" {
  with_server(() => {
    people = people_by_role(new_cell())
    for (role, method, path) in write_routes {
      for (own_role, person) in people {
        expect (person.call(method, path, "").status() == 403) == (own_role != role)
      }
    }
  })
}

// Most of these paths name a row that doesn't exist, so this also shows that 400 comes before 404.
test "each write refuses a bad body in the same words, once its caller has been let in" {
  with_server(() => {
    cell = new_cell()
    people = people_by_role(cell)
    for body in [`{"colour": 2}`, `{"colour": null}`, "[]", "null", "2", " ", "colour=2", `{} {}`] {
      usual = cell.lead.post("/projects", body)
      expect usual.status() == 400
      for (role, method, path) in write_routes {
        expect anonymous().call(method, path, body).status() == 401
        for (own_role, person) in people {
          reply = person.call(method, path, body)
          expect reply.status() == if own_role == role { 400 } else { 403 }
          if own_role == role { expect reply.body == usual.body }
        }
      }
    }
  })
}

// ## Writes that take no body

const stray_quantity: Str = `{"quantity": 2}`

fn expect_unknown_field(reply: Reply, field: Str) {
  expect reply.status() == 400
  expect reply.text_at("code") == "unknown_name" and reply.text_at("field") == field
}

test "a supplier who answers part of a change isn't recorded as answering all of it" {
  with_server(() => {
    cell = cylinder_cell()
    _ = cell.revise([("A", "CYL-40", 4)])
    (path, supplier) = ("/supplier/changes/{cell.approve_next()}", cell.supplier.client)
    for answer in ["accept", "refuse"] {
      expect_unknown_field(supplier.post("{path}/{answer}", stray_quantity), "quantity")
    }

    for body in ["[]", "junk"] { expect supplier.post("{path}/accept", body).status() == 400 }
    expect cell.lines() == ["line 1 of order 1: 10 confirmed, at first 10"]
    expect cell.open_changes() == ["sent cancellation of 6 on line 1 at 10.00"]

    expect supplier.post("{path}/accept", `{}`).status() == 200
    expect cell.lines() == ["line 1 of order 1: 4 confirmed, at first 10"]
    expect cell.waste(2) == (60, 0, 0)
  })
}

test "a buyer's or an admin's write that takes no body refuses a field, and changes nothing" {
  with_server(() => {
    cell = cylinder_cell()
    _ = (cell.deliver(1, "shipped", 4), cell.revise([("A", "CYL-40", 7)]))
    _ = cell.supplier.answer(cell.approve_next(), "refuse")
    (draft, unsent) = (cell.changes()[0].id, cell.order("unsent", 3, "arm"))
    for (person, method, path, status) in [
      (cell.buyer, "POST", "{cell.path}/changes/{draft}/approve", 200),
      (cell.buyer, "POST", "{cell.path}/lines/{unsent}/discard", 200),
      (cell.buyer, "POST", "{cell.path}/deliveries/1/undo", 200),
      (cell.buyer, "DELETE", "{cell.path}/lines/1/refusals", 200),
      (admin(), "POST", "/accounts/{cell.supplier.id}/token", 201),
    ] {
      before = cell.listings()
      expect_unknown_field(person.call(method, path, stray_quantity), "quantity")
      expect cell.engineer.call(method, path, stray_quantity).status() == 403
      expect cell.listings() == before
      expect cell.supplier.client.get("/supplier/lines").status() == 200
      expect person.call(method, path, "").status() == status
    }
  })
}
