// These tests run the real server beside an empty database, on a simulated network and clock.
import sql
import server/access_test { Customer }
import server/db { Schema }
import server/scenarios { Reply, TestClient, anonymous }
import server/test_db
import server/two_worlds
import ./clients {
  Cell, Few, Order, add_account, admin, cylinder_cell, new_cell, revised_cell, test_keys,
}
import ./model
import ./planning { Status }

with scenarios
with Keys, KeyChecks = test_keys()

pub fn with_server(scene: fn()) { test_db.run(main, database.Migrations.steps, scene) }

// Runs the server on a database that has only had these steps. It has project 1, supplier 2 and
// whatever `rows` adds, and the scene is given new people for that project.
pub fn with_old_database(steps: [db.Step], rows: [Sql], scene: fn(Cell)) {
  owners: List<Sql> = [
    "insert into account (name, role) values ('Acme', 'supplier')",
    "insert into project (name) values ('Old cell')",
  ]
  test_db.run(main, steps, inserts: owners + rows, () => {
    scene(Cell { ..new_cell(), id: 1, path: "/projects/1" })
  })
}

// ## Accounts

test "only an admin hands out tokens, and a new token ends the last one" {
  with_server(() => {
    lead = add_account("Lena", "lead")
    path = "/accounts/{lead.id}/token"
    expect anonymous().post(path, "").status() == 401
    expect lead.client.post(path, "").status() == 403
    expect admin().post(path, "").status() == 201
    expect lead.client.post(path, "").status() == 401
  })
}

// ## Projects

test "a lead starts a project, which employees see and suppliers don't" {
  with_server(() => {
    (lead, buyer) = (add_account("Lena", "lead").client, add_account("Bo", "buyer").client)
    expect buyer.post("/projects", `{"name":"Weld cell"}`).status() == 403
    expect lead.post("/projects", `{"name":"Weld cell"}`).status() == 201
    expect lead.post("/projects", `{"name":"Weld cell"}`).text_at("code") == "name_taken"
    expect buyer.get("/projects").json_at("items") == `[{"id":1,"name":"Weld cell"}]`
    expect add_account("Acme", "supplier").client.get("/projects").status() == 403
  })
}

// ## Revisions

test "a revision is kept, and compared with the one before" {
  with_server(() => {
    cell = new_cell()
    _ = cell.revise([("A", "cam", 2), ("A", "arm", 1)])
    reply = cell.revise([("B", "cam", 3), ("A", "arm", 1)])
    moves = `"moves":[{"from":"A","to":"B","quantity":2}]`
    expected = `[{"part":"cam","required_before":2,"required_after":3,` + moves + "}]"
    expect reply.int_at("number") == 2 and reply.json_at("differences") == expected
    expect cell.get("/revisions/2").json_at("differences") == expected
    expect cell.get("/revisions/1").json_at("items.1")
      == `{"station":"A","part":"cam","quantity":2}`
    expect cell.get("/revisions/3").status() == 404
    expect cell.lead.get("/projects/9/revisions").status() == 404
  })
}

test "a parts list that's unclear is refused" {
  with_server(() => {
    cell = new_cell()
    expect cell.revise_from(0, [("A", "cam", 1), ("A", "cam", 2)]).text_at("field") == "items[1]"
    expect cell.revise_from(0, [("A", "cam", 0)]).status() == 400
    expect cell.revise_from(0, [("A", "cam ", 1)]).status() == 400

    // Leaving the list out mustn't be taken to mean that nothing is needed.
    for body in [`{"based_on":0}`, `{"based_on":0,"items":null}`] {
      expect cell.engineer.post("{cell.path}/revisions", body).status() == 400
    }

    expect cell.get("/revisions").int_at("items.size") == 0
  })
}

// ## Purchase lines

test "a line only moves forward, and only in its own project" {
  with_server(() => {
    (cell, other) = (new_cell(), new_cell("Paint cell"))
    line = cell.order("unsent", 4)
    expect cell.advance(line, "shipped").text_at("status") == "shipped"
    expect cell.advance(line, "shipped").status() == 200
    expect cell.advance(line, "confirmed").text_at("code") == "goes_backward"
    expect other.advance(line, "received").status() == 404
    expect cell.get("/lines?part=cam").text_at("items.0.status") == "shipped"
    expect cell.get("/lines?part=arm").int_at("items.size") == 0
    expect other.get("/lines").int_at("items.size") == 0
  })
}

test "a line needs a supplier, and amounts that make sense" {
  with_server(() => {
    cell = new_cell()
    expect cell.buyer.get("/suppliers").json_at("items") == `[{"id":5,"name":"Weld cell supplier"}]`
    usual = Order { supplier_id: cell.supplier.id }
    for (order, field) in [
      (Order { ..usual, supplier_id: 1 }, "supplier_id"),
      (Order { ..usual, quantity: 0 }, "quantity"),
      (Order { ..usual, quantity: 100_001 }, "quantity"),
      (Order { ..usual, shipped_fee: -0.01 }, "shipped_fee"),
      (Order { ..usual, status: "lost" }, "status"),
    ] {
      reply = cell.post_order(order)
      expect reply.status() == 400 and reply.text_at("field") == field
    }
  })
}

test "a line that a buyer adds is its own order, for its supplier too" {
  with_server(() => {
    cell = revised_cell("confirmed", 5)
    expect cell.post_order(Order { supplier_id: cell.supplier.id }).int_at("order_id") == 2
    expect cell.advance(2, "confirmed").int_at("order_id") == 2
    for listed in [cell.get("/lines"), cell.supplier.client.get("/supplier/lines")] {
      expect listed.int_at("items.0.order_id") == 1 and listed.int_at("items.1.order_id") == 2
    }
  })
}

// ## Coverage

test "the lead sees what's uncovered, by the latest list and this project's lines" {
  with_server(() => {
    (cell, other) = (new_cell(), new_cell("Paint cell"))
    for status in ["unsent", "confirmed", "shipped", "received"] { _ = cell.order(status, 1) }
    expect cell.balance() == (0, 4, 0, 4)

    _ = cell.revise([("A", "cam", 9), ("A", "belt", 1)])
    _ = cell.revise([("A", "cam", 1), ("B", "cam", 2), ("B", "arm", 2)])
    for _ in 0..3 { _ = other.revise([("A", "cam", 7)]) }
    _ = other.order("received", 5, "arm")
    expect cell.balance() == (3, 4, 0, 1)
    expect cell.get("/coverage?only_uncovered=true").json_at("parts")
      == `[{"part":"arm","required":2,"committed":0,"uncovered":2,"surplus":0,"to_buy":2,`
        + `"stranded":0,"shipped":0,"received":0}]`
  })
}

test "coverage says how many units are shipped and received, in a revision's reply too" {
  with_server(() => {
    cell = new_cell()
    for at, status in ["unsent", "confirmed", "shipped", "received", "shipped"] {
      _ = cell.order(status, 1 << at)
    }

    expect cell.progress() == (31, 20, 8)
    expect cell.revise([("A", "cam", 2)]).json_at("coverage")
      == cell.get("/coverage").json_at("parts")
  })
}

// ## Drafts

test "a part that moves between stations causes no purchase" {
  with_server(() => {
    cell = new_cell()
    _ = cell.revise([("A", "cam", 3), ("B", "cam", 1)])
    _ = cell.order(each("unsent", "received"), 4)
    reply = cell.revise([("B", "cam", 2), ("C", "cam", 2)])
    expect reply.int_at("differences.0.moves.size") == 2 and reply.json_at("changes") == "[]"
    expect reply.int_at("coverage.0.to_buy") == 0 and cell.balance() == (4, 4, 0, 0)
    expect cell.changes("").is_empty()
  })
}

test "freed units are reused, and only the remainder is drafted" {
  with_server(() => {
    cell = new_cell()
    _ = cell.revise([("A", "cam", 4)])
    _ = cell.order("confirmed", 4)
    expect cell.revise([("A", "cam", 1), ("B", "cam", 5)]).json_at("changes.0")
      == `{"id":1,"line_id":1,"part":"cam","supplier_id":5,`
        + `"kind":"increase","quantity":2,"fee_per_unit":0.00,"status":"draft"}`
    expect cell.balance() == (6, 4, 2, 0)

    // The buyer gets them elsewhere, so the amendment isn't needed.
    _ = cell.order("received", 2)
    expect cell.open_changes().is_empty()
  })
}

test "surplus is drafted where the fee is lowest, and again when a fee changes" {
  with_server(() => {
    cell = new_cell()
    _ = cell.revise([("A", "cam", 8)])
    for status in ["received", "shipped", "confirmed", "unsent"] { _ = cell.order(status, 2) }
    _ = cell.revise([("A", "cam", 3)])
    expect cell.open_changes() == [
      "draft decrease of 2 on line 4 at 0.00",
      "draft cancellation of 2 on line 3 at 10.00",
      "draft goods_return of 1 on line 2 at 20.00",
    ]

    _ = cell.advance(3, "received")
    expect cell.open_changes() == [
      "draft decrease of 2 on line 4 at 0.00",
      "draft goods_return of 2 on line 2 at 20.00",
      "draft goods_return of 1 on line 1 at 30.00",
    ]
    expect cell.balance() == (3, 8, 0, 5)
  })
}

// ## Approvals and answers

test "surplus stays on order until the supplier accepts" {
  with_server(() => {
    cell = revised_cell("confirmed", 2)
    expect cell.supplier.answer(1, "accept").status() == 404
    expect cell.supplier.client.get("/supplier/changes").int_at("items.size") == 0
    expect cell.approve(1).text_at("status") == "sent"
    expect cell.approve(1).text_at("code") == "not_a_draft"
    expect cell.supplier.client.get("/supplier/changes?status=sent").int_at("items.0.quantity") == 3
    expect cell.balance() == (2, 5, 0, 3)

    expect cell.buyer.post("/supplier/changes/1/accept", "").status() == 403
    expect add_account("Rival", "supplier").answer(1, "accept").status() == 404
    expect cell.supplier.answer(1, "accept").text_at("status") == "accepted"
    expect cell.supplier.answer(1, each("accept", "refuse")).text_at("code") == "not_open"
    expect cell.balance() == (2, 2, 0, 0) and cell.open_changes().is_empty()
  })
}

test "an unsent line changes at once, and its supplier never sees that" {
  with_server(() => {
    required = each(2, 7)
    cell = revised_cell("unsent", required)
    expect cell.approve(1).text_at("status") == "applied"
    expect cell.balance() == (required, required, 0, 0)
    expect cell.supplier.client.get("/supplier/lines").int_at("items.size") == 0

    _ = cell.advance(1, "confirmed")
    expect cell.supplier.client.get("/supplier/lines").int_at("items.0.quantity") == required
    expect cell.supplier.client.get("/supplier/changes").int_at("items.size") == 0
  })
}

test "a shortage stays uncovered until an increase is accepted" {
  with_server(() => {
    cell = revised_cell("confirmed", 7)
    _ = cell.approve(1)
    expect cell.balance() == (7, 5, 2, 0) and cell.get("/coverage").int_at("parts.0.to_buy") == 0
    _ = cell.supplier.answer(1, "accept")
    expect cell.balance() == (7, 7, 0, 0)

    _ = cell.revise([("A", "cam", 8)])
    _ = cell.supplier.answer(cell.approve_next(), "refuse")
    expect cell.get("/coverage").int_at("parts.0.to_buy") == 1 and cell.open_changes().is_empty()
  })
}

test "after a refusal the next cheapest line is tried, and the first again once it has moved on" {
  with_server(() => {
    cell = new_cell()
    _ = cell.revise([("A", "cam", 5)])
    _ = (cell.order("confirmed", 3), cell.order("received", 2))
    _ = cell.revise([("A", "cam", 2)])
    expect cell.supplier.answer(cell.approve_next(), "refuse").text_at("status") == "refused"
    expect cell.open_changes() == ["draft goods_return of 2 on line 2 at 30.00"]
    expect cell.balance() == (2, 5, 0, 3) and cell.get("/coverage").int_at("parts.0.stranded") == 1

    _ = cell.advance(1, "shipped")
    expect cell.open_changes() == ["draft goods_return of 3 on line 1 at 20.00"]
  })
}

test "a cancellation is withdrawn if a later revision needs the units" {
  with_server(() => {
    cell = revised_cell("confirmed", 2)
    _ = cell.approve(1)
    expect cell.revise([("A", "cam", 2), ("B", "cam", 3)]).json_at("changes") == "[]"
    expect cell.supplier.client.get("/supplier/changes").text_at("items.0.status") == "withdrawn"
    expect cell.supplier.answer(1, "accept").text_at("code") == "not_open"
    expect cell.balance() == (5, 5, 0, 0)
  })
}

// ## Waste

test "each fee goes to the revision that caused it, in whatever order suppliers answer" {
  with_server(() => {
    cell = new_cell()
    _ = cell.revise([("A", "cam", 6)])
    _ = (cell.order("confirmed", 3), cell.order("received", 3))
    _ = cell.revise([("A", "cam", 4)])
    _ = cell.revise([("A", "cam", 1)])
    _ = cell.revise([("B", "cam", 1), ("B", "arm", 1)])
    expect cell.waste(2) == (0, 0, 20) and cell.waste(3) == (0, 0, 70)

    ids = [cell.approve_next(), cell.approve_next()]
    first = each(0, 1)
    for id in [ids[first], ids[1 - first]] { _ = cell.supplier.answer(id, "accept") }
    expect cell.waste(2) == (20, 0, 0) and cell.waste(3) == (70, 0, 0)
    for blameless in [some(1), some(4), none] { expect cell.waste(blameless) == (0, 0, 0) }
  })
}

test "refused surplus is wasted at its price, until a later revision reuses it" {
  with_server(() => {
    cell = revised_cell("received", 2)
    _ = cell.supplier.answer(cell.approve_next(), "refuse")
    expect cell.waste(2) == (0, 300, 0)
    _ = cell.revise([("A", "cam", 2), ("B", "cam", 2)])
    expect cell.waste(2) == (0, 100, 0) and cell.waste(3) == (0, 0, 0)
  })
}

test "a fee that's been paid stays wasted, even if the units are needed again" {
  with_server(() => {
    cell = revised_cell("shipped", 2)
    _ = cell.supplier.answer(cell.approve_next(), "accept")
    expect cell.revise([("A", "cam", 5)]).int_at("coverage.0.to_buy") == 3
    expect cell.waste(2) == (60, 0, 0) and cell.waste(3) == (0, 0, 0)
  })
}

test "no revision is blamed for what a buyer overorders" {
  with_server(() => {
    cell = revised_cell("confirmed", 3)
    _ = cell.order("received", 4)
    expect cell.waste(2) == (0, 0, 20) and cell.waste(none) == (0, 0, 60)
  })
}

test "a cancellation is charged to its revision, though a buyer overorders while it's out" {
  with_server(() => {
    cell = revised_cell("confirmed", 3)
    _ = cell.approve(1)
    _ = cell.order("received", 3)
    _ = cell.supplier.answer(1, "accept")
    expect cell.waste(2) == (20, 0, 0) and cell.waste(none) == (0, 0, 30)
  })
}

test "a line that's ordered and then discarded takes no blame off a revision" {
  with_server(() => {
    cell = revised_cell("unsent", 3)
    _ = cell.discard(cell.order("unsent", 3))
    _ = cell.advance(1, "confirmed")
    expect cell.waste(2) == (0, 0, 20) and cell.waste(none) == (0, 0, 0)
  })
}

test "discarding an overorder takes back its own surplus, and not a later revision's" {
  with_server(() => {
    cell = revised_cell("unsent", 5)
    mistake = cell.order("unsent", 3)
    _ = cell.revise([("A", "cam", 3)])
    if each(false, true) { _ = cell.advance(1, "confirmed") }
    _ = cell.discard(mistake)
    _ = cell.advance(1, "confirmed")
    _ = cell.supplier.answer(cell.approve_next(), "accept")
    expect cell.waste(3) == (20, 0, 0) and cell.waste(none) == (0, 0, 0)
  })
}

test "discarding a line that a revision dropped leaves a later overorder with its own fee" {
  with_server(() => {
    cell = revised_cell("confirmed", 8)
    dropped = cell.order("unsent", 3)
    _ = cell.revise([("A", "cam", 5)])
    _ = cell.order("received", 3)
    _ = cell.discard(dropped)
    expect cell.waste(3) == (0, 0, 0) and cell.waste(none) == (0, 0, 30)
  })
}

type Event = order(Status, Few) | drop(Few) | confirm_first_line

// The two projects differ only in the line that's discarded. Each unit ends with the same fee, so
// the amounts show how many units each cause is blamed for.
test "after a discard, blame is as if the line had never been ordered" (
  earlier: [Event; 2],
  extra: Few,
  later: [Event; 3],
) {
  set_time_limit(5m)
  with_server(() => {
    reports = [true, false].map(has_mistake => {
      cell = new_cell("Cell {has_mistake}")
      var required = 24
      _ = cell.revise([("A", "cam", required)])
      var lines: List<Int> = [cell.order("unsent", required - 2)], mistake: Int? = none
      for at, event in earlier[..] + later[..] {
        if has_mistake and at == earlier.size { mistake = cell.order("unsent", extra) }
        match event {
          :order(status, units) => lines.push(cell.order(status.name, units))
          :drop(units) => {
            required -= units
            _ = cell.revise([("A", "cam", required)])
          }
          :confirm_first_line => _ = cell.advance(lines[0], "confirmed")
        }
      }

      if mistake is some(line) { _ = cell.discard(line) }
      for line in lines { _ = cell.advance(line, "received") }
      cell.all_waste()
    })

    expect reports[0] == reports[1]
  })
}

test "two cancellations on one line are each charged to their own revision" {
  with_server(() => {
    cell = revised_cell("confirmed", 3)
    first = cell.approve_next()
    _ = cell.revise([])
    _ = cell.supplier.answer(cell.approve_next(), "accept")
    expect cell.waste(2) == (0, 0, 20) and cell.waste(3) == (30, 0, 0)
    _ = cell.supplier.answer(first, "refuse")
    expect cell.waste(2) == (0, 200, 0) and cell.waste(3) == (30, 0, 0)
  })
}

// ## A buyer's corrections

test "a buyer can discard an unsent line, but not one that the supplier has" {
  with_server(() => {
    cell = revised_cell("confirmed", 3)
    mistake = cell.order("unsent", 50)
    expect cell.discard(1).text_at("code") == "already_sent"
    for _ in 0..2 { expect cell.discard(mistake).int_at("quantity") == 0 }
    expect cell.advance(mistake, "confirmed").text_at("code") == "line_is_empty"
    expect cell.open_changes() == ["draft cancellation of 2 on line 1 at 10.00"]
    expect cell.balance() == (3, 5, 0, 2) and cell.waste(2) == (0, 0, 20)
  })
}

test "a refusal outlasts revisions, until a buyer asks again" {
  with_server(() => {
    cell = revised_cell("received", 3)
    _ = cell.supplier.answer(cell.approve_next(), "refuse")
    expect cell.revise([("A", "cam", 2)]).json_at("changes") == "[]"
    expect cell.forget_refusals(1).status() == 200
    expect cell.open_changes() == ["draft goods_return of 3 on line 1 at 30.00"]
    expect cell.waste(2) == (0, 0, 60) and cell.waste(3) == (0, 0, 30)
  })
}

test "a refused increase is drafted again once a buyer asks again" {
  with_server(() => {
    cell = revised_cell("confirmed", 7)
    _ = cell.supplier.answer(cell.approve_next(), "refuse")
    expect cell.revise([("A", "cam", 8)]).json_at("changes") == "[]"
    expect cell.forget_refusals(1).status() == 200
    expect cell.open_changes() == ["draft increase of 3 on line 1 at 0.00"]
  })
}

test "a line's refusals end when its status changes" {
  with_server(() => {
    cell = revised_cell("confirmed", 7)
    _ = cell.supplier.answer(cell.approve_next(), "refuse")
    _ = cell.revise([("A", "cam", 2)])
    _ = cell.supplier.answer(cell.approve_next(), "refuse")
    (unmoved, moved) = (cell.advance(1, "confirmed"), cell.advance(1, "shipped"))
    for refusal in ["refused_cut", "refused_increase"] {
      expect unmoved.json_at(refusal) == "true" and moved.json_at(refusal) == "false"
    }
  })
}

// ## Writes that take no body

const stray_quantity: Str = `{"quantity": 2}`

fn expect_unknown_field(reply: Reply, field: Str) {
  expect reply.status() == 400
  expect reply.text_at("code") == "unknown_name" and reply.text_at("field") == field
}

test "a supplier who answers part of a change isn't recorded as answering all of it" {
  with_server(() => {
    cell = cylinder_cell()
    _ = cell.revise([("A", "CYL-40", 4)])
    (path, supplier) = ("/supplier/changes/{cell.approve_next()}", cell.supplier.client)
    for answer in ["accept", "refuse"] {
      expect_unknown_field(supplier.post("{path}/{answer}", stray_quantity), "quantity")
    }

    for body in ["[]", "junk"] { expect supplier.post("{path}/accept", body).status() == 400 }
    expect cell.lines() == ["line 1 of order 1: 10 confirmed, at first 10"]
    expect cell.open_changes() == ["sent cancellation of 6 on line 1 at 10.00"]

    expect supplier.post("{path}/accept", `{}`).status() == 200
    expect cell.lines() == ["line 1 of order 1: 4 confirmed, at first 10"]
    expect cell.waste(2) == (60, 0, 0)
  })
}

test "a buyer's or an admin's write that takes no body refuses a field, and changes nothing" {
  with_server(() => {
    cell = cylinder_cell()
    _ = (cell.deliver(1, "shipped", 4), cell.revise([("A", "CYL-40", 7)]))
    _ = cell.supplier.answer(cell.approve_next(), "refuse")
    (draft, unsent) = (cell.changes()[0].id, cell.order("unsent", 3, "arm"))
    for (person, method, path, status) in [
      (cell.buyer, "POST", "{cell.path}/changes/{draft}/approve", 200),
      (cell.buyer, "POST", "{cell.path}/lines/{unsent}/discard", 200),
      (cell.buyer, "POST", "{cell.path}/deliveries/1/undo", 200),
      (cell.buyer, "DELETE", "{cell.path}/lines/1/refusals", 200),
      (admin(), "POST", "/accounts/{cell.supplier.id}/token", 201),
    ] {
      before = cell.listings()
      expect_unknown_field(person.call(method, path, stray_quantity), "quantity")
      expect cell.engineer.call(method, path, stray_quantity).status() == 403
      expect cell.listings() == before
      expect cell.supplier.client.get("/supplier/lines").status() == 200
      expect person.call(method, path, "").status() == status
    }
  })
}

// ## The whole server

test "a long run of revisions, orders and answers agrees with a plain model" {
  set_time_limit(5m)
  seed: u64 = each(1, 2, 3)
  with_server(() => {
    walked = model.walk(seed, steps: 400)
    expect model.kinds_of_step.filter(kind => not walked.kinds.has(kind)) == [] and walked.fees > 0
  })
}

test "a run that's mostly deliveries and undos agrees with the plain model" {
  set_time_limit(5m)
  seed: u64 = each(1, 2)
  with_server(() => {
    walked = model.walk(seed, steps: 300, is_mostly_deliveries: true)
    expect model.rare_kinds_of_step.filter(kind => not walked.kinds.has(kind)) == []
  })
}

// `stet test --for 5m` gives this one new seeds.
test "a short run from any seed agrees with the plain model" (seed: u64) {
  set_time_limit(5m)
  with_server(() => _ = model.walk(seed, steps: 50))
}

// The integrator's people may see every supplier's lines, so here they're the staff.
fn set_up_supplier(name: Str) -> Customer {
  cell = new_cell(name)
  parts: List<Text> = ["{name} cam", "{name} arm", "{name} belt", "{name} vise", "{name} jig"]
  _ = cell.revise(parts.map(part => ("A", part[..], 5)))
  for part in parts { _ = cell.order("confirmed", 5, part) }
  _ = cell.revise(parts.map(part => ("A", part[..], 2)))
  for _ in 0..3 { _ = cell.approve_next() }
  on_its_way = cell.order("unsent", 3, "{name} rail")
  for status in ["confirmed", "shipped"] { _ = cell.advance(on_its_way, status) }
  _ = cell.deliver(on_its_way, "received", 1, "{name} note")
  _ = cell.undo(cell.deliver(on_its_way, "received", 1, "{name} slip").int_at("id"))
  for list in ["/supplier/lines", "/supplier/changes"] {
    next = cell.supplier.client.get("{list}?limit=1").text_at("next")
    _ = cell.supplier.client.get("{list}?after={next}")
  }

  Customer {
    people: [cell.supplier.client],
    staff: [admin(), cell.lead, cell.engineer, cell.buyer],
    staff_only: ["/accounts", "/suppliers", "/projects/*"],
  }
}

test "each route keeps suppliers apart" {
  set_time_limit(5m)

  // Trying this route as the admin would sign the others out. The next test covers who may call it.
  access_test.run(with_server, set_up_supplier, [:untested("/accounts/:id/token")])
}

test "a supplier can't tell that there's an unsent line, or a draft" {
  set_time_limit(5m)
  is_line = each(true, false)
  two_worlds.run(with_server, worlds => {
    cell = new_cell()
    _ = cell.revise([("A", "cam", 5)])
    _ = cell.order("confirmed", 5)
    _ = cell.revise([("A", "cam", 3)])
    _ = cell.approve_next()
    _ = worlds.secretly(owner: cell.lead, outsiders: [cell.supplier.client, anonymous()], () => {
      if is_line {
        cell.post_order(Order { supplier_id: cell.supplier.id, quantity: 2 })
      } else {
        cell.revise_from(2, [("A", "cam", 1)])
      }
    })

    // Change 2 is the draft, where there is one.
    for answer in ["accept", "refuse"] { expect cell.supplier.answer(2, answer).status() == 404 }
    expect cell.supplier.answer(1, "refuse").status() == 200
    worlds.also_get(["/supplier/changes?status=draft&status=withdrawn", "/supplier/lines?limit=1"])
  })
}

test "a supplier can't tell what a rival charges, or how it answered" {
  set_time_limit(5m)
  is_price = each(true, false)
  two_worlds.run(with_server, worlds => {
    (cell, rival) = (new_cell(), add_account("Rival", "supplier"))
    outsiders = [cell.supplier.client]
    _ = cell.revise([("A", "cam", 7)])
    _ = cell.order("confirmed", 5)
    order = Order { supplier_id: rival.id, status: "confirmed", quantity: 2, confirmed_fee: 1 }
    if is_price {
      _ = worlds.secretly_either(
        owner: rival.client,
        outsiders,
        () => cell.post_order(order),
        () => cell.post_order(Order { ..order, unit_price: 7 }),
      )
    } else {
      _ = cell.post_order(order)
    }

    _ = cell.revise([("A", "cam", 3)])
    (theirs, ours) = (cell.approve_next(), cell.approve_next())
    if not is_price {
      _ = worlds.secretly_either(
        owner: rival.client,
        outsiders,
        () => rival.answer(theirs, "accept"),
        () => rival.answer(theirs, "refuse"),
      )
    }

    for answer in ["accept", "refuse"] {
      expect cell.supplier.answer(theirs, answer).status() == 404
    }

    expect cell.supplier.answer(ours, "refuse").status() == 200
    worlds.also_get(["/supplier/changes?status=accepted", "/supplier/changes?limit=1"])
  })
}

// The role, the method and the path of each.
const write_routes: [(Str, Str, Str)] = [
  ("admin", "POST", "/accounts"),
  ("admin", "POST", "/accounts/99/token"),
  ("lead", "POST", "/projects"),
  ("engineer", "POST", "/projects/1/revisions"),
  ("buyer", "POST", "/projects/1/lines"),
  ("buyer", "PUT", "/projects/1/lines/1/status"),
  ("buyer", "POST", "/projects/1/lines/1/deliveries"),
  ("buyer", "POST", "/projects/1/deliveries/1/undo"),
  ("buyer", "POST", "/projects/1/lines/1/discard"),
  ("buyer", "DELETE", "/projects/1/lines/1/refusals"),
  ("buyer", "POST", "/projects/1/changes/1/approve"),
  ("supplier", "POST", "/supplier/changes/1/accept"),
  ("supplier", "POST", "/supplier/changes/1/refuse"),
]

fn people_by_role(cell: Cell) -> List<(Text, TestClient)> {
  [
    ("admin", admin()),
    ("lead", cell.lead),
    ("engineer", cell.engineer),
    ("buyer", cell.buyer),
    ("supplier", cell.supplier.client),
  ]
}

test "each write is for one role" {
  with_server(() => {
    people = people_by_role(new_cell())
    for (role, method, path) in write_routes {
      for (own_role, person) in people {
        expect (person.call(method, path, "").status() == 403) == (own_role != role)
      }
    }
  })
}

// Most of these paths name a row that doesn't exist, so this also shows that 400 comes before 404.
test "each write refuses a bad body in the same words, once its caller has been let in" {
  with_server(() => {
    cell = new_cell()
    people = people_by_role(cell)
    for body in [`{"colour": 2}`, `{"colour": null}`, "[]", "null", "2", " ", "colour=2", `{} {}`] {
      usual = cell.lead.post("/projects", body)
      expect usual.status() == 400
      for (role, method, path) in write_routes {
        expect anonymous().call(method, path, body).status() == 401
        for (own_role, person) in people {
          reply = person.call(method, path, body)
          expect reply.status() == if own_role == role { 400 } else { 403 }
          if own_role == role { expect reply.body == usual.body }
        }
      }
    }
  })
}
