// These tests run the real server beside an empty database, on a simulated network and clock.
import sql
import tasks
import server/access_test { Customer }
import server/db { Schema }
import server/scenarios { Reply, TestClient, anonymous }
import server/test_db
import server/two_worlds
import ./clients {
  Cell, Order, add_account, admin, conflict_code, cylinder_cell, expect_hidden_character, new_cell,
  revised_cell, test_keys, undone,
}
import ./model
import ./planning { Status }
import ./rows { LineRow, is_saved }
import ./values { Name }

with scenarios
with Keys, KeyChecks = test_keys()

pub fn with_server(scene: fn()) { test_db.run(main, database.Migrations.steps, scene) }

// Runs the server on a database that has only had these steps. It has project 1, supplier 2 and
// whatever `rows` adds, and the scene is given new people for that project.
pub fn with_old_database(steps: [db.Step], rows: [Sql], scene: fn(Cell)) {
  owners: List<Sql> = [
    "insert into account (name, role) values ('Acme', 'supplier')",
    "insert into project (name) values ('Old cell')",
  ]
  test_db.run(main, steps, inserts: owners + rows, () => {
    scene(Cell { ..new_cell(), id: 1, path: "/projects/1" })
  })
}

// ## Accounts

test "only an admin hands out tokens, and a new token ends the last one" {
  with_server(() => {
    lead = add_account("Lena", "lead")
    path = "/accounts/{lead.id}/token"
    expect anonymous().post(path, "").status() == 401
    expect lead.client.post(path, "").status() == 403
    expect admin().post(path, "").status() == 201
    expect lead.client.post(path, "").status() == 401
  })
}

// ## Projects

test "a lead starts a project, which employees see and suppliers don't" {
  with_server(() => {
    (lead, buyer) = (add_account("Lena", "lead").client, add_account("Bo", "buyer").client)
    expect buyer.post("/projects", `{"name":"Weld cell"}`).status() == 403
    expect lead.post("/projects", `{"name":"Weld cell"}`).status() == 201
    expect lead.post("/projects", `{"name":"Weld cell"}`).text_at("code") == "name_taken"
    expect buyer.get("/projects").json_at("items") == `[{"id":1,"name":"Weld cell"}]`
    expect add_account("Acme", "supplier").client.get("/projects").status() == 403
  })
}

// ## Revisions

test "a revision is kept, and compared with the one before" {
  with_server(() => {
    cell = new_cell()
    _ = cell.revise([("A", "cam", 2), ("A", "arm", 1)])
    reply = cell.revise([("B", "cam", 3), ("A", "arm", 1)])
    moves = `"moves":[{"from":"A","to":"B","quantity":2}]`
    expected = `[{"part":"cam","required_before":2,"required_after":3,` + moves + "}]"
    expect reply.int_at("number") == 2 and reply.json_at("differences") == expected
    expect cell.get("/revisions/2").json_at("differences") == expected
    expect cell.get("/revisions/1").json_at("items.1")
      == `{"station":"A","part":"cam","quantity":2}`
    expect cell.get("/revisions/3").status() == 404
    expect cell.lead.get("/projects/9/revisions").status() == 404
  })
}

test "a parts list that's unclear is refused" {
  with_server(() => {
    cell = new_cell()
    expect cell.revise_from(0, [("A", "cam", 1), ("A", "cam", 2)]).text_at("field") == "items[1]"
    expect cell.revise_from(0, [("A", "cam", 0)]).status() == 400
    expect cell.revise_from(0, [("A", "cam ", 1)]).status() == 400

    // Leaving the list out mustn't be taken to mean that nothing is needed.
    for body in [`{"based_on":0}`, `{"based_on":0,"items":null}`] {
      expect cell.engineer.post("{cell.path}/revisions", body).status() == 400
    }

    expect cell.get("/revisions").int_at("items.size") == 0
  })
}

// ## Purchase lines

test "a line only moves forward, and only in its own project" {
  with_server(() => {
    (cell, other) = (new_cell(), new_cell("Paint cell"))
    line = cell.order("unsent", 4)
    expect cell.advance(line, "shipped").text_at("status") == "shipped"
    expect cell.advance(line, "shipped").status() == 200
    expect cell.advance(line, "confirmed").text_at("code") == "goes_backward"
    expect other.advance(line, "received").status() == 404
    expect cell.get("/lines?part=cam").text_at("items.0.status") == "shipped"
    expect cell.get("/lines?part=arm").int_at("items.size") == 0
    expect other.get("/lines").int_at("items.size") == 0
  })
}

test "a line needs a supplier, and amounts that make sense" {
  with_server(() => {
    cell = new_cell()
    expect cell.buyer.get("/suppliers").json_at("items") == `[{"id":5,"name":"Weld cell supplier"}]`
    usual = Order { supplier_id: cell.supplier.id }
    for (order, field) in [
      (Order { ..usual, supplier_id: 1 }, "supplier_id"),
      (Order { ..usual, quantity: 0 }, "quantity"),
      (Order { ..usual, quantity: 100_001 }, "quantity"),
      (Order { ..usual, shipped_fee: -0.01 }, "shipped_fee"),
      (Order { ..usual, status: "lost" }, "status"),
    ] {
      reply = cell.post_order(order)
      expect reply.status() == 400 and reply.text_at("field") == field
    }
  })
}

test "a line that a buyer adds is its own order, for its supplier too" {
  with_server(() => {
    cell = revised_cell("confirmed", 5)
    expect cell.post_order(Order { supplier_id: cell.supplier.id }).int_at("order_id") == 2
    expect cell.advance(2, "confirmed").int_at("order_id") == 2
    for listed in [cell.get("/lines"), cell.supplier.client.get("/supplier/lines")] {
      expect listed.int_at("items.0.order_id") == 1 and listed.int_at("items.1.order_id") == 2
    }
  })
}

// ## Part names

// Five of the part are listed at weld, and confirmed on line 1. They're saved without the server,
// as if that had been before the rule on hidden characters.
fn saved_cell(part: Str, has_line: Bool = true) -> Cell {
  cell = new_cell("Old cell")
  expect is_saved([
    "insert into revision (project_id, number, note, author_id) values ({cell.id}, 1, '', 1)",
    "insert into revision_item values ({cell.id}, 1, {part}, 'weld', 5)",
  ])
  line = LineRow { project: cell.id, part, supplier: cell.supplier.id, units: 5 }
  if has_line { expect is_saved([line.insert()]) }
  cell
}

test "an invisible character doesn't turn a move into a cancellation and a purchase" {
  with_server(() => {
    cell = saved_cell("CAM-2")
    pasted = cell.revise_from(1, [("inspect", "CAM-2\u{200b}", 5)])
    expect_hidden_character(pasted, "items[0].part", "U+200B")
    expect cell.get("/revisions").int_at("items.size") == 1 and cell.changes("").is_empty()

    moved = cell.revise([("inspect", "CAM-2", 5)])
    expect moved.int_at("number") == 2 and moved.int_at("differences.0.moves.0.quantity") == 5
    expect moved.json_at("changes") == "[]" and moved.int_at("coverage.0.to_buy") == 0
  })
}

test "a refusal points at the part name, and gives its first hidden character" {
  with_server(() => {
    cell = saved_cell("CAM-2")
    items = [("weld", "CAM-2", 5), ("weld", "arm", 1), ("inspect", "\u{feff}CAM\u{ad}-2", 1)]
    expect_hidden_character(cell.revise_from(1, items), "items[2].part", "U+FEFF")
    for (part, code) in [
      ("M8\u{a0}bolt", "U+00A0"),
      ("CAM-2\u{200e}", "U+200E"),
      ("CAM\t2", "U+0009"),
      ("CAM\u{0}2", "U+0000"),
      ("x".repeat(100) + "\u{200b}", "U+200B"),
      ("CAM-2\u{200b}\t", "U+200B"),
      (" CAM-2\u{e0001}", "U+E0001"),
    ] {
      expect_hidden_character(
        cell.post_order(Order { part, supplier_id: cell.supplier.id }),
        "part",
        code,
      )
    }

    expect cell.get("/lines").int_at("items.size") == 1
  })
}

test "a part name that's empty, too long or has a plain space at an end is told so" {
  with_server(() => {
    cell = new_cell()
    reason = "must be 1 to 100 characters, with no space at either end"
    for part in ["", "x".repeat(101), " cam", "cam "] {
      expect cell.revise_from(0, [("A", part, 1)]).text_at("error") == "items[0].part: {reason}"
      expect cell.post_order(Order { part, supplier_id: cell.supplier.id }).text_at("error")
        == "part: {reason}"
    }
  })
}

test "part names in any alphabet are compared exactly, and other names may have hidden characters" {
  with_server(() => {
    cell = saved_cell("CAM-2")
    parts = ["Düse", "M8 × 20", "cam-2", "减速机"]
    station = "in\u{200c}spect"
    reply = cell.revise([(station, "CAM-2", 5)] + parts.map(part => (station, part, 1)))
    expect reply.json_at("changes") == "[]" and reply.int_at("coverage.0.to_buy") == 0
    for at, part in parts {
      expect reply.text_at("coverage.{at + 1}.part") == part
      expect reply.int_at("coverage.{at + 1}.to_buy") == 1
    }

    expect new_cell("Paint\u{a0}cell\u{200b}").get("/revisions").status() == 200
  })
}

test "a saved name with a hidden character is still revised, canceled, found, bought and returned" {
  with_server(() => {
    part = "CAM-2\u{200b}"
    cell = saved_cell(part)
    _ = cell.revise([("inspect", part, 3)])
    expect cell.open_changes() == ["draft cancellation of 2 on line 1 at 20.00"]
    expect cell.supplier.answer(cell.approve_next(), "accept").status() == 200
    expect cell.waste(2) == (40, 0, 0)
    expect cell.get("/lines?part={part.percent_encode()}").int_at("items.0.id") == 1

    expect cell.advance(cell.order("unsent", 1, part), "received").status() == 200
    _ = cell.revise([("inspect", part, 6)])
    expect cell.open_changes() == ["draft increase of 2 on line 1 at 0.00"]
    expect cell.supplier.answer(cell.approve_next(), "accept").status() == 200

    _ = (cell.advance(1, "shipped"), cell.revise([("inspect", part, 5)]))
    expect cell.supplier.answer(cell.approve_next(), "accept").text_at("kind") == "return"
    expect cell.balance(part) == (5, 5, 0, 0)
  })
}

test "a saved name lets in no other name, and isn't let into another project" {
  with_server(() => {
    part = "CAM-2\u{200b}"
    (other, cell) = (new_cell(), saved_cell(part))
    items = [("inspect", part, 3), ("inspect", "CAM-3\u{200b}", 1)]
    expect_hidden_character(cell.revise_from(1, items), "items[1].part", "U+200B")
    expect_hidden_character(other.revise_from(0, [("weld", part, 5)]), "items[0].part", "U+200B")
  })
}

test "when a revision drops a saved name as it's ordered, the order comes first or is refused" {
  with_server(() => {
    part = "CAM-2\u{200b}"
    cell = saved_cell(part, has_line: false)
    replies = simulate(only: [], () => tasks.map_index(2, i => match i {
      0 => cell.revise_from(1, [])
      else => cell.post_order(Order { part, supplier_id: cell.supplier.id })
    }))

    // A part that's no longer listed only has coverage if it has a line.
    came_first = replies[0].int_at("coverage.size") == 1
    expect replies[1].status() == if came_first { 201 } else { 400 }
  })
}

// Where a name was before a request sent it.
type Place = nowhere | other_project | older_list | latest_list | line | emptied_line

fn cell_with_name_in(place: Place, part: Str) -> Cell {
  if place is :nowhere { return new_cell() }
  cell = saved_cell(part, has_line: place is not :older_list | :latest_list)
  if place is :other_project { return new_cell() }
  if place is not :latest_list { _ = cell.revise([]) }
  if place is :emptied_line { _ = cell.supplier.answer(cell.approve_next(), "accept") }
  cell
}

// A character at the edge of one of the model's ranges, or just outside it.
data Edge { range: u8, side: Side }
type Side = first | last | below | above

fn Edge.char(self) -> Char {
  (first, last) = model.hidden_ranges[Int(@range) % model.hidden_ranges.size]
  code = match @side {
    :first => first
    :last => last
    :below => first - 1
    :above => last + 1
  }

  Char.of(u32(max(code, 0))) else panic("no range is beside a surrogate")
}

test "no project gains a name with a hidden character, and each keeps those that it has" (
  edges: [Edge; 2],
  is_at_ends: Bool,
  drawn_place: Place,
  is_line: Bool,
) {
  set_time_limit(5m)
  (one, two) = (edges[0].char(), edges[1].char())
  part = if is_at_ends { "{one}CAM-2{two}" } else { "C{one}AM{two}-2" }
  hidden = part.char_list().first_where(c => model.is_hidden(Int(c)))
  could_be_saved = Name.of(part) is not none
  place = if could_be_saved { drawn_place } else { :nowhere }

  with_server(() => {
    cell = cell_with_name_in(place, part)
    before = cell.listings()
    (reply, field) = if is_line {
      (cell.post_order(Order { part, supplier_id: cell.supplier.id }), "part")
    } else {
      latest = cell.get("/revisions").int_at("items.size")
      (cell.revise_from(latest, [("A", "arm", 1), ("A", part, 1)]), "items[1].part")
    }

    if could_be_saved and (hidden is none or place is :latest_list | :line | :emptied_line) {
      expect reply.status() == 201
      (required, committed, _, _) = cell.balance(part)
      expect if is_line { committed > 0 } else { required == 1 }
      return
    }

    expect reply.status() == 400 and reply.text_at("field") == field and cell.listings() == before
    if hidden is some(c) {
      expect_hidden_character(reply, field, "U+{Int(c).hex(4).upper_ascii()}")
    }
  })
}

// ## Coverage

test "the lead sees what's uncovered, by the latest list and this project's lines" {
  with_server(() => {
    (cell, other) = (new_cell(), new_cell("Paint cell"))
    for status in ["unsent", "confirmed", "shipped", "received"] { _ = cell.order(status, 1) }
    expect cell.balance() == (0, 4, 0, 4)

    _ = cell.revise([("A", "cam", 9), ("A", "belt", 1)])
    _ = cell.revise([("A", "cam", 1), ("B", "cam", 2), ("B", "arm", 2)])
    for _ in 0..3 { _ = other.revise([("A", "cam", 7)]) }
    _ = other.order("received", 5, "arm")
    expect cell.balance() == (3, 4, 0, 1)
    expect cell.get("/coverage?only_uncovered=true").json_at("parts")
      == `[{"part":"arm","required":2,"committed":0,"uncovered":2,"surplus":0,"to_buy":2,`
        + `"stranded":0,"shipped":0,"received":0}]`
  })
}

test "coverage says how many units are shipped and received, in a revision's reply too" {
  with_server(() => {
    cell = new_cell()
    for at, status in ["unsent", "confirmed", "shipped", "received", "shipped"] {
      _ = cell.order(status, 1 << at)
    }

    expect cell.progress() == (31, 20, 8)
    expect cell.revise([("A", "cam", 2)]).json_at("coverage")
      == cell.get("/coverage").json_at("parts")
  })
}

// ## Drafts

test "a part that moves between stations causes no purchase" {
  with_server(() => {
    cell = new_cell()
    _ = cell.revise([("A", "cam", 3), ("B", "cam", 1)])
    _ = cell.order(each("unsent", "received"), 4)
    reply = cell.revise([("B", "cam", 2), ("C", "cam", 2)])
    expect reply.int_at("differences.0.moves.size") == 2 and reply.json_at("changes") == "[]"
    expect reply.int_at("coverage.0.to_buy") == 0 and cell.balance() == (4, 4, 0, 0)
    expect cell.changes("").is_empty()
  })
}

test "freed units are reused, and only the remainder is drafted" {
  with_server(() => {
    cell = new_cell()
    _ = cell.revise([("A", "cam", 4)])
    _ = cell.order("confirmed", 4)
    expect cell.revise([("A", "cam", 1), ("B", "cam", 5)]).json_at("changes.0")
      == `{"id":1,"line_id":1,"part":"cam","supplier_id":5,`
        + `"kind":"increase","quantity":2,"fee_per_unit":0.00,"status":"draft"}`
    expect cell.balance() == (6, 4, 2, 0)

    // The buyer gets them elsewhere, so the amendment isn't needed.
    _ = cell.order("received", 2)
    expect cell.open_changes().is_empty()
  })
}

test "surplus is drafted where the fee is lowest, and again when a fee changes" {
  with_server(() => {
    cell = new_cell()
    _ = cell.revise([("A", "cam", 8)])
    for status in ["received", "shipped", "confirmed", "unsent"] { _ = cell.order(status, 2) }
    _ = cell.revise([("A", "cam", 3)])
    expect cell.open_changes() == [
      "draft decrease of 2 on line 4 at 0.00",
      "draft cancellation of 2 on line 3 at 10.00",
      "draft goods_return of 1 on line 2 at 20.00",
    ]

    _ = cell.advance(3, "received")
    expect cell.open_changes() == [
      "draft decrease of 2 on line 4 at 0.00",
      "draft goods_return of 2 on line 2 at 20.00",
      "draft goods_return of 1 on line 1 at 30.00",
    ]
    expect cell.balance() == (3, 8, 0, 5)
  })
}

// ## Approvals and answers

test "surplus stays on order until the supplier accepts" {
  with_server(() => {
    cell = revised_cell("confirmed", 2)
    expect cell.supplier.answer(1, "accept").status() == 404
    expect cell.supplier.client.get("/supplier/changes").int_at("items.size") == 0
    expect cell.approve(1).text_at("status") == "sent"
    expect cell.approve(1).text_at("code") == "not_a_draft"
    expect cell.supplier.client.get("/supplier/changes?status=sent").int_at("items.0.quantity") == 3
    expect cell.balance() == (2, 5, 0, 3)

    expect cell.buyer.post("/supplier/changes/1/accept", "").status() == 403
    expect add_account("Rival", "supplier").answer(1, "accept").status() == 404
    expect cell.supplier.answer(1, "accept").text_at("status") == "accepted"
    expect cell.supplier.answer(1, each("accept", "refuse")).text_at("code") == "not_open"
    expect cell.balance() == (2, 2, 0, 0) and cell.open_changes().is_empty()
  })
}

test "an unsent line changes at once, and its supplier never sees that" {
  with_server(() => {
    required = each(2, 7)
    cell = revised_cell("unsent", required)
    expect cell.approve(1).text_at("status") == "applied"
    expect cell.balance() == (required, required, 0, 0)
    expect cell.supplier.client.get("/supplier/lines").int_at("items.size") == 0

    _ = cell.advance(1, "confirmed")
    expect cell.supplier.client.get("/supplier/lines").int_at("items.0.quantity") == required
    expect cell.supplier.client.get("/supplier/changes").int_at("items.size") == 0
  })
}

test "a shortage stays uncovered until an increase is accepted" {
  with_server(() => {
    cell = revised_cell("confirmed", 7)
    _ = cell.approve(1)
    expect cell.balance() == (7, 5, 2, 0) and cell.get("/coverage").int_at("parts.0.to_buy") == 0
    _ = cell.supplier.answer(1, "accept")
    expect cell.balance() == (7, 7, 0, 0)

    _ = cell.revise([("A", "cam", 8)])
    _ = cell.supplier.answer(cell.approve_next(), "refuse")
    expect cell.get("/coverage").int_at("parts.0.to_buy") == 1 and cell.open_changes().is_empty()
  })
}

test "after a refusal the next cheapest line is tried, and the first again once it has moved on" {
  with_server(() => {
    cell = new_cell()
    _ = cell.revise([("A", "cam", 5)])
    _ = (cell.order("confirmed", 3), cell.order("received", 2))
    _ = cell.revise([("A", "cam", 2)])
    expect cell.supplier.answer(cell.approve_next(), "refuse").text_at("status") == "refused"
    expect cell.open_changes() == ["draft goods_return of 2 on line 2 at 30.00"]
    expect cell.balance() == (2, 5, 0, 3) and cell.get("/coverage").int_at("parts.0.stranded") == 1

    _ = cell.advance(1, "shipped")
    expect cell.open_changes() == ["draft goods_return of 3 on line 1 at 20.00"]
  })
}

test "a cancellation is withdrawn if a later revision needs the units" {
  with_server(() => {
    cell = revised_cell("confirmed", 2)
    _ = cell.approve(1)
    expect cell.revise([("A", "cam", 2), ("B", "cam", 3)]).json_at("changes") == "[]"
    expect cell.supplier.client.get("/supplier/changes").text_at("items.0.status") == "withdrawn"
    expect cell.supplier.answer(1, "accept").text_at("code") == "not_open"
    expect cell.balance() == (5, 5, 0, 0)
  })
}

// ## Waste

test "each fee goes to the revision that caused it, in whatever order suppliers answer" {
  with_server(() => {
    cell = new_cell()
    _ = cell.revise([("A", "cam", 6)])
    _ = (cell.order("confirmed", 3), cell.order("received", 3))
    _ = cell.revise([("A", "cam", 4)])
    _ = cell.revise([("A", "cam", 1)])
    _ = cell.revise([("B", "cam", 1), ("B", "arm", 1)])
    expect cell.waste(2) == (0, 0, 20) and cell.waste(3) == (0, 0, 70)

    ids = [cell.approve_next(), cell.approve_next()]
    first = each(0, 1)
    for id in [ids[first], ids[1 - first]] { _ = cell.supplier.answer(id, "accept") }
    expect cell.waste(2) == (20, 0, 0) and cell.waste(3) == (70, 0, 0)
    for blameless in [some(1), some(4), none] { expect cell.waste(blameless) == (0, 0, 0) }
  })
}

test "refused surplus is wasted at its price, until a later revision reuses it" {
  with_server(() => {
    cell = revised_cell("received", 2)
    _ = cell.supplier.answer(cell.approve_next(), "refuse")
    expect cell.waste(2) == (0, 300, 0)
    _ = cell.revise([("A", "cam", 2), ("B", "cam", 2)])
    expect cell.waste(2) == (0, 100, 0) and cell.waste(3) == (0, 0, 0)
  })
}

test "a fee that's been paid stays wasted, even if the units are needed again" {
  with_server(() => {
    cell = revised_cell("shipped", 2)
    _ = cell.supplier.answer(cell.approve_next(), "accept")
    expect cell.revise([("A", "cam", 5)]).int_at("coverage.0.to_buy") == 3
    expect cell.waste(2) == (60, 0, 0) and cell.waste(3) == (0, 0, 0)
  })
}

test "no revision is blamed for what a buyer overorders" {
  with_server(() => {
    cell = revised_cell("confirmed", 3)
    _ = cell.order("received", 4)
    expect cell.waste(2) == (0, 0, 20) and cell.waste(none) == (0, 0, 60)
  })
}

test "a cancellation is charged to its revision, though a buyer overorders while it's out" {
  with_server(() => {
    cell = revised_cell("confirmed", 3)
    _ = cell.approve(1)
    _ = cell.order("received", 3)
    _ = cell.supplier.answer(1, "accept")
    expect cell.waste(2) == (20, 0, 0) and cell.waste(none) == (0, 0, 30)
  })
}

test "a line that's ordered and then discarded takes no blame off a revision" {
  with_server(() => {
    cell = revised_cell("unsent", 3)
    _ = cell.discard(cell.order("unsent", 3))
    _ = cell.advance(1, "confirmed")
    expect cell.waste(2) == (0, 0, 20) and cell.waste(none) == (0, 0, 0)
  })
}

test "discarding an overorder takes back its own surplus, and not a later revision's" {
  with_server(() => {
    cell = revised_cell("unsent", 5)
    mistake = cell.order("unsent", 3)
    _ = cell.revise([("A", "cam", 3)])
    if each(false, true) { _ = cell.advance(1, "confirmed") }
    _ = cell.discard(mistake)
    _ = cell.advance(1, "confirmed")
    _ = cell.supplier.answer(cell.approve_next(), "accept")
    expect cell.waste(3) == (20, 0, 0) and cell.waste(none) == (0, 0, 0)
  })
}

test "discarding a line that a revision dropped leaves a later overorder with its own fee" {
  with_server(() => {
    cell = revised_cell("confirmed", 8)
    dropped = cell.order("unsent", 3)
    _ = cell.revise([("A", "cam", 5)])
    _ = cell.order("received", 3)
    _ = cell.discard(dropped)
    expect cell.waste(3) == (0, 0, 0) and cell.waste(none) == (0, 0, 30)
  })
}

type Few = Int where 1 <= it <= 4
type Event = order(Status, Few) | drop(Few) | confirm_first_line

// The two projects differ only in the line that's discarded. Each unit ends with the same fee, so
// the amounts show how many units each cause is blamed for.
test "after a discard, blame is as if the line had never been ordered" (
  earlier: [Event; 2],
  extra: Few,
  later: [Event; 3],
) {
  set_time_limit(5m)
  with_server(() => {
    reports = [true, false].map(has_mistake => {
      cell = new_cell("Cell {has_mistake}")
      var required = 24
      _ = cell.revise([("A", "cam", required)])
      var lines: List<Int> = [cell.order("unsent", required - 2)], mistake: Int? = none
      for at, event in earlier[..] + later[..] {
        if has_mistake and at == earlier.size { mistake = cell.order("unsent", extra) }
        match event {
          :order(status, units) => lines.push(cell.order(status.name, units))
          :drop(units) => {
            required -= units
            _ = cell.revise([("A", "cam", required)])
          }
          :confirm_first_line => _ = cell.advance(lines[0], "confirmed")
        }
      }

      if mistake is some(line) { _ = cell.discard(line) }
      for line in lines { _ = cell.advance(line, "received") }
      cell.all_waste()
    })

    expect reports[0] == reports[1]
  })
}

test "two cancellations on one line are each charged to their own revision" {
  with_server(() => {
    cell = revised_cell("confirmed", 3)
    first = cell.approve_next()
    _ = cell.revise([])
    _ = cell.supplier.answer(cell.approve_next(), "accept")
    expect cell.waste(2) == (0, 0, 20) and cell.waste(3) == (30, 0, 0)
    _ = cell.supplier.answer(first, "refuse")
    expect cell.waste(2) == (0, 200, 0) and cell.waste(3) == (30, 0, 0)
  })
}

// ## A buyer's corrections

test "a buyer can discard an unsent line, but not one that the supplier has" {
  with_server(() => {
    cell = revised_cell("confirmed", 3)
    mistake = cell.order("unsent", 50)
    expect cell.discard(1).text_at("code") == "already_sent"
    for _ in 0..2 { expect cell.discard(mistake).int_at("quantity") == 0 }
    expect cell.advance(mistake, "confirmed").text_at("code") == "line_is_empty"
    expect cell.open_changes() == ["draft cancellation of 2 on line 1 at 10.00"]
    expect cell.balance() == (3, 5, 0, 2) and cell.waste(2) == (0, 0, 20)
  })
}

test "a refusal outlasts revisions, until a buyer asks again" {
  with_server(() => {
    cell = revised_cell("received", 3)
    _ = cell.supplier.answer(cell.approve_next(), "refuse")
    expect cell.revise([("A", "cam", 2)]).json_at("changes") == "[]"
    expect cell.forget_refusals(1).status() == 200
    expect cell.open_changes() == ["draft goods_return of 3 on line 1 at 30.00"]
    expect cell.waste(2) == (0, 0, 60) and cell.waste(3) == (0, 0, 30)
  })
}

test "a refused increase is drafted again once a buyer asks again" {
  with_server(() => {
    cell = revised_cell("confirmed", 7)
    _ = cell.supplier.answer(cell.approve_next(), "refuse")
    expect cell.revise([("A", "cam", 8)]).json_at("changes") == "[]"
    expect cell.forget_refusals(1).status() == 200
    expect cell.open_changes() == ["draft increase of 3 on line 1 at 0.00"]
  })
}

test "a line's refusals end when its status changes" {
  with_server(() => {
    cell = revised_cell("confirmed", 7)
    _ = cell.supplier.answer(cell.approve_next(), "refuse")
    _ = cell.revise([("A", "cam", 2)])
    _ = cell.supplier.answer(cell.approve_next(), "refuse")
    (unmoved, moved) = (cell.advance(1, "confirmed"), cell.advance(1, "shipped"))
    for refusal in ["refused_cut", "refused_increase"] {
      expect unmoved.json_at(refusal) == "true" and moved.json_at(refusal) == "false"
    }
  })
}

// ## Deliveries

test "delivered units leave for a new line of the order, which only their supplier sees" {
  with_server(() => {
    cell = cylinder_cell()
    reply = cell.deliver(1, "shipped", 4, "DN-1")
    expect reply.status() == 201
    expect reply.body
      == `{"id":1,"order_id":1,"from_line_id":1,"line_id":2,`
        + `"status":"shipped","quantity":4,"reference":"DN-1"}`
    expect cell.lines()
      == ["line 1 of order 1: 6 confirmed, at first 10", "line 2 of order 1: 4 shipped, at first 4"]
    expect cell.progress() == (10, 4, 0) and cell.changes("").is_empty()

    seen = cell.supplier.client.get("/supplier/lines")
    expect seen.int_at("items.0.order_id") == 1 and seen.int_at("items.1.order_id") == 1
    expect add_account("Rival", "supplier").client.get("/supplier/lines").json_at("items") == "[]"
  })
}

test "an order that arrives in installments is cut at each one's own fee" {
  with_server(() => {
    cell = cylinder_cell()
    _ = cell.deliver(1, "shipped", 4, "DN-1")
    _ = cell.revise([("A", "CYL-40", 7)])
    sent = cell.approve_next()
    _ = cell.revise([("A", "CYL-40", 2)])
    expect cell.open_changes() == [
      "sent cancellation of 3 on line 1 at 10.00",
      "draft cancellation of 3 on line 1 at 10.00",
      "draft goods_return of 2 on line 2 at 60.00",
    ]
    expect cell.waste(2) == (0, 0, 30) and cell.waste(3) == (0, 0, 150)

    expect cell.deliver(1, "shipped", 2, "DN-2").int_at("line_id") == 3
    expect cell.open_changes() == [
      "sent cancellation of 3 on line 1 at 10.00",
      "draft cancellation of 1 on line 1 at 10.00",
      "draft goods_return of 4 on line 2 at 60.00",
    ]
    expect cell.waste(2) == (0, 0, 30) and cell.waste(3) == (0, 0, 250)

    expect cell.deliver(1, "shipped", 2, "DN-3").int_at("line_id") == 4
    expect cell.changes("status=withdrawn").any(change => change.id == sent)
    expect conflict_code(cell.supplier.answer(sent, "accept")) == "not_open"
    expect cell.open_changes().sorted() == [
      "draft cancellation of 2 on line 1 at 10.00",
      "draft goods_return of 2 on line 3 at 60.00",
      "draft goods_return of 4 on line 2 at 60.00",
    ]
    for _ in 0..3 {
      expect cell.supplier.answer(cell.approve_next(), "accept").status() == 200
    }

    expect cell.all_waste() == [(0, 0, 0), (0, 0, 0), (80, 0, 0), (300, 0, 0)]

    part = cell.deliver(4, "received", 1, "DN-3")
    expect (part.int_at("order_id"), part.int_at("from_line_id"), part.int_at("line_id"))
      == (1, 4, 5)
    expect conflict_code(cell.deliver(4, "received", 1, "DN-3")) == "already_recorded"
    rest = cell.deliver(4, "received", 1)
    expect rest.status() == 201 and rest.int_at("line_id") == 4
    expect rest.json_at("reference") == "null"
    expect cell.lines() == [
      "line 1 of order 1: 0 confirmed, at first 10",
      "line 2 of order 1: 0 shipped, at first 4",
      "line 3 of order 1: 0 shipped, at first 2",
      "line 4 of order 1: 1 received, at first 2",
      "line 5 of order 1: 1 received, at first 1",
    ]
    expect cell.progress() == (2, 0, 2) and cell.delivered("order_id=1") == [4, 2, 2, 1, 1]
    expect cell.all_waste() == [(0, 0, 0), (0, 0, 0), (80, 0, 0), (300, 0, 0)]
  })
}

test "a refusal stays with the units that are left behind, and ends with the last of them" {
  with_server(() => {
    cell = cylinder_cell()
    _ = cell.revise([("A", "CYL-40", 7)])
    _ = cell.supplier.answer(cell.approve_next(), "refuse")
    expect cell.waste(2) == (0, 900, 0)

    _ = cell.deliver(1, "shipped", 2, "DN-1")
    listed = cell.get("/lines")
    expect listed.int_at("items.0.quantity") == 8
      and listed.json_at("items.0.refused_cut") == "true"
    expect listed.json_at("items.1.refused_cut") == "false"
    expect cell.open_changes() == ["draft goods_return of 2 on line 2 at 60.00"]
    expect cell.get("/coverage").int_at("parts.0.stranded") == 1 and cell.waste(2) == (0, 300, 120)

    _ = cell.deliver(1, "shipped", 8)
    expect cell.open_changes() == ["draft goods_return of 3 on line 1 at 60.00"]
  })
}

test "a sent increase stays on the units that are left behind" {
  with_server(() => {
    cell = cylinder_cell()
    _ = cell.revise([("A", "CYL-40", 12)])
    increase = cell.approve_next()
    _ = cell.deliver(1, "received", 4)
    expect cell.open_changes() == ["sent increase of 2 on line 1 at 0.00"]
    expect cell.supplier.answer(increase, "accept").status() == 200
    expect cell.lines()[0] == "line 1 of order 1: 8 confirmed, at first 10"
    expect cell.progress() == (12, 0, 4) and cell.balance("CYL-40") == (12, 12, 0, 0)
  })
}

test "a delivery saves the status that its units had, even if their whole line moves on" {
  with_server(() => {
    cell = cylinder_cell()
    _ = (cell.deliver(1, "shipped", 4), cell.deliver(2, "received", 1))
    _ = (cell.deliver(1, "received", 6), cell.deliver(2, "received", 3))
    saved = test_db.rows("select from_status from delivery order by id")
    expect saved.flat_map(row => row) == ["confirmed", "shipped", "confirmed", "shipped"]
  })
}

type Setback = drop(Few) | overorder(Few) | send | refuse | accept

type History = no_deliveries | delivered | partly_undone

// The projects differ only in the deliveries and undos. Each unit ends with the same fee, so the
// amounts show how many units each cause is blamed for.
test "deliveries and undos change no order's units, no fee that's been paid and nobody's blame" (
  setbacks: [Setback; 5],
  installments: [Installment; 3],
  undos: [Few; 3],
) {
  set_time_limit(5m)
  with_server(() => {
    outcomes = History.all.map(history => {
      cell = new_cell("Cell {history}")
      var required = 20
      _ = cell.revise([("A", "cam", required)])
      var orders: List<Int> = [cell.order("confirmed", 6), cell.order("shipped", 14)]
      for setback in setbacks {
        match setback {
          :drop(units) => {
            required -= units
            _ = cell.revise([("A", "cam", required)].filter(item => item.2 > 0))
          }
          :overorder(units) => orders.push(cell.order("confirmed", units))
          :send | :refuse | :accept => if not cell.changes("status=draft").is_empty() {
            change = cell.approve_next()
            if setback == :refuse { _ = cell.supplier.answer(change, "refuse") }
            if setback == :accept { _ = cell.supplier.answer(change, "accept") }
          }
        }
      }

      if history is not :no_deliveries {
        for drawn in installments { _ = deliver_some(cell, drawn) }
      }

      for choice in undos {
        listed = cell.get("/deliveries")
        if history is not :partly_undone or listed.int_at("items.size") == 0 { break }
        reply = cell.undo(listed.int_at("items.{choice % listed.int_at("items.size")}.id"))
        expect reply.status() == 200 or conflict_code(reply) == "units_moved_on"
      }

      views = cell.line_views()
      for view in views { _ = cell.advance(view.line.value.id, "received") }
      units = orders.map(order => {
        views.filter(view => view.order_id == order).sum(view => view.line.value.quantity)
      })

      (units, cell.all_waste())
    })

    expect outcomes[0] == outcomes[1] and outcomes[0] == outcomes[2]
  })
}

test "employees list a project's deliveries, oldest first, by order and in pages" {
  with_server(() => {
    (cell, other) = (new_cell(), new_cell("Paint cell"))
    (cams, arms) = (cell.order("confirmed", 9), cell.order("confirmed", 9, "arm"))
    elsewhere = other.order("confirmed", 9)
    first = cell.deliver(arms, "shipped", 3, "DN-1")
    _ = (cell.deliver(cams, "shipped", 4, "DN-1"), other.deliver(elsewhere, "shipped", 5))
    _ = cell.deliver(first.int_at("line_id"), "received", 2)
    expect cell.advance(cams, "shipped").status() == 200

    expect cell.delivered() == [3, 4, 2] and cell.delivered("order_id={arms}") == [3, 2]
    for not_its_order in [elsewhere, first.int_at("line_id"), 99] {
      expect cell.delivered("order_id={not_its_order}").is_empty()
    }

    page = cell.get("/deliveries?limit=1")
    expect page.json_at("items") == "[{first.body}]"
    expect cell.delivered("after={page.text_at("next")}") == [4, 2]

    for employee in [admin(), cell.engineer, cell.buyer] {
      expect employee.get("{cell.path}/deliveries").int_at("items.size") == 3
    }

    expect cell.supplier.client.get("{cell.path}/deliveries").status() == 403
    expect cell.lead.get("/projects/9/deliveries").status() == 404
  })
}

test "a delivery with a bad value is told which" {
  with_server(() => {
    cell = cylinder_cell()
    for (reply, field) in [
      (cell.deliver(1, "shipped", 0), "quantity"),
      (cell.deliver(1, "shipped", 100_001), "quantity"),
      (cell.deliver(1, "confirmed", 1), "status"),
      (cell.deliver(1, "unsent", 1), "status"),
    ] {
      expect reply.status() == 400 and reply.text_at("field") == field
    }

    for reference in ["", " DN-1", "DN\u{0}1", "x".repeat(101)] {
      reply = cell.deliver(1, "shipped", 1, copy reference)
      expect reply.status() == 400 and reply.text_at("field") == "reference"
    }

    expect new_cell("Paint cell").deliver(1, "shipped", 1).status() == 404
    expect cell.delivered().is_empty() and cell.progress() == (10, 0, 0)

    for reference in ["DN-1", "dn-1", "DN\u{2013}1", "é".repeat(100)] {
      expect cell.deliver(1, "shipped", 1, copy reference).text_at("reference") == reference
    }
  })
}

test "a pasted reference doesn't record the same delivery twice" {
  with_server(() => {
    cell = cylinder_cell()
    expect cell.deliver(1, "shipped", 4, "DN-1").status() == 201
    expect_hidden_character(cell.deliver(1, "shipped", 4, "DN-1\u{200b}"), "reference", "U+200B")
    expect_hidden_character(cell.deliver(1, "shipped", 4, "DN\u{a0}1"), "reference", "U+00A0")
    expect cell.progress() == (10, 4, 0)

    for reference in ["DN 1", "Накладная 7"] {
      expect cell.deliver(1, "shipped", 1, copy reference).status() == 201
    }
  })
}

test "a reference is refused for its first hidden character, before any conflict" (
  edges: [Edge; 2],
  is_at_ends: Bool,
  has_too_many: Bool,
) {
  set_time_limit(5m)
  (one, two) = (edges[0].char(), edges[1].char())
  reference = if is_at_ends { "{one}DN-1{two}" } else { "D{one}N{two}-1" }
  with_server(() => {
    cell = cylinder_cell()
    reply = cell.deliver(1, "shipped", if has_too_many { 11 } else { 4 }, copy reference)
    if reference.char_list().first_where(c => model.is_hidden(Int(c))) is some(c) {
      expect_hidden_character(reply, "reference", "U+{Int(c).hex(4).upper_ascii()}")
    } else if reference.trim() != reference {
      expect reply.status() == 400 and reply.text_at("field") == "reference"
    } else if has_too_many {
      expect conflict_code(reply) == "too_many_units"
    } else {
      expect reply.text_at("reference") == reference
    }

    expect cell.delivered().is_empty() == (reply.status() != 201)
  })
}

test "a saved reference with a hidden character is still listed and undone, but not used again" {
  with_server(() => {
    (cell, reference) = (cylinder_cell(), "DN-1\u{200b}")
    expect is_saved([
      "update line set status = 'shipped'",
      "insert into delivery values (7, 1, 1, 1, 1, 'shipped', 10, {reference}, 'confirmed')",
    ])
    expect cell.get("/deliveries").text_at("items.0.reference") == reference
    expect_hidden_character(cell.deliver(1, "shipped", 10, copy reference), "reference", "U+200B")
    expect undone(cell.undo(7)) == "10 confirmed on line 2"
  })
}

test "a delivery is refused for the first reason that applies, and saves nothing" {
  with_server(() => {
    cell = cylinder_cell()
    shipped = cell.deliver(1, "shipped", 3, "DN-1").int_at("line_id")
    received = cell.deliver(1, "received", 1, "DN-2").int_at("line_id")
    (unsent, emptied) = (cell.order("unsent", 1), cell.order("confirmed", 1, "arm"))
    arm_cut = cell.changes().first_where(change => change.line_id == emptied) else panic("no draft")
    _ = (cell.approve(arm_cut.id), cell.supplier.answer(arm_cut.id, "accept"))

    before = cell.listings()
    for (reply, code) in [
      (cell.deliver(1, "shipped", 1, "DN-1"), "already_recorded"),
      (cell.deliver(received, "shipped", 11, "DN-1"), "already_recorded"),
      (cell.deliver(shipped, "received", 1, "DN-2"), "already_recorded"),
      (cell.deliver(unsent, "shipped", 1), "not_confirmed"),
      (cell.deliver(unsent, "received", 11, "DN-2"), "not_confirmed"),
      (cell.deliver(shipped, "shipped", 1), "goes_backward"),
      (cell.deliver(received, "shipped", 11, "DN-2"), "goes_backward"),
      (cell.deliver(received, "received", 1), "goes_backward"),
      (cell.deliver(1, "shipped", 11), "too_many_units"),
      (cell.deliver(1, "shipped", 7), "too_many_units"),
      (cell.deliver(emptied, "shipped", 1), "too_many_units"),
    ] {
      expect conflict_code(reply) == code
    }

    expect cell.listings() == before and cell.delivered() == [3, 1]
  })
}

// Like `cylinder_cell`, with room for just one more line.
fn nearly_full_cell() -> Cell {
  cell = cylinder_cell()
  filler = LineRow { part: "filler", supplier: cell.supplier.id, status: :unsent, units: 0 }
  expect is_saved(["{filler.insert()} from generate_series(2, 9999)"])
  cell
}

test "a full project can only have a whole line delivered" {
  with_server(() => {
    cell = nearly_full_cell()
    expect cell.deliver(1, "shipped", 4).int_at("line_id") == 10_000
    expect conflict_code(cell.deliver(1, "shipped", 7)) == "too_many_units"
    expect conflict_code(cell.deliver(1, "shipped", 5)) == "too_many_lines"
    expect conflict_code(cell.post_order(Order { supplier_id: cell.supplier.id }))
      == "too_many_lines"
    expect cell.deliver(1, "shipped", 6).int_at("line_id") == 1
  })
}

test "a saved name with a hidden character is still delivered" {
  with_server(() => {
    part = "CAM-2\u{200b}"
    cell = saved_cell(part)
    expect cell.deliver(1, "shipped", 2).status() == 201
    expect cell.get("/lines").text_at("items.1.part") == part and cell.progress() == (5, 2, 0)
  })
}

// ## Undoing a delivery

test "a mistaken shipment is undone once, and its reference is used again" {
  with_server(() => {
    cell = cylinder_cell()
    _ = cell.revise([("A", "CYL-40", 2)])
    _ = cell.deliver(1, "shipped", 9, "DN-1")
    expect cell.waste(2) == (0, 0, 430)

    reply = cell.undo(1)
    expect reply.status() == 200 and reply.body == `{"line_id":1,"status":"confirmed","quantity":9}`
    expect cell.lines() == [
      "line 1 of order 1: 10 confirmed, at first 10",
      "line 2 of order 1: 0 shipped, at first 9",
    ]
    expect cell.progress() == (10, 0, 0) and cell.waste(2) == (0, 0, 80)
    expect cell.open_changes() == ["draft cancellation of 8 on line 1 at 10.00"]
    expect cell.delivered().is_empty() and cell.delivered("order_id=1").is_empty()
    expect cell.undo(1).status() == 404

    again = cell.deliver(1, "shipped", 1, "DN-1")
    expect again.status() == 201 and again.int_at("line_id") == 3
    expect cell.lines()[0] == "line 1 of order 1: 9 confirmed, at first 10"
    expect cell.waste(2) == (0, 0, 80) and cell.delivered() == [1]
    expect conflict_code(cell.deliver(1, "shipped", 1, "DN-1")) == "already_recorded"
  })
}

test "an undo withdraws its units' return, and keeps a cancellation that still fits" {
  with_server(() => {
    cell = cylinder_cell()
    _ = (cell.revise([("A", "CYL-40", 7)]), cell.revise([("A", "CYL-40", 2)]))
    _ = cell.deliver(1, "shipped", 6)
    (_, goods_return) = (cell.approve_next(), cell.approve_next())
    expect cell.open_changes()
      == ["sent cancellation of 4 on line 1 at 10.00", "sent goods_return of 4 on line 2 at 60.00"]

    expect cell.undo(1).status() == 200
    expect cell.changes("status=withdrawn").any(change => change.id == goods_return)
    expect conflict_code(cell.supplier.answer(goods_return, "accept")) == "not_open"
    expect cell.open_changes()
      == ["sent cancellation of 4 on line 1 at 10.00", "draft cancellation of 4 on line 1 at 10.00"]
    expect cell.waste(2) == (0, 0, 30) and cell.waste(3) == (0, 0, 50)
  })
}

test "a shipment can't be undone until the receipt of its units has been" {
  with_server(() => {
    cell = cylinder_cell()
    _ = (cell.deliver(1, "shipped", 4), cell.deliver(2, "received", 1))
    expect conflict_code(cell.undo(1)) == "units_moved_on"
    expect undone(cell.undo(2)) == "1 shipped on line 2"
    expect undone(cell.undo(1)) == "4 confirmed on line 1"
    expect cell.lines()[0] == "line 1 of order 1: 10 confirmed, at first 10"
  })
}

// Revision 2 needs 2 cylinders, and delivery 1 has shipped 9 of them as line 2.
fn overshipped_cell() -> Cell {
  cell = cylinder_cell()
  _ = (cell.revise([("A", "CYL-40", 2)]), cell.deliver(1, "shipped", 9, "DN-1"))
  cell
}

fn expect_shipment_is_undone(cell: Cell) {
  expect undone(cell.undo(1)) == "9 confirmed on line 1"
  quantities = cell.line_views().map(view => view.line.value.quantity)
  expect quantities[0] == 10 and quantities.sum() == 10
  expect cell.open_changes() == ["draft cancellation of 8 on line 1 at 10.00"]
  expect cell.waste(2) == (0, 0, 80) and cell.delivered().is_empty()
  expect cell.deliver(1, "shipped", 1, "DN-1").status() == 201
}

test "a shipment that was received in full is undone once that is, however often" {
  times = each(1, 3)
  with_server(() => {
    cell = overshipped_cell()
    recorded = cell.get("/deliveries").body
    for line in 2..2 + times {
      receipt = cell.deliver(line, "received", 9).int_at("id")
      expect undone(cell.undo(receipt)) == "9 shipped on line {line + 1}"
    }

    expect cell.get("/deliveries").body == recorded
    expect_shipment_is_undone(cell)
  })
}

test "a shipment is undone once all of its units are shipped again, on two lines" {
  with_server(() => {
    cell = overshipped_cell()
    _ = (cell.deliver(2, "received", 4), cell.deliver(2, "received", 5))
    expect undone(cell.undo(3)) == "5 shipped on line 4"
    expect conflict_code(cell.undo(1)) == "units_moved_on"
    expect undone(cell.undo(2)) == "4 shipped on line 5"
    expect_shipment_is_undone(cell)
  })
}

test "another shipment's units don't stand in for one that's been received" {
  with_server(() => {
    cell = cylinder_cell()
    _ = (cell.deliver(1, "shipped", 4), cell.deliver(1, "shipped", 4))
    _ = cell.deliver(2, "received", 4)
    _ = cell.deliver(cell.undo(3).int_at("line_id"), "received", 1)
    expect conflict_code(cell.undo(1)) == "units_moved_on" and cell.progress() == (10, 7, 1)
    expect undone(cell.undo(2)) == "4 confirmed on line 1"
    expect cell.lines()[0] == "line 1 of order 1: 6 confirmed, at first 10"
    expect cell.progress() == (10, 3, 1)
  })
}

test "units that had left a line before it shipped aren't that shipment's" {
  with_server(() => {
    cell = cylinder_cell()
    _ = (cell.deliver(1, each("shipped", "received"), 4), cell.deliver(1, "shipped", 6))
    expect undone(cell.undo(1)) == "4 confirmed on line 3"
    _ = cell.advance(3, "shipped")
    expect undone(cell.undo(2)) == "6 confirmed on line 4" and cell.progress() == (10, 4, 0)
  })
}

test "a receipt's undo takes none of the units that left its line before it" {
  with_server(() => {
    cell = overshipped_cell()
    _ = (cell.deliver(2, "received", 4), cell.deliver(2, "received", 5))
    expect undone(cell.undo(2)) == "4 shipped on line 4"
    _ = cell.advance(4, "received")
    expect undone(cell.undo(3)) == "5 shipped on line 5" and cell.progress() == (10, 5, 4)
  })
}

test "a shipment can't be undone once one of its units has been returned" {
  with_server(() => {
    cell = cylinder_cell()
    _ = cell.deliver(1, "shipped", 8)
    _ = cell.revise([("A", "CYL-40", 7)])
    expect cell.open_changes()[1] == "draft goods_return of 1 on line 2 at 60.00"
    goods_return = cell.changes()[1].id
    _ = (cell.approve(goods_return), cell.supplier.answer(goods_return, "accept"))

    expect conflict_code(cell.undo(1)) == "units_moved_on"
    expect cell.lines()[1] == "line 2 of order 1: 7 shipped, at first 8"
    expect cell.delivered() == [8] and cell.waste(2) == (60, 0, 20)
  })
}

test "a line keeps its refusal when its units rejoin it" {
  with_server(() => {
    cell = cylinder_cell()
    _ = cell.revise([("A", "CYL-40", 7)])
    _ = cell.supplier.answer(cell.approve_next(), "refuse")
    _ = cell.deliver(1, "shipped", 2)
    expect undone(cell.undo(1)) == "2 confirmed on line 1"

    line = cell.line_views()[0].line.value
    expect line.quantity == 10 and line.refused_cut
    expect cell.open_changes().is_empty() and cell.waste(2) == (0, 900, 0)
  })
}

test "undoing a whole line's delivery puts its units on a new line, since no status goes back" {
  with_server(() => {
    cell = cylinder_cell()
    _ = cell.revise([("A", "CYL-40", 2)])
    _ = cell.deliver(1, "shipped", 10)
    expect undone(cell.undo(1)) == "10 confirmed on line 2"
    expect cell.lines() == [
      "line 1 of order 1: 0 shipped, at first 10",
      "line 2 of order 1: 10 confirmed, at first 10",
    ]
    expect cell.open_changes() == ["draft cancellation of 8 on line 2 at 10.00"]
    expect cell.waste(2) == (0, 0, 80) and cell.delivered().is_empty()
  })
}

// The supplier has refused what revision 2 called for, and then all of line 1 was shipped.
fn refused_and_shipped_cell(required: Int) -> Cell {
  cell = cylinder_cell()
  _ = cell.revise([("A", "CYL-40", required)])
  _ = (cell.supplier.answer(cell.approve_next(), "refuse"), cell.deliver(1, "shipped", 10))
  cell
}

test "a refused cancellation isn't drafted again when a whole line's delivery is undone" {
  with_server(() => {
    cell = refused_and_shipped_cell(7)
    expect undone(cell.undo(1)) == "10 confirmed on line 2"
    expect cell.lines()[0] == "line 1 of order 1: 0 shipped, at first 10"
    line = cell.line_views()[1].line.value
    expect line.refused_cut and not line.refused_increase
    expect cell.open_changes().is_empty() and cell.waste(2) == (0, 900, 0)

    _ = cell.forget_refusals(2)
    expect cell.open_changes() == ["draft cancellation of 3 on line 2 at 10.00"]
    expect cell.waste(2) == (0, 0, 30)
  })
}

test "a refused increase isn't drafted again when a whole line's delivery is undone" {
  with_server(() => {
    cell = refused_and_shipped_cell(12)
    expect undone(cell.undo(1)) == "10 confirmed on line 2"
    line = cell.line_views()[1].line.value
    expect line.refused_increase and not line.refused_cut
    expect cell.open_changes().is_empty() and cell.get("/coverage").int_at("parts.0.to_buy") == 2
  })
}

test "units that rejoin a line leave its refusals as they are, and a new line has the old ones" {
  with_server(() => {
    cell = cylinder_cell()
    _ = cell.revise([("A", "CYL-40", 7)])
    _ = cell.supplier.answer(cell.approve_next(), "refuse")
    _ = (cell.deliver(1, "shipped", 2), cell.deliver(1, "shipped", 3), cell.forget_refusals(1))
    expect undone(cell.undo(2)) == "3 confirmed on line 1"
    expect not cell.line_views()[0].line.value.refused_cut

    _ = cell.advance(1, "shipped")
    expect undone(cell.undo(1)) == "2 confirmed on line 4"
    expect cell.line_views()[3].line.value.refused_cut
  })
}

test "units start a new line if the one that they left has moved on" {
  with_server(() => {
    cell = cylinder_cell()
    _ = (cell.deliver(1, "received", 4), cell.advance(1, "shipped"))
    expect undone(cell.undo(1)) == "4 confirmed on line 3"
    expect cell.lines() == [
      "line 1 of order 1: 6 shipped, at first 10",
      "line 2 of order 1: 0 received, at first 4",
      "line 3 of order 1: 4 confirmed, at first 4",
    ]
  })
}

test "units rejoin a line that was canceled in full, and its fee stays paid" {
  with_server(() => {
    cell = cylinder_cell()
    _ = (cell.deliver(1, "shipped", 4), cell.revise([("A", "CYL-40", 4)]))
    _ = cell.supplier.answer(cell.approve_next(), "accept")
    expect undone(cell.undo(1)) == "4 confirmed on line 1"
    expect cell.progress() == (4, 0, 0) and cell.waste(2) == (60, 0, 0)
  })
}

test "units rejoin a line only if it wouldn't pass 100,000" {
  (increase, line) = each((1, 1), (2, 3))
  with_server(() => {
    cell = new_cell()
    _ = cell.order("confirmed", 99_999)
    _ = cell.deliver(1, "shipped", 5)
    _ = cell.revise([("A", "cam", 99_999), ("B", "cam", increase)])
    _ = cell.supplier.answer(cell.approve_next(), "accept")
    expect undone(cell.undo(1)) == "5 confirmed on line {line}"
    expect cell.progress() == (99_999 + increase, 0, 0)
  })
}

test "a full project can only undo a delivery whose units rejoin their line" {
  with_server(() => {
    cell = nearly_full_cell()
    _ = (cell.deliver(1, "shipped", 10), cell.deliver(1, "received", 4))
    expect conflict_code(cell.undo(1)) == "units_moved_on"
    expect undone(cell.undo(2)) == "4 shipped on line 1"
    expect conflict_code(cell.undo(1)) == "too_many_lines"
    expect cell.delivered() == [10] and cell.progress() == (10, 10, 0)
  })
}

test "an undo is refused once its line has moved on, and saves nothing" {
  with_server(() => {
    cell = cylinder_cell()
    _ = (cell.deliver(1, "shipped", 4), cell.advance(2, "received"))
    _ = (cell.deliver(1, "shipped", 3), cell.deliver(3, "received", 3))

    // The units of delivery 2 are shipped once more, until their new line moves on as well.
    expect undone(cell.undo(3)) == "3 shipped on line 4"
    _ = cell.advance(4, "received")
    before = cell.listings()
    for delivery in [1, 2] {
      expect conflict_code(cell.undo(delivery)) == "units_moved_on"
    }

    expect cell.listings() == before and cell.delivered() == [4, 3]
  })
}

// The order, the status and the refusals of each of the project's units.
fn all_units(cell: Cell) -> List<(Int, Text)> {
  cell.line_views()
    .flat_map(view => {
      line = view.line.value
      state = "{line.status}, cut {line.refused_cut}, increase {line.refused_increase}"
      List.filled(line.quantity, (view.order_id, state))
    })
    .sorted()
}

// It's of the whole line if it has no `units`.
data Installment { line: Few, units: Few?, skips_shipping: Bool }

// Returns the delivery's id, unless everything has been received.
fn deliver_some(cell: Cell, drawn: Installment) -> Int? {
  on_order = cell.line_views()
    .map(view => view.line.value)
    .filter(line => line.quantity > 0 and line.status is not :received)
  if on_order.is_empty() { return none }
  line = on_order[drawn.line % on_order.size]
  status = if drawn.skips_shipping or line.status is :shipped { "received" } else { "shipped" }
  reply = cell.deliver(line.id, status, min(drawn.units else line.quantity, line.quantity))
  expect reply.status() == 201
  reply.int_at("id")
}

type LineCount = Int where 0 <= it <= 2

test "undoing deliveries, newest first, always works and puts each unit back as it was" (
  refused_increase: Bool,
  refused_cuts: LineCount,
  installments: [Installment; 7],
) {
  set_time_limit(5m)
  with_server(() => {
    cell = new_cell()
    _ = (cell.order("confirmed", 7), cell.order("shipped", 3))
    if refused_increase {
      _ = cell.revise([("A", "cam", 12)])
      _ = cell.supplier.answer(cell.approve_next(), "refuse")
    }

    _ = cell.revise([("A", "cam", 2)])
    for _ in 0..refused_cuts { _ = cell.supplier.answer(cell.approve_next(), "refuse") }

    waste = cell.all_waste()
    var history = List<(Int, List<(Int, Text)>)>()
    for drawn in installments {
      before = all_units(cell)
      history.push((deliver_some(cell, drawn) else break, before))
    }

    for (delivery, before) in history.reversed() {
      expect cell.undo(delivery).status() == 200 and all_units(cell) == before
    }

    expect cell.all_waste() == waste
  })
}

// ## Writes that take no body

const stray_quantity: Str = `{"quantity": 2}`

fn expect_unknown_field(reply: Reply, field: Str) {
  expect reply.status() == 400
  expect reply.text_at("code") == "unknown_name" and reply.text_at("field") == field
}

test "a supplier who answers part of a change isn't recorded as answering all of it" {
  with_server(() => {
    cell = cylinder_cell()
    _ = cell.revise([("A", "CYL-40", 4)])
    (path, supplier) = ("/supplier/changes/{cell.approve_next()}", cell.supplier.client)
    for answer in ["accept", "refuse"] {
      expect_unknown_field(supplier.post("{path}/{answer}", stray_quantity), "quantity")
    }

    for body in ["[]", "junk"] { expect supplier.post("{path}/accept", body).status() == 400 }
    expect cell.lines() == ["line 1 of order 1: 10 confirmed, at first 10"]
    expect cell.open_changes() == ["sent cancellation of 6 on line 1 at 10.00"]

    expect supplier.post("{path}/accept", `{}`).status() == 200
    expect cell.lines() == ["line 1 of order 1: 4 confirmed, at first 10"]
    expect cell.waste(2) == (60, 0, 0)
  })
}

test "a buyer's or an admin's write that takes no body refuses a field, and changes nothing" {
  with_server(() => {
    cell = cylinder_cell()
    _ = (cell.deliver(1, "shipped", 4), cell.revise([("A", "CYL-40", 7)]))
    _ = cell.supplier.answer(cell.approve_next(), "refuse")
    (draft, unsent) = (cell.changes()[0].id, cell.order("unsent", 3, "arm"))
    for (person, method, path, status) in [
      (cell.buyer, "POST", "{cell.path}/changes/{draft}/approve", 200),
      (cell.buyer, "POST", "{cell.path}/lines/{unsent}/discard", 200),
      (cell.buyer, "POST", "{cell.path}/deliveries/1/undo", 200),
      (cell.buyer, "DELETE", "{cell.path}/lines/1/refusals", 200),
      (admin(), "POST", "/accounts/{cell.supplier.id}/token", 201),
    ] {
      before = cell.listings()
      expect_unknown_field(person.call(method, path, stray_quantity), "quantity")
      expect cell.engineer.call(method, path, stray_quantity).status() == 403
      expect cell.listings() == before
      expect cell.supplier.client.get("/supplier/lines").status() == 200
      expect person.call(method, path, "").status() == status
    }
  })
}

// ## The whole server

test "a long run of revisions, orders and answers agrees with a plain model" {
  set_time_limit(5m)
  seed: u64 = each(1, 2, 3)
  with_server(() => {
    walked = model.walk(seed, steps: 400)
    expect model.kinds_of_step.filter(kind => not walked.kinds.has(kind)) == [] and walked.fees > 0
  })
}

test "a run that's mostly deliveries and undos agrees with the plain model" {
  set_time_limit(5m)
  seed: u64 = each(1, 2)
  with_server(() => {
    walked = model.walk(seed, steps: 300, is_mostly_deliveries: true)
    expect model.rare_kinds_of_step.filter(kind => not walked.kinds.has(kind)) == []
  })
}

// `stet test --for 5m` gives this one new seeds.
test "a short run from any seed agrees with the plain model" (seed: u64) {
  set_time_limit(5m)
  with_server(() => _ = model.walk(seed, steps: 50))
}

// The integrator's people may see every supplier's lines, so here they're the staff.
fn set_up_supplier(name: Str) -> Customer {
  cell = new_cell(name)
  parts: List<Text> = ["{name} cam", "{name} arm", "{name} belt", "{name} vise", "{name} jig"]
  _ = cell.revise(parts.map(part => ("A", part[..], 5)))
  for part in parts { _ = cell.order("confirmed", 5, part) }
  _ = cell.revise(parts.map(part => ("A", part[..], 2)))
  for _ in 0..3 { _ = cell.approve_next() }
  on_its_way = cell.order("unsent", 3, "{name} rail")
  for status in ["confirmed", "shipped"] { _ = cell.advance(on_its_way, status) }
  _ = cell.deliver(on_its_way, "received", 1, "{name} note")
  _ = cell.undo(cell.deliver(on_its_way, "received", 1, "{name} slip").int_at("id"))
  for list in ["/supplier/lines", "/supplier/changes"] {
    next = cell.supplier.client.get("{list}?limit=1").text_at("next")
    _ = cell.supplier.client.get("{list}?after={next}")
  }

  Customer {
    people: [cell.supplier.client],
    staff: [admin(), cell.lead, cell.engineer, cell.buyer],
    staff_only: ["/accounts", "/suppliers", "/projects/*"],
  }
}

test "each route keeps suppliers apart" {
  set_time_limit(5m)

  // Trying this route as the admin would sign the others out. The next test covers who may call it.
  access_test.run(with_server, set_up_supplier, [:untested("/accounts/:id/token")])
}

test "a supplier can't tell that there's an unsent line, or a draft" {
  set_time_limit(5m)
  is_line = each(true, false)
  two_worlds.run(with_server, worlds => {
    cell = new_cell()
    _ = cell.revise([("A", "cam", 5)])
    _ = cell.order("confirmed", 5)
    _ = cell.revise([("A", "cam", 3)])
    _ = cell.approve_next()
    _ = worlds.secretly(owner: cell.lead, outsiders: [cell.supplier.client, anonymous()], () => {
      if is_line {
        cell.post_order(Order { supplier_id: cell.supplier.id, quantity: 2 })
      } else {
        cell.revise_from(2, [("A", "cam", 1)])
      }
    })

    // Change 2 is the draft, where there is one.
    for answer in ["accept", "refuse"] { expect cell.supplier.answer(2, answer).status() == 404 }
    expect cell.supplier.answer(1, "refuse").status() == 200
    worlds.also_get(["/supplier/changes?status=draft&status=withdrawn", "/supplier/lines?limit=1"])
  })
}

test "a supplier can't tell what a rival charges, or how it answered" {
  set_time_limit(5m)
  is_price = each(true, false)
  two_worlds.run(with_server, worlds => {
    (cell, rival) = (new_cell(), add_account("Rival", "supplier"))
    outsiders = [cell.supplier.client]
    _ = cell.revise([("A", "cam", 7)])
    _ = cell.order("confirmed", 5)
    order = Order { supplier_id: rival.id, status: "confirmed", quantity: 2, confirmed_fee: 1 }
    if is_price {
      _ = worlds.secretly_either(
        owner: rival.client,
        outsiders,
        () => cell.post_order(order),
        () => cell.post_order(Order { ..order, unit_price: 7 }),
      )
    } else {
      _ = cell.post_order(order)
    }

    _ = cell.revise([("A", "cam", 3)])
    (theirs, ours) = (cell.approve_next(), cell.approve_next())
    if not is_price {
      _ = worlds.secretly_either(
        owner: rival.client,
        outsiders,
        () => rival.answer(theirs, "accept"),
        () => rival.answer(theirs, "refuse"),
      )
    }

    for answer in ["accept", "refuse"] {
      expect cell.supplier.answer(theirs, answer).status() == 404
    }

    expect cell.supplier.answer(ours, "refuse").status() == 200
    worlds.also_get(["/supplier/changes?status=accepted", "/supplier/changes?limit=1"])
  })
}

// The role, the method and the path of each.
const write_routes: [(Str, Str, Str)] = [
  ("admin", "POST", "/accounts"),
  ("admin", "POST", "/accounts/99/token"),
  ("lead", "POST", "/projects"),
  ("engineer", "POST", "/projects/1/revisions"),
  ("buyer", "POST", "/projects/1/lines"),
  ("buyer", "PUT", "/projects/1/lines/1/status"),
  ("buyer", "POST", "/projects/1/lines/1/deliveries"),
  ("buyer", "POST", "/projects/1/deliveries/1/undo"),
  ("buyer", "POST", "/projects/1/lines/1/discard"),
  ("buyer", "DELETE", "/projects/1/lines/1/refusals"),
  ("buyer", "POST", "/projects/1/changes/1/approve"),
  ("supplier", "POST", "/supplier/changes/1/accept"),
  ("supplier", "POST", "/supplier/changes/1/refuse"),
]

fn people_by_role(cell: Cell) -> List<(Text, TestClient)> {
  [
    ("admin", admin()),
    ("lead", cell.lead),
    ("engineer", cell.engineer),
    ("buyer", cell.buyer),
    ("supplier", cell.supplier.client),
  ]
}

test "each write is for one role" {
  with_server(() => {
    people = people_by_role(new_cell())
    for (role, method, path) in write_routes {
      for (own_role, person) in people {
        expect (person.call(method, path, "").status() == 403) == (own_role != role)
      }
    }
  })
}

// Most of these paths name a row that doesn't exist, so this also shows that 400 comes before 404.
test "each write refuses a bad body in the same words, once its caller has been let in" {
  with_server(() => {
    cell = new_cell()
    people = people_by_role(cell)
    for body in [`{"colour": 2}`, `{"colour": null}`, "[]", "null", "2", " ", "colour=2", `{} {}`] {
      usual = cell.lead.post("/projects", body)
      expect usual.status() == 400
      for (role, method, path) in write_routes {
        expect anonymous().call(method, path, body).status() == 401
        for (own_role, person) in people {
          reply = person.call(method, path, body)
          expect reply.status() == if own_role == role { 400 } else { 403 }
          if own_role == role { expect reply.body == usual.body }
        }
      }
    }
  })
}
