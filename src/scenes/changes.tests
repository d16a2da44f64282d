// What's covered, what's drafted for the rest, and what becomes of a draft.
import json
import keys
import server/scenarios
import ../clients { Cell, add_account, cylinder_cell, new_cell, revised_cell, test_keys }
import ../main { with_server }

with scenarios
with Keys, keys.KeyChecks = test_keys()

// ## Coverage

test "the lead sees what's uncovered, by the latest list and this project's lines" {
  with_server(() => {
    (cell, other) = (new_cell(), new_cell("Paint cell"))
    for status in ["unsent", "confirmed", "shipped", "received"] { _ = cell.order(status, 1) }
    expect cell.balance() == (0, 4, 0, 4)

    _ = cell.revise([("A", "cam", 9), ("A", "belt", 1)])
    _ = cell.revise([("A", "cam", 1), ("B", "cam", 2), ("B", "arm", 2)])
    for _ in 0..3 { _ = other.revise([("A", "cam", 7)]) }
    _ = other.order("received", 5, "arm")
    expect cell.balance() == (3, 4, 0, 1)
    expect cell.get("/coverage?only_uncovered=true").json_at("parts")
      == `[{"part":"arm","required":2,"committed":0,"uncovered":2,"surplus":0,"to_buy":2,`
        + `"stranded":0,"shipped":0,"received":0}]`
  })
}

test "coverage says how many units are shipped and received, in a revision's reply too" {
  with_server(() => {
    cell = new_cell()
    for at, status in ["unsent", "confirmed", "shipped", "received", "shipped"] {
      _ = cell.order(status, 1 << at)
    }

    expect cell.progress() == (31, 20, 8)
    expect cell.revise([("A", "cam", 2)]).json_at("coverage")
      == cell.get("/coverage").json_at("parts")
  })
}

// ## Drafts

test "a part that moves between stations causes no purchase" {
  with_server(() => {
    cell = new_cell()
    _ = cell.revise([("A", "cam", 3), ("B", "cam", 1)])
    _ = cell.order(each("unsent", "received"), 4)
    reply = cell.revise([("B", "cam", 2), ("C", "cam", 2)])
    expect reply.int_at("differences.0.moves.size") == 2 and reply.json_at("changes") == "[]"
    expect reply.int_at("coverage.0.to_buy") == 0 and cell.balance() == (4, 4, 0, 0)
    expect cell.changes("").is_empty()
  })
}

test "freed units are reused, and only the remainder is drafted" {
  with_server(() => {
    cell = new_cell()
    _ = cell.revise([("A", "cam", 4)])
    _ = cell.order("confirmed", 4)
    expect cell.revise([("A", "cam", 1), ("B", "cam", 5)]).json_at("changes.0")
      == `{"id":1,"line_id":1,"part":"cam","supplier_id":5,`
        + `"kind":"increase","quantity":2,"fee_per_unit":0.00,"status":"draft"}`
    expect cell.balance() == (6, 4, 2, 0)

    // The buyer gets them elsewhere, so the amendment isn't needed.
    _ = cell.order("received", 2)
    expect cell.open_changes().is_empty()
  })
}

test "surplus is drafted where the fee is lowest, and again when a fee changes" {
  with_server(() => {
    cell = new_cell()
    _ = cell.revise([("A", "cam", 8)])
    for status in ["received", "shipped", "confirmed", "unsent"] { _ = cell.order(status, 2) }
    _ = cell.revise([("A", "cam", 3)])
    expect cell.open_changes() == [
      "draft decrease of 2 on line 4 at 0.00",
      "draft cancellation of 2 on line 3 at 10.00",
      "draft goods_return of 1 on line 2 at 20.00",
    ]

    _ = cell.advance(3, "received")
    expect cell.open_changes() == [
      "draft decrease of 2 on line 4 at 0.00",
      "draft goods_return of 2 on line 2 at 20.00",
      "draft goods_return of 1 on line 1 at 30.00",
    ]
    expect cell.balance() == (3, 8, 0, 5)
  })
}

test "at one price, the line that's least far along is increased, and then the oldest" {
  with_server(() => {
    cell = cylinder_cell()
    (older, newer) = (cell.order_cylinders("unsent", 2), cell.order_cylinders("unsent", 2))
    _ = cell.revise([("A", "CYL-40", 17)])
    expect cell.open_changes() == ["draft increase of 3 on line {older} at 0.00"]
    _ = cell.advance(older, "confirmed")
    expect cell.open_changes() == ["draft increase of 3 on line {newer} at 0.00"]
    _ = cell.advance(newer, "confirmed")
    expect cell.open_changes() == ["draft increase of 3 on line 1 at 0.00"]
  })
}

// ## Approvals and answers

test "surplus stays on order until the supplier accepts" {
  with_server(() => {
    cell = revised_cell("confirmed", 2)
    expect cell.supplier.answer(1, "accept").status() == 404
    expect cell.supplier.client.get("/supplier/changes").int_at("items.size") == 0
    expect cell.approve(1).text_at("status") == "sent"
    expect cell.approve(1).text_at("code") == "not_a_draft"
    expect cell.supplier.client.get("/supplier/changes?status=sent").int_at("items.0.quantity") == 3
    expect cell.balance() == (2, 5, 0, 3)

    expect cell.buyer.post("/supplier/changes/1/accept", "").status() == 403
    expect add_account("Rival", "supplier").answer(1, "accept").status() == 404
    expect cell.supplier.answer(1, "accept").text_at("status") == "accepted"
    expect cell.supplier.answer(1, each("accept", "refuse")).text_at("code") == "not_open"
    expect cell.balance() == (2, 2, 0, 0) and cell.open_changes().is_empty()
  })
}

test "an unsent line changes at once, and its supplier never sees that" {
  with_server(() => {
    required = each(2, 7)
    cell = revised_cell("unsent", required)
    expect cell.approve(1).text_at("status") == "applied"
    expect cell.balance() == (required, required, 0, 0)
    expect cell.supplier.client.get("/supplier/lines").int_at("items.size") == 0

    _ = cell.advance(1, "confirmed")
    expect cell.supplier.client.get("/supplier/lines").int_at("items.0.quantity") == required
    expect cell.supplier.client.get("/supplier/changes").int_at("items.size") == 0
  })
}

test "a shortage stays uncovered until an increase is accepted" {
  with_server(() => {
    cell = revised_cell("confirmed", 7)
    _ = cell.approve(1)
    expect cell.balance() == (7, 5, 2, 0) and cell.get("/coverage").int_at("parts.0.to_buy") == 0
    _ = cell.supplier.answer(1, "accept")
    expect cell.balance() == (7, 7, 0, 0)

    _ = cell.revise([("A", "cam", 8)])
    _ = cell.supplier.answer(cell.approve_next(), "refuse")
    expect cell.get("/coverage").int_at("parts.0.to_buy") == 1 and cell.open_changes().is_empty()
  })
}

test "after a refusal the next cheapest line is tried, and the first again once it has moved on" {
  with_server(() => {
    cell = new_cell()
    _ = cell.revise([("A", "cam", 5)])
    _ = (cell.order("confirmed", 3), cell.order("received", 2))
    _ = cell.revise([("A", "cam", 2)])
    expect cell.supplier.answer(cell.approve_next(), "refuse").text_at("status") == "refused"
    expect cell.open_changes() == ["draft goods_return of 2 on line 2 at 30.00"]
    expect cell.balance() == (2, 5, 0, 3) and cell.get("/coverage").int_at("parts.0.stranded") == 1

    _ = cell.advance(1, "shipped")
    expect cell.open_changes() == ["draft goods_return of 3 on line 1 at 20.00"]
  })
}

test "a cancellation is withdrawn if a later revision needs the units" {
  with_server(() => {
    cell = revised_cell("confirmed", 2)
    _ = cell.approve(1)
    expect cell.revise([("A", "cam", 2), ("B", "cam", 3)]).json_at("changes") == "[]"
    expect cell.supplier.client.get("/supplier/changes").text_at("items.0.status") == "withdrawn"
    expect cell.supplier.answer(1, "accept").text_at("code") == "not_open"
    expect cell.balance() == (5, 5, 0, 0)
  })
}

// ## Listing changes

// Follows `next` through pages of one change each.
fn page_by_page(cell: Cell, filter: Str) -> List<Text> {
  var found = List<Text>(), after = ""
  loop {
    page = cell.get("/changes?limit=1&after={after}&{filter}")
    expect page.int_at("items.size") == 1
    fields = ["part", "status", "kind", "quantity"].map(field => page.text_at("items.0.{field}"))
    found.push(fields.join(" "))
    after = json.parse(page.body).at("next").opt_text() else return found
  }
}

test "changes are paged oldest first, whichever statuses are asked for" {
  with_server(() => {
    cell = new_cell()
    _ = cell.revise([("A", "X", 10), ("A", "Y", 10)])
    for part in ["X", "Y"] { _ = cell.order_cylinders("confirmed", 10, part) }
    for units in [10, 9, 7] { _ = cell.revise([("A", "X", units), ("A", "Y", 8)]) }
    _ = cell.approve_next()

    (sent, withdrawn, draft) =
      ("Y sent cancellation 2", "X withdrawn cancellation 1", "X draft cancellation 3")
    expect page_by_page(cell, "") == [sent, withdrawn, draft]
    expect page_by_page(cell, "status=draft&status=sent") == [sent, draft]
    expect page_by_page(cell, "status=sent&status=withdrawn") == [sent, withdrawn]
  })
}
