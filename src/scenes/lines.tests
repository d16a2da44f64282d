// The purchase lines that a buyer records and corrects.
import keys
import server/scenarios
import ../clients { Order, conflict_code, cylinder_cell, new_cell, revised_cell, test_keys }
import ../main { with_server }

with scenarios
with Keys, keys.KeyChecks = test_keys()

// ## Purchase lines

test "a line only moves forward, and only in its own project" {
  with_server(() => {
    (cell, other) = (new_cell(), new_cell("Paint cell"))
    line = cell.order("unsent", 4)
    expect cell.advance(line, "shipped").text_at("status") == "shipped"
    expect cell.advance(line, "shipped").status() == 200
    expect cell.advance(line, "confirmed").text_at("code") == "goes_backward"
    expect other.advance(line, "received").status() == 404
    expect cell.get("/lines?part=cam").text_at("items.0.status") == "shipped"
    expect cell.get("/lines?part=arm").int_at("items.size") == 0
    expect other.get("/lines").int_at("items.size") == 0
  })
}

test "a line needs a supplier, and amounts that make sense" {
  with_server(() => {
    cell = new_cell()
    expect cell.buyer.get("/suppliers").json_at("items") == `[{"id":5,"name":"Weld cell supplier"}]`
    usual = Order { supplier_id: cell.supplier.id }
    for (order, field) in [
      (Order { ..usual, supplier_id: 1 }, "supplier_id"),
      (Order { ..usual, quantity: 0 }, "quantity"),
      (Order { ..usual, quantity: 100_001 }, "quantity"),
      (Order { ..usual, shipped_fee: -0.01 }, "shipped_fee"),
      (Order { ..usual, status: "lost" }, "status"),
    ] {
      reply = cell.post_order(order)
      expect reply.status() == 400 and reply.text_at("field") == field
    }
  })
}

test "a line that a buyer adds is its own order, for its supplier too" {
  with_server(() => {
    cell = revised_cell("confirmed", 5)
    expect cell.post_order(Order { supplier_id: cell.supplier.id }).int_at("order_id") == 2
    expect cell.advance(2, "confirmed").int_at("order_id") == 2
    for listed in [cell.get("/lines"), cell.supplier.client.get("/supplier/lines")] {
      expect listed.int_at("items.0.order_id") == 1 and listed.int_at("items.1.order_id") == 2
    }
  })
}

// ## A buyer's corrections

test "a buyer can discard an unsent line, but not one that the supplier has" {
  with_server(() => {
    cell = revised_cell("confirmed", 3)
    mistake = cell.order("unsent", 50)
    expect cell.discard(1).text_at("code") == "already_sent"
    for _ in 0..2 { expect cell.discard(mistake).int_at("quantity") == 0 }
    expect cell.advance(mistake, "confirmed").text_at("code") == "line_is_empty"
    expect cell.open_changes() == ["draft cancellation of 2 on line 1 at 10.00"]
    expect cell.balance() == (3, 5, 0, 2) and cell.waste(2) == (0, 0, 20)
  })
}

test "a confirmed line that's entered twice is overordered, and the copy can't be discarded" {
  with_server(() => {
    cell = cylinder_cell()
    second = cell.order_cylinders("confirmed", 10)
    expect cell.open_changes() == ["draft cancellation of 10 on line 1 at 10.00"]
    expect cell.waste(none) == (0, 0, 100) and cell.waste(1) == (0, 0, 0)
    expect conflict_code(cell.discard(second)) == "already_sent"
  })
}

test "a small refusal strands all of its line's later surplus, until a buyer clears it" {
  with_server(() => {
    cell = cylinder_cell()
    _ = cell.revise([("A", "CYL-40", 9)])
    _ = cell.supplier.answer(cell.approve_next(), "refuse")
    expect cell.waste(2) == (0, 300, 0)

    _ = (cell.revise([("A", "CYL-40", 10)]), cell.revise([]))
    expect cell.open_changes().is_empty()
    expect cell.waste(2) == (0, 0, 0) and cell.waste(4) == (0, 3_000, 0)

    _ = cell.forget_refusals(1)
    expect cell.open_changes() == ["draft cancellation of 10 on line 1 at 10.00"]
    expect cell.waste(4) == (0, 0, 100)
  })
}

test "a refusal outlasts revisions, until a buyer asks again" {
  with_server(() => {
    cell = revised_cell("received", 3)
    _ = cell.supplier.answer(cell.approve_next(), "refuse")
    expect cell.revise([("A", "cam", 2)]).json_at("changes") == "[]"
    expect cell.forget_refusals(1).status() == 200
    expect cell.open_changes() == ["draft goods_return of 3 on line 1 at 30.00"]
    expect cell.waste(2) == (0, 0, 60) and cell.waste(3) == (0, 0, 30)
  })
}

test "a refused increase is drafted again once a buyer asks again" {
  with_server(() => {
    cell = revised_cell("confirmed", 7)
    _ = cell.supplier.answer(cell.approve_next(), "refuse")
    expect cell.revise([("A", "cam", 8)]).json_at("changes") == "[]"
    expect cell.forget_refusals(1).status() == 200
    expect cell.open_changes() == ["draft increase of 3 on line 1 at 0.00"]
  })
}

test "a line's refusals end when its status changes" {
  with_server(() => {
    cell = revised_cell("confirmed", 7)
    _ = cell.supplier.answer(cell.approve_next(), "refuse")
    _ = cell.revise([("A", "cam", 2)])
    _ = cell.supplier.answer(cell.approve_next(), "refuse")
    (unmoved, moved) = (cell.advance(1, "confirmed"), cell.advance(1, "shipped"))
    for refusal in ["refused_cut", "refused_increase"] {
      expect unmoved.json_at(refusal) == "true" and moved.json_at(refusal) == "false"
    }
  })
}
