// Orders that arrive in installments.
import keys
import server/scenarios
import server/test_db
import ../clients {
  Order, add_account, admin, conflict_code, cylinder_cell, nearly_full_cell, new_cell, test_keys,
}
import ../main { with_server }

with scenarios
with Keys, keys.KeyChecks = test_keys()

test "delivered units leave for a new line of the order, which only their supplier sees" {
  with_server(() => {
    cell = cylinder_cell()
    reply = cell.deliver(1, "shipped", 4, "DN-1")
    expect reply.status() == 201
    expect reply.body
      == `{"id":1,"order_id":1,"from_line_id":1,"line_id":2,`
        + `"status":"shipped","quantity":4,"reference":"DN-1"}`
    expect cell.lines()
      == ["line 1 of order 1: 6 confirmed, at first 10", "line 2 of order 1: 4 shipped, at first 4"]
    expect cell.progress() == (10, 4, 0) and cell.changes("").is_empty()

    seen = cell.supplier.client.get("/supplier/lines")
    expect seen.int_at("items.0.order_id") == 1 and seen.int_at("items.1.order_id") == 1
    expect add_account("Rival", "supplier").client.get("/supplier/lines").json_at("items") == "[]"
  })
}

test "an order that arrives in installments is cut at each one's own fee" {
  with_server(() => {
    cell = cylinder_cell()
    _ = cell.deliver(1, "shipped", 4, "DN-1")
    _ = cell.revise([("A", "CYL-40", 7)])
    sent = cell.approve_next()
    _ = cell.revise([("A", "CYL-40", 2)])
    expect cell.open_changes() == [
      "sent cancellation of 3 on line 1 at 10.00",
      "draft cancellation of 3 on line 1 at 10.00",
      "draft goods_return of 2 on line 2 at 60.00",
    ]
    expect cell.waste(2) == (0, 0, 30) and cell.waste(3) == (0, 0, 150)

    expect cell.deliver(1, "shipped", 2, "DN-2").int_at("line_id") == 3
    expect cell.open_changes() == [
      "sent cancellation of 3 on line 1 at 10.00",
      "draft cancellation of 1 on line 1 at 10.00",
      "draft goods_return of 4 on line 2 at 60.00",
    ]
    expect cell.waste(2) == (0, 0, 30) and cell.waste(3) == (0, 0, 250)

    expect cell.deliver(1, "shipped", 2, "DN-3").int_at("line_id") == 4
    expect cell.changes("status=withdrawn").any(change => change.id == sent)
    expect conflict_code(cell.supplier.answer(sent, "accept")) == "not_open"
    expect cell.open_changes().sorted() == [
      "draft cancellation of 2 on line 1 at 10.00",
      "draft goods_return of 2 on line 3 at 60.00",
      "draft goods_return of 4 on line 2 at 60.00",
    ]
    for _ in 0..3 {
      expect cell.supplier.answer(cell.approve_next(), "accept").status() == 200
    }

    expect cell.all_waste() == [(0, 0, 0), (0, 0, 0), (80, 0, 0), (300, 0, 0)]

    part = cell.deliver(4, "received", 1, "DN-3")
    expect (part.int_at("order_id"), part.int_at("from_line_id"), part.int_at("line_id"))
      == (1, 4, 5)
    expect conflict_code(cell.deliver(4, "received", 1, "DN-3")) == "already_recorded"
    rest = cell.deliver(4, "received", 1)
    expect rest.status() == 201 and rest.int_at("line_id") == 4
    expect rest.json_at("reference") == "null"
    expect cell.lines() == [
      "line 1 of order 1: 0 confirmed, at first 10",
      "line 2 of order 1: 0 shipped, at first 4",
      "line 3 of order 1: 0 shipped, at first 2",
      "line 4 of order 1: 1 received, at first 2",
      "line 5 of order 1: 1 received, at first 1",
    ]
    expect cell.progress() == (2, 0, 2) and cell.delivered("order_id=1") == [4, 2, 2, 1, 1]
    expect cell.all_waste() == [(0, 0, 0), (0, 0, 0), (80, 0, 0), (300, 0, 0)]
  })
}

test "a refusal stays with the units that are left behind, and ends with the last of them" {
  with_server(() => {
    cell = cylinder_cell()
    _ = cell.revise([("A", "CYL-40", 7)])
    _ = cell.supplier.answer(cell.approve_next(), "refuse")
    expect cell.waste(2) == (0, 900, 0)

    _ = cell.deliver(1, "shipped", 2, "DN-1")
    listed = cell.get("/lines")
    expect listed.int_at("items.0.quantity") == 8
      and listed.json_at("items.0.refused_cut") == "true"
    expect listed.json_at("items.1.refused_cut") == "false"
    expect cell.open_changes() == ["draft goods_return of 2 on line 2 at 60.00"]
    expect cell.get("/coverage").int_at("parts.0.stranded") == 1 and cell.waste(2) == (0, 300, 120)

    _ = cell.deliver(1, "shipped", 8)
    expect cell.open_changes() == ["draft goods_return of 3 on line 1 at 60.00"]
  })
}

test "a sent increase stays on the units that are left behind" {
  with_server(() => {
    cell = cylinder_cell()
    _ = cell.revise([("A", "CYL-40", 12)])
    increase = cell.approve_next()
    _ = cell.deliver(1, "received", 4)
    expect cell.open_changes() == ["sent increase of 2 on line 1 at 0.00"]
    expect cell.supplier.answer(increase, "accept").status() == 200
    expect cell.lines()[0] == "line 1 of order 1: 8 confirmed, at first 10"
    expect cell.progress() == (12, 0, 4) and cell.balance("CYL-40") == (12, 12, 0, 0)
  })
}

test "a delivery saves the status that its units had, even if their whole line moves on" {
  with_server(() => {
    cell = cylinder_cell()
    _ = (cell.deliver(1, "shipped", 4), cell.deliver(2, "received", 1))
    _ = (cell.deliver(1, "received", 6), cell.deliver(2, "received", 3))
    saved = test_db.rows("select from_status from delivery order by id")
    expect saved.flat_map(row => row) == ["confirmed", "shipped", "confirmed", "shipped"]
  })
}

test "employees list a project's deliveries, oldest first, by order and in pages" {
  with_server(() => {
    (cell, other) = (new_cell(), new_cell("Paint cell"))
    (cams, arms) = (cell.order("confirmed", 9), cell.order("confirmed", 9, "arm"))
    elsewhere = other.order("confirmed", 9)
    first = cell.deliver(arms, "shipped", 3, "DN-1")
    _ = (cell.deliver(cams, "shipped", 4, "DN-1"), other.deliver(elsewhere, "shipped", 5))
    _ = cell.deliver(first.int_at("line_id"), "received", 2)
    expect cell.advance(cams, "shipped").status() == 200

    expect cell.delivered() == [3, 4, 2] and cell.delivered("order_id={arms}") == [3, 2]
    for not_its_order in [elsewhere, first.int_at("line_id"), 99] {
      expect cell.delivered("order_id={not_its_order}").is_empty()
    }

    page = cell.get("/deliveries?limit=1")
    expect page.json_at("items") == "[{first.body}]"
    expect cell.delivered("after={page.text_at("next")}") == [4, 2]

    for employee in [admin(), cell.engineer, cell.buyer] {
      expect employee.get("{cell.path}/deliveries").int_at("items.size") == 3
    }

    expect cell.supplier.client.get("{cell.path}/deliveries").status() == 403
    expect cell.lead.get("/projects/9/deliveries").status() == 404
  })
}

test "a delivery with a bad value is told which" {
  with_server(() => {
    cell = cylinder_cell()
    for (reply, field) in [
      (cell.deliver(1, "shipped", 0), "quantity"),
      (cell.deliver(1, "shipped", 100_001), "quantity"),
      (cell.deliver(1, "confirmed", 1), "status"),
      (cell.deliver(1, "unsent", 1), "status"),
    ] {
      expect reply.status() == 400 and reply.text_at("field") == field
    }

    for reference in ["", " DN-1", "DN\u{0}1", "x".repeat(101)] {
      reply = cell.deliver(1, "shipped", 1, copy reference)
      expect reply.status() == 400 and reply.text_at("field") == "reference"
    }

    expect new_cell("Paint cell").deliver(1, "shipped", 1).status() == 404
    expect cell.delivered().is_empty() and cell.progress() == (10, 0, 0)

    for reference in ["DN-1", "dn-1", "DN\u{2013}1", "é".repeat(100)] {
      expect cell.deliver(1, "shipped", 1, copy reference).text_at("reference") == reference
    }
  })
}

test "a delivery is refused for the first reason that applies, and saves nothing" {
  with_server(() => {
    cell = cylinder_cell()
    shipped = cell.deliver(1, "shipped", 3, "DN-1").int_at("line_id")
    received = cell.deliver(1, "received", 1, "DN-2").int_at("line_id")
    (unsent, emptied) = (cell.order("unsent", 1), cell.order("confirmed", 1, "arm"))
    arm_cut = cell.changes().first_where(change => change.line_id == emptied) else panic("no draft")
    _ = (cell.approve(arm_cut.id), cell.supplier.answer(arm_cut.id, "accept"))

    before = cell.listings()
    for (reply, code) in [
      (cell.deliver(1, "shipped", 1, "DN-1"), "already_recorded"),
      (cell.deliver(received, "shipped", 11, "DN-1"), "already_recorded"),
      (cell.deliver(shipped, "received", 1, "DN-2"), "already_recorded"),
      (cell.deliver(unsent, "shipped", 1), "not_confirmed"),
      (cell.deliver(unsent, "received", 11, "DN-2"), "not_confirmed"),
      (cell.deliver(shipped, "shipped", 1), "goes_backward"),
      (cell.deliver(received, "shipped", 11, "DN-2"), "goes_backward"),
      (cell.deliver(received, "received", 1), "goes_backward"),
      (cell.deliver(1, "shipped", 11), "too_many_units"),
      (cell.deliver(1, "shipped", 7), "too_many_units"),
      (cell.deliver(emptied, "shipped", 1), "too_many_units"),
    ] {
      expect conflict_code(reply) == code
    }

    expect cell.listings() == before and cell.delivered() == [3, 1]
  })
}

test "a full project can only have a whole line delivered" {
  with_server(() => {
    cell = nearly_full_cell()
    expect cell.deliver(1, "shipped", 4).int_at("line_id") == 10_000
    expect conflict_code(cell.deliver(1, "shipped", 7)) == "too_many_units"
    expect conflict_code(cell.deliver(1, "shipped", 5)) == "too_many_lines"
    expect conflict_code(cell.post_order(Order { supplier_id: cell.supplier.id }))
      == "too_many_lines"
    expect cell.deliver(1, "shipped", 6).int_at("line_id") == 1
  })
}
