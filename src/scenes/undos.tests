// Taking back a delivery that was a mistake.
import keys
import server/scenarios
import ../clients {
  Cell, Few, conflict_code, cylinder_cell, nearly_full_cell, new_cell, test_keys, undone,
}
import ../main { with_server }

with scenarios
with Keys, keys.KeyChecks = test_keys()

test "a mistaken shipment is undone once, and its reference is used again" {
  with_server(() => {
    cell = cylinder_cell()
    _ = cell.revise([("A", "CYL-40", 2)])
    _ = cell.deliver(1, "shipped", 9, "DN-1")
    expect cell.waste(2) == (0, 0, 430)

    reply = cell.undo(1)
    expect reply.status() == 200 and reply.body == `{"line_id":1,"status":"confirmed","quantity":9}`
    expect cell.lines() == [
      "line 1 of order 1: 10 confirmed, at first 10",
      "line 2 of order 1: 0 shipped, at first 9",
    ]
    expect cell.progress() == (10, 0, 0) and cell.waste(2) == (0, 0, 80)
    expect cell.open_changes() == ["draft cancellation of 8 on line 1 at 10.00"]
    expect cell.delivered().is_empty() and cell.delivered("order_id=1").is_empty()
    expect cell.undo(1).status() == 404

    again = cell.deliver(1, "shipped", 1, "DN-1")
    expect again.status() == 201 and again.int_at("line_id") == 3
    expect cell.lines()[0] == "line 1 of order 1: 9 confirmed, at first 10"
    expect cell.waste(2) == (0, 0, 80) and cell.delivered() == [1]
    expect conflict_code(cell.deliver(1, "shipped", 1, "DN-1")) == "already_recorded"
  })
}

test "an undo withdraws its units' return, and keeps a cancellation that still fits" {
  with_server(() => {
    cell = cylinder_cell()
    _ = (cell.revise([("A", "CYL-40", 7)]), cell.revise([("A", "CYL-40", 2)]))
    _ = cell.deliver(1, "shipped", 6)
    (_, goods_return) = (cell.approve_next(), cell.approve_next())
    expect cell.open_changes()
      == ["sent cancellation of 4 on line 1 at 10.00", "sent goods_return of 4 on line 2 at 60.00"]

    expect cell.undo(1).status() == 200
    expect cell.changes("status=withdrawn").any(change => change.id == goods_return)
    expect conflict_code(cell.supplier.answer(goods_return, "accept")) == "not_open"
    expect cell.open_changes()
      == ["sent cancellation of 4 on line 1 at 10.00", "draft cancellation of 4 on line 1 at 10.00"]
    expect cell.waste(2) == (0, 0, 30) and cell.waste(3) == (0, 0, 50)
  })
}

test "a shipment can't be undone until the receipt of its units has been" {
  with_server(() => {
    cell = cylinder_cell()
    _ = (cell.deliver(1, "shipped", 4), cell.deliver(2, "received", 1))
    expect conflict_code(cell.undo(1)) == "units_moved_on"
    expect undone(cell.undo(2)) == "1 shipped on line 2"
    expect undone(cell.undo(1)) == "4 confirmed on line 1"
    expect cell.lines()[0] == "line 1 of order 1: 10 confirmed, at first 10"
  })
}

// Revision 2 needs 2 cylinders, and delivery 1 has shipped 9 of them as line 2.
fn overshipped_cell() -> Cell {
  cell = cylinder_cell()
  _ = (cell.revise([("A", "CYL-40", 2)]), cell.deliver(1, "shipped", 9, "DN-1"))
  cell
}

fn expect_shipment_is_undone(cell: Cell) {
  expect undone(cell.undo(1)) == "9 confirmed on line 1"
  quantities = cell.line_views().map(view => view.line.value.quantity)
  expect quantities[0] == 10 and quantities.sum() == 10
  expect cell.open_changes() == ["draft cancellation of 8 on line 1 at 10.00"]
  expect cell.waste(2) == (0, 0, 80) and cell.delivered().is_empty()
  expect cell.deliver(1, "shipped", 1, "DN-1").status() == 201
}

test "a shipment that was received in full is undone once that is, however often" {
  times = each(1, 3)
  with_server(() => {
    cell = overshipped_cell()
    recorded = cell.get("/deliveries").body
    for line in 2..2 + times {
      receipt = cell.deliver(line, "received", 9).int_at("id")
      expect undone(cell.undo(receipt)) == "9 shipped on line {line + 1}"
    }

    expect cell.get("/deliveries").body == recorded
    expect_shipment_is_undone(cell)
  })
}

test "a shipment is undone once all of its units are shipped again, on two lines" {
  with_server(() => {
    cell = overshipped_cell()
    _ = (cell.deliver(2, "received", 4), cell.deliver(2, "received", 5))
    expect undone(cell.undo(3)) == "5 shipped on line 4"
    expect conflict_code(cell.undo(1)) == "units_moved_on"
    expect undone(cell.undo(2)) == "4 shipped on line 5"
    expect_shipment_is_undone(cell)
  })
}

test "another shipment's units don't stand in for one that's been received" {
  with_server(() => {
    cell = cylinder_cell()
    _ = (cell.deliver(1, "shipped", 4), cell.deliver(1, "shipped", 4))
    _ = cell.deliver(2, "received", 4)
    _ = cell.deliver(cell.undo(3).int_at("line_id"), "received", 1)
    expect conflict_code(cell.undo(1)) == "units_moved_on" and cell.progress() == (10, 7, 1)
    expect undone(cell.undo(2)) == "4 confirmed on line 1"
    expect cell.lines()[0] == "line 1 of order 1: 6 confirmed, at first 10"
    expect cell.progress() == (10, 3, 1)
  })
}

test "units that had left a line before it shipped aren't that shipment's" {
  with_server(() => {
    cell = cylinder_cell()
    _ = (cell.deliver(1, each("shipped", "received"), 4), cell.deliver(1, "shipped", 6))
    expect undone(cell.undo(1)) == "4 confirmed on line 3"
    _ = cell.advance(3, "shipped")
    expect undone(cell.undo(2)) == "6 confirmed on line 4" and cell.progress() == (10, 4, 0)
  })
}

test "a receipt's undo takes none of the units that left its line before it" {
  with_server(() => {
    cell = overshipped_cell()
    _ = (cell.deliver(2, "received", 4), cell.deliver(2, "received", 5))
    expect undone(cell.undo(2)) == "4 shipped on line 4"
    _ = cell.advance(4, "received")
    expect undone(cell.undo(3)) == "5 shipped on line 5" and cell.progress() == (10, 5, 4)
  })
}

test "a shipment can't be undone once one of its units has been returned" {
  with_server(() => {
    cell = cylinder_cell()
    _ = cell.deliver(1, "shipped", 8)
    _ = cell.revise([("A", "CYL-40", 7)])
    expect cell.open_changes()[1] == "draft goods_return of 1 on line 2 at 60.00"
    goods_return = cell.changes()[1].id
    _ = (cell.approve(goods_return), cell.supplier.answer(goods_return, "accept"))

    expect conflict_code(cell.undo(1)) == "units_moved_on"
    expect cell.lines()[1] == "line 2 of order 1: 7 shipped, at first 8"
    expect cell.delivered() == [8] and cell.waste(2) == (60, 0, 20)
  })
}

test "a line keeps its refusal when its units rejoin it" {
  with_server(() => {
    cell = cylinder_cell()
    _ = cell.revise([("A", "CYL-40", 7)])
    _ = cell.supplier.answer(cell.approve_next(), "refuse")
    _ = cell.deliver(1, "shipped", 2)
    expect undone(cell.undo(1)) == "2 confirmed on line 1"

    line = cell.line_views()[0].line.value
    expect line.quantity == 10 and line.refused_cut
    expect cell.open_changes().is_empty() and cell.waste(2) == (0, 900, 0)
  })
}

test "undoing a whole line's delivery puts its units on a new line, since no status goes back" {
  with_server(() => {
    cell = cylinder_cell()
    _ = cell.revise([("A", "CYL-40", 2)])
    _ = cell.deliver(1, "shipped", 10)
    expect undone(cell.undo(1)) == "10 confirmed on line 2"
    expect cell.lines() == [
      "line 1 of order 1: 0 shipped, at first 10",
      "line 2 of order 1: 10 confirmed, at first 10",
    ]
    expect cell.open_changes() == ["draft cancellation of 8 on line 2 at 10.00"]
    expect cell.waste(2) == (0, 0, 80) and cell.delivered().is_empty()
  })
}

// The supplier has refused what revision 2 called for, and then all of line 1 was shipped.
fn refused_and_shipped_cell(required: Int) -> Cell {
  cell = cylinder_cell()
  _ = cell.revise([("A", "CYL-40", required)])
  _ = (cell.supplier.answer(cell.approve_next(), "refuse"), cell.deliver(1, "shipped", 10))
  cell
}

test "a refused cancellation isn't drafted again when a whole line's delivery is undone" {
  with_server(() => {
    cell = refused_and_shipped_cell(7)
    expect undone(cell.undo(1)) == "10 confirmed on line 2"
    expect cell.lines()[0] == "line 1 of order 1: 0 shipped, at first 10"
    line = cell.line_views()[1].line.value
    expect line.refused_cut and not line.refused_increase
    expect cell.open_changes().is_empty() and cell.waste(2) == (0, 900, 0)

    _ = cell.forget_refusals(2)
    expect cell.open_changes() == ["draft cancellation of 3 on line 2 at 10.00"]
    expect cell.waste(2) == (0, 0, 30)
  })
}

test "a refused increase isn't drafted again when a whole line's delivery is undone" {
  with_server(() => {
    cell = refused_and_shipped_cell(12)
    expect undone(cell.undo(1)) == "10 confirmed on line 2"
    line = cell.line_views()[1].line.value
    expect line.refused_increase and not line.refused_cut
    expect cell.open_changes().is_empty() and cell.get("/coverage").int_at("parts.0.to_buy") == 2
  })
}

test "units that rejoin a line leave its refusals as they are, and a new line has the old ones" {
  with_server(() => {
    cell = cylinder_cell()
    _ = cell.revise([("A", "CYL-40", 7)])
    _ = cell.supplier.answer(cell.approve_next(), "refuse")
    _ = (cell.deliver(1, "shipped", 2), cell.deliver(1, "shipped", 3), cell.forget_refusals(1))
    expect undone(cell.undo(2)) == "3 confirmed on line 1"
    expect not cell.line_views()[0].line.value.refused_cut

    _ = cell.advance(1, "shipped")
    expect undone(cell.undo(1)) == "2 confirmed on line 4"
    expect cell.line_views()[3].line.value.refused_cut
  })
}

test "units start a new line if the one that they left has moved on" {
  with_server(() => {
    cell = cylinder_cell()
    _ = (cell.deliver(1, "received", 4), cell.advance(1, "shipped"))
    expect undone(cell.undo(1)) == "4 confirmed on line 3"
    expect cell.lines() == [
      "line 1 of order 1: 6 shipped, at first 10",
      "line 2 of order 1: 0 received, at first 4",
      "line 3 of order 1: 4 confirmed, at first 4",
    ]
  })
}

test "units rejoin a line that was canceled in full, and its fee stays paid" {
  with_server(() => {
    cell = cylinder_cell()
    _ = (cell.deliver(1, "shipped", 4), cell.revise([("A", "CYL-40", 4)]))
    _ = cell.supplier.answer(cell.approve_next(), "accept")
    expect undone(cell.undo(1)) == "4 confirmed on line 1"
    expect cell.progress() == (4, 0, 0) and cell.waste(2) == (60, 0, 0)
  })
}

test "units rejoin a line only if it wouldn't pass 100,000" {
  (increase, line) = each((1, 1), (2, 3))
  with_server(() => {
    cell = new_cell()
    _ = cell.order("confirmed", 99_999)
    _ = cell.deliver(1, "shipped", 5)
    _ = cell.revise([("A", "cam", 99_999), ("B", "cam", increase)])
    _ = cell.supplier.answer(cell.approve_next(), "accept")
    expect undone(cell.undo(1)) == "5 confirmed on line {line}"
    expect cell.progress() == (99_999 + increase, 0, 0)
  })
}

test "a full project can only undo a delivery whose units rejoin their line" {
  with_server(() => {
    cell = nearly_full_cell()
    _ = (cell.deliver(1, "shipped", 10), cell.deliver(1, "received", 4))
    expect conflict_code(cell.undo(1)) == "units_moved_on"
    expect undone(cell.undo(2)) == "4 shipped on line 1"
    expect conflict_code(cell.undo(1)) == "too_many_lines"
    expect cell.delivered() == [10] and cell.progress() == (10, 10, 0)
  })
}

test "an undo is refused once its line has moved on, and saves nothing" {
  with_server(() => {
    cell = cylinder_cell()
    _ = (cell.deliver(1, "shipped", 4), cell.advance(2, "received"))
    _ = (cell.deliver(1, "shipped", 3), cell.deliver(3, "received", 3))

    // The units of delivery 2 are shipped once more, until their new line moves on as well.
    expect undone(cell.undo(3)) == "3 shipped on line 4"
    _ = cell.advance(4, "received")
    before = cell.listings()
    for delivery in [1, 2] {
      expect conflict_code(cell.undo(delivery)) == "units_moved_on"
    }

    expect cell.listings() == before and cell.delivered() == [4, 3]
  })
}

// ## Generated deliveries and undos

// It's of the whole line if it has no `units`.
data Installment { line: Few, units: Few?, skips_shipping: Bool }

// Returns the delivery's id, unless everything has been received.
fn deliver_some(cell: Cell, drawn: Installment) -> Int? {
  on_order = cell.line_views()
    .map(view => view.line.value)
    .filter(line => line.quantity > 0 and line.status is not :received)
  if on_order.is_empty() { return none }
  line = on_order[drawn.line % on_order.size]
  status = if drawn.skips_shipping or line.status is :shipped { "received" } else { "shipped" }
  reply = cell.deliver(line.id, status, min(drawn.units else line.quantity, line.quantity))
  expect reply.status() == 201
  reply.int_at("id")
}

type Setback = drop(Few) | overorder(Few) | send | refuse | accept

type History = no_deliveries | delivered | partly_undone

// The projects differ only in the deliveries and undos. Each unit ends with the same fee, so the
// amounts show how many units each cause is blamed for.
test "deliveries and undos change no order's units, no fee that's been paid and nobody's blame" (
  setbacks: [Setback; 5],
  installments: [Installment; 3],
  undos: [Few; 3],
) {
  set_time_limit(5m)
  with_server(() => {
    outcomes = History.all.map(history => {
      cell = new_cell("Cell {history}")
      var required = 20
      _ = cell.revise([("A", "cam", required)])
      var orders: List<Int> = [cell.order("confirmed", 6), cell.order("shipped", 14)]
      for setback in setbacks {
        match setback {
          :drop(units) => {
            required -= units
            _ = cell.revise([("A", "cam", required)].filter(item => item.2 > 0))
          }
          :overorder(units) => orders.push(cell.order("confirmed", units))
          :send | :refuse | :accept => if not cell.changes("status=draft").is_empty() {
            change = cell.approve_next()
            if setback == :refuse { _ = cell.supplier.answer(change, "refuse") }
            if setback == :accept { _ = cell.supplier.answer(change, "accept") }
          }
        }
      }

      if history is not :no_deliveries {
        for drawn in installments { _ = deliver_some(cell, drawn) }
      }

      for choice in undos {
        listed = cell.get("/deliveries")
        if history is not :partly_undone or listed.int_at("items.size") == 0 { break }
        reply = cell.undo(listed.int_at("items.{choice % listed.int_at("items.size")}.id"))
        expect reply.status() == 200 or conflict_code(reply) == "units_moved_on"
      }

      views = cell.line_views()
      for view in views { _ = cell.advance(view.line.value.id, "received") }
      units = orders.map(order => {
        views.filter(view => view.order_id == order).sum(view => view.line.value.quantity)
      })

      (units, cell.all_waste())
    })

    expect outcomes[0] == outcomes[1] and outcomes[0] == outcomes[2]
  })
}

// The order, the status and the refusals of each of the project's units.
fn all_units(cell: Cell) -> List<(Int, Text)> {
  cell.line_views()
    .flat_map(view => {
      line = view.line.value
      state = "{line.status}, cut {line.refused_cut}, increase {line.refused_increase}"
      List.filled(line.quantity, (view.order_id, state))
    })
    .sorted()
}

type LineCount = Int where 0 <= it <= 2

test "undoing deliveries, newest first, always works and puts each unit back as it was" (
  refused_increase: Bool,
  refused_cuts: LineCount,
  installments: [Installment; 7],
) {
  set_time_limit(5m)
  with_server(() => {
    cell = new_cell()
    _ = (cell.order("confirmed", 7), cell.order("shipped", 3))
    if refused_increase {
      _ = cell.revise([("A", "cam", 12)])
      _ = cell.supplier.answer(cell.approve_next(), "refuse")
    }

    _ = cell.revise([("A", "cam", 2)])
    for _ in 0..refused_cuts { _ = cell.supplier.answer(cell.approve_next(), "refuse") }

    waste = cell.all_waste()
    var history = List<(Int, List<(Int, Text)>)>()
    for drawn in installments {
      before = all_units(cell)
      history.push((deliver_some(cell, drawn) else break, before))
    }

    for (delivery, before) in history.reversed() {
      expect cell.undo(delivery).status() == 200 and all_units(cell) == before
    }

    expect cell.all_waste() == waste
  })
}
