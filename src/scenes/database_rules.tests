// The database refuses each write that would break one of its rules, even without the server.
import keys
import sql
import server/scenarios
import ../clients { new_cell, revised_cell, test_keys }
import ../main { with_server }
import ../planning { Status }
import ../rows { LineRow, is_saved }

with scenarios
with Keys, keys.KeyChecks = test_keys()

// ## Lines, changes and charges

test "the database refuses a write that goes around the supplier or the ledger" {
  with_server(() => {
    cell = revised_cell("confirmed", 7)
    _ = cell.approve(1)
    grow: Sql = "update line set quantity = 7"
    accept: Sql = "update line_change set status = 'accepted', answered_by"
    expect not is_saved([grow])
    expect not is_saved([grow, "{accept} = 1"])
    expect not is_saved([grow, "update line_change set status = 'applied'"])
    expect not is_saved([
      grow,
      """
        insert into line_change (project_id, line_id, kind, quantity, fee_per_unit, status)
        values (1, 1, 'increase', 2, 0, 'applied')
        """,
    ])
    expect not is_saved(["update line set status = 'unsent'"])
    expect not is_saved(["insert into charge values (1, 1, 2, 1)"])
    expect is_saved([grow, "{accept} = {cell.supplier.id}"])
  })
}

test "the database lets a line's status move forward, and never back" {
  with_server(() => {
    cell = new_cell()
    for from in Status.all {
      for to in Status.all {
        line = cell.order(from.name, 1)
        expect is_saved(["update line set status = {to} where id = {line}"])
          == (Int(to) >= Int(from))
      }
    }
  })
}

test "the database keeps a line's terms, even before it's sent" {
  with_server(() => {
    (cell, _) = (new_cell(), new_cell("Paint cell"))
    _ = cell.revise([("A", "cam", 5)])
    _ = cell.order(each("unsent", "confirmed"), 5)
    rewrites: List<Sql> = [
      "update line set project_id = 2",
      "update line set part = 'arm'",
      "update line set supplier_id = 9",
      "update line set first_line_id = 1",
      "update line set first_quantity = 4, quantity = 4",
      "update line set unit_price = 1",
      "update line set confirmed_fee = 1",
      "update line set shipped_fee = 1",
      "update line set received_fee = 1",
      "delete from line",
    ]
    for rewrite in rewrites { expect not is_saved([rewrite]) }
    expect is_saved(["update line set refused_cut = true"])
  })
}

test "the database keeps what a supplier agreed to, and who was charged for it" {
  with_server(() => {
    cell = revised_cell("confirmed", 2)
    _ = (new_cell("Paint cell"), cell.order("confirmed", 1, "arm"))
    send: Sql = "update line_change set status = 'sent'"
    terms: List<Sql> = [
      "project_id = 2", "line_id = 2", "kind = 'return'", "quantity = 5", "fee_per_unit = 0",
    ]
    for term in terms { expect not is_saved(["{send}, {term} where id = 1"]) }
    expect not is_saved(["delete from line_change where id = 1"])
    expect is_saved(["{send}, approved_by = 4 where id = 1"])

    expect cell.supplier.answer(1, "accept").status() == 200
    expect not is_saved(["update charge set revision = 1"])
    expect not is_saved(["delete from charge", "insert into charge values (1, 1, 1, 3)"])
  })
}

// ## Deliveries and undos

// The line that 2 of the 5 cameras on line 1 move to.
fn moved_line(status: Status) -> LineRow {
  LineRow { id: 9, supplier: 5, first_line: 1, status, units: 2, amounts: [100, 10, 20, 30] }
}

// Copies of that line, which each have one thing wrong.
fn wrong_lines(line: LineRow, other_order: Int) -> List<LineRow> {
  [
    LineRow { ..line, units: 3 },
    LineRow { ..line, project: 2 },
    LineRow { ..line, part: "arm" },
    LineRow { ..line, supplier: 9 },
    LineRow { ..line, first_line: none },
    LineRow { ..line, first_line: other_order },
    LineRow { ..line, status: :unsent },
    LineRow { ..line, amounts: [1, 10, 20, 30] },
    LineRow { ..line, amounts: [100, 1, 20, 30] },
    LineRow { ..line, amounts: [100, 10, 1, 30] },
    LineRow { ..line, amounts: [100, 10, 20, 1] },
  ]
}

// The writes that ship the cameras to this line, as delivery 1 of this project and order.
fn ship_to(line: LineRow, left_behind: Int = 3, project: Int = 1, order: Int = 1) -> List<Sql> {
  [
    "update line set quantity = {left_behind} where id = 1",
    line.insert(),
    "insert into delivery values (1, {project}, {order}, 1, 9, 'shipped', 2, 'DN-1')",
  ]
}

test "the database refuses a delivery that makes or loses a unit, or changes its terms" {
  with_server(() => {
    (cell, _) = (revised_cell("confirmed", 5), new_cell("Paint cell"))
    (line, other_order) = (moved_line(:shipped), cell.order("confirmed", 1))
    for wrong in wrong_lines(line, other_order) { expect not is_saved(ship_to(wrong)) }
    for wrong in [
      ship_to(line, left_behind: 2),
      ship_to(line, left_behind: 5),
      ship_to(LineRow { ..line, project: 2 }, project: 2),
      ship_to(LineRow { ..line, first_line: other_order }, order: other_order),
    ] {
      expect not is_saved(wrong)
    }

    writes = ship_to(line)
    for part_way in [writes[..1], writes[1..2], writes[..2]] { expect not is_saved(part_way) }
    expect is_saved(writes)
  })
}

test "the database keeps a delivery, and refuses a second with its reference and status" {
  with_server(() => {
    _ = revised_cell("confirmed", 5)
    expect is_saved(ship_to(moved_line(:shipped)))
    onto_same_line: List<Sql> = [
      "update line set quantity = 1 where id = 1",
      "insert into delivery values (2, 1, 1, 1, 9, 'shipped', 2, null)",
    ]
    expect not is_saved(onto_same_line, reason: "it already exists")

    ship_rest: Sql = "update line set status = 'shipped'"
    record: Sql = "insert into delivery values (2, 1, 1, 1, 1, 'shipped', 3"
    expect not is_saved([ship_rest, "{record}, 'DN-1')"], reason: "it already exists")
    expect is_saved([ship_rest, "{record}, 'DN-2')"])
    expect not is_saved(["update delivery set reference = null"])
    expect not is_saved(["delete from delivery where id = 2"])
  })
}

// The writes that undo delivery 1, by moving the cameras from line 2 to this one.
fn undo_to(line: LineRow, left_behind: Int = 0) -> List<Sql> {
  [
    "update line set quantity = {left_behind} where id = 2",
    line.insert(),
    "update delivery set undone_to_line_id = 9 where id = 1",
  ]
}

test "the database refuses an undo that makes or loses a unit, or changes its terms" {
  with_server(() => {
    (cell, _) = (revised_cell("confirmed", 5), new_cell("Paint cell"))
    _ = cell.deliver(1, "shipped", 2)
    (line, other_order) = (moved_line(:confirmed), cell.order("confirmed", 1))
    for wrong in wrong_lines(line, other_order) { expect not is_saved(undo_to(wrong)) }
    for wrong in [
      undo_to(line, left_behind: 1),
      undo_to(LineRow { ..line, units: 1 }, left_behind: 1),
      undo_to(moved_line(:shipped)),
    ] {
      expect not is_saved(wrong)
    }

    writes = undo_to(line)
    for part_way in [writes[..1], writes[1..2], writes[..2], writes[1..]] {
      expect not is_saved(part_way)
    }

    expect not is_saved(["update line set status = 'received' where id = 2"] + writes)
    expect is_saved(writes)

    // Line 9 has its units from the undo, so it can't stand for those of another as well.
    second = cell.deliver(1, "shipped", 2)
    expect not is_saved([
      "update line set quantity = 0 where id = {second.int_at("line_id")}",
      "update delivery set undone_to_line_id = 9 where id = 2",
    ])
  })
}

test "the database lets a delivery be undone once, and changed in no other way" {
  with_server(() => {
    (cell, _) = (revised_cell("confirmed", 5), new_cell("Paint cell"))
    _ = cell.deliver(1, "shipped", 2, "DN-1")
    take_out: Sql = "update line set quantity = 0 where id = 2"
    put_back: Sql = "update line set quantity = 5 where id = 1"
    undo: Sql = "update delivery set undone_to_line_id = 1"
    expect not is_saved([take_out, undo]) and not is_saved([put_back, undo])
    expect not is_saved([take_out, put_back])

    terms: List<Sql> = [
      "id = 7",
      "project_id = 2",
      "order_id = 2",
      "reference = null",
      "from_refused_cut = true",
      "from_refused_increase = true",
    ]
    for term in terms { expect not is_saved([take_out, put_back, "{undo}, {term}"]) }
    expect not is_saved([
      "update line set quantity = 1 where id = 2",
      "update line set quantity = 4 where id = 1",
      "{undo}, quantity = 1",
    ])
    expect not is_saved([
      "update line set quantity = 1 where id = 2",
      "insert into delivery values (2, 1, 1, 2, 2, 'shipped', 1, null, 'confirmed', 2)",
    ])

    expect is_saved([take_out, put_back, undo])
    expect not is_saved([undo])
    expect not is_saved([
      "update line set quantity = 2 where id = 2",
      "update line set quantity = 3 where id = 1",
      "update delivery set undone_to_line_id = null",
    ])
  })
}

// These are the writes that undo delivery 1, of 2 cameras, by taking them from another line.
fn undo_from(line: Int, taken: Int = 2, project: Int = 1) -> List<Sql> {
  [
    "update line set quantity = quantity - {taken} where id = {line}",
    "insert into stray values ({line}, {project}, 1, {taken})",
    "update line set quantity = 5 where id = 1",
    "update delivery set undone_to_line_id = 1, stray_units = 2 where id = 1",
  ]
}

test "the database lets an undo take just its units from other shipped lines of its order" {
  with_server(() => {
    (cell, _) = (revised_cell("confirmed", 5), new_cell("Paint cell"))
    _ = (cell.deliver(1, "shipped", 2), cell.deliver(2, "received", 2), cell.undo(2))
    _ = cell.deliver(cell.order("confirmed", 9), "shipped", 2)
    expect cell.lines()[2] == "line 3 of order 1: 2 shipped, at first 2"
    expect cell.lines()[4] == "line 5 of order 4: 2 shipped, at first 2"

    writes = undo_from(3)
    for wrong in [undo_from(3, taken: 1), undo_from(3, project: 2), undo_from(5)] {
      expect not is_saved(wrong)
    }

    for left_out in 0..writes.size {
      expect not is_saved(writes[..left_out] + writes[left_out + 1..])
    }

    expect not is_saved(["update line set status = 'received' where id = 3"] + writes)
    expect is_saved(writes)
    expect not is_saved(["update stray set project_id = 2"])
    expect not is_saved(["delete from stray", writes[1]])
  })
}
