// Which revision is blamed for each fee and each stranded unit.
import keys
import server/scenarios
import ../clients { Cell, Few, new_cell, revised_cell, test_keys }
import ../main { with_server }
import ../planning { Status }

with scenarios
with Keys, keys.KeyChecks = test_keys()

test "each fee goes to the revision that caused it, in whatever order suppliers answer" {
  with_server(() => {
    cell = new_cell()
    _ = cell.revise([("A", "cam", 6)])
    _ = (cell.order("confirmed", 3), cell.order("received", 3))
    _ = cell.revise([("A", "cam", 4)])
    _ = cell.revise([("A", "cam", 1)])
    _ = cell.revise([("B", "cam", 1), ("B", "arm", 1)])
    expect cell.waste(2) == (0, 0, 20) and cell.waste(3) == (0, 0, 70)

    ids = [cell.approve_next(), cell.approve_next()]
    first = each(0, 1)
    for id in [ids[first], ids[1 - first]] { _ = cell.supplier.answer(id, "accept") }
    expect cell.waste(2) == (20, 0, 0) and cell.waste(3) == (70, 0, 0)
    for blameless in [some(1), some(4), none] { expect cell.waste(blameless) == (0, 0, 0) }
  })
}

test "refused surplus is wasted at its price, until a later revision reuses it" {
  with_server(() => {
    cell = revised_cell("received", 2)
    _ = cell.supplier.answer(cell.approve_next(), "refuse")
    expect cell.waste(2) == (0, 300, 0)
    _ = cell.revise([("A", "cam", 2), ("B", "cam", 2)])
    expect cell.waste(2) == (0, 100, 0) and cell.waste(3) == (0, 0, 0)
  })
}

test "a fee that's been paid stays wasted, even if the units are needed again" {
  with_server(() => {
    cell = revised_cell("shipped", 2)
    _ = cell.supplier.answer(cell.approve_next(), "accept")
    expect cell.revise([("A", "cam", 5)]).int_at("coverage.0.to_buy") == 3
    expect cell.waste(2) == (60, 0, 0) and cell.waste(3) == (0, 0, 0)
  })
}

test "no revision is blamed for what a buyer overorders" {
  with_server(() => {
    cell = revised_cell("confirmed", 3)
    _ = cell.order("received", 4)
    expect cell.waste(2) == (0, 0, 20) and cell.waste(none) == (0, 0, 60)
  })
}

test "a cancellation is charged to its revision, though a buyer overorders while it's out" {
  with_server(() => {
    cell = revised_cell("confirmed", 3)
    _ = cell.approve(1)
    _ = cell.order("received", 3)
    _ = cell.supplier.answer(1, "accept")
    expect cell.waste(2) == (20, 0, 0) and cell.waste(none) == (0, 0, 30)
  })
}

test "a line that's ordered and then discarded takes no blame off a revision" {
  with_server(() => {
    cell = revised_cell("unsent", 3)
    _ = cell.discard(cell.order("unsent", 3))
    _ = cell.advance(1, "confirmed")
    expect cell.waste(2) == (0, 0, 20) and cell.waste(none) == (0, 0, 0)
  })
}

test "discarding an overorder takes back its own surplus, and not a later revision's" {
  with_server(() => {
    cell = revised_cell("unsent", 5)
    mistake = cell.order("unsent", 3)
    _ = cell.revise([("A", "cam", 3)])
    if each(false, true) { _ = cell.advance(1, "confirmed") }
    _ = cell.discard(mistake)
    _ = cell.advance(1, "confirmed")
    _ = cell.supplier.answer(cell.approve_next(), "accept")
    expect cell.waste(3) == (20, 0, 0) and cell.waste(none) == (0, 0, 0)
  })
}

test "discarding a line that a revision dropped leaves a later overorder with its own fee" {
  with_server(() => {
    cell = revised_cell("confirmed", 8)
    dropped = cell.order("unsent", 3)
    _ = cell.revise([("A", "cam", 5)])
    _ = cell.order("received", 3)
    _ = cell.discard(dropped)
    expect cell.waste(3) == (0, 0, 0) and cell.waste(none) == (0, 0, 30)
  })
}

type Event = order(Status, Few) | drop(Few) | confirm_first_line

// The two projects differ only in the line that's discarded. Each unit ends with the same fee, so
// the amounts show how many units each cause is blamed for.
test "after a discard, blame is as if the line had never been ordered" (
  earlier: [Event; 2],
  extra: Few,
  later: [Event; 3],
) {
  set_time_limit(5m)
  with_server(() => {
    reports = [true, false].map(has_mistake => {
      cell = new_cell("Cell {has_mistake}")
      var required = 24
      _ = cell.revise([("A", "cam", required)])
      var lines: List<Int> = [cell.order("unsent", required - 2)], mistake: Int? = none
      for at, event in earlier[..] + later[..] {
        if has_mistake and at == earlier.size { mistake = cell.order("unsent", extra) }
        match event {
          :order(status, units) => lines.push(cell.order(status.name, units))
          :drop(units) => {
            required -= units
            _ = cell.revise([("A", "cam", required)])
          }
          :confirm_first_line => _ = cell.advance(lines[0], "confirmed")
        }
      }

      if mistake is some(line) { _ = cell.discard(line) }
      for line in lines { _ = cell.advance(line, "received") }
      cell.all_waste()
    })

    expect reports[0] == reports[1]
  })
}

test "two cancellations on one line are each charged to their own revision" {
  with_server(() => {
    cell = revised_cell("confirmed", 3)
    first = cell.approve_next()
    _ = cell.revise([])
    _ = cell.supplier.answer(cell.approve_next(), "accept")
    expect cell.waste(2) == (0, 0, 20) and cell.waste(3) == (30, 0, 0)
    _ = cell.supplier.answer(first, "refuse")
    expect cell.waste(2) == (0, 200, 0) and cell.waste(3) == (30, 0, 0)
  })
}
