// Part names and references that would only look like others.
import keys
import tasks
import server/scenarios
import ../clients {
  Cell, Order, conflict_code, cylinder_cell, expect_hidden_character, new_cell, test_keys, undone,
}
import ../main { with_server }
import ../model
import ../rows { LineRow, is_saved }
import ../values { Name }

with scenarios
with Keys, keys.KeyChecks = test_keys()

// ## Part names

// Five of the part are listed at weld, and confirmed on line 1. They're saved without the server,
// as if that had been before the rule on hidden characters.
fn saved_cell(part: Str, has_line: Bool = true) -> Cell {
  cell = new_cell("Old cell")
  expect is_saved([
    "insert into revision (project_id, number, note, author_id) values ({cell.id}, 1, '', 1)",
    "insert into revision_item values ({cell.id}, 1, {part}, 'weld', 5)",
  ])
  line = LineRow { project: cell.id, part, supplier: cell.supplier.id, units: 5 }
  if has_line { expect is_saved([line.insert()]) }
  cell
}

test "an invisible character doesn't turn a move into a cancellation and a purchase" {
  with_server(() => {
    cell = saved_cell("CAM-2")
    pasted = cell.revise_from(1, [("inspect", "CAM-2\u{200b}", 5)])
    expect_hidden_character(pasted, "items[0].part", "U+200B")
    expect cell.get("/revisions").int_at("items.size") == 1 and cell.changes("").is_empty()

    moved = cell.revise([("inspect", "CAM-2", 5)])
    expect moved.int_at("number") == 2 and moved.int_at("differences.0.moves.0.quantity") == 5
    expect moved.json_at("changes") == "[]" and moved.int_at("coverage.0.to_buy") == 0
  })
}

test "a refusal points at the part name, and gives its first hidden character" {
  with_server(() => {
    cell = saved_cell("CAM-2")
    items = [("weld", "CAM-2", 5), ("weld", "arm", 1), ("inspect", "\u{feff}CAM\u{ad}-2", 1)]
    expect_hidden_character(cell.revise_from(1, items), "items[2].part", "U+FEFF")
    for (part, code) in [
      ("M8\u{a0}bolt", "U+00A0"),
      ("CAM-2\u{200e}", "U+200E"),
      ("CAM\t2", "U+0009"),
      ("CAM\u{0}2", "U+0000"),
      ("x".repeat(100) + "\u{200b}", "U+200B"),
      ("CAM-2\u{200b}\t", "U+200B"),
      (" CAM-2\u{e0001}", "U+E0001"),
    ] {
      expect_hidden_character(
        cell.post_order(Order { part, supplier_id: cell.supplier.id }),
        "part",
        code,
      )
    }

    expect cell.get("/lines").int_at("items.size") == 1
  })
}

test "a part name is looked at once its project is found, and before `based_on` is" {
  with_server(() => {
    cell = cylinder_cell()
    pasted = [("A", "CYL-40\u{200b}", 10)]
    expect Cell { ..cell, path: "/projects/9" }.revise_from(0, pasted).status() == 404
    expect_hidden_character(cell.revise_from(0, pasted), "items[0].part", "U+200B")
    expect conflict_code(cell.revise_from(0, [("A", "CYL-40", 10)])) == "stale_revision"
  })
}

test "a part name that's empty, too long or has a plain space at an end is told so, as a station is" {
  with_server(() => {
    cell = new_cell()
    reason = "must be 1 to 100 characters, with no space at either end"
    for part in ["", "x".repeat(101), " cam", "cam "] {
      expect cell.revise_from(0, [(part, "A", 1)]).text_at("error") == "items[0].station: {reason}"
      expect cell.revise_from(0, [("A", part, 1)]).text_at("error") == "items[0].part: {reason}"
      expect cell.post_order(Order { part, supplier_id: cell.supplier.id }).text_at("error")
        == "part: {reason}"
    }
  })
}

test "part names in any alphabet are compared exactly, and other names may have hidden characters" {
  with_server(() => {
    cell = saved_cell("CAM-2")
    parts = ["Düse", "M8 × 20", "cam-2", "减速机"]
    station = "in\u{200c}spect"
    reply = cell.revise([(station, "CAM-2", 5)] + parts.map(part => (station, part, 1)))
    expect reply.json_at("changes") == "[]" and reply.int_at("coverage.0.to_buy") == 0
    for at, part in parts {
      expect reply.text_at("coverage.{at + 1}.part") == part
      expect reply.int_at("coverage.{at + 1}.to_buy") == 1
    }

    expect new_cell("Paint\u{a0}cell\u{200b}").get("/revisions").status() == 200
  })
}

test "a saved name with a hidden character is still revised, canceled, found, bought and returned" {
  with_server(() => {
    part = "CAM-2\u{200b}"
    cell = saved_cell(part)
    _ = cell.revise([("inspect", part, 3)])
    expect cell.open_changes() == ["draft cancellation of 2 on line 1 at 20.00"]
    expect cell.supplier.answer(cell.approve_next(), "accept").status() == 200
    expect cell.waste(2) == (40, 0, 0)
    expect cell.get("/lines?part={part.percent_encode()}").int_at("items.0.id") == 1

    expect cell.advance(cell.order("unsent", 1, part), "received").status() == 200
    _ = cell.revise([("inspect", part, 6)])
    expect cell.open_changes() == ["draft increase of 2 on line 1 at 0.00"]
    expect cell.supplier.answer(cell.approve_next(), "accept").status() == 200

    _ = (cell.advance(1, "shipped"), cell.revise([("inspect", part, 5)]))
    expect cell.supplier.answer(cell.approve_next(), "accept").text_at("kind") == "return"
    expect cell.balance(part) == (5, 5, 0, 0)
  })
}

test "a saved name lets in no other name, and isn't let into another project" {
  with_server(() => {
    part = "CAM-2\u{200b}"
    (other, cell) = (new_cell(), saved_cell(part))
    items = [("inspect", part, 3), ("inspect", "CAM-3\u{200b}", 1)]
    expect_hidden_character(cell.revise_from(1, items), "items[1].part", "U+200B")
    expect_hidden_character(other.revise_from(0, [("weld", part, 5)]), "items[0].part", "U+200B")
  })
}

test "when a revision drops a saved name as it's ordered, the order comes first or is refused" {
  with_server(() => {
    part = "CAM-2\u{200b}"
    cell = saved_cell(part, has_line: false)
    replies = simulate(only: [], () => tasks.map_index(2, i => match i {
      0 => cell.revise_from(1, [])
      else => cell.post_order(Order { part, supplier_id: cell.supplier.id })
    }))

    // A part that's no longer listed only has coverage if it has a line.
    came_first = replies[0].int_at("coverage.size") == 1
    expect replies[1].status() == if came_first { 201 } else { 400 }
  })
}

// Where a name was before a request sent it.
type Place = nowhere | other_project | older_list | latest_list | line | emptied_line

fn cell_with_name_in(place: Place, part: Str) -> Cell {
  if place is :nowhere { return new_cell() }
  cell = saved_cell(part, has_line: place is not :older_list | :latest_list)
  if place is :other_project { return new_cell() }
  if place is not :latest_list { _ = cell.revise([]) }
  if place is :emptied_line { _ = cell.supplier.answer(cell.approve_next(), "accept") }
  cell
}

// A character at the edge of one of the model's ranges, or just outside it.
data Edge { range: u8, side: Side }
type Side = first | last | below | above

fn Edge.char(self) -> Char {
  (first, last) = model.hidden_ranges[Int(@range) % model.hidden_ranges.size]
  code = match @side {
    :first => first
    :last => last
    :below => first - 1
    :above => last + 1
  }

  Char.of(u32(max(code, 0))) else panic("no range is beside a surrogate")
}

test "no project gains a name with a hidden character, and each keeps those that it has" (
  edges: [Edge; 2],
  is_at_ends: Bool,
  drawn_place: Place,
  is_line: Bool,
) {
  set_time_limit(5m)
  (one, two) = (edges[0].char(), edges[1].char())
  part = if is_at_ends { "{one}CAM-2{two}" } else { "C{one}AM{two}-2" }
  hidden = part.char_list().first_where(c => model.is_hidden(Int(c)))
  could_be_saved = Name.of(part) is not none
  place = if could_be_saved { drawn_place } else { :nowhere }

  with_server(() => {
    cell = cell_with_name_in(place, part)
    before = cell.listings()
    (reply, field) = if is_line {
      (cell.post_order(Order { part, supplier_id: cell.supplier.id }), "part")
    } else {
      latest = cell.get("/revisions").int_at("items.size")
      (cell.revise_from(latest, [("A", "arm", 1), ("A", part, 1)]), "items[1].part")
    }

    if could_be_saved and (hidden is none or place is :latest_list | :line | :emptied_line) {
      expect reply.status() == 201
      (required, committed, _, _) = cell.balance(part)
      expect if is_line { committed > 0 } else { required == 1 }
      return
    }

    expect reply.status() == 400 and reply.text_at("field") == field and cell.listings() == before
    if hidden is some(c) {
      expect_hidden_character(reply, field, "U+{Int(c).hex(4).upper_ascii()}")
    }
  })
}

test "a saved name with a hidden character is still delivered" {
  with_server(() => {
    part = "CAM-2\u{200b}"
    cell = saved_cell(part)
    expect cell.deliver(1, "shipped", 2).status() == 201
    expect cell.get("/lines").text_at("items.1.part") == part and cell.progress() == (5, 2, 0)
  })
}

// ## References

test "a pasted reference doesn't record the same delivery twice" {
  with_server(() => {
    cell = cylinder_cell()
    expect cell.deliver(1, "shipped", 4, "DN-1").status() == 201
    expect_hidden_character(cell.deliver(1, "shipped", 4, "DN-1\u{200b}"), "reference", "U+200B")
    expect_hidden_character(cell.deliver(1, "shipped", 4, "DN\u{a0}1"), "reference", "U+00A0")
    expect cell.progress() == (10, 4, 0)

    for reference in ["DN 1", "Накладная 7"] {
      expect cell.deliver(1, "shipped", 1, copy reference).status() == 201
    }
  })
}

test "a reference is refused for its first hidden character, before any conflict" (
  edges: [Edge; 2],
  is_at_ends: Bool,
  has_too_many: Bool,
) {
  set_time_limit(5m)
  (one, two) = (edges[0].char(), edges[1].char())
  reference = if is_at_ends { "{one}DN-1{two}" } else { "D{one}N{two}-1" }
  with_server(() => {
    cell = cylinder_cell()
    reply = cell.deliver(1, "shipped", if has_too_many { 11 } else { 4 }, copy reference)
    if reference.char_list().first_where(c => model.is_hidden(Int(c))) is some(c) {
      expect_hidden_character(reply, "reference", "U+{Int(c).hex(4).upper_ascii()}")
    } else if reference.trim() != reference {
      expect reply.status() == 400 and reply.text_at("field") == "reference"
    } else if has_too_many {
      expect conflict_code(reply) == "too_many_units"
    } else {
      expect reply.text_at("reference") == reference
    }

    expect cell.delivered().is_empty() == (reply.status() != 201)
  })
}

test "a reference is looked at before its line or its project is found" {
  with_server(() => {
    cell = cylinder_cell()
    for (sender, line) in [(cell, 1), (cell, 9), (Cell { ..cell, path: "/projects/9" }, 1)] {
      reply = sender.deliver(line, "shipped", 1, "DN-1\u{200b}")
      expect_hidden_character(reply, "reference", "U+200B")
    }
  })
}

test "a saved reference with a hidden character is still listed and undone, but not used again" {
  with_server(() => {
    (cell, reference) = (cylinder_cell(), "DN-1\u{200b}")
    expect is_saved([
      "update line set status = 'shipped'",
      "insert into delivery values (7, 1, 1, 1, 1, 'shipped', 10, {reference}, 'confirmed')",
    ])
    expect cell.get("/deliveries").text_at("items.0.reference") == reference
    expect_hidden_character(cell.deliver(1, "shipped", 10, copy reference), "reference", "U+200B")
    expect undone(cell.undo(7)) == "10 confirmed on line 2"
  })
}
