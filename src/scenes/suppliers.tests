// A supplier learns of nothing but what was sent to them.
import keys
import server/access_test { Customer }
import server/scenarios { anonymous }
import server/two_worlds
import ../clients { Order, add_account, admin, new_cell, test_keys }
import ../main { with_server }

with scenarios
with Keys, keys.KeyChecks = test_keys()

// The integrator's people may see every supplier's lines, so here they're the staff.
fn set_up_supplier(name: Str) -> Customer {
  cell = new_cell(name)
  parts: List<Text> = ["{name} cam", "{name} arm", "{name} belt", "{name} vise", "{name} jig"]
  _ = cell.revise(parts.map(part => ("A", part[..], 5)))
  for part in parts { _ = cell.order("confirmed", 5, part) }
  _ = cell.revise(parts.map(part => ("A", part[..], 2)))
  for _ in 0..3 { _ = cell.approve_next() }
  on_its_way = cell.order("unsent", 3, "{name} rail")
  for status in ["confirmed", "shipped"] { _ = cell.advance(on_its_way, status) }
  _ = cell.deliver(on_its_way, "received", 1, "{name} note")
  _ = cell.undo(cell.deliver(on_its_way, "received", 1, "{name} slip").int_at("id"))
  for list in ["/supplier/lines", "/supplier/changes"] {
    next = cell.supplier.client.get("{list}?limit=1").text_at("next")
    _ = cell.supplier.client.get("{list}?after={next}")
  }

  Customer {
    people: [cell.supplier.client],
    staff: [admin(), cell.lead, cell.engineer, cell.buyer],
    staff_only: ["/accounts", "/suppliers", "/projects/*"],
  }
}

test "each route keeps suppliers apart" {
  set_time_limit(5m)

  // Trying this route as the admin would sign the others out. writes.tests covers who may call it.
  access_test.run(with_server, set_up_supplier, [:untested("/accounts/:id/token")])
}

test "a supplier can't tell that there's an unsent line, or a draft" {
  set_time_limit(5m)
  is_line = each(true, false)
  two_worlds.run(with_server, worlds => {
    cell = new_cell()
    _ = cell.revise([("A", "cam", 5)])
    _ = cell.order("confirmed", 5)
    _ = cell.revise([("A", "cam", 3)])
    _ = cell.approve_next()
    _ = worlds.secretly(owner: cell.lead, outsiders: [cell.supplier.client, anonymous()], () => {
      if is_line {
        cell.post_order(Order { supplier_id: cell.supplier.id, quantity: 2 })
      } else {
        cell.revise_from(2, [("A", "cam", 1)])
      }
    })

    // Change 2 is the draft, where there is one.
    for answer in ["accept", "refuse"] { expect cell.supplier.answer(2, answer).status() == 404 }
    expect cell.supplier.answer(1, "refuse").status() == 200
    worlds.also_get(["/supplier/changes?status=draft&status=withdrawn", "/supplier/lines?limit=1"])
  })
}

test "a supplier can't tell what a rival charges, or how it answered" {
  set_time_limit(5m)
  is_price = each(true, false)
  two_worlds.run(with_server, worlds => {
    (cell, rival) = (new_cell(), add_account("Rival", "supplier"))
    outsiders = [cell.supplier.client]
    _ = cell.revise([("A", "cam", 7)])
    _ = cell.order("confirmed", 5)
    order = Order { supplier_id: rival.id, status: "confirmed", quantity: 2, confirmed_fee: 1 }
    if is_price {
      _ = worlds.secretly_either(
        owner: rival.client,
        outsiders,
        () => cell.post_order(order),
        () => cell.post_order(Order { ..order, unit_price: 7 }),
      )
    } else {
      _ = cell.post_order(order)
    }

    _ = cell.revise([("A", "cam", 3)])
    (theirs, ours) = (cell.approve_next(), cell.approve_next())
    if not is_price {
      _ = worlds.secretly_either(
        owner: rival.client,
        outsiders,
        () => rival.answer(theirs, "accept"),
        () => rival.answer(theirs, "refuse"),
      )
    }

    for answer in ["accept", "refuse"] {
      expect cell.supplier.answer(theirs, answer).status() == 404
    }

    expect cell.supplier.answer(ours, "refuse").status() == 200
    worlds.also_get(["/supplier/changes?status=accepted", "/supplier/changes?limit=1"])
  })
}
