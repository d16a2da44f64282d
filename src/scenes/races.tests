// Callers who act at the same time, and retries after a failure.
import keys
import tasks
import server/scenarios
import ../clients {
  Cell, Order, conflict_code, cylinder_cell, new_cell, revised_cell, test_keys, undone,
}
import ../main { with_server }

with scenarios
with Keys, keys.KeyChecks = test_keys()

test "when two engineers revise at once, neither overwrites the other unseen" {
  with_server(() => {
    cell = new_cell()
    statuses = tasks.map_index(2, i => cell.revise_from(0, [("A", "cam", i + 1)]).status())
    expect statuses.sorted() == [201, 409]
    expect cell.revise_from(2, []).text_at("code") == "stale_revision"
  })
}

test "of two deliveries at once, only one gets the last units or the reference" {
  (units, reference, code) =
    each((6, none, "too_many_units"), (2, some("DN-1"), "already_recorded"))
  with_server(() => {
    cell = cylinder_cell()
    replies = simulate(only: [], () => {
      tasks.map_index(2, _ => cell.deliver(1, "shipped", units, reference.map(text => copy text)))
    }).sorted_by(reply => reply.status())

    expect replies[0].status() == 201 and conflict_code(replies[1]) == code
    expect cell.delivered() == [units] and cell.progress() == (10, units, 0)
  })
}

test "when units ship as their cancellation is accepted, they're shipped or canceled but not both" {
  with_server(() => {
    cell = revised_cell("confirmed", 2)
    _ = cell.approve(1)
    statuses = simulate(only: [], () => tasks.map_index(2, i => match i {
      0 => cell.supplier.answer(1, "accept").status()
      else => cell.deliver(1, "shipped", 3).status()
    }))

    if statuses == [200, 409] {
      expect cell.progress() == (2, 0, 0) and cell.waste(2) == (30, 0, 0)
    } else {
      expect statuses == [409, 201]
      expect cell.progress() == (5, 3, 0) and cell.waste(2) == (0, 0, 40)
    }
  })
}

test "whatever fails, a retried delivery is recorded once" {
  set_time_limit(5m)
  with_server(() => {
    var cell = revised_cell("confirmed", 1)
    cell.buyer = cell.buyer.with_header("idempotency-key", "delivery")
    simulate(() => _ = cell.deliver(1, "shipped", 2))

    retried = cell.deliver(1, "shipped", 2)
    expect retried.status() == 201
      and cell.get("/deliveries").json_at("items") == "[{retried.body}]"
    expect cell.progress() == (5, 2, 0) and cell.waste(2) == (0, 0, 50)
  })
}

test "a retried delivery gets its first reply, though its reference has been used" {
  with_server(() => {
    var cell = cylinder_cell()
    cell.buyer = cell.buyer.with_header("idempotency-key", "delivery")
    (first, again) = (cell.deliver(1, "shipped", 4, "DN-1"), cell.deliver(1, "shipped", 4, "DN-1"))
    expect again.status() == 201 and again.body == first.body
  })
}

test "only its project's buyer undoes a delivery, and of two at once only one does" {
  with_server(() => {
    (cell, other) = (cylinder_cell(), new_cell("Paint cell"))
    _ = cell.deliver(1, "received", 4)
    for person in [cell.engineer, cell.supplier.client] {
      expect person.post("{cell.path}/deliveries/1/undo", "").status() == 403
    }

    expect other.undo(1).status() == 404
    replies = simulate(only: [], () => tasks.map_index(2, _ => cell.undo(1)))
      .sorted_by(reply => reply.status())
    expect undone(replies[0]) == "4 confirmed on line 1" and replies[1].status() == 404
    expect cell.lines()[0] == "line 1 of order 1: 10 confirmed, at first 10"
    expect cell.progress() == (10, 0, 0)
  })
}

test "when a shipment is undone as its return is accepted, just one of them happens" {
  with_server(() => {
    cell = revised_cell("confirmed", 2)
    _ = cell.deliver(1, "shipped", 5)
    goods_return = cell.approve_next()
    statuses = simulate(only: [], () => tasks.map_index(2, i => match i {
      0 => cell.supplier.answer(goods_return, "accept").status()
      else => cell.undo(1).status()
    }))

    if statuses == [200, 409] {
      expect cell.progress() == (2, 2, 0) and cell.waste(2) == (60, 0, 0)
    } else {
      expect statuses == [409, 200]
      expect cell.progress() == (5, 0, 0) and cell.waste(2) == (0, 0, 30)
    }
  })
}

test "whatever fails, a retried undo is done once" {
  set_time_limit(5m)
  with_server(() => {
    var cell = revised_cell("confirmed", 1)
    _ = cell.deliver(1, "shipped", 2)
    cell.buyer = cell.buyer.with_header("idempotency-key", "undo")
    simulate(() => _ = cell.undo(1))

    expect undone(cell.undo(1)) == "2 confirmed on line 1"
    expect cell.progress() == (5, 0, 0) and cell.waste(2) == (0, 0, 40)
  })
}

test "a late retry doesn't bring back a delivery that's been undone" {
  with_server(() => {
    cell = cylinder_cell()
    retrying = Cell { ..cell, buyer: cell.buyer.with_header("idempotency-key", "delivery") }
    first = retrying.deliver(1, "shipped", 4, "DN-1")
    expect cell.undo(1).status() == 200

    again = retrying.deliver(1, "shipped", 4, "DN-1")
    expect again.status() == 201 and again.body == first.body
    expect cell.delivered().is_empty() and cell.progress() == (10, 0, 0)
  })
}

test "when everyone acts at once, needed units aren't lost and no fee is paid twice" {
  with_server(() => {
    cell = revised_cell("confirmed", 2)
    _ = cell.approve(1)
    statuses = simulate(only: [], () => tasks.map_index(4, i => match i {
      0 | 1 => cell.supplier.answer(1, "accept").status()
      2 => cell.revise_from(2, [("B", "cam", 5)]).status()
      else => cell.advance(1, "shipped").status()
    }))

    expect statuses[2] == 201 and statuses[3] == 200 and cell.open_changes().is_empty()
    if statuses[..2].sorted() == [200, 409] {
      expect cell.balance() == (5, 2, 3, 0) and cell.waste(2) == (30, 0, 0)
    } else {
      expect statuses[..2] == [409, 409]
      expect cell.balance() == (5, 5, 0, 0) and cell.waste(2) == (0, 0, 0)
    }
  })
}

test "whatever fails, a retried order is recorded once, and so is a retried acceptance" {
  set_time_limit(5m)
  with_server(() => {
    var cell = revised_cell("confirmed", 2)
    _ = cell.approve(1)
    cell.buyer = cell.buyer.with_header("idempotency-key", "order")
    cell.supplier.client = cell.supplier.client.with_header("idempotency-key", "answer")
    order = Order { part: "arm", supplier_id: cell.supplier.id, quantity: 4 }

    simulate(() => {
      _ = (cell.post_order(order), cell.supplier.answer(1, "accept"))
    })

    expect cell.post_order(order).status() == 201
      and cell.supplier.answer(1, "accept").status() == 200
    expect cell.balance("arm") == (0, 4, 0, 4)
    expect cell.balance() == (2, 2, 0, 0) and cell.waste(2) == (30, 0, 0)
  })
}
