// Rows that an older build saved still work.
import keys
import sql
import server/scenarios
import ../clients { admin, conflict_code, new_cell, test_keys, undone }
import ../database { delivery_steps, first_steps, undo_steps }
import ../main { with_server, with_old_database }
import ../rows { LineRow, is_saved }

with scenarios
with Keys, keys.KeyChecks = test_keys()

test "a line that was saved before there were orders is its own, and can be delivered" {
  line = LineRow { id: 7, supplier: 2, units: 10 }
  with_old_database(first_steps, [line.insert()], cell => {
    expect admin().get("/projects/1/lines").int_at("items.0.order_id") == 7
    expect cell.deliver(7, "shipped", 4).int_at("order_id") == 7
  })
}

test "blame that was saved before shares had a place is neither lost nor doubled" {
  required = each(1, 3, 4)
  with_server(() => {
    cell = new_cell()
    _ = cell.revise([("A", "cam", 4)])
    _ = cell.order("confirmed", 4)
    for units in [3, 2] { _ = cell.revise([("A", "cam", units)]) }
    expect is_saved(["update surplus set place = 0"])

    _ = cell.revise([("B", "cam", required)])
    for revision in 2..=4 {
      is_blamed = revision - 1 <= 4 - required
      expect cell.waste(revision) == if is_blamed { (0, 0, 10) } else { (0, 0, 0) }
    }
  })
}

test "a delivery that was saved before there were undos is too old, wherever its units are" {
  ordered = LineRow { supplier: 2, units: 10 }
  shipped = LineRow { ..ordered, first_line: 1, status: :shipped, units: 4 }
  rows: List<Sql> = [
    ordered.insert(),
    """
      with taken as (update line set quantity = 6), started as ({shipped.insert()})
      insert into delivery (project_id, order_id, from_line_id, line_id, status, quantity, reference)
      values (1, 1, 1, 2, 'shipped', 4, 'DN-1')
      """,
  ]
  with_old_database(first_steps + delivery_steps, rows, cell => {
    expect conflict_code(cell.undo(1)) == "too_old"
    expect conflict_code(cell.deliver(1, "shipped", 1, "DN-1")) == "already_recorded"

    _ = cell.deliver(2, "received", 1)
    expect conflict_code(cell.undo(1)) == "too_old"
    expect undone(cell.undo(2)) == "1 shipped on line 2"
    expect cell.delivered() == [4] and cell.progress() == (10, 4, 0)
  })
}

test "a shipment whose receipt was undone before there were strays can be undone" {
  shipped = LineRow { supplier: 2, status: :shipped, units: 4 }
  put_back = LineRow { ..shipped, first_line: 1 }
  record: Sql = """
    insert into delivery (project_id, order_id, from_line_id, line_id, from_status, status, quantity)
    """
  rows: List<Sql> = [
    shipped.insert(),
    "{record} values (1, 1, 1, 1, 'confirmed', 'shipped', 4)",
    """
      with moved as (update line set status = 'received')
      {record} values (1, 1, 1, 1, 'shipped', 'received', 4)
      """,
    """
      with emptied as (update line set quantity = 0), started as ({put_back.insert()})
      update delivery set undone_to_line_id = 2 where id = 2
      """,
  ]
  with_old_database(first_steps + delivery_steps + undo_steps, rows, cell => {
    expect undone(cell.undo(1)) == "4 confirmed on line 3" and cell.progress() == (4, 0, 0)

    // Refusals weren't saved with a delivery then either.
    line = cell.line_views()[2].line.value
    expect not line.refused_cut and not line.refused_increase
  })
}
