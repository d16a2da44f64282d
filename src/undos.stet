// A buyer takes back a delivery that was a mistake, which puts its units back as they were.
import error
import json { Json }
import sql { Row }
import server/db { Tx }
import server/http
import server/verbs { Verbs }
import ./access { Buyer, Project }
import ./deliveries { Delivery }
import ./lines { LineStart }
import ./planning { Line, Status }
import ./replanning
import ./values { NoBody, Quantity, max_units }

pub fn add_routes(edit router: http.Router<Text>) {
  router.change("POST /projects/:project/deliveries/:id/undo", undo)
}

// Units that an undo takes from another line than the delivery's own.
data Stray is Row { project_id: Int, delivery_id: Int, line_id: Int, quantity: Int }

data Undone is Json { line_id: Int, status: Status, quantity: Int }

fn undo(buyer: Buyer, edit tx: Tx, project: Int, id: Int, _body: NoBody) -> Undone {
  claim if succeeds {
    any lines.find_line returned found { replanning.follows_each_write(found.part) }
  }

  // No line is written unless the delivery's own units are all still at its status.
  claim before access.Locked.lines_by_key(_) {
    any check_undoable(moved, checked) returned _ {
      any find_holders(_, _, asked) returned found { asked == moved and found == checked }
    }
  }

  claim never uses access.Locked.charges

  locked = buyer.lock(edit tx, project)
  delivery = error.found(tx.find<Delivery>(locked.project.deliveries(), id))
  holders = find_holders(edit tx, locked.project, delivery)
  status = check_undoable(delivery, holders)
  origin = lines.find_line(edit tx, locked.project, delivery.from_line_id)

  // A line's status never goes back, so even a whole line's units leave it.
  tx.execute(
    "update {locked.lines_by_key()} set quantity = 0 where id = any({holders.map(line => line.id)})"
  )
  line_id = if can_rejoin(origin.line.value, status, delivery.quantity) {
    lines.add_units(edit tx, locked, delivery.from_line_id, delivery.quantity)
    delivery.from_line_id
  } else {
    start = LineStart {
      ..origin.later_line(status, delivery.quantity),
      refused_cut: delivery.from_refused_cut,
      refused_increase: delivery.from_refused_increase,
    }

    lines.start_line(edit tx, locked, start).line.value.id
  }

  strays = holders.filter(line => line.id != delivery.line_id).map(line => {
    Stray { project_id: project, delivery_id: id, line_id: line.id, quantity: line.quantity }
  })

  _ = tx.insert_all(locked.strays(), strays)
  tx.must_change("""
    update {locked.deliveries()}
    set undone_to_line_id = {line_id}, stray_units = {strays.sum(stray => stray.quantity)}
    where id = {id}
    """)
  _ = replanning.replan(edit tx, locked, [origin.part])
  Undone { line_id, status, quantity: delivery.quantity }
}

data UndoneReceipt is Row { from_line_id: Int, undone_to_line_id: Int }

// The lines that have any of the delivery's units, apart from those that a later delivery took.
// Units only join a delivered line by coming back to it, so these lines have no others.
fn find_holders(edit tx: Tx, project: Project, delivery: Delivery) -> List<Line> {
  var ids = Set.of([delivery.line_id])
  if delivery.status is :shipped {
    // Oldest first, so that each line has been found before any receipt from it is looked at.
    for receipt in tx.all<UndoneReceipt>("""
      select from_line_id, undone_to_line_id from {project.all_receipts_of_shipped_units()}
      where order_id = {delivery.order_id} and id > {delivery.id} and undone_to_line_id is not null
      order by id
      """) {
      if ids.has(receipt.from_line_id) { ids.add(receipt.undone_to_line_id) }
    }
  }

  tx.all<Line>(
    "select * from {project.lines_by_key()} where id = any({ids.keys()}) and quantity > 0"
  )
}

// Fails with 409 unless the units are all at the delivery's status, and the one before was saved.
// Returns that earlier status.
fn check_undoable(delivery: Delivery, holders: [Line]) -> Status {
  spec has_units = holders.sum(line => line.quantity) == delivery.quantity
    and every line in holders { line.status == delivery.status.line_status }
  claim succeeds == (delivery.from_status is not none and has_units)
  claim if succeeds { delivery.from_status == some(result) }

  status = delivery.from_status
    else fail error.conflict("the status that its units had wasn't saved", code: "too_old")
  reached = delivery.status.line_status
  if holders.any(line => line.status != reached)
      or holders.sum(line => line.quantity) != delivery.quantity {
    fail error.conflict("its units are no longer all {reached}", code: "units_moved_on")
  }

  status
}

fn can_rejoin(origin: Line, status: Status, units: Quantity) -> Bool {
  claim result == (origin.status == status and origin.quantity + units <= 100_000)

  origin.status == status and units <= max_units - origin.quantity
}
