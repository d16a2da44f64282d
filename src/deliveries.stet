// A buyer records that some or all of a line's units have been shipped or received, and undoes
// that if it was a mistake.
import error
import json { Json }
import sql { Row }
import server/db { Page, Tx }
import server/http { Created }
import server/row
import server/row_ids
import server/verbs { Verbs }
import ./access { Buyer, Employee, Locked, Project }
import ./hidden { SentName }
import ./lines { LineView }
import ./planning { Line, Status }
import ./replanning
import ./values { NoBody, Paging, Quantity, Units, max_units }

pub fn add_routes(edit router: http.Router<Text>) {
  router.change("POST /projects/:project/lines/:id/deliveries", record)
  router.query("GET /projects/:project/deliveries", list_deliveries)
  router.change("POST /projects/:project/deliveries/:id/undo", undo)
}

// The statuses that a delivery can have.
table Stage | line_status: Status {
  shipped   | :shipped
  received  | :received
}

Stage is Json
Stage is Row

data NewDelivery is Json { status: Stage, quantity: Quantity, reference: SentName? = none }

data Delivery is Row {
  id: Int,
  order_id: Int,
  from_line_id: Int,
  line_id: Int,  // Where the units went.
  status: Stage,
  quantity: Int,
  reference: Text?,
}

Delivery is Json { writes_null = true }

// A repeated request may always be shown this again, even once the delivery has been undone.
Delivery is row_ids.Searchable { skip reference }

fn record(buyer: Buyer, edit tx: Tx, project: Int, id: Int, new: NewDelivery) -> Created<Delivery> {
  claim if succeeds {
    any lines.find_line returned found { replanning.follows_each_write(found.part) }
  }

  // No line is written for a repeat, or for units that can't be delivered.
  claim before access.Locked.lines_by_key(_) {
    any lines.find_line returned found {
      is_repeat(order_id: found.order_id, new: new) returned false
        and left_behind(found.line.value, new) returned _
    }
  }

  // No delivery is saved with a reference that only looks like another.
  claim before access.Locked.deliveries(_) {
    if new.reference is some(reference) { hidden.first_hidden(reference) is none }
  }

  claim never uses access.Locked.charges

  if new.reference is some(reference) and hidden.first_hidden(reference) is some(c) {
    fail hidden.refusal(c, "reference")
  }

  locked = buyer.lock(edit tx, project)
  source = lines.find_line(edit tx, locked.project, id)
  if is_repeat(edit tx, locked.project, source.order_id, new) {
    fail error.conflict("the order already has that delivery", code: "already_recorded")
  }

  line_id = if left_behind(source.line.value, new) == 0 {
    lines.move_forward(edit tx, locked, id, new.status.line_status)
    id
  } else {
    add_units(edit tx, locked, id, -new.quantity)
    start_line(edit tx, locked, source, new.status.line_status, new.quantity)
  }

  before = source.line.value
  delivery = row.required(tx.execute_one<Delivery>("""
    insert into {locked.deliveries()} (project_id, order_id, from_line_id, line_id, from_status,
      from_refused_cut, from_refused_increase, status, quantity, reference)
    values ({project}, {source.order_id}, {id}, {line_id}, {before.status}, {before.refused_cut},
      {before.refused_increase}, {new.status}, {new.quantity}, {new.reference})
    returning *
    """))
  _ = replanning.replan(edit tx, locked, [source.part])
  Created(delivery)
}

fn is_repeat(edit tx: Tx, project: Project, order_id: Int, new: NewDelivery) -> Bool {
  reference = new.reference else return false
  tx.one<Int>("""
    select id from {project.deliveries()}
    where order_id = {order_id} and reference = {reference} and status = {new.status}
    """)
    is not none
}

// The units that stay at the line's status. It fails if the rest can't be delivered.
fn left_behind(line: Line, new: NewDelivery) -> Units {
  spec is_forward =
    line.status is :confirmed or (line.status is :shipped and new.status is :received)
  claim succeeds == (is_forward and new.quantity <= line.quantity)
  claim if succeeds { result + new.quantity == line.quantity }

  if line.status is :unsent {
    fail error.conflict("the line hasn't been confirmed", code: "not_confirmed")
  }

  if Int(new.status.line_status) <= Int(line.status) {
    fail error.conflict("the line is already {line.status}", code: "goes_backward")
  }

  if new.quantity > line.quantity {
    fail error.conflict("the line's quantity is {line.quantity}", code: "too_many_units")
  }

  line.quantity - new.quantity
}

// Adds a line to the source's order, on its terms, and returns its id. Its part name isn't checked,
// since the project has that already.
fn start_line(
  edit tx: Tx,
  locked: Locked,
  source: LineView,
  status: Status,
  units: Quantity,
  refused_cut: Bool = false,
  refused_increase: Bool = false,
) -> Int {
  lines.check_room(edit tx, locked.project)
  line = source.line.value
  row.required(tx.execute_one<Int>("""
    insert into {locked.lines_by_key()} (project_id, part, supplier_id, first_line_id, status,
      first_quantity, quantity, unit_price, confirmed_fee, shipped_fee, received_fee, refused_cut,
      refused_increase)
    values ({locked.project.id}, {source.part}, {source.supplier_id}, {source.order_id},
      {status}, {units}, {units}, {line.unit_price}, {line.confirmed_fee}, {line.shipped_fee},
      {line.received_fee}, {refused_cut}, {refused_increase})
    returning id
    """))
}

fn add_units(edit tx: Tx, locked: Locked, line_id: Int, units: Int) {
  tx.must_change(
    "update {locked.lines_by_key()} set quantity = quantity + {units} where id = {line_id}"
  )
}

// Where a delivery took its units from, and to.
data Movement is Row {
  id: Int,
  order_id: Int,
  from_line_id: Int,
  from_status: Status?,  // None if the delivery is from before this was saved.
  from_refused_cut: Bool,
  from_refused_increase: Bool,
  line_id: Int,
  status: Stage,
  quantity: Quantity,
}

// Units that an undo takes from another line than the delivery's own.
data Stray is Row { project_id: Int, delivery_id: Int, line_id: Int, quantity: Int }

data Undone is Json { line_id: Int, status: Status, quantity: Int }

fn undo(buyer: Buyer, edit tx: Tx, project: Int, id: Int, _body: NoBody) -> Undone {
  claim if succeeds {
    any lines.find_line returned found { replanning.follows_each_write(found.part) }
  }

  // No line is written unless the delivery's own units are all still at its status.
  claim before access.Locked.lines_by_key(_) {
    any status_before(moved, checked) returned _ {
      any find_holders(_, _, asked) returned found { asked == moved and found == checked }
    }
  }

  claim never uses access.Locked.charges

  locked = buyer.lock(edit tx, project)
  delivery = error.found(tx.find<Movement>(locked.project.deliveries(), id))
  holders = find_holders(edit tx, locked.project, delivery)
  status = status_before(delivery, holders)
  origin = lines.find_line(edit tx, locked.project, delivery.from_line_id)

  // A line's status never goes back, so even a whole line's units leave it.
  tx.execute(
    "update {locked.lines_by_key()} set quantity = 0 where id = any({holders.map(line => line.id)})"
  )
  line_id = if can_rejoin(origin.line.value, status, delivery.quantity) {
    add_units(edit tx, locked, delivery.from_line_id, delivery.quantity)
    delivery.from_line_id
  } else {
    start_line(
      edit tx,
      locked,
      origin,
      status,
      delivery.quantity,
      delivery.from_refused_cut,
      delivery.from_refused_increase,
    )
  }

  strays = holders.filter(line => line.id != delivery.line_id).map(line => {
    Stray { project_id: project, delivery_id: id, line_id: line.id, quantity: line.quantity }
  })

  _ = tx.insert_all(locked.strays(), strays)
  tx.must_change("""
    update {locked.deliveries()}
    set undone_to_line_id = {line_id}, stray_units = {strays.sum(stray => stray.quantity)}
    where id = {id}
    """)
  _ = replanning.replan(edit tx, locked, [origin.part])
  Undone { line_id, status, quantity: delivery.quantity }
}

data UndoneReceipt is Row { from_line_id: Int, undone_to_line_id: Int }

// The lines that have any of the delivery's units, apart from those that a later delivery took.
// Units only join a delivered line by coming back to it, so these lines have no others.
fn find_holders(edit tx: Tx, project: Project, delivery: Movement) -> List<Line> {
  var ids = Set.of([delivery.line_id])
  if delivery.status is :shipped {
    // Oldest first, so that each line has been found before any receipt from it is looked at.
    for receipt in tx.all<UndoneReceipt>("""
      select from_line_id, undone_to_line_id from {project.receipts_ever()}
      where order_id = {delivery.order_id} and id > {delivery.id} and undone_to_line_id is not null
      order by id
      """) {
      if ids.has(receipt.from_line_id) { ids.add(receipt.undone_to_line_id) }
    }
  }

  tx.all<Line>(
    "select * from {project.lines_by_key()} where id = any({ids.keys()}) and quantity > 0"
  )
}

// The status that the units go back to. It fails unless they're all at the delivery's status.
fn status_before(delivery: Movement, holders: [Line]) -> Status {
  spec has_units = holders.sum(line => line.quantity) == delivery.quantity
    and every line in holders { line.status == delivery.status.line_status }
  claim succeeds == (delivery.from_status is not none and has_units)
  claim if succeeds { delivery.from_status == some(result) }

  status = delivery.from_status
    else fail error.conflict("the status that its units had wasn't saved", code: "too_old")
  reached = delivery.status.line_status
  if holders.any(line => line.status != reached)
      or holders.sum(line => line.quantity) != delivery.quantity {
    fail error.conflict("its units are no longer all {reached}", code: "units_moved_on")
  }

  status
}

fn can_rejoin(origin: Line, status: Status, units: Quantity) -> Bool {
  claim result == (origin.status == status and origin.quantity + units <= 100_000)

  origin.status == status and units <= max_units - origin.quantity
}

data Filter is http.Query { order_id: Int? = none }

fn list_deliveries(
  employee: Employee,
  edit tx: Tx,
  project: Int,
  filter: Filter,
  paging: Paging,
) -> Page<Delivery> {
  var rows = employee.open(edit tx, project).deliveries()
  if filter.order_id is some(order_id) { rows = rows.where("order_id = {order_id}") }
  tx.page<Delivery>(rows, "id", paging.page())
}
