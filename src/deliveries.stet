// A buyer records that some or all of a line's units have been shipped or received.
import error
import json { Json }
import sql { Row }
import server/db { Page, Tx }
import server/http { Created }
import server/row
import server/row_ids
import server/verbs { Verbs }
import ./access { Buyer, Employee, Project }
import ./hidden { SentName }
import ./lines
import ./planning { Line, Status }
import ./replanning
import ./values { Paging, Quantity, Units }

pub fn add_routes(edit router: http.Router<Text>) {
  router.change("POST /projects/:project/lines/:id/deliveries", record)
  router.query("GET /projects/:project/deliveries", list_deliveries)
}

// The statuses that a delivery can have.
pub table Stage | line_status: Status {
  shipped       | :shipped
  received      | :received
}

pub Stage is Json
pub Stage is Row

data NewDelivery is Json { status: Stage, quantity: Quantity, reference: SentName? = none }

pub data Delivery {
  id: Int,
  order_id: Int,
  from_line_id: Int,
  line_id: Int,  // Where the units went.
  status: Stage,
  quantity: Int,
  reference: Text?,
  // What the units' line was like just before. These are for an undo, and aren't shown.
  from_status: Status? = none,  // None if the delivery is from before this was saved.
  from_refused_cut: Bool = false,
  from_refused_increase: Bool = false,
}

pub Delivery is Row

Delivery is Json {
  writes_null = true
  skip from_status
  skip from_refused_cut
  skip from_refused_increase
}

// A repeated request may always be shown this again, even once the delivery has been undone.
Delivery is row_ids.Searchable { skip reference }

fn record(buyer: Buyer, edit tx: Tx, project: Int, id: Int, new: NewDelivery) -> Created<Delivery> {
  claim if succeeds {
    any lines.find_line returned found { replanning.follows_each_write(found.part) }
  }

  // No line is written for a repeat, or for units that can't be delivered.
  claim before access.Locked.lines_by_key(_) {
    any lines.find_line returned found {
      is_repeat(order_id: found.order_id, new: new) returned false
        and check_deliverable(found.line.value, new) returned _
    }
  }

  // No delivery is saved with a reference that only looks like another.
  claim before access.Locked.deliveries(_) {
    if new.reference is some(reference) { hidden.first_hidden(reference) is none }
  }

  claim never uses access.Locked.charges

  if new.reference is some(reference) and hidden.first_hidden(reference) is some(c) {
    fail hidden.refusal(c, "reference")
  }

  locked = buyer.lock(edit tx, project)
  source = lines.find_line(edit tx, locked.project, id)
  if is_repeat(edit tx, locked.project, source.order_id, new) {
    fail error.conflict("the order already has that delivery", code: "already_recorded")
  }

  before = source.line.value
  left_behind = check_deliverable(before, new)
  line_id = if left_behind == 0 {
    lines.move_forward(edit tx, locked, id, new.status.line_status)
    id
  } else {
    lines.add_units(edit tx, locked, id, -new.quantity)
    start = source.later_line(new.status.line_status, new.quantity)
    lines.start_line(edit tx, locked, start).line.value.id
  }

  delivery = row.required(tx.execute_one<Delivery>("""
    insert into {locked.deliveries()} (project_id, order_id, from_line_id, line_id, from_status,
      from_refused_cut, from_refused_increase, status, quantity, reference)
    values ({project}, {source.order_id}, {id}, {line_id}, {before.status}, {before.refused_cut},
      {before.refused_increase}, {new.status}, {new.quantity}, {new.reference})
    returning *
    """))
  _ = replanning.replan(edit tx, locked, [source.part])
  Created(delivery)
}

fn is_repeat(edit tx: Tx, project: Project, order_id: Int, new: NewDelivery) -> Bool {
  reference = new.reference else return false
  tx.one<Int>("""
    select id from {project.deliveries()}
    where order_id = {order_id} and reference = {reference} and status = {new.status}
    """)
    is not none
}

// Fails with 409 unless the line has these units to deliver. Returns how many would stay behind.
fn check_deliverable(line: Line, new: NewDelivery) -> Units {
  spec is_forward =
    line.status is :confirmed or (line.status is :shipped and new.status is :received)
  claim succeeds == (is_forward and new.quantity <= line.quantity)
  claim if succeeds { result + new.quantity == line.quantity }

  if line.status is :unsent {
    fail error.conflict("the line hasn't been confirmed", code: "not_confirmed")
  }

  if Int(new.status.line_status) <= Int(line.status) {
    fail error.conflict("the line is already {line.status}", code: "goes_backward")
  }

  if new.quantity > line.quantity {
    fail error.conflict("the line's quantity is {line.quantity}", code: "too_many_units")
  }

  line.quantity - new.quantity
}

data Filter is http.Query { order_id: Int? = none }

fn list_deliveries(
  employee: Employee,
  edit tx: Tx,
  project: Int,
  filter: Filter,
  paging: Paging,
) -> Page<Delivery> {
  var rows = employee.open(edit tx, project).deliveries()
  if filter.order_id is some(order_id) { rows = rows.where("order_id = {order_id}") }
  tx.page<Delivery>(rows, "id", paging.page())
}
