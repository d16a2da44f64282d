// A buyer records each purchase line, and how far it has got.
import error
import format
import json { Json }
import sql { Row }
import server/db { Page, Tx }
import server/http { Created }
import server/row
import server/row_ids
import server/verbs { Verbs }
import ./access { Buyer, Employee, Lines, Locked, Project }
import ./hidden { SentName }
import ./ledger
import ./part_names
import ./planning { Line, Status }
import ./replanning
import ./values { Name, NoBody, Paging, Price, Quantity }

pub fn add_routes(edit router: http.Router<Text>) {
  router.change("POST /projects/:project/lines", add_line)
  router.query("GET /projects/:project/lines", list_lines)
  router.change("PUT /projects/:project/lines/:id/status", advance)
  router.change("POST /projects/:project/lines/:id/discard", discard)
  router.change("DELETE /projects/:project/lines/:id/refusals", forget_refusals)
}

// With the limits on a quantity and a price, this also keeps a revision's waste within a Money.
const max_lines_per_project = 10_000

pub data LineView is Json, Row {
  line: format.Flat<Line>,
  part: Text,
  supplier_id: Int,
  first_quantity: Int,
  order_id: Int,
}

// A line is never deleted, so a repeated request may always be shown this again.
LineView is row_ids.Searchable { skip part }

// An order is a line that a buyer added, with all that came from it, and has that line's id.
pub fn with_orders(lines: sql.Rows<Lines>) -> sql.Rows<LineView> {
  "select *, coalesce(first_line_id, id) as order_id from {lines}"
}

data NewLine is Json {
  part: SentName,
  supplier_id: Int,
  status: Status = :unsent,
  quantity: Quantity,
  unit_price: Price,
  confirmed_fee: Price,
  shipped_fee: Price,
  received_fee: Price,
}

fn add_line(buyer: Buyer, edit tx: Tx, project: Int, new: NewLine) -> Created<LineView> {
  claim if succeeds { replanning.follows_each_write(new.part) }
  claim before access.Locked.lines_by_key(_) {
    any part_names.check(_, _, names, _) returned _ { names.has(new.part) }
  }

  locked = buyer.lock(edit tx, project)
  part_names.check(edit tx, locked, [new.part], _ => "part")
  supplier = tx.one<Int>("select id from {buyer.suppliers()} where id = {new.supplier_id}")
  supplier_id = error.check_field("supplier_id", supplier, "isn't a supplier")
  start = LineStart {
    part: new.part,
    supplier_id,
    status: new.status,
    quantity: new.quantity,
    unit_price: new.unit_price,
    confirmed_fee: new.confirmed_fee,
    shipped_fee: new.shipped_fee,
    received_fee: new.received_fee,
  }

  added = start_line(edit tx, locked, start)
  _ = replanning.replan(edit tx, locked, [new.part])
  Created(added)
}

// What a line has when it's first saved.
pub data LineStart {
  part: Text,
  supplier_id: Int,
  first_line_id: Int? = none,  // None if it begins an order.
  status: Status,
  quantity: Quantity,
  unit_price: Price,
  confirmed_fee: Price,
  shipped_fee: Price,
  received_fee: Price,
  refused_cut: Bool = false,
  refused_increase: Bool = false,
}

// Another line of this one's order, on its terms. Its part name needs no check, since the project
// has that already.
pub fn LineView.later_line(self, status: Status, quantity: Quantity) -> LineStart {
  Line { unit_price, confirmed_fee, shipped_fee, received_fee, .. } = @line.value
  LineStart {
    part: @part,
    supplier_id: @supplier_id,
    first_line_id: @order_id,
    status,
    quantity,
    unit_price,
    confirmed_fee,
    shipped_fee,
    received_fee,
  }
}

// Saves a new line, or fails with 409 if the project is full.
pub fn start_line(edit tx: Tx, locked: Locked, start: LineStart) -> LineView {
  count = row.required(tx.one<Int>("select count(*) from {locked.project.lines()}"))
  if count >= max_lines_per_project {
    fail error.conflict("a project can have {max_lines_per_project} lines", code: "too_many_lines")
  }

  row.required(tx.execute_one<LineView>("""
    insert into {locked.lines_by_key()} (project_id, part, supplier_id, first_line_id, status,
      first_quantity, quantity, unit_price, confirmed_fee, shipped_fee, received_fee, refused_cut,
      refused_increase)
    values ({locked.project.id}, {start.part}, {start.supplier_id}, {start.first_line_id},
      {start.status}, {start.quantity}, {start.quantity}, {start.unit_price}, {start.confirmed_fee},
      {start.shipped_fee}, {start.received_fee}, {start.refused_cut}, {start.refused_increase})
    returning *, coalesce(first_line_id, id) as order_id
    """))
}

// `units` is negative to take some away.
pub fn add_units(edit tx: Tx, locked: Locked, id: Int, units: Int) {
  tx.must_change("update {locked.lines_by_key()} set quantity = quantity + {units} where id = {id}")
}

data Filter is http.Query { part: Name? = none }

fn list_lines(
  employee: Employee,
  edit tx: Tx,
  project: Int,
  filter: Filter,
  paging: Paging,
) -> Page<LineView> {
  var rows = employee.open(edit tx, project).lines()
  if filter.part is some(part) { rows = rows.where("part = {part}") }
  tx.page<LineView>(with_orders(rows), "id", paging.page())
}

pub fn find_line(edit tx: Tx, project: Project, id: Int) -> LineView {
  error.found(tx.find<LineView>(with_orders(project.lines()), id))
}

data NewStatus is Json { status: Status }

fn advance(buyer: Buyer, edit tx: Tx, project: Int, id: Int, new: NewStatus) -> LineView {
  claim if succeeds {
    any find_line returned found { replanning.follows_each_write(found.part) }
  }

  locked = buyer.lock(edit tx, project)
  before = find_line(edit tx, locked.project, id)
  line = before.line.value
  if new.status == line.status { return before }
  if Int(new.status) < Int(line.status) {
    fail error.conflict("the line is already {line.status}", code: "goes_backward")
  }

  if line.quantity == 0 {
    fail error.conflict("the line has no units left", code: "line_is_empty")
  }

  move_forward(edit tx, locked, id, new.status)
  _ = replanning.replan(edit tx, locked, [before.part])
  find_line(edit tx, locked.project, id)
}

// A refusal was about the line as it stood, so the supplier may be asked again at its new status.
pub fn move_forward(edit tx: Tx, locked: Locked, id: Int, status: Status) {
  tx.must_change("""
    update {locked.lines_by_key()}
    set status = {status}, refused_cut = false, refused_increase = false
    where id = {id}
    """)
}

// Empties an unsent line, such as one with a mistake in it, even if that leaves units uncovered.
fn discard(buyer: Buyer, edit tx: Tx, project: Int, id: Int, _body: NoBody) -> LineView {
  claim if succeeds {
    any find_line returned found { replanning.follows_each_write(found.part) }
  }

  locked = buyer.lock(edit tx, project)
  before = find_line(edit tx, locked.project, id)
  line = before.line.value
  if line.status is not :unsent {
    fail error.conflict("only its supplier can cancel a {line.status} line", code: "already_sent")
  }

  if line.quantity == 0 { return before }

  tx.execute("""
    insert into {locked.changes_by_key()}
      (project_id, line_id, kind, quantity, fee_per_unit, status, approved_by)
    values ({project}, {id}, 'decrease', {line.quantity}, 0, 'applied', {buyer.id})
    """)
  tx.must_change("update {locked.lines_by_key()} set quantity = 0 where id = {id}")
  ledger.forgive_discarded(edit tx, locked, before.part, id, line.quantity)
  _ = replanning.replan(edit tx, locked, [before.part])
  find_line(edit tx, locked.project, id)
}

// Lets a supplier be asked again, as when they've changed their mind.
fn forget_refusals(buyer: Buyer, edit tx: Tx, project: Int, id: Int, _body: NoBody) -> LineView {
  claim if succeeds {
    any find_line returned found { replanning.follows_each_write(found.part) }
  }

  locked = buyer.lock(edit tx, project)
  before = find_line(edit tx, locked.project, id)
  tx.must_change("""
    update {locked.lines_by_key()} set refused_cut = false, refused_increase = false
    where id = {id}
    """)
  _ = replanning.replan(edit tx, locked, [before.part])
  find_line(edit tx, locked.project, id)
}
