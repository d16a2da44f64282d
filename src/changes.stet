// The changes that have been drafted for a project's purchase lines, and a buyer's approval.
import error
import format
import json { Json }
import sql { Row }
import server/db { Page, Tx }
import server/http
import server/row
import server/row_ids
import server/verbs { Verbs }
import ./access { Buyer, Changes, Employee, Lines, Locked, Project }
import ./drafting { Proposal }
import ./ledger
import ./lines { add_units }
import ./planning { Line }
import ./replanning
import ./steering { once_per_row }
import ./values { NoBody, Paging }

pub fn add_routes(edit router: http.Router<Text>) {
  router.query("GET /projects/:project/changes", list_changes)
  router.change("POST /projects/:project/changes/:id/approve", approve)
}

// The first two are open. A change to an unsent line is applied, with no supplier to accept it.
pub type ChangeStatus = draft | sent | accepted | refused | applied | withdrawn
pub ChangeStatus is Json
pub ChangeStatus is Row

pub data ChangeView {
  id: Int,
  line_id: Int,
  part: Text,
  supplier_id: Int,
  proposal: format.Flat<Proposal>,
  status: ChangeStatus,
}

pub ChangeView is Json
pub ChangeView is Row

// A change is never deleted, so a repeated request may always be shown this again.
pub ChangeView is row_ids.Searchable { skip part }

// Looks up each change's line, so a page reads only its own lines.
fn views_starting_from_changes(
  project: Project,
  changes: sql.Rows<Changes>,
) -> sql.Rows<ChangeView> {
  lines = project.lines_by_key()
  """
    select id, line_id, kind, quantity, fee_per_unit, status,
      (select part from {lines} where id = line_change.line_id) as part,
      (select supplier_id from {lines} where id = line_change.line_id) as supplier_id
    from {changes}
    """
}

// Looks up each line's changes, so it reads none that `changes` leaves out by their status.
pub fn views_starting_from_lines(
  lines: sql.Rows<Lines>,
  changes: sql.Rows<Changes>,
) -> sql.Rows<ChangeView> {
  """
    select change.id, line_id, part, supplier_id, kind, change.quantity, fee_per_unit, change.status
    from {lines},
      lateral (select * from {changes} where line_id = line.id {once_per_row}) change
    """
}

pub fn find(edit tx: Tx, project: Project, id: Int) -> ChangeView {
  rows = views_starting_from_changes(project, project.changes_by_key())
  error.found(tx.find<ChangeView>(rows, id))
}

pub fn open_for(edit tx: Tx, project: Project, line_ids: [Int]) -> List<ChangeView> {
  rows = views_starting_from_lines(
    project.lines_by_key().where("id = any({line_ids})"),
    project.changes_by_key().where("status in ('draft', 'sent')"),
  )
  tx.all<ChangeView>("select * from {rows} order by id")
}

pub data Filter { status: List<ChangeStatus> = [] }
pub Filter is http.Query

pub fn Filter.narrow(self, take rows: sql.Rows<Changes>) -> sql.Rows<Changes> {
  if @status.is_empty() { rows } else { rows.where("status = any({@status})") }
}

fn list_changes(
  employee: Employee,
  edit tx: Tx,
  project: Int,
  filter: Filter,
  paging: Paging,
) -> Page<ChangeView> {
  opened = employee.open(edit tx, project)

  // A long history is nearly all withdrawn changes. Each line's index leads past them to the rest.
  rows = if filter.status.is_empty() or filter.status.has(:withdrawn) {
    views_starting_from_changes(opened, filter.narrow(opened.changes()))
  } else {
    views_starting_from_lines(opened.lines(), filter.narrow(opened.changes_by_key()))
  }

  tx.page<ChangeView>(rows, "id", paging.page())
}

// Sends a draft to its supplier. If they haven't been sent the line either, it's changed at once.
fn approve(buyer: Buyer, edit tx: Tx, project: Int, id: Int, _body: NoBody) -> ChangeView {
  claim if succeeds { replanning.follows_each_write(result.part) }

  locked = buyer.lock(edit tx, project)
  change = find(edit tx, locked.project, id)
  if change.status is not :draft {
    fail error.conflict("the change is already {change.status}", code: "not_a_draft")
  }

  line = row.required(tx.find<Line>(locked.project.lines(), change.line_id))
  status: ChangeStatus = if line.status is :unsent { :applied } else { :sent }
  tx.must_change("""
    update {locked.changes_by_key()} set status = {status}, approved_by = {buyer.id}
    where id = {id}
    """)
  if status is :applied { carry_out(edit tx, locked, change) }
  ChangeView { ..change, status }
}

// Changes the line's quantity, for a change that has just been accepted or applied.
pub fn carry_out(edit tx: Tx, locked: Locked, change: ChangeView) {
  proposal = change.proposal.value
  if proposal.kind is not :increase {
    ledger.charge(edit tx, locked, change.id, change.line_id, proposal.quantity)
  }

  add_units(edit tx, locked, change.line_id, proposal.effect())
  _ = replanning.replan(edit tx, locked, [change.part])
}
