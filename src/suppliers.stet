// A supplier's own routes: the lines that they've been sent, and their answer to each change.
import error
import json { Json }
import sql { Row }
import server/db { Page, Tx }
import server/http
import server/verbs { Verbs }
import ./access { Lines, Locked, Supplier }
import ./changes { ChangeStatus, ChangeView }
import ./lines
import ./planning { Status }
import ./replanning
import ./steering
import ./values { NoBody, Paging, Price }

pub fn add_routes(edit router: http.Router<Text>) {
  router.query("GET /supplier/lines", list_lines)
  router.query("GET /supplier/changes", list_changes)
  router.change("POST /supplier/changes/:id/accept", accept)
  router.change("POST /supplier/changes/:id/refuse", refuse)
}

data SentLine is Json, Row {
  id: Int,
  part: Text,
  status: Status,
  quantity: Int,
  unit_price: Price,
  order_id: Int,
}

fn list_lines(supplier: Supplier, edit tx: Tx, paging: Paging) -> Page<SentLine> {
  steering.read_by_index(edit tx)
  tx.page<SentLine>(lines.with_orders(supplier.lines()), "id", paging.page())
}

fn list_changes(
  supplier: Supplier,
  edit tx: Tx,
  filter: changes.Filter,
  paging: Paging,
) -> Page<ChangeView> {
  steering.read_by_index(edit tx)
  rows = changes.views_starting_from_lines(supplier.lines(), filter.narrow(supplier.changes()))
  tx.page<ChangeView>(rows, "id", paging.page())
}

fn accept(supplier: Supplier, edit tx: Tx, id: Int, _body: NoBody) -> ChangeView {
  claim if succeeds { replanning.follows_each_write(result.part) }

  locked = supplier.lock_for_change(edit tx, id)
  change = record_answer(edit tx, supplier, locked, id, :accepted)
  changes.carry_out(edit tx, locked, change)
  change
}

// The line isn't asked for the same kind of change again, so the plan moves on to the next one.
fn refuse(supplier: Supplier, edit tx: Tx, id: Int, _body: NoBody) -> ChangeView {
  claim if succeeds { replanning.follows_each_write(result.part) }

  locked = supplier.lock_for_change(edit tx, id)
  change = record_answer(edit tx, supplier, locked, id, :refused)
  refusal: sql.Assign<Lines, sql.Everyone> = if change.proposal.value.kind is :increase {
    "refused_increase = true"
  } else {
    "refused_cut = true"
  }

  tx.must_change("update {locked.lines_by_key()} set {refusal} where id = {change.line_id}")
  _ = replanning.replan(edit tx, locked, [change.part])
  change
}

fn record_answer(
  edit tx: Tx,
  supplier: Supplier,
  locked: Locked,
  id: Int,
  status: ChangeStatus,
) -> ChangeView {
  change = changes.find(edit tx, locked.project, id)
  if change.status is not :sent {
    fail error.conflict("the change is already {change.status}", code: "not_open")
  }

  tx.must_change("""
    update {locked.changes_by_key()} set status = {status}, answered_by = {supplier.id}
    where id = {id}
    """)
  ChangeView { ..change, status }
}
