// Brings a project's open changes in line with its plan. Whatever changes a part's list or lines
// calls this in the same transaction, so an open change is never out of date.
import sql { Row }
import server/db { Tx }
import ./access { Locked }
import ./drafting { Open, Proposal }
import ./ledger
import ./planning
import ./positions { Position }
import ./steering { once_per_row }

data OpenOnLine is Row { line_id: Int, change: Open }
data Draft is Row { project_id: Int, line_id: Int, proposal: Proposal }

// Whether the part has been redrafted since the last statement that could have written a line.
pub spec fn follows_each_write(part: Text) -> Bool {
  after access.Locked.lines_by_key(_) returned _ {
    any replan(_, _, parts, cause) returned _ { parts.has(part) and cause is none }
  }
}

// Returns the parts' positions. `cause` is the revision that changed them, if one did.
pub fn replan(edit tx: Tx, locked: Locked, parts: [Text], cause: Int? = none) -> List<Position> {
  loaded = positions.load(edit tx, locked.project, parts)
  plans = loaded.map(position => planning.plan(position.required, position.lines))
  redraft(edit tx, locked, plans.flat_map(steps => steps))
  ledger.update(edit tx, locked, plans, cause)
  loaded
}

fn redraft(edit tx: Tx, locked: Locked, steps: [planning.Step]) {
  line_ids = steps.map(step => step.line.id)
  var open = Map<Int, List<Open>>()

  // A line at a time, its index leads past all of the changes that it's had withdrawn.
  for found in tx.all<OpenOnLine>("""
    select change.*, status = 'sent' as is_sent
    from unnest({line_ids}::bigint[]) as wanted (id),
      lateral (
        select * from {locked.changes_by_key()}
        where line_id = wanted.id and status in ('draft', 'sent') {once_per_row}
      ) change
    order by change.id
    """) {
    open.get_or_insert(found.line_id, []).push(found.change)
  }

  var withdrawn = List<Int>(), drafts = List<Draft>()
  for step in steps {
    result = drafting.redraft(step, open.swap_remove(step.line.id) else [])
    withdrawn.append(result.withdrawn.map(change => change.id))
    if result.draft is some(proposal) {
      drafts.push(Draft { project_id: locked.project.id, line_id: step.line.id, proposal })
    }
  }

  tx.execute(
    "update {locked.changes_by_key()} set status = 'withdrawn' where id = any({withdrawn})"
  )
  _ = tx.insert_all(locked.changes_by_key(), drafts)
}
