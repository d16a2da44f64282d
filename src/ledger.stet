// Saves who is to blame for each line's surplus, and the fees that have been charged for it.
import sql { Row }
import server/db { Tx }
import server/row
import ./access { Locked }
import ./blame { Cause, Holding, Share }
import ./planning { Step }
import ./values { Quantity }

data LineShare is Row { project_id: Int, line_id: Int, place: Int, share: Share }
data Charge is Row { project_id: Int, change_id: Int, revision: Int?, units: Quantity }

// `plans` has the new steps of each part that changed. New surplus is blamed on `revision`.
pub fn update(edit tx: Tx, locked: Locked, plans: [List<Step>], revision: Int?) {
  var held = take_shares(edit tx, locked, plans.flat_map(steps => steps.map(step => step.line.id)))
  var rows = List<LineShare>()
  for steps in plans {
    latest_line = steps.map(step => step.line.id).max() else continue
    holdings = steps.map(step => {
      Holding { surplus: step.surplus, shares: held.swap_remove(step.line.id) else [] }
    })

    for at, shares in blame.reassign(holdings, Cause { revision, latest_line }) {
      rows.append(rows_for(locked, steps[at].line.id, shares))
    }
  }

  _ = tx.insert_all(locked.surplus(), rows)
}

// Takes the units that a change has cut out of its line's surplus, and charges its fee for each to
// the revision that was to blame. A line's changes stand for its surplus units in order, so this
// passes over those of any earlier change that's still open.
pub fn charge(edit tx: Tx, locked: Locked, change_id: Int, line_id: Int, units: Quantity) {
  earlier_units = row.required(tx.one<Int>("""
    select coalesce(sum(quantity), 0)::bigint from {locked.changes()}
    where line_id = {line_id} and status in ('draft', 'sent') and id < {change_id}
    """))
  var held = take_shares(edit tx, locked, [line_id])
  cut = blame.remove(held.swap_remove(line_id) else [], earlier_units, units)

  charges = cut.removed.map(share => {
    Charge {
      project_id: locked.project.id,
      change_id,
      revision: share.cause.revision,
      units: share.units,
    }
  })

  _ = tx.insert_all(locked.charges(), charges)
  _ = tx.insert_all(locked.surplus(), rows_for(locked, line_id, cut.rest))
}

// For a line that's being discarded. Without its units, the first that became surplus once it was
// ordered wouldn't have, so those are forgiven, whichever of the part's lines they're on.
pub fn undo_order(edit tx: Tx, locked: Locked, part: Str, line_id: Int, units: Quantity) {
  line_ids = tx.all<Int>("select id from {locked.project.lines()} where part = {part}")
  since = locked.surplus().where("line_id = any({line_ids}) and latest_line >= {line_id}")

  // Of one cause's units, this line's own go first, so that fewer have to move.
  oldest_first = tx.all<LineShare>("""
    select * from {since}
    order by latest_line, revision nulls first, line_id <> {line_id}, line_id, place
    """)
  left = blame.split(oldest_first.map(found => found.share), units).rest
  rows = oldest_first.last_items(left.size)
  tx.execute("delete from {since}")
  _ = tx.insert_all(
    locked.surplus(),
    List.filled_by(left.size, at => LineShare { ..rows[at], share: left[at] }),
  )
}

// Deletes these lines' shares, and returns them by line, in the order that they came to it. Those
// that were saved before shares had a place go by their revision.
fn take_shares(edit tx: Tx, locked: Locked, line_ids: [Int]) -> Map<Int, List<Share>> {
  rows = tx.all<LineShare>("""
    select * from {locked.surplus()} where line_id = any({line_ids})
    order by place, revision nulls first
    """)
  tx.execute("delete from {locked.surplus()} where line_id = any({line_ids})")

  var by_line = Map<Int, List<Share>>()
  for found in rows { by_line.get_or_insert(found.line_id, []).push(found.share) }
  by_line
}

fn rows_for(locked: Locked, line_id: Int, shares: [Share]) -> List<LineShare> {
  merged = blame.merge_runs(shares)
  List.filled_by(merged.size, place => {
    LineShare { project_id: locked.project.id, line_id, place, share: merged[place] }
  })
}
