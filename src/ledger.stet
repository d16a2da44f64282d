// Saves who is to blame for each line's surplus, and the fees that have been charged for it.
import sql { Row }
import server/db { Tx }
import server/row
import ./access { Locked }
import ./blame { Cause, Holding, Share }
import ./planning { Step }
import ./steering { unindexed }
import ./values { Quantity }

data LineShare is Row { project_id: Int, line_id: Int, place: Int, share: Share }
data Charge is Row { project_id: Int, change_id: Int, revision: Int?, units: Quantity }

// A line has a share for each revision that added to its surplus. So after a long history, those of
// a whole project don't fit in memory.
const parts_per_batch = 500

// `plans` has the new steps of each part that changed. New surplus is blamed on `revision`.
pub fn update(edit tx: Tx, locked: Locked, plans: [List<Step>], revision: Int?) {
  for batch in plans.chunks(parts_per_batch) { update_batch(edit tx, locked, batch, revision) }
}

// A line's shares only change at their end, so the rows before that are left alone.
fn update_batch(edit tx: Tx, locked: Locked, plans: [List<Step>], revision: Int?) {
  var saved = load(edit tx, locked, plans.flat_map(steps => steps.map(step => step.line.id)))
  var added = List<LineShare>(), lines_by_stale_place = Map<Int, List<Int>>()
  for steps in plans {
    latest_line = steps.map(step => step.line.id).max() else continue
    before = steps.map(step => saved.swap_remove(step.line.id) else Saved {})
    holdings = List.filled_by(steps.size, at => {
      Holding { surplus: steps[at].surplus, shares: before[at].shares }
    })

    for at, shares in blame.reassign(holdings, Cause { revision, latest_line }) {
      line_id = steps[at].line.id
      after = rows_for(locked, line_id, shares)
      kept = places_kept(before[at], after)
      if kept < before[at].shares.size {
        lines_by_stale_place.get_or_insert(kept, []).push(line_id)
      }

      added.extend(after[kept..])
    }
  }

  for place, line_ids in lines_by_stale_place {
    tx.execute(
      "delete from {locked.surplus_by_key()} where line_id = any({line_ids}) and place >= {place}"
    )
  }

  _ = tx.insert_all(locked.surplus_by_key(), added)
}

// How many of a line's first places have the rows that they should. `after` has a row at each.
fn places_kept(before: Saved, after: [LineShare]) -> Int {
  most = min(before.in_place, after.size)
  for at in 0..most {
    if before.shares[at] != after[at].share { return at }
  }

  most
}

// Takes the units that a change has cut out of its line's surplus, and charges its fee for each to
// the revision that was to blame. A line's changes stand for its surplus units in order, so this
// passes over those of any earlier change that's still open.
pub fn charge(edit tx: Tx, locked: Locked, change_id: Int, line_id: Int, units: Quantity) {
  // These are found by their line. Going by their ids would read every earlier change.
  earlier_units = row.required(tx.one<Int>("""
    select coalesce(sum(quantity), 0)::bigint from {locked.changes_by_key()}
    where line_id = {line_id} and status in ('draft', 'sent') and id {unindexed} < {change_id}
    """))
  saved = load(edit tx, locked, [line_id]).values().flat_map(line => line.shares)
  cut = blame.remove(saved, earlier_units, units)

  charges = cut.removed.map(share => {
    Charge {
      project_id: locked.project.id,
      change_id,
      revision: share.cause.revision,
      units: share.units,
    }
  })

  _ = tx.insert_all(locked.charges(), charges)
  tx.execute("delete from {locked.surplus_by_key()} where line_id = {line_id}")
  _ = tx.insert_all(locked.surplus_by_key(), rows_for(locked, line_id, cut.rest))
}

// For a line that's being discarded. Without its units, the first that became surplus once it was
// ordered wouldn't have, so those are forgiven, whichever of the part's lines they're on.
pub fn forgive_discarded(edit tx: Tx, locked: Locked, part: Str, line_id: Int, units: Quantity) {
  line_ids = tx.all<Int>("select id from {locked.project.lines()} where part = {part}")
  since = locked.surplus_by_key().where("line_id = any({line_ids}) and latest_line >= {line_id}")

  // Of one cause's units, this line's own go first, so that fewer have to move.
  oldest_first = tx.all<LineShare>("""
    select * from {since}
    order by latest_line, revision nulls first, line_id <> {line_id}, line_id, place
    """)
  left = blame.split(oldest_first.map(found => found.share), units).rest
  rows = oldest_first.last_items(left.size)
  tx.execute("delete from {since}")
  _ = tx.insert_all(
    locked.surplus_by_key(),
    List.filled_by(left.size, at => LineShare { ..rows[at], share: left[at] }),
  )
}

// A line's shares, in the order that they came to it. The first `in_place` of them are each the
// only row at their own place, so they needn't be saved again.
data Saved { shares: List<Share> = [], in_place: Size = 0 }

// Returns these lines' shares, by line. A discard leaves gaps among the places. Rows from before
// there were places are all at the first, so they go by their revision, and none is in place.
fn load(edit tx: Tx, locked: Locked, line_ids: [Int]) -> Map<Int, Saved> {
  var by_line = Map<Int, Saved>()
  for found in tx.all<LineShare>("""
    select * from {locked.surplus_by_key()} where line_id = any({line_ids})
    order by line_id, place, revision nulls first
    """) {
    edit saved = by_line.get_or_insert(found.line_id, Saved {})
    if found.place < saved.in_place {
      saved.in_place = 0
    } else if found.place == saved.in_place and saved.in_place == saved.shares.size {
      saved.in_place += 1
    }

    saved.shares.push(found.share)
  }

  by_line
}

fn rows_for(locked: Locked, line_id: Int, shares: [Share]) -> List<LineShare> {
  merged = blame.merge_runs(shares)
  List.filled_by(merged.size, place => {
    LineShare { project_id: locked.project.id, line_id, place, share: merged[place] }
  })
}
