// Keeps Postgres to the plan that each statement was written for.
//
// Postgres plans by statistics that may be missing or old, and a connection may keep a plan from
// when its tables were tiny. It then expects a project to have a row or two, and thinks nothing of
// reading them all again for each line, which takes minutes once there are 10,000. So a statement
// is written to suit one index of each table, and this module takes the other choices away. None
// of it changes an answer, so only the scripts in test/ notice when a use is left out.
import sql
import server/db { Tx }

// Rules out scanning a table or combining indexes for the rest of the transaction, even to check a
// foreign key. It also rules out compiling a statement because its cost was guessed to be high.
pub fn read_by_index(edit tx: Tx) {
  _ = tx.one<Text>("""
    select set_config('enable_seqscan', 'off', true) || set_config('enable_bitmapscan', 'off', true)
      || set_config('jit', 'off', true)
    """)
}

// Rules out a column's indexes, as in `project_id {unindexed} = 7`. The condition still filters,
// but another has to find the rows. In access.stet, just the functions named `…_by_key` have this.
pub const unindexed: Sql = "+ 0"

// Rules out the other ways to join. At the end of a `lateral` subquery, it has Postgres run that
// once for each row before it. A subquery for a single value is run like that already.
pub const once_per_row: Sql = "offset 0"
