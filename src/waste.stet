// Shows what each revision has wasted.
import format
import json { Json }
import sql { Row }
import server/db { Tx }
import server/http
import server/verbs { Verbs }
import ./access { Employee, Project }
import ./planning { Line }
import ./steering { once_per_row }
import ./values { Money, Price }

pub fn add_routes(edit router: http.Router<Text>) {
  router.query("GET /projects/:project/waste", show_waste)
}

data Waste is Json {
  wasted: Money = 0,  // The next two together.
  fees_paid: Money = 0,
  stranded_cost: Money = 0,  // The price of the surplus that can't be backed out of.
  fees_pending: Money = 0,   // What the open changes will add, if they're all accepted.
}

fn Waste.add_fee(edit self, fee: Money) {
  @fees_paid += fee
  @wasted += fee
}

fn Waste.add_surplus(edit self, loss: Money, can_back_out: Bool) {
  if can_back_out {
    @fees_pending += loss
  } else {
    @stranded_cost += loss
    @wasted += loss
  }
}

data RevisionWaste is Json { revision: Int, waste: format.Flat<Waste> }

// `overordered` is for units that a buyer ordered beyond the list, which is no revision's fault.
data Report is Json { revisions: List<RevisionWaste>, overordered: Waste }

data Paid is Row { revision: Int?, fees: Money }
data Surplus is Row { revision: Int?, can_back_out: Bool, loss: Money }

// There's a row for each line and each revision that added to its surplus, which may be more than
// fit in memory, so Postgres adds them up.
fn total_surplus(edit tx: Tx, project: Project) -> List<Surplus> {
  lines = tx.all<Line>("select * from {project.lines()}")
  ids = lines.map(line => line.id)
  can_back_out = lines.map(line => line.can_back_out())
  losses = lines.map(line => line.loss_per_unit())
  tx.all<Surplus>("""
    select revision, can_back_out, sum(units * loss_per_unit) as loss
    from unnest({ids}::bigint[], {can_back_out}::boolean[], {losses}::numeric[])
        as terms (id, can_back_out, loss_per_unit),
      lateral (
        select revision, units from {project.surplus_by_key()}
        where line_id = terms.id {once_per_row}
      ) share
    group by revision, can_back_out
    """)
}

fn show_waste(employee: Employee, edit tx: Tx, project: Int) -> Report {
  opened = employee.open(edit tx, project)
  var totals = Map<Int?, Waste>()
  for paid in tx.all<Paid>("""
    select revision, sum(units * fee_per_unit) as fees
    from {opened.charges()},
      lateral (
        select * from {opened.changes_by_key()} where id = charge.change_id {once_per_row}
      ) change
    group by revision
    """) {
    totals.get_or_insert(paid.revision, Waste {}).add_fee(paid.fees)
  }

  for found in total_surplus(edit tx, opened) {
    totals.get_or_insert(found.revision, Waste {}).add_surplus(found.loss, found.can_back_out)
  }

  numbers = tx.all<Int>("select number from {opened.revisions()} order by number")
  Report {
    revisions: numbers.map(revision => {
      RevisionWaste { revision, waste: format.Flat(totals.get(revision) else Waste {}) }
    }),
    overordered: totals.get(none) else Waste {},
  }
}
