// Shows what each revision has wasted.
import format
import json { Json }
import sql { Row }
import server/db { Tx }
import server/http
import server/verbs { Verbs }
import ./access { Employee }
import ./planning { Line }
import ./values { Money, Price }

pub fn add_routes(edit router: http.Router<Text>) {
  router.query("GET /projects/:project/waste", show_waste)
}

data Waste is Json {
  wasted: Money = 0,  // The next two together.
  fees_paid: Money = 0,
  stranded_cost: Money = 0,  // The price of the surplus that can't be backed out of.
  fees_pending: Money = 0,   // What the open changes will add, if they're all accepted.
}

fn Waste.add_fee(edit self, fee: Money) {
  @fees_paid += fee
  @wasted += fee
}

fn Waste.add_surplus(edit self, line: Line, units: Int) {
  loss = line.loss_per_unit() * units
  if line.can_back_out() {
    @fees_pending += loss
  } else {
    @stranded_cost += loss
    @wasted += loss
  }
}

data RevisionWaste is Json { revision: Int, waste: format.Flat<Waste> }

// `overordered` is for units that a buyer ordered beyond the list, which is no revision's fault.
data Report is Json { revisions: List<RevisionWaste>, overordered: Waste }

data Paid is Row { revision: Int?, fees: Money }
data Surplus is Row { line: Line, revision: Int?, units: Int }

fn show_waste(employee: Employee, edit tx: Tx, project: Int) -> Report {
  opened = employee.open(edit tx, project)
  var totals = Map<Int?, Waste>()
  for paid in tx.all<Paid>("""
    select revision, sum(units * fee_per_unit) as fees
    from {opened.charges()} join {opened.changes_by_id()} on line_change.id = change_id
    group by revision
    """) {
    totals.get_or_insert(paid.revision, Waste {}).add_fee(paid.fees)
  }

  for found in tx.all<Surplus>(
    "select * from {opened.surplus()} join {opened.lines_by_id()} on line.id = line_id"
  ) {
    totals.get_or_insert(found.revision, Waste {}).add_surplus(found.line, found.units)
  }

  numbers = tx.all<Int>("select number from {opened.revisions()} order by number")
  Report {
    revisions: numbers.map(revision => {
      RevisionWaste { revision, waste: format.Flat(totals.get(revision) else Waste {}) }
    }),
    overordered: totals.get(none) else Waste {},
  }
}
