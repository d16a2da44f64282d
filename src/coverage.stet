// Shows, for each part, what's covered and what isn't.
import json { Json }
import server/db { Tx }
import server/http
import server/verbs { Verbs }
import ./access { Employee }
import ./planning { Line, Status }
import ./positions { Position }

pub fn add_routes(edit router: http.Router<Text>) {
  router.query("GET /projects/:project/coverage", show_coverage)
}

pub data Coverage {
  part: Text,
  required: Size,
  committed: Size,
  uncovered: Size,
  surplus: Size,
  to_buy: Size,    // The uncovered units that no amendment can add, and so need a new line.
  stranded: Size,  // The surplus that can't be backed out of.
  // The committed units that are now at each of these statuses.
  shipped: Size,
  received: Size,
}

pub Coverage is Json

pub fn of(position: Position) -> Coverage {
  claim result.committed + result.uncovered == result.required + result.surplus
  claim result.required == position.required
  claim result.committed == position.lines.sum(line => line.quantity)
  claim result.uncovered == 0 or result.surplus == 0
  claim result.to_buy
    == result.uncovered - planning.amendable_units(result.uncovered, position.lines)
  claim result.stranded == max(result.surplus - planning.cuttable_units(position.lines), 0)
  claim result.shipped
    == position.lines.sum(line => if line.status is :shipped { line.quantity } else { 0 })
  claim result.received
    == position.lines.sum(line => if line.status is :received { line.quantity } else { 0 })

  // No unit is shown as both on its way and here, or as either if it isn't on order.
  claim result.shipped + result.received <= result.committed

  balance = planning.balance(position.required, position.lines)
  steps = planning.plan(position.required, position.lines)
  Coverage {
    part: position.part,
    required: balance.required,
    committed: balance.committed,
    uncovered: balance.uncovered,
    surplus: balance.surplus,
    to_buy: balance.uncovered - steps.sum(step => step.increase),
    stranded: steps.sum(step => step.stranded()),
    shipped: units_at(:shipped, position.lines),
    received: units_at(:received, position.lines),
  }
}

fn units_at(status: Status, lines: [Line]) -> Size {
  lines.sum(line => if line.status == status { line.quantity } else { 0 })
}

data Filter is http.Query { only_uncovered: Bool = false }
data Report is Json { parts: List<Coverage> }

fn show_coverage(employee: Employee, edit tx: Tx, project: Int, filter: Filter) -> Report {
  opened = employee.open(edit tx, project)
  var parts = positions.load_all(edit tx, opened).map(of)
  if filter.only_uncovered { parts.retain(part => part.uncovered > 0) }
  Report { parts }
}
