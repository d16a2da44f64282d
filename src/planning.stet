// Decides, for one part of one project, which purchase lines should shrink or grow. Stations play
// no role here: a project's units of a part are one pool, so moving them can't cause a purchase.
import json { Json }
import sql { Row }
import ./values { Price, Units, max_units }

// In the order that a line goes through them.
pub type Status = unsent | confirmed | shipped | received
pub Status is Json
pub Status is Row

pub data Line {
  id: Int,
  status: Status,
  quantity: Units,
  unit_price: Price,
  // What it costs to back out of one unit, at each status.
  confirmed_fee: Price,
  shipped_fee: Price,
  received_fee: Price,
  // What the supplier has refused since the line reached its status.
  refused_cut: Bool = false,
  refused_increase: Bool = false,
}

pub Line is Json
pub Line is Row

// The claims use these two, and not the methods below, so that a slip in a method can't change
// what's claimed as well. Don't merge them.
pub spec fn current_fee(line: Line) -> Price {
  if line.status is :unsent { return 0 }
  if line.status is :confirmed { return line.confirmed_fee }
  if line.status is :shipped { return line.shipped_fee }
  line.received_fee
}

pub spec fn must_keep(line: Line) -> Bool {
  line.refused_cut or current_fee(line) > line.unit_price
}

pub fn Line.fee_per_unit(self) -> Price {
  claim result == current_fee(self)

  match @status {
    :unsent => 0
    :confirmed => @confirmed_fee
    :shipped => @shipped_fee
    :received => @received_fee
  }
}

// If the fee is more than the price, it's cheaper to keep the units.
pub fn Line.can_back_out(self) -> Bool {
  claim result == not must_keep(self)

  not @refused_cut and @fee_per_unit() <= @unit_price
}

// What one surplus unit on this line loses: its fee, or its whole price if it has to be kept.
pub fn Line.loss_per_unit(self) -> Price {
  claim result == if must_keep(self) { @unit_price } else { current_fee(self) }

  if @can_back_out() { @fee_per_unit() } else { @unit_price }
}

// Whether an amendment may add these units. Like the two above, it's kept apart from the method.
pub spec fn may_increase(line: Line, units: Int) -> Bool {
  if line.status is :shipped | :received or line.refused_increase { return false }
  line.quantity > 0 and line.quantity + units <= 100_000
}

// A line that has been canceled in full isn't brought back.
fn Line.can_grow_by(self, units: Int) -> Bool {
  claim result == may_increase(self, units)

  @status is :unsent | :confirmed and not @refused_increase and 0 < @quantity <= max_units - units
}

pub data Balance { required: Size, committed: Size, uncovered: Size, surplus: Size }

pub fn balance(required: Size, lines: [Line]) -> Balance {
  claim result.committed + result.uncovered == result.required + result.surplus
  claim result.required == required and result.committed == lines.sum(line => line.quantity)
  claim result.uncovered == 0 or result.surplus == 0

  committed = lines.sum(line => line.quantity)
  Balance {
    required,
    committed,
    uncovered: max(required - committed, 0),
    surplus: max(committed - required, 0),
  }
}

// What a plan says of one line: how many of its units are surplus, or how many it should gain.
pub data Step { line: Line, surplus: Units = 0, increase: Units = 0 }
  where surplus == 0 or increase == 0

// The units to cancel or return.
pub fn Step.cut(self) -> Units {
  claim result == if must_keep(@line) { 0 } else { @surplus }

  // Backing out never costs more than keeping the units would.
  claim if result > 0 { current_fee(@line) <= @line.unit_price }

  if @line.can_back_out() { @surplus } else { 0 }
}

// The surplus that has to be kept.
pub fn Step.stranded(self) -> Units { @surplus - @cut() }

// Returns a step for each line.
pub fn plan(required: Size, lines: [Line]) -> List<Step> {
  spec committed = lines.sum(line => line.quantity)
  claim is_permutation(result.map(step => step.line), lines)
  claim result.sum(step => step.surplus) == max(committed - required, 0)
  claim every step in result { step.surplus <= step.line.quantity }

  claim is_cheapest_first(result)
  claim result.sum(step => step.cut()) == min(max(committed - required, 0), cuttable_units(lines))

  claim result.sum(step => step.increase) == amendable_units(max(required - committed, 0), lines)
  claim is_bought_cheapest(max(required - committed, 0), result)

  // Nothing that's needed is given up, and nothing is bought that isn't needed.
  claim committed - result.sum(step => step.cut()) >= min(required, committed)
  claim result.sum(step => step.increase) <= max(required - committed, 0)

  now = balance(required, lines)
  if now.uncovered > 0 { cover(now.uncovered, lines) } else { place_surplus(now.surplus, lines) }
}

// Surplus only falls on a line once each line that goes before it is used up.
spec fn is_cheapest_first(steps: [Step]) -> Bool {
  every step in steps {
    every other in steps {
      if step.surplus > 0 and goes_before(other.line, step.line) {
        other.surplus == other.line.quantity
      }
    }
  }
}

// Lines that can be backed out of go first, by their fee, and then the rest, by their price.
spec fn goes_before(line: Line, other: Line) -> Bool {
  if must_keep(line) != must_keep(other) { return must_keep(other) }
  if must_keep(line) { return line.unit_price < other.unit_price }
  if current_fee(line) != current_fee(other) { return current_fee(line) < current_fee(other) }
  if line.status != other.status { return Int(line.status) < Int(other.status) }
  line.id < other.id
}

pub spec fn cuttable_units(lines: [Line]) -> Int {
  lines.sum(line => if must_keep(line) { 0 } else { line.quantity })
}

// A shortage is never split, so it's amended in full or not at all.
pub spec fn amendable_units(shortage: Int, lines: [Line]) -> Int {
  if lines.any(line => may_increase(line, shortage)) { shortage } else { 0 }
}

// An increase is for the whole shortage, and no line that could take it has a lower price.
spec fn is_bought_cheapest(shortage: Int, steps: [Step]) -> Bool {
  every step in steps {
    if step.increase > 0 {
      step.increase == shortage and may_increase(step.line, shortage) and every other in steps {
        if may_increase(other.line, shortage) { step.line.unit_price <= other.line.unit_price }
      }
    }
  }
}

fn place_surplus(surplus: Size, lines: [Line]) -> List<Step> {
  require surplus <= lines.sum(line => line.quantity)
  claim is_permutation(result.map(step => step.line), lines)
  claim result.sum(step => step.surplus) == surplus
  claim every step in result { step.surplus <= step.line.quantity and step.increase == 0 }
  claim is_cheapest_first(result)
  claim result.sum(step => step.cut()) == min(surplus, cuttable_units(lines))

  // The last two keys settle ties the same way each time, so that nothing is redrafted needlessly.
  cheapest_first = lines.sorted_by(line => {
    (not line.can_back_out(), line.loss_per_unit(), Int(line.status), line.id)
  })

  var steps = List<Step>(), left = surplus
  for at, line in cheapest_first {
    invariant steps.map(step => step.line) == cheapest_first[..at]
    invariant left == max(surplus - cheapest_first[..at].sum(done => done.quantity), 0)
    invariant steps.sum(step => step.surplus) == surplus - left
    invariant every step in steps { left == 0 or step.surplus == step.line.quantity }
    invariant steps.sum(step => step.cut()) == min(surplus, cuttable_units(cheapest_first[..at]))

    // No line that has to be kept comes before one that doesn't.
    prove if not must_keep(line) {
      cuttable_units(cheapest_first[..at]) == cheapest_first[..at].sum(done => done.quantity)
    }

    units = min(left, line.quantity)
    steps.push(Step { line, surplus: units })
    left -= units
  }

  steps
}

// Adds the whole shortage to the open line with the lowest price. If there's none, a buyer has to
// find a supplier.
fn cover(uncovered: Size, lines: [Line]) -> List<Step> {
  claim result.map(step => step.line) == lines
  claim every step in result { step.surplus == 0 }
  claim result.sum(step => step.increase) == amendable_units(uncovered, lines)
  claim is_bought_cheapest(uncovered, result)

  var steps = lines.map(line => Step { line })
  best = lines.find_min_by(line => {
    (not line.can_grow_by(uncovered), line.unit_price, Int(line.status), line.id)
  })

  if best is some(at) and lines[at].can_grow_by(uncovered) { steps[at].increase = uncovered }
  steps
}
