// A plain model of one part, written from the spec and NOTES.md, and a random walk that checks the
// real server against it. It looks at one unit at a time, and calls none of the server's rules.
import random
import ./clients { Cell, Order }
import ./values { Money }

const statuses: [Str] = ["unsent", "confirmed", "shipped", "received"]
const price = 5

// `fees` has one for each status.
data Purchase { id: Int, stage: Int, units: Int, fees: [Int; 4], is_refused: Bool = false }
data Model { revisions: Int = 0, required: Int = 0, purchases: List<Purchase> = [], paid: Int = 0 }

fn dollars(amount: Int) -> Money { Money.units(amount * 100) }

pub fn walk(cell: Cell, seed: u64, steps: Int) {
  var rng = random.new(seed), model = Model {}
  for _ in 0..steps {
    match rng.below(8) {
      0 | 1 => model.revise(cell, edit rng)
      2 => model.order(cell, edit rng)
      3 => model.advance(cell, edit rng)
      else => model.move_a_change_on(cell, edit rng)
    }

    model.compare_with(cell)
  }

  expect model.paid > 0
}

fn Model.revise(edit self, cell: Cell, edit rng: random.Rng) {
  items = [("A", "cam", rng.below(7)), ("B", "cam", rng.below(7))].filter(item => item.2 > 0)
  expect cell.revise_from(@revisions, items).status() == 201
  @revisions += 1
  @required = items.sum(item => item.2)
}

fn Model.order(edit self, cell: Cell, edit rng: random.Rng) {
  (stage, units, fees) =
    (rng.below(3), rng.below(5) + 1, [0, rng.below(4), rng.below(6), rng.below(8)])
  order = Order {
    supplier_id: cell.supplier.id,
    status: statuses[stage],
    quantity: units,
    unit_price: dollars(price),
    confirmed_fee: dollars(fees[1]),
    shipped_fee: dollars(fees[2]),
    received_fee: dollars(fees[3]),
  }

  @purchases.push(Purchase { id: cell.post_order(order).int_at("id"), stage, units, fees })
}

fn Model.advance(edit self, cell: Cell, edit rng: random.Rng) {
  id = rng.choice(@purchases.filter(each => each.stage < 3 and each.units > 0).map(each => each.id))
    else return
  edit purchase = @purchases.first_where(each => each.id == id) else panic("it was just chosen")
  purchase.stage += 1
  purchase.is_refused = false
  expect cell.advance(id, statuses[purchase.stage]).status() == 200
}

fn Model.move_a_change_on(edit self, cell: Cell, edit rng: random.Rng) {
  open = cell.changes()
  change = rng.choice(open) else return
  edit purchase =
    @purchases.first_where(each => each.id == change.line_id) else panic("unknown line")
  (units, is_increase) = (change.proposal.value.quantity, change.proposal.value.kind is :increase)
  if change.status is :draft {
    expect cell.approve(change.id).status() == 200
    if purchase.stage > 0 { return }
  } else if rng.below(3) == 0 {
    expect cell.supplier.answer(change.id, "refuse").status() == 200
    if not is_increase { purchase.is_refused = true }
    return
  } else {
    expect cell.supplier.answer(change.id, "accept").status() == 200
  }

  if is_increase {
    purchase.units += units
  } else {
    purchase.units -= units
    @paid += units * purchase.fees[purchase.stage]
  }
}

fn Model.compare_with(self, cell: Cell) {
  committed = @purchases.sum(each => each.units)
  (uncovered, surplus) = (max(@required - committed, 0), max(committed - @required, 0))
  expect cell.balance() == (@required, committed, uncovered, surplus)

  unit_fees = @purchases
    .filter(each => not each.is_refused and each.fees[each.stage] <= price)
    .flat_map(each => List.filled(each.units, each.fees[each.stage]))
    .sorted()
  cheapest = unit_fees.first_items(surplus)

  open = cell.changes().map(change => change.proposal.value)
  cuts = open.filter(change => change.kind is not :increase)
  expect cuts.flat_map(cut => List.filled(cut.quantity, cut.fee_per_unit)).sorted()
    == cheapest.map(dollars)
  added = open.filter(change => change.kind is :increase).sum(change => change.quantity)
  expect added == 0 or added == uncovered

  stranded = (surplus - cheapest.size) * price
  expect cell.total_waste() == (dollars(@paid), dollars(stranded), dollars(cheapest.sum()))
}
