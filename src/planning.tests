// A line at a price of 100, whose fees are 10, 20 and 30 as it advances.
fn line(id: Int, status: Status, quantity: Units) -> Line {
  Line {
    id,
    status,
    quantity,
    unit_price: 100,
    confirmed_fee: 10,
    shipped_fee: 20,
    received_fee: 30,
  }
}

// Each line that would change, with the units that it would gain or lose.
fn changes(required: Size, lines: [Line]) -> List<(Int, Int)> {
  plan(required, lines)
    .map(step => (step.line.id, step.increase - step.cut()))
    .filter(((_, units)) => units != 0)
}

expect changes(each(0, 5), []).is_empty()
expect changes(7, [line(1, :received, 3), line(2, :unsent, 4)]).is_empty()

test "each status has its own fee" {
  expect Status.all.map(status => line(1, status, 1).fee_per_unit().text())
    == ["0.00", "10.00", "20.00", "30.00"]
}

test "surplus goes by the fee, and not by how far a line has got" {
  free_return = Line { ..line(3, :received, 2), received_fee: 1 }
  lines = [line(1, :shipped, 5), line(2, :confirmed, 2), free_return, line(4, :unsent, 1)]
  expect changes(4, lines) == [(4, -1), (3, -2), (2, -2), (1, -1)]
}

test "at equal fees, the line that's least far along goes first, and then the oldest" {
  returned = Line { ..line(1, :received, 1), received_fee: 10 }
  lines = [returned, line(3, :confirmed, 1), line(2, :confirmed, 1)]
  expect changes(2, lines) == [(2, -1)]
  expect changes(1, lines) == [(2, -1), (3, -1)]
}

test "a line that was refused, or is cheaper to keep, is passed over" {
  refused = Line { ..line(1, :confirmed, 3), refused_cut: true }
  kept = each(refused, Line { ..line(1, :confirmed, 3), unit_price: 9.99 })
  lines = [kept, line(2, :received, 2)]
  expect changes(1, lines) == [(2, -2)]
  expect plan(1, lines).map(step => step.stranded()) == [0, 2]
}

expect changes(0, [Line { ..line(1, :confirmed, 3), unit_price: 10 }]) == [(1, -3)]

test "a shortage goes on the cheapest line that can still grow" {
  cheap = Line { ..line(2, :confirmed, 1), unit_price: 50 }
  expect changes(5, [line(1, :unsent, 1), cheap]) == [(2, 3)]

  closed = each(
    Line { ..cheap, status: :shipped },
    Line { ..cheap, status: :received },
    Line { ..cheap, refused_increase: true },
    Line { ..cheap, quantity: 0 },
    Line { ..cheap, quantity: max_units },
  )
  expect changes(closed.quantity + 4, [line(1, :unsent, 1), closed]) == [(1, 3)]
  expect changes(closed.quantity + 4, [closed]).is_empty()
}

type Few = Int where 0 <= it <= 3

test "no other way to shed the surplus has lower fees" (offers: [(Few, Few); 3], required: Few) {
  lines = List.filled_by(3, id => {
    (quantity, fee) = offers[id]
    Line { ..line(id, :confirmed, quantity), confirmed_fee: Price.units(fee) }
  })

  steps = plan(required, lines)
  fees = steps.sum(step => step.cut() * step.line.confirmed_fee.units)
  surplus = max(offers.sum(((quantity, _)) => quantity) - required, 0)
  expect steps.sum(step => step.cut()) == surplus

  for a in 0..=offers[0].0 {
    for b in 0..=offers[1].0 {
      c = surplus - a - b
      if 0 <= c <= offers[2].0 {
        expect fees <= a * offers[0].1 + b * offers[1].1 + c * offers[2].1
      }
    }
  }
}
