import ./planning { Line, Status }
import ./values { Units }

fn line(status: Status) -> Line {
  Line {
    id: 1,
    status,
    quantity: 9,
    unit_price: 100,
    confirmed_fee: 10,
    shipped_fee: 20,
    received_fee: 30,
  }
}

fn cancellation(quantity: Quantity) -> Proposal {
  Proposal { kind: :cancellation, quantity, fee_per_unit: 10 }
}

fn surplus_of(units: Units) -> Step { Step { line: line(:confirmed), surplus: units } }

test "a cut's kind and fee go by the line's status" {
  drafts =
    Status.all.filter_map(status => redraft(Step { line: line(status), surplus: 2 }, []).draft)
  expect drafts.map(draft => draft.kind) == [:decrease, :cancellation, :goods_return, :goods_return]
  expect drafts.map(draft => draft.fee_per_unit.units) == [0, 1000, 2000, 3000]
}

test "a sent change stays as the surplus grows, and is withdrawn if it shrinks" {
  sent = Open { id: 1, is_sent: true, proposal: cancellation(3) }
  expect redraft(surplus_of(3), [sent]) == Redraft { kept: [sent], withdrawn: [], draft: none }
  expect redraft(surplus_of(5), [sent])
    == Redraft { kept: [sent], withdrawn: [], draft: cancellation(2) }
  expect redraft(surplus_of(2), [sent])
    == Redraft { kept: [], withdrawn: [sent], draft: cancellation(2) }
  expect redraft(surplus_of(0), [sent]) == Redraft { kept: [], withdrawn: [sent], draft: none }
}

test "a draft is replaced unless it's exact" {
  draft = Open { id: 1, is_sent: false, proposal: cancellation(3) }
  expect redraft(surplus_of(3), [draft]) == Redraft { kept: [draft], withdrawn: [], draft: none }
  expect redraft(surplus_of(5), [draft])
    == Redraft { kept: [], withdrawn: [draft], draft: cancellation(5) }
}

test "a cancellation is withdrawn once its line has shipped, even at the same fee" {
  sent = Open { id: 1, is_sent: true, proposal: cancellation(3) }
  shipped = Step { line: Line { ..line(:shipped), shipped_fee: 10 }, surplus: 3 }
  expect redraft(shipped, [sent]).withdrawn == [sent]
}
