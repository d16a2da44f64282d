// Turns a plan's step into changes to its line, and keeps the open ones that still fit.
import json { Json }
import sql { Row }
import ./planning { Status, Step }
import ./values { Price, Quantity }

// An increase and a decrease are amendments. Only an unsent line is decreased.
pub type Kind = increase | decrease | cancellation | goods_return
pub Kind is Json { goods_return as "return" }
pub Kind is Row { goods_return as "return" }

pub data Proposal { kind: Kind, quantity: Quantity, fee_per_unit: Price }
pub Proposal is Json
pub Proposal is Row

// The units that the line gains if this goes ahead. It's negative for a cut.
pub fn Proposal.effect(self) -> Int {
  if @kind is :increase { @quantity } else { -@quantity }
}

fn propose(step: Step) -> Proposal? {
  if step.increase > 0 {
    return Proposal { kind: :increase, quantity: step.increase, fee_per_unit: 0 }
  }

  kind: Kind = match step.line.status {
    :unsent => :decrease
    :confirmed => :cancellation
    :shipped | :received => :goods_return
  }

  Proposal { kind, quantity: try Quantity.of(step.cut()), fee_per_unit: step.line.fee_per_unit() }
}

// A change that's a draft, or that a supplier has yet to answer.
pub data Open { id: Int, is_sent: Bool, proposal: Proposal }
pub Open is Row

pub data Redraft { kept: List<Open>, withdrawn: List<Open>, draft: Proposal? }

// The changes that are open afterward.
spec fn Redraft.proposals(self) -> [Proposal] {
  @kept.map(change => change.proposal) + if @draft is some(draft) { [draft] } else { [] }
}

spec fn is_cut_for(status: Status, kind: Kind) -> Bool {
  match kind {
    :increase => false
    :decrease => status is :unsent
    :cancellation => status is :confirmed
    :goods_return => status is :shipped | :received
  }
}

// `open` has the line's open changes, oldest first. One that's been sent stays if it's still part
// of what's wanted, so the supplier isn't asked twice. A draft stays only if it's exactly the rest.
pub fn redraft(step: Step, open: [Open]) -> Redraft {
  claim is_permutation(result.kept + result.withdrawn, open)

  // Together they do just what the plan says. None works against it, so that's also the most that
  // any of them can do, whichever the supplier accepts.
  claim result.proposals().sum(proposal => proposal.effect()) == step.increase - step.cut()
  claim every proposal in result.proposals() {
    if step.increase > 0 {
      proposal.kind is :increase and proposal.fee_per_unit == 0
    } else {
      is_cut_for(step.line.status, proposal.kind)
        and proposal.fee_per_unit == planning.current_fee(step.line)
    }
  }

  wanted = propose(step) else return Redraft { kept: [], withdrawn: copy open, draft: none }
  var kept = List<Open>(), withdrawn = List<Open>(), left: Int = wanted.quantity
  for change in open {
    invariant kept.sum(each => each.proposal.effect())
      == wanted.effect() + if wanted.kind is :increase { -left } else { left }

    asked = change.proposal
    is_same_deal = asked.kind == wanted.kind and asked.fee_per_unit == wanted.fee_per_unit
    fits = if change.is_sent { asked.quantity <= left } else { asked.quantity == left }
    if is_same_deal and fits {
      kept.push(change)
      left -= asked.quantity
    } else {
      withdrawn.push(change)
    }
  }

  Redraft {
    kept,
    withdrawn,
    draft: if left > 0 { Proposal { ..wanted, quantity: left } } else { none },
  }
}
