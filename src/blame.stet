// Tracks which revision made each surplus unit surplus, so that its cost can be charged to that
// one.
import sql { Row }
import ./values { Quantity, Units }

// Some of a line's surplus. It has no revision if a buyer ordered more than the list needed.
pub data Share { revision: Int?, units: Quantity }
pub Share is Row

pub spec fn total(shares: [Share]) -> Int { shares.sum(share => share.units) }

spec fn owed_by(revision: Int?, shares: [Share]) -> Int {
  shares.sum(share => if share.revision == revision { share.units } else { 0 })
}

pub data Split { first: List<Share>, rest: List<Share>, missing: Units }

// Takes the first `units` units, and says how many were missing.
pub fn split(shares: [Share], units: Units) -> Split {
  claim total(result.first) == min(units, total(shares))
  claim total(result.first) + result.missing == units

  // No unit is lost, counted twice or passed to another revision.
  claim every revision: Int? {
    owed_by(revision, result.first) + owed_by(revision, result.rest) == owed_by(revision, shares)
  }

  var first = List<Share>(), rest = List<Share>(), missing = units
  for at, share in shares {
    invariant total(first) == min(units, total(shares[..at])) and total(first) + missing == units
    invariant every revision: Int? {
      owed_by(revision, first) + owed_by(revision, rest) == owed_by(revision, shares[..at])
    }

    taken = min(share.units, missing)
    if taken > 0 { first.push(Share { ..share, units: taken }) }
    if taken < share.units { rest.push(Share { ..share, units: share.units - taken }) }
    missing -= taken
  }

  Split { first, rest, missing }
}

// One of a part's lines, with the surplus that it has now, and the shares that it had before.
pub data Holding { surplus: Units, shares: List<Share> }

// Returns each line's new shares. A share stays on its line if it can, and otherwise follows the
// surplus to another. Only surplus that's new is blamed on `cause`, and any that's gone is
// forgiven.
pub fn reassign(lines: [Holding], cause: Int?) -> List<List<Share>> {
  claim result.size == lines.size
  claim every at, shares in result { total(shares) == lines[at].surplus }

  splits = lines.map(line => split(line.shares, line.surplus))
  var displaced = splits.flat_map(each => each.rest), reassigned = List<List<Share>>()
  for kept in splits {
    var shares = kept.first
    if kept.missing > 0 {
      moved = split(displaced, kept.missing)
      shares.extend(moved.first)
      if moved.missing > 0 { shares.push(Share { revision: cause, units: moved.missing }) }
      displaced = moved.rest
    }

    reassigned.push(shares)
  }

  reassigned
}
