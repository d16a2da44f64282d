// Tracks which revision made each surplus unit surplus, so that its cost can be charged to that
// one.
import sql { Row }
import ./values { Quantity, Units }

// What made some units surplus. It has no revision if a buyer ordered more than the list needed.
// `latest_line` is the id of the part's newest line at the time, so it says which came before.
pub data Cause { revision: Int?, latest_line: Int }
pub Cause is Row

// Some of a line's surplus.
pub data Share { cause: Cause, units: Quantity }
pub Share is Row

pub spec fn total(shares: [Share]) -> Int { shares.sum(share => share.units) }

spec fn owed_by(blamed: Cause, shares: [Share]) -> Int {
  shares.sum(share => if share.cause == blamed { share.units } else { 0 })
}

// Who is to blame for each unit, in order.
spec fn by_unit(shares: [Share]) -> [Cause] {
  shares.flat_map(share => range_list(0, share.units).map(_ => share.cause))
}

proof fn one_for_each_unit(shares: [Share]) {
  about by_unit
  claim by_unit(shares).size == total(shares)

  if not shares.is_empty() { one_for_each_unit(shares[..shares.size - 1]) }
}

pub data Split { first: List<Share>, rest: List<Share>, missing: Units }

// Takes the first `units` units, and says how many were missing.
pub fn split(shares: [Share], units: Units) -> Split {
  claim total(result.first) == min(units, total(shares))
  claim total(result.first) + result.missing == units
  claim total(result.first) + total(result.rest) == total(shares)
  claim by_unit(result.first) + by_unit(result.rest) == by_unit(shares)

  // No unit is lost, counted twice or passed to another cause.
  claim every blamed: Cause {
    owed_by(blamed, result.first) + owed_by(blamed, result.rest) == owed_by(blamed, shares)
  }

  var first = List<Share>(), rest = List<Share>(), missing = units
  for at, share in shares {
    invariant total(first) == min(units, total(shares[..at])) and total(first) + missing == units
    invariant total(first) + total(rest) == total(shares[..at])
    invariant missing == 0 or rest.is_empty()
    invariant by_unit(first) + by_unit(rest) == by_unit(shares[..at])
    invariant every blamed: Cause {
      owed_by(blamed, first) + owed_by(blamed, rest) == owed_by(blamed, shares[..at])
    }

    taken = min(share.units, missing)
    if taken > 0 { first.push(Share { ..share, units: taken }) }
    if taken < share.units { rest.push(Share { ..share, units: share.units - taken }) }
    missing -= taken
  }

  Split { first, rest, missing }
}

pub data Removal { removed: List<Share>, rest: List<Share> }

// Takes out the `units` units that come after the first `skipped`.
pub fn remove(shares: [Share], skipped: Units, units: Units) -> Removal {
  require skipped + units <= shares.sum(share => share.units)
  claim by_unit(result.removed) == by_unit(shares)[skipped..skipped + units]
  claim by_unit(result.rest) == by_unit(shares)[..skipped] + by_unit(shares)[skipped + units..]

  earlier = split(shares, skipped)
  own = split(earlier.rest, units)
  Removal { removed: own.first, rest: earlier.first + own.rest }
}

// Joins a line's neighboring shares that have the same cause, so that they don't pile up.
pub fn merge_runs(shares: [Share]) -> List<Share> {
  claim by_unit(result) == by_unit(shares)

  var merged = List<Share>()
  for at, share in shares {
    invariant by_unit(merged) == by_unit(shares[..at])

    if merged.last() is some(last) and last.cause == share.cause {
      merged[merged.size - 1].units += share.units
    } else {
      merged.push(share)
    }
  }

  merged
}

// One of a part's lines, with the surplus that it has now, and the shares that it had before.
pub data Holding { surplus: Units, shares: List<Share> }

spec fn owed_before(blamed: Cause, lines: [Holding]) -> Int {
  lines.sum(line => owed_by(blamed, line.shares))
}

spec fn owed_after(blamed: Cause, lines: [List<Share>]) -> Int {
  lines.sum(shares => owed_by(blamed, shares))
}

// Returns each line's new shares. A share stays on its line if it can, and otherwise follows the
// surplus to another. Only surplus that's new is blamed on `cause`, and any that's gone is
// forgiven.
pub fn reassign(lines: [Holding], cause: Cause) -> List<List<Share>> {
  spec growth = lines.sum(line => line.surplus) - lines.sum(line => total(line.shares))
  claim result.size == lines.size
  claim every at, shares in result { total(shares) == lines[at].surplus }

  // The cause takes on just what the surplus has grown by. Nobody else's blame grows, and nobody's
  // shrinks unless the surplus has.
  claim every blamed: Cause {
    gained = owed_after(blamed, result) - owed_before(blamed, lines)
    if growth < 0 {
      gained <= 0
    } else {
      gained == if blamed == cause { growth } else { 0 }
    }
  }

  // The units that a line has held longest stay on it, so it's the latest that move or are
  // forgiven.
  claim every at, shares in result {
    by_unit(shares).is_prefix_of(by_unit(lines[at].shares))
      or by_unit(lines[at].shares).is_prefix_of(by_unit(shares))
  }

  splits = lines.map(line => split(line.shares, line.surplus))
  var displaced = splits.flat_map(each => each.rest), reassigned = List<List<Share>>()
  spec pool = displaced
  proof pool_adds_up(splits)
  prove growth == splits.sum(each => each.missing) - total(pool)
  prove every blamed: Cause {
    owed_before(blamed, lines)
      == splits.sum(each => owed_by(blamed, each.first)) + owed_by(blamed, pool)
  }

  for at, kept in splits {
    invariant reassigned.size == at
    invariant total(displaced) == max(total(pool) - splits[..at].sum(each => each.missing), 0)
    invariant every blamed: Cause {
      fresh = max(splits[..at].sum(each => each.missing) - total(pool), 0)
      owed_after(blamed, reassigned) + owed_by(blamed, displaced)
        == splits[..at].sum(each => owed_by(blamed, each.first))
          + owed_by(blamed, pool)
          + if blamed == cause { fresh } else { 0 }
    }

    invariant every done, shares in reassigned {
      by_unit(shares).is_prefix_of(by_unit(lines[done].shares))
        or by_unit(lines[done].shares).is_prefix_of(by_unit(shares))
    }

    var shares = kept.first
    if kept.missing > 0 {
      moved = split(displaced, kept.missing)
      shares.extend(moved.first)
      if moved.missing > 0 { shares.push(Share { cause, units: moved.missing }) }
      displaced = moved.rest
    }

    reassigned.push(shares)
  }

  // What's still displaced is forgiven, and there's none of it unless the surplus shrank.
  prove if growth >= 0 { displaced.is_empty() }
  prove every blamed: Cause {
    owed_after(blamed, reassigned) + owed_by(blamed, displaced)
      == owed_before(blamed, lines) + if blamed == cause { max(growth, 0) } else { 0 }
  }

  reassigned
}

proof fn pool_adds_up(splits: [Split]) {
  spec pool = splits.flat_map(each => each.rest)
  claim total(pool) == splits.sum(each => total(each.rest))
  claim every blamed: Cause {
    owed_by(blamed, pool) == splits.sum(each => owed_by(blamed, each.rest))
  }
}
