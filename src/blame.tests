fn by(revision: Int?) -> Cause { Cause { revision, latest_line: 1 } }
fn share(revision: Int?, units: Quantity) -> Share { Share { cause: by(revision), units } }
fn line(surplus: Units, take shares: List<Share>) -> Holding { Holding { surplus, shares } }

expect split([share(2, 3), share(3, 2)], 4)
  == Split { first: [share(2, 3), share(3, 1)], rest: [share(3, 1)], missing: 0 }

expect remove([share(2, 3), share(3, 2)], 1, 3)
  == Removal { removed: [share(2, 2), share(3, 1)], rest: [share(2, 1), share(3, 1)] }

expect merge_runs([share(none, 1), share(2, 1), share(2, 3), share(none, 2)])
  == [share(none, 1), share(2, 4), share(none, 2)]

test "a revision is only blamed for the surplus that it adds" {
  expect reassign([line(4, [share(2, 3)]), line(1, [])], by(3))
    == [[share(2, 3), share(3, 1)], [share(3, 1)]]
}

test "blame follows the surplus to another line, as after a refusal" {
  expect reassign([line(4, [share(3, 2)]), line(1, [share(2, 3)])], by(none))
    == [[share(3, 2), share(2, 2)], [share(2, 1)]]
}

test "blame that leaves several lines at once keeps its order" {
  lines = [line(1, []), line(0, [share(3, 1)]), line(0, [share(2, 1)]), line(1, [])]
  expect reassign(lines, by(none)) == [[share(3, 1)], [], [], [share(2, 1)]]
}

test "reused units are forgiven, starting with a line's last share" {
  expect reassign([line(2, [share(2, 3), share(3, 2)])], by(4)) == [[share(2, 2)]]
}

test "a buyer's extra line doesn't take a revision's blame" {
  expect reassign([line(5, []), line(3, [share(2, 3)])], by(none))
    == [[share(none, 5)], [share(2, 3)]]
}

type Few = Int where 1 <= it <= 4

test "an earlier revision's blame never grows, and only shrinks with the surplus" (
  drawn: List<(Few, List<(Few, Few)>)>,
) {
  lines = drawn.map(((surplus, shares)) => {
    line(surplus - 1, shares.map(((revision, units)) => share(revision, units)))
  })

  (before, after) =
    (lines.flat_map(each => each.shares), reassign(lines, by(5)).flat_map(each => each))
  for revision in 1..=4 {
    expect units_of(revision, after) <= units_of(revision, before)
  }

  growth = lines.sum(each => each.surplus) - before.sum(each => each.units)
  expect units_of(5, after) == max(growth, 0)
}

fn units_of(revision: Int, shares: [Share]) -> Int {
  shares.filter(each => each.cause.revision == revision).sum(each => each.units)
}
