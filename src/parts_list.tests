fn item(station: Name, part: Name, quantity: Quantity) -> Item { Item { station, part, quantity } }

fn sent(station: Name, part: SentName, quantity: Quantity) -> SentItem {
  SentItem { station, part, quantity }
}

expect compare([], []).is_empty()
expect find_repeat([sent("A", "cam", 1), sent("B", "cam", 1), sent("A", "arm", 1)]) is none
expect find_repeat([sent("A", "cam", 1), sent("B", "cam", 1), sent("A", "cam", 2)]) == 2

test "one station's units are shared among those that need more" {
  before = [item("A", "cam", 5), item("C", "cam", 1), item("A", "arm", 1)]
  after = [item("A", "arm", 1), item("C", "cam", 3), item("B", "cam", 2)]
  moved = [Move { from: "A", to: "B", quantity: 2 }, Move { from: "A", to: "C", quantity: 2 }]
  expect compare(before, after)
    == [Difference { part: "cam", required_before: 6, required_after: 5, moves: moved }]
}

test "a part that's replaced by another doesn't move" {
  expect compare([item("A", "cam", 2)], [item("B", "arm", 2)]) == [
    Difference { part: "arm", required_before: 0, required_after: 2, moves: [] },
    Difference { part: "cam", required_before: 2, required_after: 0, moves: [] },
  ]
}

type Few = Int where 0 <= it <= 3

fn cameras(counts: [Few]) -> List<Item> {
  var items = List<Item>()
  for station, count in counts {
    if count > 0 { items.push(item("{station}", "cam", count)) }
  }

  items
}

test "moves reuse all they can, and no station gives or gets too much" (
  before: [Few; 4],
  after: [Few; 4],
) {
  moved = compare(cameras(before), cameras(after)).flat_map(difference => difference.moves)
  var freed = 0, needed = 0
  for station in 0..4 {
    gain = after[station] - before[station]
    expect moved.filter(move => move.from == "{station}").sum(move => move.quantity)
      <= max(-gain, 0)
    expect moved.filter(move => move.to == "{station}").sum(move => move.quantity) <= max(gain, 0)
    if gain > 0 { needed += gain } else { freed -= gain }
  }

  expect moved.sum(move => move.quantity) == min(freed, needed)
}
