// Compares two parts lists, and finds the units that one station frees and another can use.
import json { Json }
import sql { Row }
import ./hidden { SentName }
import ./values { Name, Quantity }

pub data Item { station: Name, part: Name, quantity: Quantity }
pub Item is Json
pub Item is Row

// An item as an engineer sent it, before its part's name has been checked.
pub data SentItem { station: Name, part: SentName, quantity: Quantity }
pub SentItem is Json

// This checks nothing, so call it once `part_names.check` has passed its part.
pub fn SentItem.to_item(self) -> Item {
  claim result.station == @station and result.part == @part and result.quantity == @quantity

  part = Name.of(@part) else panic("part_names.check only passes a Name")
  Item { station: @station, part, quantity: @quantity }
}

// Returns the position of an item whose station has already listed its part.
pub fn find_repeat(items: [SentItem]) -> Int? {
  var seen = Set<(Text, Text)>()
  for at, item in items {
    if seen.has((item.station, item.part)) { return at }
    seen.add((item.station, item.part))
  }

  none
}

pub data Move { from: Text, to: Text, quantity: Size }

// How a revision changed one part.
pub data Difference { part: Text, required_before: Size, required_after: Size, moves: List<Move> }
pub Difference is Json

spec fn needed(part: Text, items: [Item]) -> Int {
  items.sum(item => if item.part == part { item.quantity } else { 0 })
}

spec fn net_gain(part: Text, gains: Map<Text, Map<Text, Int>>) -> Int {
  if gains.get(part) is some(by_station) { by_station.values().sum() } else { 0 }
}

// Returns a difference for each part whose quantity changed at any station, in order of part.
pub fn compare(before: [Item], after: [Item]) -> List<Difference> {
  // Only these parts are redrafted, so none whose total has changed may be left out.
  claim every part: Text {
    if needed(part, before) != needed(part, after) { result.any(each => each.part == part) }
  }

  claim every each in result {
    each.required_before == needed(each.part, before)
      and each.required_after == needed(each.part, after)
  }

  var gains = Map<Text, Map<Text, Int>>()  // By part, and then by station.
  for at, item in before {
    invariant every part: Text { net_gain(part, gains) == -needed(part, before[..at]) }

    gains.get_or_insert(item.part, Map()).get_or_insert(item.station, 0) -= item.quantity
  }

  for at, item in after {
    invariant every part: Text {
      net_gain(part, gains) == needed(part, after[..at]) - needed(part, before)
    }

    gains.get_or_insert(item.part, Map()).get_or_insert(item.station, 0) += item.quantity
  }

  (totals_before, totals_after) = (totals(before), totals(after))
  var differences = List<Difference>()
  for part, by_station in gains {
    invariant every done: Text {
      if not _rest.has(done) and net_gain(done, gains) != 0 {
        differences.any(each => each.part == done)
      }
    }

    if by_station.all((_, gain) => gain == 0) { continue }
    differences.push(Difference {
      part,
      required_before: totals_before.get(part) else 0,
      required_after: totals_after.get(part) else 0,
      moves: moves(by_station),
    })
  }

  differences.sort_by(difference => difference.part[..])
  differences
}

fn totals(items: [Item]) -> Map<Text, Int> {
  claim every part: Text { (result.get(part) else 0) == needed(part, items) }

  var by_part = Map<Text, Int>()
  for item in items { by_part.get_or_insert(item.part, 0) += item.quantity }
  by_part
}

// Gives what each station frees to the stations that need more, in order of their names.
fn moves(gains: Map<Text, Int>) -> List<Move> {
  stations = gains.entry_list().sorted_by(station => station.key[..])
  var needs = stations.filter(station => station.value > 0), next = 0, found = List<Move>()
  for giver in stations {
    var freed = -giver.value
    while freed > 0 and next < needs.size {
      quantity = min(freed, needs[next].value)
      found.push(Move { from: giver.key, to: needs[next].key, quantity })
      freed -= quantity
      needs[next].value -= quantity
      if needs[next].value == 0 { next += 1 }
    }
  }

  found
}
