// Keeps hidden characters out of a project's part names. One would make a second part that reads
// just like the first, and so turn a move into a cancellation and a purchase.
import server/db { Tx }
import ./access { Locked }
import ./hidden { first_hidden }
import ./positions
import ./values { Name }

// Fails for the first name with a hidden character, apart from those that are on one of the
// project's lines or in its latest list. `field` says where the request has the name at a position.
pub fn check(edit tx: Tx, locked: Locked, names: [Text], field: fn(Int) -> Text) {
  claim if succeeds {
    every name in names {
      first_hidden(name) is none or any positions.load(_, project, _) returned found {
        project == locked.project and found.any(position => position.part == name)
      }
    }
  }

  // Only a Name was ever saved, and Postgres can't be asked about text that has a U+0000.
  doubtful = names.filter(name => first_hidden(name) is not none and Name.of(name) is not none)
  saved = if doubtful.is_empty() { [] } else { positions.load(edit tx, locked.project, doubtful) }
  known = Set.of(saved.map(position => position.part))
  for at, name in names {
    if first_hidden(name) is some(c) and not known.has(name) { fail hidden.refusal(c, field(at)) }
  }
}
