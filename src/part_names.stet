// Keeps hidden characters out of a project's part names. One would make a second part that reads
// just like the first, and so turn a move into a cancellation and a purchase.
import error { Sentence }
import unicode
import server/db { Tx }
import ./access { Locked }
import ./positions
import ./values { Name }

// A part name as it was sent, which has to pass `check` before it's saved. One with a hidden
// character is left for that to judge, since the project may have it already, and since a type's
// message can't say which character it was.
pub type SentName = Text
  where Name.of(it) is not none or first_hidden(it) is not none,
    "must be 1 to 100 characters, with no space at either end"

// Whether it can't be seen, or can't be told from a plain space.
fn is_hidden(c: Char) -> Bool {
  unicode.is_default_ignorable(c) or c.is_unsafe_to_print() or (c.is_space() and c != ' ')
}

fn first_hidden(name: Str) -> Char? { name.char_list().first_where(is_hidden) }

// Fails for the first name with a hidden character, apart from those that are on one of the
// project's lines or in its latest list. `field` says where the request has the name at a position.
pub fn check(edit tx: Tx, locked: Locked, names: [Text], field: fn(Int) -> Text) {
  claim if succeeds {
    every name in names {
      first_hidden(name) is none or any positions.load(_, project, _) returned found {
        project == locked.project and found.any(position => position.part == name)
      }
    }
  }

  // Only a Name was ever saved, and Postgres can't be asked about text that has a U+0000.
  doubtful = names.filter(name => first_hidden(name) is not none and Name.of(name) is not none)
  saved = if doubtful.is_empty() { [] } else { positions.load(edit tx, locked.project, doubtful) }
  known = Set.of(saved.map(position => position.part))
  for at, name in names {
    if first_hidden(name) is some(c) and not known.has(name) {
      reason: Sentence = "has {code_of(c)}, which is invisible or an unusual space"
      fail error.with_field(error.bad_request(reason), field(at))
    }
  }
}

const hex_digits: [Literal] = [
  "0", "1", "2", "3", "4", "5", "6", "7", "8", "9", "A", "B", "C", "D", "E", "F",
]

// Such as U+00AD. An error's message can't take a Text, so this builds it from literals.
fn code_of(c: Char) -> Sentence {
  var code: Sentence = "U+"
  for digit in Int(c).hex(4).chars {
    code = "{code}{hex_digits[digit.to_digit(16) else panic("it's a hex digit")]}"
  }

  code
}
