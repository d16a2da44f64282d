// Finds the characters that make two different texts read just alike.
import error { Sentence }
import unicode
import ./values { Name }

// A name as it was sent, which has to be checked for hidden characters before it's saved. One that
// has any fits this type, since a type's message can't say which character it was, and since a
// project may have such a part name already. A message can't be a constant, so a test keeps this
// one the same as Name's.
pub type SentName = Text
  where Name.of(it) is not none or first_hidden(it) is not none,
    "must be 1 to 100 characters, with no space at either end"

// Whether it can't be seen, or can't be told from a plain space.
fn is_hidden(c: Char) -> Bool {
  unicode.is_default_ignorable(c) or c.is_unsafe_to_print() or (c.is_space() and c != ' ')
}

pub fn first_hidden(name: Str) -> Char? { name.char_list().first_where(is_hidden) }

// The 400 for a field that has this hidden character.
pub fn refusal(c: Char, field: Str) -> error.Error {
  reason: Sentence = "has {code_of(c)}, which is invisible or an unusual space"
  error.with_field(error.bad_request(reason), field)
}

const hex_digits: [Literal] = [
  "0", "1", "2", "3", "4", "5", "6", "7", "8", "9", "A", "B", "C", "D", "E", "F",
]

// Such as U+00AD. An error's message can't take a Text, so this builds it from literals.
fn code_of(c: Char) -> Sentence {
  var code: Sentence = "U+"
  for digit in Int(c).hex(4).chars {
    code = "{code}{hex_digits[digit.to_digit(16) else panic("it's a hex digit")]}"
  }

  code
}
