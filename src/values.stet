// The names and numbers that callers send, each with its limits.
import json { Json }
import unicode
import server/http
import server/owned

// Names are compared exactly. A stray space would turn one part into two, so it's refused.
pub type Name = Text where is_name(it), "must be 1 to 100 characters, with no space at either end"

fn is_name(text: Str) -> Bool {
  1 <= text.char_count() <= 100
    and unicode.trim(text) == text
    and not text.char_list().any(c => c.is_unsafe_to_print())
}

expect is_name("M8 × 20") and is_name("é".repeat(100))
expect not is_name(each("", " M8", "M8\u{a0}", "M\n8", "M\u{0}8", "x".repeat(101)))

pub const max_units = 100_000

pub type Quantity = Int where 1 <= it <= max_units

// What's left of a purchase line, which may be nothing.
pub type Units = Int where 0 <= it <= max_units

// All amounts are in one currency.
pub type Money = Decimal(2)
pub type Price = Money where 0 <= it <= 10_000_000

// Reads a list's `after` and `limit` from the query string.
pub type Paging = owned.Wanted<500>

// The body of a write that has no fields. It may be left out, and is otherwise read like any other,
// so that only `{}` fits.
pub data NoBody {}

pub NoBody is http.Input {
  source = :body
  fn read(request: http.Request, name: Str) -> NoBody {
    sent = request.any_sent()
    if not sent.body().is_empty() { _ = sent.read<NoFields>(name) }
    NoBody {}
  }
}

data NoFields is Json {}
