// The values that both input files hold, and the failure for a mistake in either.
import unicode

pub type Amount = Decimal(2)

// The limit is far beyond any certificate, and keeps the search's exact sums within 64 bits.
pub type Credits = Amount where 0 <= it <= 100_000

// A course's code or a school's name. Two are the same if their keys are.
pub type Name { pub readonly text: Text, pub readonly key: Text }

pub data Mistake { line: Int, message: Text }

pub fn read_credits(text: Str, line: Int) -> Credits {
  if Amount.read(text) is some(amount) and Credits.of(amount) is some(credits) { return credits }
  fail Mistake {
    line,
    message: "expected credits from 0 to 100000, with at most two decimals, but found '{text}'",
  }
}

// The key ignores case and spaces, so "MATH 101" is "math101". `what` is for the message.
pub fn read_name(text: Str, what: Str, line: Int) -> Name {
  words = unicode.words(text)
  if words.is_empty() { fail Mistake { line, message: "{what} is blank" } }
  Name { text: words.join(" "), key: unicode.name_key(words.join("")) }
}

expect read_credits("2.67", 1).units == 267
expect read_credits(each("", "-1", "2.667", "three", "100000.01"), 7) fails Mistake { line: 7, .. }
expect read_name(" Math\u{a0} 101 ", "it", 1) == Name { text: "Math 101", key: "math101" }
expect read_name(" ", "the school", 2) fails Mistake { line: 2, message: "the school is blank" }
