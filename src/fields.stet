// The values that both input files hold, and the failure for a mistake in either.
import unicode

pub type Amount = Decimal(2)

// The limit is far beyond any certificate, and keeps the search's exact sums within 64 bits.
pub type Credits = Amount where 0 <= it <= 100_000

// The name of a school, a certificate or a requirement. Two are the same if their keys are.
pub type Name { pub readonly text: Text, pub readonly key: Text }

pub data Mistake { line: Int, message: Text }

pub fn read_utf8(file: [u8]) -> Str {
  file.utf8() else {
    index = file.split('\n').list().find_where(line => line.utf8() is none)
      else panic("no character spans two lines")
    fail Mistake { line: index + 1, message: "this line isn't UTF-8" }
  }
}

pub fn read_credits(text: Str, line: Int) -> Credits {
  if Amount.read(text) is some(amount) and Credits.of(amount) is some(credits) { return credits }
  fail Mistake {
    line,
    message: "expected credits from 0 to 100000, with at most two decimals, but found '{text}'",
  }
}

pub fn amount(hundredths: Int) -> Text { Amount.units(hundredths).text().without_trailing_zeros() }

// `what` is for the message.
pub fn read_name(text: Str, what: Str, line: Int) -> Name {
  key = read_key(text, what, line)
  if key.is_empty() { fail Mistake { line, message: "{what} is blank" } }
  Name { text: unicode.words(text).join(" "), key }
}

pub fn read_key(text: Str, what: Str, line: Int) -> Text {
  if has_line_break(text) {
    fail Mistake { line, message: "{what} has a line break in it" }
  }

  key_of(text)
}

// A key ignores case, spaces, characters that can't be seen, and the style of a quote or a dash.
// So "MATH 101" is "math101".
pub fn key_of(text: Str) -> Text {
  var typed = ""
  typed.reserve(text.size)
  for char in text.chars {
    if not char.is_space() { typed.push_char(keyboard_form(char)) }
  }

  unicode.name_key(visible(typed))
}

// The text without the characters that can't be seen, such as a soft hyphen.
pub fn visible(take text: Text) -> Text {
  // Hardly any name has one, so most needn't be copied.
  if text.is_ascii() or not text.chars.any(unicode.is_default_ignorable) { return text }
  unicode.split_where(text, unicode.is_default_ignorable).join("")
}

// The key of each word that can be seen.
pub fn word_keys(text: Str) -> List<Text> {
  unicode.words(text).map(word => key_of(word)).filter(key => not key.is_empty())
}

// Editors and web pages put these in place of the marks that were typed.
table keyboard_form(char: Char) -> Char {
  '\u{2018}' or '\u{2019}' or '\u{2bc}' => '\''
  '\u{201c}' or '\u{201d}'              => '"'
  '\u{2010}'..='\u{2014}' or '\u{2212}' => '-'
  else                                  => char
}

// An editor may show a new line at any of these, so what follows mustn't pass for more of this one.
pub fn has_line_break(text: Str) -> Bool {
  text.chars.any(char => char is '\n'..='\r' | '\u{85}' | '\u{2028}' | '\u{2029}')
}

// Other formats use these to separate items, or to begin a comment.
pub fn has_stray_mark(text: Str) -> Bool { [";", "|", "//"].any(mark => text.contains(mark)) }

pub fn is_letter_or_digit(char: Char) -> Bool { unicode.is_letter(char) or unicode.is_digit(char) }

expect read_credits("2.67", 1).units == 267
expect read_credits(each("", "-1", "2.667", "three", "100000.01"), 7) fails Mistake { line: 7, .. }
expect read_name(" Math\u{a0} 101 ", "it", 1) == Name { text: "Math 101", key: "math101" }
expect read_name(" ", "the school", 2) fails Mistake { line: 2, message: "the school is blank" }
expect read_name(each("A\u{200b}1", "\u{feff}A 1", "A\u{ad}1\u{200e}"), "it", 1).key == "a1"
expect read_name("\u{200b}", "it", 2) fails Mistake { line: 2, message: "it is blank" }
