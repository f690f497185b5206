// A course's code, such as "ACCT 201", which registrars punctuate in many ways.
import unicode
import ./fields { key_of, read_name, word_keys }

// Two codes are the same course if their keys are. A key is like a name's, but also ignores the
// marks between the subject and the number, and the number's leading zeros.
pub type Code { pub readonly text: Text, pub readonly key: Text }

// A code's number may be too long for an Int. With no leading zeros, the longer of two is larger.
pub type Number { length: Size, digits: List<Int> }

Number is Ordered

// `what` is for the message.
pub fn read_code(text: Str, what: Str, line: Int) -> Code {
  name = read_name(text, what, line)
  Code { text: name.text, key: code_key(name.key) }
}

fn code_key(name_key: Str) -> Text {
  (digits, suffix) = digits_and_suffix(name_key) else return name_key
  "{subject_of(name_key)}{digits}{suffix}"
}

// All of a key that precedes its first digit, without its final marks.
pub fn subject_of(key: Str) -> Str {
  unicode.split_suffix_where(split_at_number(key).0, is_joining_mark).0
}

// The value of a key's first run of digits, whatever their script.
pub fn number_of(key: Str) -> Number? {
  (written, _) = try digits_and_suffix(key)
  var digits = List<Int>()
  digits.reserve(written.size)
  for char in written.chars { digits.push(try unicode.digit_value(char)) }

  Number { length: digits.size, digits }
}

// A key's first run of digits, without its leading zeros, and all that follows that run. This and
// `split_at_number` are inline, since they run for each pattern and each course.
inline fn digits_and_suffix(key: Str) -> (Str, Str)? {
  (run, suffix) = unicode.split_prefix_where(split_at_number(key).1, unicode.is_digit)
  if run.is_empty() { return none }
  digits = unicode.split_prefix_where(run, char => unicode.digit_value(char) == 0).1
  (if digits.is_empty() { "0" } else { digits }, suffix)
}

// A code as it was written, but for the marks between its subject and its number. So "ACCT - 201"
// is "ACCT 201", and "ACCT-201" is "ACCT201".
pub fn without_joining_marks(text: Str) -> Text {
  (start, rest) = split_at_number(text)
  (subject, joint) =
    unicode.split_suffix_where(start, char => key_of("{char}").char_list().all(is_joining_mark))
  if subject.is_empty() or rest.is_empty() { return text }
  gap = if joint.char_list().any(char => char.is_space()) { " " } else { "" }
  "{subject}{gap}{rest}"
}

// Whether a later number is set apart from the first, as a section's is in "MATH 101-01". That
// can't be told from a code like "MATH220-1", so the adviser marks a real one by writing it so.
pub fn Code.may_have_section(self) -> Bool {
  words = word_keys(@text).join(" ")
  (start, rest) = split_at_number(words)
  if not words.has(' ') and not start.char_list().any(is_joining_mark) { return false }
  numbers = unicode.split_suffix_where(rest, char => not unicode.is_digit(char)).0
  numbers.has(' ') or numbers.char_list().any(is_joining_mark)
}

inline fn split_at_number(text: Str) -> (Str, Str) {
  unicode.split_prefix_where(text, char => not unicode.is_digit(char))
}

// In a key, every style of dash is a hyphen.
fn is_joining_mark(char: Char) -> Bool { char is '-' | '.' | '*' | '_' }
