// Patterns such as `any ACCT 200-299`, which pick courses out by their codes' subjects and numbers.
import unicode
import ./codes { Number, number_of, subject_of }
import ./fields { Mistake, has_stray_mark, word_keys }

// A part that's none fits every code.
pub type Pattern { subject: Text?, range: Range? }

type Range { low: Number, high: Number }

// `code` is a code's key.
pub fn Pattern.fits(self, code: Str) -> Bool {
  if @subject is some(subject) and subject != subject_of(code) { return false }
  range = @range else return true
  number_of(code) is some(number) and range.low <= number <= range.high
}

pub fn is_pattern(item: Str) -> Bool { word_keys(item) is ["any", ..] }

pub fn read_pattern(item: Str, line: Int) -> Pattern {
  pattern = parse_pattern(item) else fail Mistake {
    line,
    message: "expected a pattern like 'any course', 'any ACCT', 'any course 200-299' or "
      + "'any ACCT 200-299', with no spaces in its subject or its range, but found '{item}'",
  }

  if pattern.range is some(range) and range.low > range.high {
    fail Mistake { line, message: "the range in '{item}' runs backward" }
  }

  pattern
}

fn parse_pattern(item: Str) -> Pattern? {
  words = word_keys(item)
  if words is not ["any", _] | ["any", _, _] or not is_subject(words[1]) { return none }
  Pattern {
    subject: if words[1] == "course" { none } else { subject_of(words[1]) },
    range: if words.get(2) is some(word) { try parse_range(word) } else { none },
  }
}

// As in a code, a mark at the start suggests a note, or a wildcard from another format.
fn is_subject(word: Str) -> Bool {
  chars = word.char_list()
  unicode.is_letter(chars[0])
    and not chars.any(char => unicode.is_digit(char))
    and not has_stray_mark(word)
}

pub fn is_range(word: Str) -> Bool { parse_range(word) is not none }

fn parse_range(word: Str) -> Range? {
  (low, high) = word.cut('-')
  Range { low: try parse_number(low), high: try parse_number(try high) }
}

fn parse_number(text: Str) -> Number? {
  if text.char_list().all(char => unicode.is_digit(char)) { number_of(text) } else { none }
}
