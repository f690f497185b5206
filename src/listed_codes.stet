// Decides whether an item in one of the rules' lists is a course's code. Codes are free text, so a
// condition, a range or a note would pass for one, and then match nothing. These are guesses, and
// each goes by the item's words.
import unicode
import ./codes { Code, read_code, without_joining_marks }
import ./fields { Mistake, has_stray_mark, is_letter_or_digit, key_of, visible, word_keys }
import ./patterns { is_range }

// A code matches whatever its spacing, so a real one can get past a wrong guess as a single word.
// That's advised only if the same guess would then let it through.
const unspaced_advice = "; if that really is one code, write it without spaces"

pub fn read_listed_code(item: Str, line: Int) -> Code {
  code = read_code(item, "a course in this list", line)
  if objection(code.text) is some(message) { fail Mistake { line, message } }
  code
}

fn objection(item: Str) -> Text? {
  if condition_word(item) is some(word) {
    advice = if condition_word(key_of(item)) is none { unspaced_advice } else { "" }
    return "'{item}' has the word '{word}', so it isn't a course; "
      + "put a condition on its own 'except:', 'minimum grade:' or 'within:' line, "
      + "write a whole subject like 'any ACCT', and put only commas between courses{advice}"
  }

  // The marks that a code ignores mustn't pass for a note, as in "B - 1", or hide a range, as in
  // "B -200-299".
  unmarked = without_joining_marks(item)
  if looks_like_range(unmarked) {
    return "a range of courses is written like 'any ACCT 200-299', "
      + "on a 'courses:' or 'except:' line, but found '{item}'{unspaced_advice}"
  }

  if not is_one_code(unmarked) {
    advice = if is_one_code(key_of(item)) { unspaced_advice } else { "" }
    return "expected one course between commas, but found '{item}'{advice}"
  }

  none
}

// Catalogs word their conditions with these. Taken as a code, a condition would do nothing.
const condition_words: List<Text> = [
  "all", "and", "any", "but", "except", "excluding", "grade", "minimum", "not", "or", "than",
  "with", "within", "years",
]

fn condition_word(item: Str) -> Text? {
  word_keys(item.replace(":", " ")).first_where(word => condition_words.has(word))
}

// Whether the item ends in a space and a word like "200-299", "2xx" or "200+". A single x, as in
// "101X", is an ordinary suffix.
fn looks_like_range(item: Str) -> Bool {
  words = word_keys(item)
  if words.size < 2 { return false }
  last = words[words.size - 1]
  (digits, rest) = unicode.split_prefix_where(last, unicode.is_digit)
  is_wildcard = rest.size >= 2 and rest.bytes.all(byte => byte == 'x')
  is_range(last) or (not digits.is_empty() and (is_wildcard or rest == "+"))
}

// Two numbers suggest a missing comma, and a word that begins with a mark suggests a note.
fn is_one_code(item: Str) -> Bool {
  words = unicode.words(visible(item)).map(word => word.char_list())
  not has_stray_mark(item)
    and words.all(word => is_letter_or_digit(word[0]))
    and words.count(word => word.any(unicode.is_digit)) <= 1
}
