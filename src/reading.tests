// Helpers for the tests of the two files' readers.
import random
import unicode
import ./fields { Mistake }

// The line and the message with which a reader refuses the text.
pub fn mistake_in<T>(read: fn(Str) -> T fails Mistake, text: Str) -> Text {
  _ = read(text) catch e { return "{e.line}: {e.message}" }
  "no mistake"
}

// Changes the case of some letters, and scatters characters that can't be seen around them.
pub fn disguised(edit rng: random.Rng, text: Str) -> Text {
  unseen = ["", "", "", "\u{ad}", "\u{200b}", "\u{200e}", "\u{2060}", "\u{feff}"]
  var typed = "{unseen[rng.below(unseen.size)]}"
  for char in text.chars {
    letter = if rng.below(2) == 0 { char.lower_ascii() } else { unicode.upper_char(char) }
    typed.add("{letter}{unseen[rng.below(unseen.size)]}")
  }

  typed
}
