import random

// Each holds the ways in which a keyboard, an editor or a web page writes one thing.
const spellings: List<List<Text>> = [
  ["a", "A"],
  ["é", "É", "e\u{301}"],
  ["1"],
  ["."],
  ["#"],
  ["'", "\u{2018}", "\u{2019}", "\u{2bc}"],
  ["\"", "\u{201c}", "\u{201d}"],
  ["-", "\u{2010}", "\u{2011}", "\u{2012}", "\u{2013}", "\u{2014}", "\u{2212}"],
]

const gaps: List<Text> = ["", " ", "\t", "\u{a0}", "\u{200b}", "\u{ad}"]

fn random_name(edit rng: random.Rng) -> List<Size> {
  List.filled_by(1 + rng.below(3), _ => rng.below(spellings.size))
}

fn key_as_typed(edit rng: random.Rng, name: [Size]) -> Text {
  var text = ""
  for at in name {
    text.add(spellings[at][rng.below(spellings[at].size)])
    text.add(gaps[rng.below(gaps.size)])
  }

  read_name(text, "it", 1).key
}

test "two names match just when they say the same, however they're typed" (seed: u64) {
  var rng = random.new(seed)
  name = random_name(edit rng)
  other = random_name(edit rng)
  expect key_as_typed(edit rng, name) == key_as_typed(edit rng, name)
  expect (key_as_typed(edit rng, name) == key_as_typed(edit rng, other)) == (name == other)
}
