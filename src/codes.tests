import random
import ./cases { case_of }
import ./plan { best_plan }

// No two of these are the same course, though some differ only in a mark or a zero.
data Parts { subject: Text, number: Int, suffix: Text }

const subjects: List<Text> = ["C", "C#", "POL-SCI", "POLSCI"]
const numbers = [0, 9, 90, 909]
const suffixes: List<Text> = ["", "L", ".L"]
const marks: List<Text> = ["-", "\u{2013}", "\u{2212}", ".", "*", "_", "\u{200b}"]

fn pick(edit rng: random.Rng, choices: [Text]) -> Text { choices[rng.below(choices.size)] }

fn random_parts(edit rng: random.Rng) -> Parts {
  Parts {
    subject: pick(edit rng, subjects),
    number: numbers[rng.below(numbers.size)],
    suffix: pick(edit rng, suffixes),
  }
}

// Half of the time this is the same course, and otherwise one part is drawn again.
fn near(edit rng: random.Rng, parts: Parts) -> Parts {
  other = random_parts(edit rng)
  match rng.below(6) {
    0 => Parts { ..parts, subject: other.subject }
    1 => Parts { ..parts, number: other.number }
    2 => Parts { ..parts, suffix: other.suffix }
    else => parts
  }
}

fn some_of(edit rng: random.Rng, choices: [Text]) -> Text {
  List.filled_by(rng.below(4), _ => pick(edit rng, choices)).join("")
}

fn spell(edit rng: random.Rng, parts: Parts) -> Text {
  joint = some_of(edit rng, marks + [" ", " "])
  "{parts.subject}{joint}{some_of(edit rng, ["0"])}{parts.number}{parts.suffix}"
}

// How many of these rows count, toward a requirement that could use them all.
fn counted(codes: [Str], rules: Str) -> Int {
  rows = codes.map(code => "{code},2020-01-01,1,Home")
  case = case_of(rows.map(row => row[..]), "requirement: Core\ncredits: 9\n{rules}")
  best_plan(case).allocation.count(place => place is not none)
}

test "every rule takes two spellings for one course just when they are" (seed: u64) {
  var rng = random.new(seed)
  parts = random_parts(edit rng)
  other = near(edit rng, parts)
  a = spell(edit rng, parts)
  b = spell(edit rng, other)
  same = if parts == other { 1 } else { 0 }
  expect counted([a, b], "courses: any course") == 2 - same
  expect counted([a], "courses: {b}") == same
  expect counted([a], "courses: any course\nexcept: {b}") == 1 - same
  expect counted([a, "X 1"], "courses: any course\nequivalent: X 1, {b}") == 2 - same
}

test "a pattern goes by a subject and a number, however either is spelled" (seed: u64) {
  var rng = random.new(seed)
  parts = random_parts(edit rng)
  other = near(edit rng, parts)
  code = spell(edit rng, parts)
  pattern = "any {other.subject}{some_of(edit rng, marks)} {other.number}-{other.number}"
  fitting = if parts.subject == other.subject and parts.number == other.number { 1 } else { 0 }
  expect counted([code], "courses: {pattern}") == fitting
  expect counted([code], "courses: any course\nexcept: {pattern}") == 1 - fitting
}

fn key(text: Str) -> Text { read_code(text, "it", 1).key }

test "a number loses its leading zeros in any script, and at any length" {
  expect key("A {"0".repeat(40)}{"9".repeat(30)}") == "a{"9".repeat(30)}"
  expect key("A ０９０") == key("A ９０") and key("A 000") == key("A 0") and key("A 0") != key("A")
}

test "marks and zeros anywhere else still matter" {
  expect key(each("A/1", "A&1", "A:1", "A-#1", "-A 1", "A 1*", "A 1.")) != key("A 1")
  expect key("A1-01") != key("A1-1") and key("15-112") != key("15112")
  expect key("Internship*") != key("Internship")
}
