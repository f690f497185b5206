// The example in examples/ shows the rest of the report.
import random
import ./cases { case_of }
import ./plan { best_plan }

fn report_for(rows: [Str]) -> Text {
  case = case_of(rows, "requirement: Core\ncredits: 3\ncourses: A, B, C")
  render(case, best_plan(case))
}

test "a student with no courses has everything left" {
  expect report_for([]) == """
    Test at Home, as of 2027-01-06
    Credits remaining: 3 of 3
    Transfer credits used: 0 of 4

    Core: 3 remaining (needs 3, has 0)

    Unused courses: none

    """
}

test "spare credits don't take the remainder below zero" {
  rows = [
    "A,2020-01-01,4,Home", "B,2020-01-01,1,Home", "C,2020-01-01,0,Home", "C,2028-01-01,3,Home",
  ]
  expect report_for(rows) == """
    Test at Home, as of 2027-01-06
    Credits remaining: 0 of 3
    Transfer credits used: 0 of 4

    Core: met (needs 3, has 4)
      A  4 cr  2020-01-01  Home

    Unused courses:
      B  1 cr  2020-01-01  Home
        Not needed. Already met: Core.
      C  0 cr  2020-01-01  Home
        It carries no credits.
      C  3 cr  2028-01-01  Home
        Not yet completed on 2027-01-06.

    """
}

test "a transfer that's over the cap says by how much" {
  expect report_for(["A,2020-01-01,2.5,Away", "B,2020-01-01,2,Away"]).ends_with(
    "  B    2 cr  2020-01-01  Away (transfer)\n"
      + "    It would bring transfer credits to 4.5, over the cap of 4.\n"
  )
}

test "names that look alike are pointed out under the totals" {
  expect report_for(["A*,2020-01-01,3,Home"]).contains(
    "Transfer credits used: 0 of 4\n\n"
      + "Check these names. They look alike, but were taken as different:\n"
      + "  'A' in the rules, and 'A*' in the courses\n\nCore: "
  )
}

test "a name can't control the terminal" {
  expect not report_for(["\u{1b}[2J,2020-01-01,3,Home"]).contains("\u{1b}")
}

// Each of these names makes a difference to the credits remaining, wherever it's written.
const names: List<Text> = [
  "Home Tech", "Home Tech", "BIO 1", "BIO 1", "ART 2", "ART 2", "Drawing", "Drawing",
]

fn report_with(written: [Text]) -> Text {
  rows = [
    "{written[2]},2020-01-01,3,{written[0]}",
    "{written[4]},2020-01-01,1,Home Tech",
    "{written[6]},2020-01-01,2,Home Tech",
  ]
  rules = "equivalent: {written[5]}, {written[7]}\n"
    + "requirement: Core\ncredits: 9\ncourses: {written[3]}, ART 2"
  case = case_of(rows.map(row => row[..]), rules, school: written[1], cap: 0)
  render(case, best_plan(case))
}

// A word, or any mark on the keyboard, with or without spaces.
fn stray_text(edit rng: random.Rng) -> Text {
  words = ["or", "and", "one of", "(ours)", "new", "only", "/ CHEM 7", "，CHEM 7", "†", "“"]
  marks = `!"#$%&'()*+-./:;<=>?@[\]^_{|}~`.char_list()
  gap = if rng.below(2) == 0 { " " } else { "" }
  match rng.below(3) {
    0 => ""
    1 => " {words[rng.below(words.size)]} "
    else => "{gap}{marks[rng.below(marks.size)]}{gap}"
  }
}

test "stray text around a name is refused, makes no difference, or is pointed out" (seed: u64) {
  var rng = random.new(seed), written = copy names
  at = each(0..names.size)
  written[at] = "{stray_text(edit rng)}{names[at]}{stray_text(edit rng)}"
  report = report_with(written) catch _ { return }
  expect report.contains("Credits remaining: 4 of 9")
    or report.contains("'{unicode.words(written[at]).join(" ")}' in the ")
}

test "names that match aren't pointed out" {
  report = report_with(names)
  expect report.contains("Credits remaining: 4 of 9") and not report.contains("' in the ")
}
