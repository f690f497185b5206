// A certificate's rules, and the reader for their file of `label: value` lines.
import graph
import unicode
import ./fields { Credits, Mistake, Name, read_credits, read_name }

pub data Certificate {
  title: Name,
  school: Name,  // A course from any other school is a transfer.
  transfer_cap: Credits,
  requirements: List<Requirement>,
  equivalents: Equivalents,
}

pub data Requirement {
  title: Name,
  credits: Credits,
  accepted: Set<Text>,  // These are the identities of the courses that can fill it.
  max_age_months: Months?,
}

// Dates have four-digit years, so no course can be older than this.
pub type Months = Int where 0 <= it <= 120_000

// Maps a code's key to the key that stands for all of its equivalents.
pub type Equivalents { identities: Map<Text, Text> }

// Two courses have the same identity if they have the same code, or equivalent ones.
pub fn Equivalents.identity(self, code: Name) -> Text { @identities.get(code.key) else code.key }

table Label    | text: Str {
  certificate  | "certificate"
  school       | "school"
  transfer_cap | "transfer cap"
  equivalent   | "equivalent"
  requirement  | "requirement"
  credits      | "credits"
  courses      | "courses"
  recency      | "within"
}

type Entry { line: Int, label: Label, value: Text }

// The entries about the whole certificate, or about one requirement.
type Section { line: Int, subject: Text, entries: List<Entry> = [] }

pub fn parse(text: Str) -> Certificate {
  var general = Section { line: 1, subject: "the certificate" }, sections = List<Section>()
  for entry in read_entries(text) {
    match entry.label {
      :certificate | :school | :transfer_cap | :equivalent => general.entries.push(entry)
      :requirement => {
        sections.push(Section { line: entry.line, subject: "this requirement", entries: [entry] })
      }
      :credits | :courses | :recency => {
        edit section = sections.last()
          else fail entry.mistake("'{entry.label.text}:' has to follow a 'requirement:' line")
        section.entries.push(entry)
      }
    }
  }

  title = general.one(:certificate).name()
  school = general.one(:school).name()
  transfer_cap = general.one(:transfer_cap).credits()
  equivalents = read_equivalents(general.all(:equivalent))
  if sections.is_empty() { fail general.missing(:requirement) }

  var requirements = List<Requirement>(), titles = Set<Text>()
  for section in sections {
    requirement = read_requirement(section, equivalents)
    if not titles.add(requirement.title.key) {
      fail Mistake { line: section.line, message: "another requirement has this name" }
    }

    requirements.push(requirement)
  }

  Certificate { title, school, transfer_cap, requirements, equivalents }
}

fn read_entries(text: Str) -> List<Entry> {
  var entries = List<Entry>()
  for index, padded in text.trim_prefix("\u{feff}").lines() {
    line = index + 1
    content = unicode.trim(padded)
    if content.is_empty() or content.starts_with("#") { continue }
    (before, some(value)) = content.cut(':')
      else fail Mistake { line, message: "expected a line of the form 'label: value'" }
    written = unicode.name_key(before)
    label = Label.all.first_where(known => known.text == written) else {
      choices = Label.all.map(known => known.text).join(", ")
      fail Mistake { line, message: "'{before}' isn't one of these labels: {choices}" }
    }

    entries.push(Entry { line, label, value: unicode.trim(value) })
  }

  entries
}

fn read_requirement(section: Section, equivalents: Equivalents) -> Requirement {
  title = section.one(:requirement).name()
  credits = section.one(:credits).credits()
  var accepted = Set<Text>(), max_age_months: Months? = none
  for entry in section.all(:courses) {
    for code in entry.codes() { accepted.add(equivalents.identity(code)) }
  }

  if accepted.is_empty() { fail section.missing(:courses) }
  if section.at_most_one(:recency) is some(entry) { max_age_months = entry.months() }
  Requirement { title, credits, accepted, max_age_months }
}

// Lines that share a course are merged, so if A is like B and B is like C, then A is like C.
fn read_equivalents(entries: [Entry]) -> Equivalents {
  var positions = Map<Text, Size>(), sets = graph.UnionFind.new()
  for entry in entries {
    members = entry.codes().map(code => positions.get_or_insert(code.key, positions.size))
    if members.size < 2 {
      fail entry.mistake("expected two or more courses, with commas between")
    }

    for member in members { _ = sets.union(members[0], member) }
  }

  keys = positions.keys()
  Equivalents { identities: Map.of(keys, key => (key, keys[sets.find(positions[key])])) }
}

fn Section.all(self, label: Label) -> List<Entry> { @entries.filter(entry => entry.label == label) }

fn Section.at_most_one(self, label: Label) -> Entry? {
  found = @all(label)
  if found.get(1) is some(second) {
    fail second.mistake("{@subject} already has a '{label.text}:' line")
  }

  found.first()
}

fn Section.one(self, label: Label) -> Entry { @at_most_one(label) else fail @missing(label) }

fn Section.missing(self, label: Label) -> Mistake {
  Mistake { line: @line, message: "{@subject} has no '{label.text}:' line" }
}

fn Entry.mistake(self, message: Str) -> Mistake { Mistake { line: @line, message } }
fn Entry.name(self) -> Name { read_name(@value, "the {@label.text}'s name", @line) }
fn Entry.credits(self) -> Credits { read_credits(@value, @line) }

fn Entry.codes(self) -> List<Name> {
  @value.split(',').map(code => read_name(code, "a course in this list", @line))
}

fn Entry.months(self) -> Months {
  parse_months(@value)
    else fail @mistake("expected an age such as '5 years' or '18 months', but found '{@value}'")
}

fn parse_months(text: Str) -> Months? {
  [digits, unit] = unicode.words(text) else return none
  count = try Months.of(try digits.parse_digits(10))
  match unit.lower_ascii() {
    "month" | "months" => count
    "year" | "years" => Months.of(count * 12)
    else => none
  }
}
