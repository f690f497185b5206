// Reads a certificate's rules from their file of `label: value` lines.
import unicode
import ./certificate { Certificate, Months, Requirement }
import ./codes { Code }
import ./equivalents { Equivalents }
import ./fields {
  Credits, Mistake, Name, has_line_break, has_stray_mark, is_letter_or_digit, read_credits,
  read_name,
}
import ./grades { Minimum, parse_minimum }
import ./listed_codes { read_listed_code }
import ./patterns { Pattern, is_pattern, read_pattern }
import ./selection { Selection }

table Label      | text: Str {
  certificate    | "certificate"
  school         | "school"
  transfer_cap   | "transfer cap"
  transfer_grade | "transfer grade"
  equivalent     | "equivalent"
  requirement    | "requirement"
  credits        | "credits"
  courses        | "courses"
  exceptions     | "except"
  recency        | "within"
  minimum_grade  | "minimum grade"
}

type Entry { line: Int, label: Label, value: Text }

// The entries about the whole certificate, or about one requirement.
type Section { line: Int, subject: Text, entries: List<Entry> = [] }

pub fn parse(text: Str) -> Certificate {
  var general = Section { line: 1, subject: "the certificate" }, sections = List<Section>()
  for entry in read_entries(text) {
    match entry.label {
      :transfer_cap | :transfer_grade if not sections.is_empty() => fail entry.mistake(
        "the {entry.label.text} covers the whole certificate, and goes before the first requirement"
      )
      :certificate | :school | :transfer_cap | :transfer_grade | :equivalent => {
        general.entries.push(entry)
      }
      :requirement => {
        sections.push(Section { line: entry.line, subject: "this requirement", entries: [entry] })
      }
      :credits | :courses | :exceptions | :recency | :minimum_grade => {
        edit section = sections.last()
          else fail entry.mistake("'{entry.label.text}:' has to follow a 'requirement:' line")
        section.entries.push(entry)
      }
    }
  }

  title = general.one(:certificate).name()
  school = general.one(:school).school()
  transfer_cap = general.one(:transfer_cap).credits()
  transfer_grade = general.minimum(:transfer_grade)
  equivalents = Equivalents.new(general.all(:equivalent).map(entry => entry.equivalent_codes()))
  if sections.is_empty() { fail general.missing(:requirement) }

  var requirements = List<Requirement>(), titles = Set<Text>()
  for section in sections {
    requirement = read_requirement(section, equivalents)
    if not titles.add(requirement.title.key) {
      fail Mistake { line: section.line, message: "another requirement has this name" }
    }

    requirements.push(requirement)
  }

  Certificate.new(title, school, transfer_cap, transfer_grade, requirements, equivalents)
}

fn read_entries(text: Str) -> List<Entry> {
  var entries = List<Entry>()
  for index, padded in text.trim_prefix("\u{feff}").lines() {
    line = index + 1
    content = unicode.trim(padded)
    if has_line_break(content) {
      fail Mistake { line, message: "a line has to end with LF or CR LF" }
    }

    if content.is_empty() or content.starts_with("#") { continue }
    (before, some(value)) = content.cut(':')
      else fail Mistake { line, message: "expected a line of the form 'label: value'" }
    written = unicode.name_key(before)
    label = Label.all.first_where(known => known.text == written) else {
      choices = Label.all.map(known => known.text).join(", ")
      fail Mistake { line, message: "'{before}' isn't one of these labels: {choices}" }
    }

    if has_comment(value) {
      fail Mistake { line, message: "a comment needs a line of its own" }
    }

    entries.push(Entry { line, label, value: unicode.trim(value) })
  }

  entries
}

// A '#' is only part of a name after a lone letter, as in "C# 101", or before a number, as in
// "Elective #2".
fn has_comment(value: Str) -> Bool {
  chars = value.char_list()
  for at, char in chars {
    if char != '#' { continue }
    is_sharp = chars.get(at - 1) is some(letter)
      and unicode.is_letter(letter)
      and not (chars.get(at - 2) is some(before) and is_letter_or_digit(before))
    is_number_sign = chars.get(at + 1) is some(next) and unicode.is_digit(next)
    if not is_sharp and not is_number_sign { return true }
  }

  false
}

fn read_requirement(section: Section, equivalents: Equivalents) -> Requirement {
  claim if succeeds { result.agrees_with(equivalents) }

  title = section.one(:requirement).name()
  credits = section.one(:credits).credits()
  if section.all(:courses).is_empty() { fail section.missing(:courses) }
  courses = read_selection(section.all(:courses), equivalents)
  exceptions = read_selection(section.all(:exceptions), equivalents)
  var max_age_months: Months? = none
  if section.at_most_one(:recency) is some(entry) { max_age_months = entry.months() }
  minimum_grade = section.minimum(:minimum_grade)
  Requirement { title, credits, courses, exceptions, max_age_months, minimum_grade }
}

fn read_selection(entries: [Entry], equivalents: Equivalents) -> Selection {
  claim if succeeds { result.agrees_with(equivalents) }

  var codes = List<Code>(), patterns = List<Pattern>()
  for entry in entries {
    for item in entry.items() {
      if is_pattern(item) {
        patterns.push(read_pattern(item, entry.line))
      } else {
        codes.push(read_listed_code(item, entry.line))
      }
    }
  }

  Selection.new(codes, patterns, equivalents)
}

fn Section.all(self, label: Label) -> List<Entry> { @entries.filter(entry => entry.label == label) }

fn Section.at_most_one(self, label: Label) -> Entry? {
  found = @all(label)
  if found.get(1) is some(second) {
    fail second.mistake("{@subject} already has a '{label.text}:' line")
  }

  found.first()
}

fn Section.one(self, label: Label) -> Entry { @at_most_one(label) else fail @missing(label) }

fn Section.missing(self, label: Label) -> Mistake {
  Mistake { line: @line, message: "{@subject} has no '{label.text}:' line" }
}

fn Section.minimum(self, label: Label) -> Minimum? {
  entry = try @at_most_one(label)
  minimum = parse_minimum(entry.value) else fail entry.mistake(
    "expected a letter grade from A+ to D-, and then any of P, S, CR and TR, with commas between, "
      + "but found '{entry.value}'"
  )
  minimum
}

fn Entry.mistake(self, message: Str) -> Mistake { Mistake { line: @line, message } }
fn Entry.name(self) -> Name { read_name(@value, "the {@label.text}'s name", @line) }
fn Entry.credits(self) -> Credits { read_credits(@value, @line) }

// A school or a code is compared with the transcript's. With anything stray in it, it would match
// nothing. What's surely stray is refused here, and the report points out what only may be.
fn Entry.school(self) -> Name {
  school = @name()
  if has_stray_mark(school.text) or school.key.starts_with("\"") {
    fail @mistake("expected one school's name and nothing else, but found '{school.text}'")
  }

  school
}

fn Entry.items(self) -> List<Str> { @value.split(',').map(item => unicode.trim(item)) }

fn Entry.equivalent_codes(self) -> List<Code> {
  if not @value.has(',') {
    fail @mistake("expected two or more courses, with commas between")
  }

  if @items().first_where(item => is_pattern(item)) is some(pattern) {
    fail @mistake("an 'equivalent:' line takes only codes, but found the pattern '{pattern}'")
  }

  @items().map(item => read_listed_code(item, @line))
}

fn Entry.months(self) -> Months {
  parse_months(@value)
    else fail @mistake("expected an age such as '5 years' or '18 months', but found '{@value}'")
}

fn parse_months(text: Str) -> Months? {
  [digits, unit] = unicode.words(text) else return none
  count = try Months.of(try digits.parse_digits(10))
  match unit.lower_ascii() {
    "month" | "months" => count
    "year" | "years" => Months.of(count * 12)
    else => none
  }
}
