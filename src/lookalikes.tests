import ./cases { case_of }

fn pairs(codes: [Str], listed: Str, more: Str = "") -> List<Text> {
  rows = codes.map(code => "{code},2020-01-01,3,Home")
  rules = "requirement: Core\ncredits: 3\ncourses: {listed}\n{more}"
  find_lookalikes(case_of(rows.map(row => row[..]), rules))
    .map(pair => "{pair.in_rules} ~ {pair.in_courses}")
}

test "a catalog's short forms are pointed out" {
  written = each("102", "MATH 101/102", "MATH/STAT 102", "MATH:102", "math102*", "ＭＡＴＨ １０２")
  expect pairs(["MATH 102"], "MATH 100, {written}") == ["{written} ~ MATH 102"]
}

test "two spellings of one code aren't pointed out" {
  expect pairs(["MATH 102"], each("MATH-102", "math*0102")) == []
  expect pairs(["BIO-290"], "any BIO", "except: BIO 290") == []
}

test "each pair is given once" {
  other = "requirement: Other\ncredits: 3\ncourses: A 1."
  expect pairs(["A 1", "A 1"], "A 1.", other) == ["A 1. ~ A 1"]
}

test "a slip is pointed out even if another requirement accepts the course" {
  expect pairs(["A 1"], "A 1.", "requirement: Other\ncredits: 3\ncourses: A 1") == ["A 1. ~ A 1"]
}

test "codes that only begin alike, or share a word, aren't pointed out" {
  expect pairs(["BIO 10", "BIOL 101", "CHEM 101", "?"], "BIO 101") == []
}

test "a course and its lab aren't pointed out if either file has both" {
  expect pairs(["BIO 101"], "BIO 101, BIO 101L") == []
  expect pairs(["BIO 101", "BIO 101L"], "BIO 101") == []
  expect pairs(["BIO 101"], "BIO 101L", "equivalent: BIO 101, BIO 101L") == []
}

test "a pattern is never pointed out, and nor is a course that one in the same list covers" {
  expect pairs(["BIO", "BIO 200", "Any CHEM 1"], "any BIO 100-199, any CHEM") == []
  expect pairs(["BIO 101"], "BIO 101L, any BIO") == []
}

test "a slip in an exception is pointed out, since the course would count" {
  expect pairs(["BIO 290R"], "any BIO", "except: BIO 290") == ["BIO 290 ~ BIO 290R"]
  expect pairs(["BIO 290R"], "any BIO", "except: BIO 290\nexcept: any BIO 280-299") == []
  expect pairs(["BIO 290", "BIO 290L"], "any BIO", "except: BIO 290") == []
}

test "a school is pointed out if it may be ours" {
  rows = ["A,2020-01-01,3,HOME", "A,2020-01-01,3,Away", "A,2020-01-01,3,Home College"]
  expect find_lookalikes(case_of(rows, "requirement: Core\ncredits: 3\ncourses: A"))
    == [Lookalike { in_rules: "Home", in_courses: "Home College" }]
}
