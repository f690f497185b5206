// Builds cases for tests from the text of their files.
import time { Date }
import ./certificate
import ./plan { Case }
import ./transcript

// The certificate's school is Home, and its transfer cap is 4.
pub fn case_of(rows: [Str], rules: Str, as_of: Str = "2027-01-06") -> Case {
  Case {
    courses: transcript.parse("course,completed,credits,school\n{rows.join("\n")}"),
    certificate: certificate.parse("certificate: Test\nschool: Home\ntransfer cap: 4\n{rules}"),
    as_of: Date.parse(as_of) else panic("that isn't a date"),
  }
}
