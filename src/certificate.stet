// A certificate's rules. rules_file.stet reads them from their file.
import ./equivalents { Equivalents }
import ./fields { Credits, Name }
import ./grades { Minimum }
import ./selection { Selection }

pub type Certificate {
  pub readonly title: Name,
  pub readonly school: Name,  // A course from any other school is a transfer.
  pub readonly transfer_cap: Credits,
  pub readonly transfer_grade: Minimum?,
  pub readonly requirements: List<Requirement>,
  pub readonly equivalents: Equivalents,
}
  claim every requirement in @requirements { requirement.agrees_with(@equivalents) }

pub fn Certificate.new(
  take title: Name,
  take school: Name,
  transfer_cap: Credits,
  take transfer_grade: Minimum?,
  take requirements: List<Requirement>,
  take equivalents: Equivalents,
) -> Certificate {
  proved require every requirement in requirements { requirement.agrees_with(equivalents) }

  Certificate { title, school, transfer_cap, transfer_grade, requirements, equivalents }
}

pub data Requirement {
  title: Name,
  credits: Credits,
  courses: Selection,
  exceptions: Selection,
  max_age_months: Months?,
  minimum_grade: Minimum?,
}

pub spec fn Requirement.agrees_with(self, equivalents: Equivalents) -> Bool {
  @courses.agrees_with(equivalents) and @exceptions.agrees_with(equivalents)
}

// Dates have four-digit years, so no course can be older than this.
pub type Months = Int where 0 <= it <= 120_000
