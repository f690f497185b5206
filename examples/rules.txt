certificate: Bookkeeping
school: Riverside College
transfer cap: 6
equivalent: MATH 101, MTH 110

requirement: Accounting
  credits: 4
  courses: ACCT 101, ACCT 102, BUS 120
  within: 5 years

requirement: Software
  credits: 3
  courses: CIS 110, BUS 120
  within: 3 years

requirement: General studies
  credits: 9
  courses: MATH 101, ENG 101, COMM 105
