Bookkeeping at Riverside College, as of 2027-01-06
Credits remaining: 1.5 of 16
Transfer credits used: 5.5 of 6

Accounting: met (needs 4, has 4)
  ACCT 101    4 cr  2024-05-10  Riverside College

Software: met (needs 3, has 3)
  BUS 120     3 cr  2024-12-13  Riverside College

General studies: 1.5 remaining (needs 9, has 7.5)
  MATH 101    2 cr  2018-12-14  Riverside College
  ENG 101     3 cr  2019-06-07  Valley State (transfer)
  COMM 105  2.5 cr  2019-06-07  Valley State (transfer)

Unused courses:
  ACCT 101    3 cr  2023-05-12  Riverside College
    The same course counts instead: ACCT 101 of 2024-05-10.
  MTH 110     3 cr  2019-06-07  Valley State (transfer)
    An equivalent counts instead: MATH 101 of 2018-12-14.
  CIS 110     3 cr  2019-12-13  Riverside College
    Expired for Software after 2022-12-13.
  ART 100     3 cr  2020-05-08  Riverside College
    No requirement accepts it.
