course,completed,credits,school
ACCT 101,2023-05-12,3,Riverside College
ACCT 101,2024-05-10,4,Riverside College
BUS 120,2024-12-13,3,Riverside College
MTH 110,2019-06-07,3,Valley State
MATH 101,2018-12-14,2,Riverside College
ENG 101,2019-06-07,3,Valley State
COMM 105,2019-06-07,2.5,Valley State
CIS 110,2019-12-13,3,Riverside College
ART 100,2020-05-08,3,Riverside College
