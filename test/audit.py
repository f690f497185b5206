#!/usr/bin/env python3
"""Runs the built program on random files, and audits each report against the spec's rules."""
from cases import converted_case, dense_case, edge_case, graded_case, hours_case
from model import fewest
from reports import audit, check_reasons_seen

for seed in range(600):
    print("edge case", seed)
    case = edge_case(seed)
    assert audit(case) == fewest(case)

for seed in range(300):
    print("graded case", seed)
    case = graded_case(seed)
    assert audit(case) == fewest(case)

check_reasons_seen(at_least=20, without=["except", "minimum grade", "transfer grade"])

for seed in range(200):
    print("small case", seed)
    case = dense_case(seed, 11, 4)
    assert audit(case) == fewest(case)

# These are too large for `fewest`. They show that the search finishes on long transcripts.
for course_count, requirement_count, runs in [(40, 10, 100), (80, 16, 10), (120, 20, 3)]:
    for seed in range(runs):
        print(course_count, "courses, case", seed)
        audit(dense_case(seed, course_count, requirement_count))

for seed in range(100):
    print("converted case", seed)
    audit(converted_case(seed))

for seed in range(10):
    print("hours case", seed)
    audit(hours_case(seed))
