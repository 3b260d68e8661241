#!/usr/bin/env python3
"""Runs the built program, $PROGRAM, on large shops whose absences repeat."""
from shops import check_families_are_grouped, rng, swap_count, working_week

# A year or two of day shifts.
check_families_are_grouped(working_week)

# Each job refills the largest ring, which takes days.
assert swap_count(1000, [{"name": "a", "life": 1}], [{"a": 1000}] * 10, working_week) == 10_000

# The longest jobs, for 19,000 years.
assert swap_count(1, [{"name": "a", "life": 10**7}], [{"a": 10**7}] * 1000, working_week) == 1000

# Thousands of repeats, which begin in any week and in the end leave one minute of it.
starts = [minute + 10080 * rng.randrange(990) for minute in range(1, 10080)]
crumbs = [(start, start + 1, "week") for start in starts]
assert swap_count(2, [{"name": "a", "life": 10**6}], [{"a": 2 * 10**6}] * 100, crumbs) == 200
