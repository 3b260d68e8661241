#!/usr/bin/env python3
"""Runs the built program, $PROGRAM, on large shops whose absences repeat."""
from shops import job, plan, rng, tools

# A year or two of day shifts. Grouping the families of parts still halves the swaps.
week = [(240, 270, "day"), (480, 1440, "day"), (7200, 10080, "week")]
families = [rng.sample(range(1000), 35) for _ in range(60)]
parts = [job(rng.choice(families), 15) for _ in range(2000)]
listed = plan(120, tools(1000), parts, week, ["--tries", "0"])
assert plan(120, tools(1000), parts, week) < listed / 2

# Each job refills the largest ring, which takes days.
assert plan(1000, [{"name": "a", "life": 1}], [{"a": 1000}] * 10, week) == 10_000

# The longest jobs, for 19,000 years.
assert plan(1, [{"name": "a", "life": 10**7}], [{"a": 10**7}] * 1000, week) == 1000

# Thousands of repeats, which begin in any week and in the end leave one minute of it.
starts = [minute + 10080 * rng.randrange(990) for minute in range(1, 10080)]
crumbs = [(start, start + 1, "week") for start in starts]
assert plan(2, [{"name": "a", "life": 10**6}], [{"a": 2 * 10**6}] * 100, crumbs) == 200
