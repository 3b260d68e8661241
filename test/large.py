#!/usr/bin/env python3
"""Runs the built program, $PROGRAM, on shops that are far larger or odder than real ones."""
import subprocess

from shops import check_families_are_grouped, job, nights, rng, swap_count, tools

# A year of nights, each listed by itself.
check_families_are_grouped(nights)

# The largest ring, kept full, and then filled with duplicates of one tool.
swap_count(1000, tools(2000), [job(range(2000), 700) for _ in range(100)])
assert swap_count(1000, [{"name": "a", "life": 1}], [{"a": 1000}] * 10) == 10_000

# Thousands of nearly dead cutters, and thousands of breaks.
scrap = {"name": "a", "life": 500, "cutters": [{"remaining": 1}] * 3000}
swap_count(20, [scrap], [{"a": 250 + at} for at in range(10)])
breaks = [(minute, minute + 0.5) for minute in range(20_000)]
swap_count(20, tools(10), [{f"t{at}": 150} for at in range(10)], breaks)

# A tool for each job, so that a stop could come almost anywhere.
singles = [{f"t{at}": rng.randint(5, 200)} for at in range(3000)]
swap_count(1000, tools(3000), singles, nights, ["--tries", "0"])

# Every job leaves a part-worn duplicate on the shelf.
long_cuts = [{"a": rng.randint(16, 29)} for _ in range(5000)]
assert swap_count(1, [{"name": "a", "life": 30}], long_cuts) == 5000

# A search with no real limit on its tries keeps going.
batch = [job(range(30), 3) for _ in range(20)]
try:
    swap_count(20, tools(30), batch, options=["--tries", str(10**15)], seconds=2)
except subprocess.TimeoutExpired:
    pass
else:
    raise AssertionError("the search gave up")
