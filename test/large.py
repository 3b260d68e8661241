#!/usr/bin/env python3
"""Runs the built program, $PROGRAM, on shops that are far larger or odder than real ones."""
import json
import os
import random
import subprocess

rng = random.Random(1)


def plan(pockets, tools, jobs, away=(), options=(), seconds=120, fields=lambda at: {}):
    """Returns the number of swaps, after checking that each job runs once."""
    shop = {
        "ring": {"pockets": pockets},
        "swap_minutes": 1,
        "operator_away": [{"from": start, "to": end} for start, end in away],
        "tools": tools,
        "jobs": [
            {"name": f"j{at}", "minutes": minutes, **fields(at)} for at, minutes in enumerate(jobs)
        ],
    }
    printed = subprocess.run(
        [os.environ["PROGRAM"], *options],
        input=json.dumps(shop), text=True, stdout=subprocess.PIPE, check=True, timeout=seconds,
    ).stdout.splitlines()
    ran = [line.split()[1].rstrip(",") for line in printed if line.startswith("Job ")]
    assert sorted(ran) == sorted(job["name"] for job in shop["jobs"])
    return int(printed[0].split()[2].replace(",", ""))


def tools(count):
    return [{"name": f"t{at}", "life": 200, "wide": at % 10 == 0} for at in range(count)]


def job(choices, count):
    return {f"t{at}": rng.randint(1, 15) for at in rng.sample(choices, count)}


# A year of nights, and shuffled families of parts. Grouping the families halves the swaps at least.
nights = [(day * 1440 + 600, day * 1440 + 1440) for day in range(365)]
families = [rng.sample(range(1000), 35) for _ in range(60)]
parts = [job(rng.choice(families), 15) for _ in range(2000)]
listed = plan(120, tools(1000), parts, nights, ["--tries", "0"])
assert plan(120, tools(1000), parts, nights) < listed / 2


# So it does with a rush job, and with every part in three operations.
def operations(at):
    return {"after": [f"j{at - 1}"] if at % 3 else [], **({"due": 0} if at == 1999 else {})}


assert plan(120, tools(1000), parts, nights, fields=operations) < listed / 2

# The largest ring, kept full, and then filled with duplicates of one tool.
plan(1000, tools(2000), [job(range(2000), 700) for _ in range(100)])
assert plan(1000, [{"name": "a", "life": 1}], [{"a": 1000}] * 10) == 10_000

# Thousands of nearly dead cutters, and thousands of breaks.
scrap = {"name": "a", "life": 500, "cutters": [{"remaining": 1}] * 3000}
plan(20, [scrap], [{"a": 250 + at} for at in range(10)])
breaks = [(minute, minute + 0.5) for minute in range(20_000)]
plan(20, tools(10), [{f"t{at}": 150} for at in range(10)], breaks)

# A tool for each job, so that a stop could come almost anywhere.
singles = [{f"t{at}": rng.randint(5, 200)} for at in range(3000)]
plan(1000, tools(3000), singles, nights, ["--tries", "0"])

# Every job leaves a part-worn duplicate on the shelf.
long_cuts = [{"a": rng.randint(16, 29)} for _ in range(5000)]
assert plan(1, [{"name": "a", "life": 30}], long_cuts) == 5000

# Thousands of due times, and a swap that could come before any of them.
lasting = [{"name": name, "life": 10**6} for name in "ab"]
plan(2, lasting, [{"b": 5}] + long_cuts, nights, fields=lambda at: {"due": 20 * at} if at else {})

# One long chain, listed backwards.
plan(1, lasting, [{"a": 1}] * 50_000, options=["--tries", "100"],
     fields=lambda at: {"after": [f"j{at + 1}"]} if at < 49_999 else {"ready": 10**7})

# A search with no real limit on its tries keeps going.
batch = [job(range(30), 3) for _ in range(20)]
try:
    plan(20, tools(30), batch, options=["--tries", str(10**15)], seconds=2)
except subprocess.TimeoutExpired:
    pass
else:
    raise AssertionError("the search gave up")
