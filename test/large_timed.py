#!/usr/bin/env python3
"""Runs the built program, $PROGRAM, on large shops with earlier operations, ready and due times."""
from shops import job, nights, plan, rng, summary, tools


def operations(at):
    return {"after": [f"j{at - 1}"] if at % 3 else [], **({"due": 0} if at == 1999 else {})}


# Grouping families of parts halves the swaps, even with a rush job and three operations to a part.
families = [rng.sample(range(1000), 35) for _ in range(60)]
parts = [job(rng.choice(families), 15) for _ in range(2000)]
starting = plan(120, tools(1000), parts, nights, ["--tries", "0"], fields=operations)
assert plan(120, tools(1000), parts, nights, fields=operations) < starting / 2

# Thousands of due times, and a swap that could come before any of them.
lasting = [{"name": name, "life": 10**6} for name in "ab"]
plan(2, lasting, [{"b": 5}] + [{"a": 22}] * 5000, nights,
     fields=lambda at: {"due": 20 * at} if at else {})

# One long chain, listed backwards.
plan(1, lasting, [{"a": 1}] * 50_000, options=["--tries", "100"],
     fields=lambda at: {"after": [f"j{at + 1}"]} if at < 49_999 else {"ready": 10**7})

# Each swap that's done before a long absence makes the first job more late, and the last one less.
singles = [{f"t{at}": 10 if at else 200} for at in range(200)]
plan(250, tools(200), singles, [(200, 2400)], fields=lambda at: {} if at % 199 else {"due": 0})

# The ring has room for all 75 tools, of which 15 are wide, and one stop leaves nothing late.
week = [(240, 270, "day"), (480, 1440, "day"), (7200, 10080, "week")]
mixed = [{"name": f"t{at}", "life": 10**6, "wide": at % 5 == 0} for at in range(75)]
batch = [job(range(75), 5) for _ in range(200)]
ends = [75 + sum(sum(each.values()) for each in batch[:at + 1]) for at in range(200)]
lines = summary(120, mixed, batch, week, fields=lambda at: {"due": ends[at]})
assert lines[0].startswith("200 jobs, 75 swaps in 1 stop,") and lines[-1] == "Late: none"
