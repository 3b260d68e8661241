#!/usr/bin/env python3
"""Runs the built program, $PROGRAM, on large shops with earlier operations, ready and due times."""
from shops import (
    check_families_are_grouped, job, nights, rng, summary, swap_count, tools, working_week,
)


def operations(at):
    return {"after": [f"j{at - 1}"] if at % 3 else [], **({"due": 0} if at == 1999 else {})}


# A rush job, and three operations to a part.
check_families_are_grouped(nights, fields=operations)

# Thousands of due times, and a swap that could come before any of them.
lasting = [{"name": name, "life": 10**6} for name in "ab"]
swap_count(2, lasting, [{"b": 5}] + [{"a": 22}] * 5000, nights,
           fields=lambda at: {"due": 20 * at} if at else {})

# One long chain, listed backwards.
swap_count(1, lasting, [{"a": 1}] * 50_000, options=["--tries", "100"],
           fields=lambda at: {"after": [f"j{at + 1}"]} if at < 49_999 else {"ready": 10**7})

# Each swap that's done before a long absence makes the first job more late, and the last one less.
singles = [{f"t{at}": 10 if at else 200} for at in range(200)]
swap_count(250, tools(200), singles, [(200, 2400)],
           fields=lambda at: {} if at % 199 else {"due": 0})

# The ring has room for all 75 tools, of which 15 are wide, and one stop leaves nothing late.
mixed = [{"name": f"t{at}", "life": 10**6, "wide": at % 5 == 0} for at in range(75)]
batch = [job(range(75), 5) for _ in range(200)]
ends = [75 + sum(sum(each.values()) for each in batch[:at + 1]) for at in range(200)]
lines = summary(120, mixed, batch, working_week, fields=lambda at: {"due": ends[at]})
assert lines[0].startswith("200 jobs, 75 swaps in 1 stop,") and lines[-1] == "Late: none"
