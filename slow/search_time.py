#!/usr/bin/env python3
"""Checks that the default search takes about as long whatever the shop's shape.

    stet build && PROGRAM=tmp/main slow/search_time.py
"""
import itertools
import json
import os
import random
import subprocess
import sys
import time

breaks = [{"from": 240 * at + 210, "to": 240 * at + 240} for at in range(1000)]
shifts = [{**away, "every": "day"} for away in breaks[:6]]
shifts.append({"from": 7200, "to": 10080, "every": "week"})


def seconds(pockets, tool_count, job_count, tools_per_job, life, limit,
            has_times=False, away=breaks):
    """How long the plan takes, or None if it's over the limit."""
    rng = random.Random(1)
    names = [f"t{at}" for at in range(tool_count)]
    jobs = [
        {name: rng.randint(16, 29) for name in rng.sample(names, tools_per_job)}
        for _ in range(job_count)
    ]
    shop = {
        "ring": {"pockets": pockets},
        "swap_minutes": 1,
        "operator_away": away,
        "tools": [{"name": name, "life": life} for name in names],
        "jobs": [{"name": f"j{at}", "minutes": minutes} for at, minutes in enumerate(jobs)],
    }
    if has_times:
        for at, job in enumerate(shop["jobs"]):
            job["ready"] = 23 * tools_per_job * rng.randint(0, at)
            job["due"] = 23 * tools_per_job * at + rng.randint(0, 300)
            job["after"] = [f"j{at - 1}"] if at % 4 else []
    start = time.monotonic()
    try:
        subprocess.run(
            [os.environ["PROGRAM"]],
            input=json.dumps(shop), text=True, stdout=subprocess.DEVNULL, check=True, timeout=limit,
        )
    except subprocess.TimeoutExpired:
        return None
    return round(time.monotonic() - start, 1)


limit = 4 * seconds(24, 60, 30, 8, 200, limit=120)
too_slow = 0
rings = [(1, 1, 1), (12, 12, 12), (12, 100, 4), (120, 1000, 1)]
shapes = itertools.product(rings, [30, 1000], [30, 100_000], [False, True], [breaks, shifts])
for (pockets, tools, per_job), jobs, life, has_times, away in shapes:
    taken = seconds(pockets, tools, jobs, per_job, life, limit, has_times, away)
    verdict = "too slow" if taken is None else f"{taken} s"
    times = ", chains and times" if has_times else ""
    times += ", repeating absences" if away is shifts else ""
    print(f"{pockets} pockets, {tools} tools, {jobs} jobs, life {life}{times}: {verdict}")
    too_slow += taken is None

if too_slow:
    sys.exit(f"{too_slow} shops took over four times as long as an ordinary one")
