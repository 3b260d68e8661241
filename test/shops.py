"""Makes large shops, and runs the built program, $PROGRAM, on them."""
import json
import os
import random
import subprocess

rng = random.Random(1)
nights = [(day * 1440 + 600, day * 1440 + 1440) for day in range(365)]


def summary(pockets, tools, jobs, away=(), options=(), seconds=120, fields=lambda at: {},
            swap_minutes=1):
    """Returns the summary's lines, after checking that each job runs once."""
    shop = {
        "ring": {"pockets": pockets},
        "swap_minutes": swap_minutes,
        "operator_away": [dict(zip(["from", "to", "every"], absence)) for absence in away],
        "tools": tools,
        "jobs": [
            {"name": f"j{at}", "minutes": minutes, **fields(at)} for at, minutes in enumerate(jobs)
        ],
    }
    printed = subprocess.run(
        [os.environ["PROGRAM"], *options],
        input=json.dumps(shop), text=True, stdout=subprocess.PIPE, check=True, timeout=seconds,
    ).stdout.splitlines()
    ran = [line.split()[1].rstrip(",") for line in printed if line.startswith("Job ")]
    assert sorted(ran) == sorted(job["name"] for job in shop["jobs"])
    return printed[:printed.index("")]


def plan(*shop, **details):
    """Returns the number of swaps."""
    return int(summary(*shop, **details)[0].split()[2].replace(",", ""))


def tools(count):
    return [{"name": f"t{at}", "life": 200, "wide": at % 10 == 0} for at in range(count)]


def job(choices, count):
    return {f"t{at}": rng.randint(1, 15) for at in rng.sample(choices, count)}
