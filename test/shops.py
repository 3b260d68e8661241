"""Makes large shops, and runs the built program, $PROGRAM, on them."""
import json
import os
import random
import subprocess

rng = random.Random(1)
nights = [(day * 1440 + 600, day * 1440 + 1440) for day in range(365)]
nights_and_weekends = [(480, 1440, "day"), (7200, 10080, "week")]
working_week = [(240, 270, "day")] + nights_and_weekends


def summary(pockets, tools, jobs, away=(), options=(), seconds=120, fields=lambda at: {},
            swap_minutes=1):
    """Returns the summary's lines, after checking that each job runs once."""
    shop = {
        "ring": {"pockets": pockets},
        "swap_minutes": swap_minutes,
        "operator_away": [dict(zip(["from", "to", "every"], absence)) for absence in away],
        "tools": tools,
        "jobs": [
            {"name": f"j{at}", "minutes": minutes, **fields(at)} for at, minutes in enumerate(jobs)
        ],
    }
    printed = subprocess.run(
        [os.environ["PROGRAM"], *options],
        input=json.dumps(shop), text=True, stdout=subprocess.PIPE, check=True, timeout=seconds,
    ).stdout.splitlines()
    ran = [line.split()[1].rstrip(",") for line in printed if line.startswith("Job ")]
    assert sorted(ran) == sorted(job["name"] for job in shop["jobs"])
    return printed[:printed.index("")]


def swap_count(*shop, **details):
    """Returns the number of swaps."""
    return int(summary(*shop, **details)[0].split()[2].replace(",", ""))


def tools(count):
    return [{"name": f"t{at}", "life": 200, "wide": at % 10 == 0} for at in range(count)]


def job(choices, count):
    return {f"t{at}": rng.randint(1, 15) for at in rng.sample(choices, count)}


def check_families_are_grouped(away, **details):
    """The search at least halves the swaps for 2,000 shuffled parts from 60 families."""
    families = [rng.sample(range(1000), 35) for _ in range(60)]
    parts = [job(rng.choice(families), 15) for _ in range(2000)]
    starting = swap_count(120, tools(1000), parts, away, ["--tries", "0"], **details)
    chosen = swap_count(120, tools(1000), parts, away, **details)
    assert chosen < starting / 2, (chosen, starting)
