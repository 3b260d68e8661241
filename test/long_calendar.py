#!/usr/bin/env python3
"""Checks that absences long after the plan's end don't slow down the built program, $PROGRAM."""
import os

from shops import nights_and_weekends, summary

tools = [{"name": f"t{at}", "life": 500} for at in range(60)]
singles = [{f"t{at}": 100} for at in range(60)]
breaks = [(120, 135), (240, 270), (360, 375)]


def timed(days, each_day, repeating=nights_and_weekends, jobs=singles, **details):
    """Returns the summary and the processor's seconds, which other work hardly affects."""
    listed = [(1440 * day + start, 1440 * day + end)
              for day in range(days) for start, end in each_day(day)]
    before = os.times().children_user
    lines = summary(60, tools, jobs, repeating + listed, swap_minutes=10, **details)
    return lines, os.times().children_user - before


def check(each_day, **details):
    """Five years of absences give the plan that a week of them does, in about the same time."""
    week, week_seconds = timed(7, each_day, **details)
    years, years_seconds = timed(5 * 365, each_day, **details)
    assert years == week, (years, week)
    assert years_seconds < 3 * week_seconds + 0.5, (years_seconds, week_seconds)


check(lambda day: breaks)

# A long stop's first chance may be anywhere, and may depend on the repeats or not.
few = ["--tries", "500"]
check(lambda day: breaks + [(480, 1440)], repeating=[], options=few)
check(lambda day: [] if day in (2, 1500) else breaks, options=few)
check(lambda day: [(start + day * 37 % 11, end + 11) for start, end in breaks], options=few)
check(lambda day: breaks + [(125, 130), (230, 250)], options=few)
check(lambda day: breaks, options=few, fields=lambda at: {"due": 120 * at + 120})

# Some orders need a stop that has to wait until the breaks run out.
check(lambda day: breaks, jobs=singles[:30] + [{f"t{at}": 1 for at in range(13)}],
      options=["--tries", "2000"])
