# Notes

## Open questions about the spec
- **Does a worn cutter "save a duplicate" if it only saves one that's added to make room?** Whether
  duplicates could do all of a tool's work goes by minutes alone. In a tight ring, leaving the worn
  cutters unused can then, rarely, take one more. That plan is still chosen if it ranks higher, since
  it would be with 0 left on them.
- **Should swaps be spread, if an earlier stop could hold them but would make a job late?** That takes
  a repeat that only begins later on. A gap does hold them, so they're done in it, and not spread.

## Rules that must always hold
1. Every job runs once, and starts with all its tools in the ring and enough life to finish.
2. Nothing sits next to a wide cutter, even across the ring's join. No cutter is in two pockets, or
   in one that's out of service.
3. A cutter's life falls by exactly the minutes that it cuts, and never below zero.
4. No swap happens while the operator is away.
5. The printed swaps are all that I have to do, so the longest unattended stretch really needs nobody.
6. My jobs are refused only if one of them can't fit in the ring, even with new cutters. My
   absences are refused for lack of time only if, from some minute on, they leave none for one swap.
7. The plan never has more minutes late than the starting order's, and if it has as many, it has no
   more swaps.
8. No job starts before it's ready, or before all its `after` jobs have ended.
9. The summary names exactly the late jobs, each with its exact minutes.
10. A repeating absence counts on every one of its days or weeks, however far the plan runs.
11. Each stop starts at the operator's first chance.
12. If the starting ring has room for all the cutters that the plan puts in, no cutter is taken out
    or moved.
13. Without wide tools, the summary is the same whichever pockets the ring's cutters start in.
14. Unless `--tries 0` is given, the plan has no more minutes late than the order by due time, whether
    or not either spreads swaps.

## Other rules that a user would notice
- Plans are ranked by fewest minutes late in all, then fewest swaps, earliest finish, fewest
  duplicates, fewest stops and longest stretch. The starting order wins a tie. So one swap fewer is
  worth even a night's wait, unless that adds to the minutes late.
- The order by due time is what `--tries 0` would give with the jobs listed by `due`. It's the first
  try, if it isn't the starting order.
- One job's swaps aren't spread over several stops just to save a night. They're spread only if no
  other choice of stops gets the plan's swaps done, and no gap that's still to come would hold them.
  Each of those stops does as many swaps as fit, and leaves the ring safe. Cutters that trade pockets
  take one more swap if one stop can't move them all.
- A plan that spreads swaps ranks like any other.
- If every order that's tried needs a swap when there will never be time for one, no plan is printed.
  The message says "found no plan", and names the job at which the order that gets furthest is stuck.
- A job's swaps are brought forward together to an earlier stop where that helps, but no swap is
  added to lengthen a stretch, and none is brought forward if that adds to the minutes late. The
  longest stretch is the printed plan's, and is the first of any that tie.
- If the next job isn't ready, the machine waits and then starts it by itself. A stop before that job
  still starts at the operator's first chance, and only the time left after it is a wait for
  material. Such a wait ends an unattended stretch.
- Swaps happen only between jobs, and a stop isn't split around an absence. One that wouldn't end in
  time waits for the operator's return. If no absence repeats, one that's longer than every gap
  comes after the last absence, and a plan that runs on past that gets no warning.
- The operator has left at `from` and is back at `to`. Absences may overlap. The machine starts its
  next job by itself, and a first job that lacks nothing starts even if the operator is away, unless
  waiting to load ahead gives a better plan.
- There are as many duplicates as it takes. A job may change to one partway through, and all the
  cutters that share its work are in the ring before it starts.
- A duplicate is added only if a tool's cutters on hand won't last through all the jobs, or if the
  worn ones wouldn't fit in the ring together. So worn cutters are used even when a new one would
  save a swap. Where a duplicate is needed anyway, it's loaded before a worn cutter from the shelf.
- Where the duplicates that a tool needs anyway could do all its work, its worn cutters go unused if
  that ranks higher, but not on a tie. For the other rules here, they then count as having no life.
- A cutter is only put in for a job that can't start without it. A narrow one takes an empty pocket
  first, then that of a cutter with no work left, and then that of the one that's needed latest. On a
  tie the longest idle comes out, and then the first listed. A wide one prefers an empty pocket with
  empty neighbors.
- The control uses the cutters that each job lists. Of a tool's cutters in the ring,
  the most worn cuts first, and may be run to exactly zero. One that was loaded ahead for a later
  job waits for that job.
- A cutter that's taken out keeps its life and may return. Moving one to another pocket is two swaps.
- A wide cutter may hang over a pocket that's out of service, and two may share one empty pocket.
- If any job can't fit, all such jobs are named and no plan is printed.
- The input is refused for an unknown field, a repeated name, a job with no tools, 0 cutting minutes,
  more life remaining than a new cutter has, or a starting ring that breaks rule 2. So is an
  `after` with an unknown or repeated name, which the message gives, or jobs that wait for each other
  in a circle, where it names the jobs of one circle and no others.
