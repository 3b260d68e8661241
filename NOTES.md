# Notes

## Rules that must always hold
1. Every job runs once. It starts with all its tools in the ring and enough life to finish, and not
   before it's ready or before all its `after` jobs have ended.
2. Nothing sits next to a wide cutter, even across the ring's join. No cutter is in two pockets, or
   in one that's out of service.
3. A cutter's life falls by exactly the minutes that it cuts, and never below zero.
4. No swap happens while the operator is away, and each stop starts at their first chance. A
   repeating absence counts on every one of its days or weeks, however far the plan runs.
5. The printed swaps are all that the operator has to do, so the longest unattended stretch really
   needs nobody.
6. The jobs are refused only if one of them can't fit in the ring, even with new cutters. The
   absences are refused for lack of time only if, from some minute on, they leave none for one swap.
7. The plan has no more minutes late than the starting order's, and if it has as many, it has no more
   swaps. Unless `--tries 0` is given, it also has no more minutes late than the order by due time,
   whether or not either spreads swaps.
8. The summary names exactly the late jobs, each with its exact minutes.
9. If the starting ring has room for all the cutters that the plan puts in, no cutter is taken out
   or moved.
10. Without wide tools, the summary is the same whichever pockets the ring's cutters start in.

## Other rules that a user would notice

### The order
- Plans that tie on minutes late and on swaps are ranked by earliest finish, then fewest duplicates,
  fewest stops and longest stretch, whether or not they spread swaps. The starting order wins a tie
  on all of those. So one swap fewer is worth even a night's wait, unless that adds to the minutes
  late.
- The order by due time is the first try, if it isn't the starting order.

### Stops and stretches
- The operator has left at `from` and is back at `to`. Absences may overlap.
- Swaps happen only between jobs, and a stop isn't split around an absence. One that wouldn't end in
  time waits for the operator's return. If no absence repeats, one that's longer than every gap
  comes after the last absence.
- A job's swaps are brought forward together to an earlier stop where that helps. No swap is added to
  lengthen a stretch, and none is brought forward if that adds to the minutes late, except to avoid
  spreading.
- A job's swaps are spread over several stops only if no other choice of stops gets the plan's swaps
  done, and no gap that's still to come would hold them. So swaps that an early gap can hold are done
  there, even if spreading them later would be less late, and none are spread just to save a night.
  Each of those stops does as many swaps as fit, and leaves the ring safe. Cutters that trade pockets
  take one more swap if one stop can't move them all.
- The machine starts its next job by itself. So a first job that lacks nothing starts even if the
  operator is away, unless waiting to load ahead gives a better plan.
- A stop before a job that isn't ready doesn't wait for the material. Only the time that's left after
  the stop is a wait for material.

### Cutters and pockets
- There are as many duplicates as it takes. One is added only if a tool's cutters on hand won't last
  through all the jobs, or if the worn ones wouldn't fit in the ring together. A job may change to one
  partway through, and all the cutters that share its work are in the ring before it starts.
- A worn cutter that saves a duplicate is used, even when a new one would save a swap, though a
  duplicate that's needed anyway is loaded before a worn cutter from the shelf. Worn cutters that save
  none go unused if that ranks higher, but not on a tie, and for the other rules here they then count
  as having no life. Whether they save one goes by minutes alone, so in a tight ring, leaving them
  unused may take one more duplicate to make room.
- A cutter is only put in for a job that can't start without it. A narrow one takes an empty pocket
  first, then that of a cutter with no work left, and then that of the one that's needed latest. On a
  tie the longest idle comes out, and then the first listed. A wide one prefers an empty pocket with
  empty neighbors, and may hang over a pocket that's out of service.
- Of a tool's cutters in the ring, the most worn cuts first, and may be run to exactly zero. One that
  was loaded ahead for a later job waits for that job.
- A cutter that's taken out keeps its life and may return. Moving one to another pocket is two swaps.

### Refusals
- If any job can't fit, all such jobs are named.
- "Found no plan" means that every order that was tried needs a swap when there will never be time for
  one. The message names the job at which the order that gets furthest is stuck.
- The input is refused for an unknown field, a repeated name, a job with no tools, 0 cutting minutes,
  more life remaining than a new cutter has, or a starting ring that breaks rule 2. So is an
  `after` with an unknown or repeated name, which the message gives, or jobs that wait for each other
  in a circle, where it names the jobs of one circle and no others.
