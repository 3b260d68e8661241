# Reviews

## 2027-01-08, at 9b3c9b9: two bugs

### 1. A night is lost and a job is late, with 23 of 24 pockets empty
```json
{"ring": {"pockets": 24}, "swap_minutes": 2,
 "operator_away": [{"from": 480, "to": 1440, "every": "day"}],
 "tools": [{"name": "face", "wide": true, "life": 900}, {"name": "bore", "wide": true, "life": 900}],
 "jobs": [{"name": "base", "minutes": {"face": 500}, "due": 1200},
          {"name": "hub", "minutes": {"bore": 500}, "due": 1200}]}
```
**Right:** put both cutters in at minute 0, say in pockets 1 and 3. That's 2 swaps in 1 stop, finished
at 1004, with nothing late and 1,000 minutes unattended. It has the same order and as many swaps, and
is better on every other count that differs. README.md doesn't promise the best plan, but no owner
would leave the machine idle overnight for a cutter that had room all along. The program prints just
this plan if the tools aren't wide.

**It did:** `2 swaps in 2 stops, finished at minute 1942` and `Late: hub by 742 min`. It waits from 502
to 1440, and then exchanges face for bore in pocket 1. The night is also lost without `every`, and
without `due`, even with `--tries 100000`.

### 2. A shop that has a plan is refused as bad input
Here the operator leaves for good at minute 60.
```json
{"ring": {"pockets": 2}, "swap_minutes": 2,
 "operator_away": [{"from": 60, "to": 780, "every": "day"}, {"from": 780, "to": 1500, "every": "day"}],
 "tools": [{"name": "A", "life": 500, "cutters": [{"remaining": 150, "pocket": 1}]},
           {"name": "B", "life": 500}],
 "jobs": [{"name": "j0", "minutes": {"A": 100, "B": 100}},
          {"name": "j1", "minutes": {"A": 100, "B": 100}}]}
```
**Right:** at minute 0, put B in and exchange A #1 for the duplicate that's needed anyway. That's 2
swaps in 1 stop, finished at 404, as the program prints if `remaining` is 0. README.md and NOTES.md
refuse absences only where a swap is *needed* when there's no time for one, and here none is.

**It did:** exit 2, with `operator_away leaves no time for a swap from minute 202 on, but job "j1"
needs one`.

Bug 1's shop is wrongly refused too, "from minute 502 on", if `{"from": 1440, "to": 2000, "every":
"day"}` is added to its absences. Both cutters could have gone in by minute 4.

### For the owner to decide
These are as NOTES.md or README.md say, but could hurt. The first two use README.md's working week.
- **Should a job be late, just so that swaps aren't spread?** Take 4 empty pockets, 100-minute swaps,
  job j0 `{"A": 10, "C": 100}`, and job j1 `{"B": 10, "C": 100, "D": 10}`, due at 1500. Listed j0
  first, j1 is 260 minutes late. Listed j1 first, nothing is late, with as many swaps.
- **Should a stop wait for days, rather than be spread?** One job needs 25 swaps of 10 minutes. With
  lunch every day they're spread around it, and the job ends at minute 380. With no lunch on Fridays,
  the machine stands still from Monday to Friday, and the job ends at 6110.
- **The slow case that README.md names** took up to 36 s in my tries. That was with 1,000 pockets and
  1,000 two-minute jobs, each with a tool of its own, 100 of them due at 0 and the rest at 5000,
  swaps of 0.01 minutes, and a weekly absence from 30 to 4000.

### Tried, with nothing else found
- 40,000 random shops with wide and worn cutters, dead pockets, `after`, `ready`, `due`, and daily,
  weekly and single absences. A separate checker followed each printed plan, including 285 that
  spread swaps, for safety, life, first chances, the summary and rule 7.
- 12,000 small shops against every order of their jobs, and against listing each repeat. The three
  that differed from the listing had an operator who leaves for good, and the listing had to end.
- The edges of `every` and of the minutes, repeated keys, odd names, input that's cut short or given
  twice, the plan as input, a link, a pipe, a full disk, and extreme `--tries`.
- Time: 500 shops of up to 500 jobs and 320 pockets each took under 10 s. So did 10,000 jobs, 720
  repeating absences, 26,000 spread stops, and 1,000 jobs with the largest minutes.

## 2027-01-08, at 81943d8: three more bugs
The code is the same as above. This review looked at how good the plans are, and at long calendars.

### 1. A wide cutter that's still needed is taken out, in a ring with room for every tool
Take 24 empty pockets, 2-minute swaps and no absences. The tools are face (wide), bore (wide) and
drill, each with a life of 900. There are 28 jobs of 10 minutes, each `after` the one before. The
first uses face, the second bore, the next 25 drill, and the last face again.

**Right:** 3 swaps in 1 stop, with 280 minutes unattended, as it prints if no tool is wide. The spec
asks to reduce swaps, and nothing ever has to come out.

**It did:** `4 swaps in 3 stops`. It exchanges face for bore in pocket 1, and then bore for face, and
does the same with 1,000 pockets. This is close to the first review's bug 1, but here the cutter has
work left, and a swap is wasted.

It shows in ordinary shops too. I tried four with 120 pockets, 75 tools of which 15 were wide, 200
jobs with tight due times, and README.md's working week. One stop of 75 swaps leaves nothing late, and
that's the plan if no tool is wide. It printed 4 to 11 stops, and 24,259 to 30,950 minutes late in all.

### 2. A night is lost and a job is late, just because of how the pockets are numbered
No cutter here is wide or wears out.
```json
{"ring": {"pockets": 2}, "swap_minutes": 2,
 "operator_away": [{"from": 480, "to": 1440, "every": "day"}],
 "tools": [{"name": "A", "life": 900, "cutters": [{"remaining": 900, "pocket": 1}]},
           {"name": "B", "life": 900, "cutters": [{"remaining": 900, "pocket": 2}]},
           {"name": "C", "life": 900}],
 "jobs": [{"name": "j0", "minutes": {"A": 500}},
          {"name": "j1", "minutes": {"C": 500}, "after": ["j0"], "due": 1200},
          {"name": "j2", "minutes": {"A": 10, "B": 10}, "after": ["j1"]}]}
```
**Right:** exchange the idle B for C at minute 0, and put B back at 1440. That's 2 swaps, finished at
1462, with nothing late. It prints just this if A starts in pocket 2 and B in pocket 1, which is the
same machine. README.md says that other pockets might give a better plan, but no owner would want a
day to hang on their numbers.

**It did:** `2 swaps in 2 stops, finished at minute 2902` and `Late: j1 by 742 min`. It waits overnight
to exchange A for C. This seems rare when the order is free: mirroring the ring moved the finish by
over 400 minutes in 1 of 1,000 random shops of six jobs.

### 3. Absences that are listed for long after the plan's end make it take up to minutes
Take 60 empty pockets, 10-minute swaps, and 60 jobs of 100 minutes, each with a tool of its own whose
life is 500. Nights (480 to 1440) and weekends (7200 to 10080) have `every`. Three breaks are listed
singly for each day, at 120 to 135, 240 to 270 and 360 to 375. No job has a due time.

**Right:** a few seconds, as README.md says. The plan ends on the fifth day, at minute 6675.

**It did:** 4.5 s with a week of breaks listed, 31 s with a year, 56 s with two years and 133 s with
five, for the very same plan. With no `every` at all, and two years of nights and breaks listed, it
took 19 s. Giving the breaks an `every` avoids it (3 s).

### For the owner to decide
These are gaps that README.md or NOTES.md names, but they could hurt.
- **Should a night be lost to use up a cutter's last minutes?** Take 2 pockets, 2-minute swaps, nights
  from 480, and a tool with a life of 600 whose one cutter is in the ring with 30 left. Two jobs each
  need it for 500 minutes, and are due at 1200. One is 742 minutes late. With 0 left, nothing is late,
  with the same 2 swaps and 2 duplicates. The first review's bug 2 is the same choice.
- **Should a stop wait for a year, rather than be spread?** With bug 3's absences and a year of breaks,
  one job that needs 13 swaps of 10 minutes and cuts for 260 ends at minute 525,990, with no warning.
  If the breaks have `every`, it ends at 405.
- **Large batches can be very late when they needn't be.** I set `ready` and `due` around the times of
  a plan that the program had printed, and shuffled the jobs. Nothing was late in 12 shops of 20 or 60
  jobs, but five of six shops of 200 jobs were 6,889 to 49,867 minutes late in all.

### Tried, with nothing else found
- The fewest swaps, by trying every order and layout, for 2,230 tiny shops with wide cutters. One plan
  had one swap more. Swaps and duplicates were also the fewest in 27,000 worn shops with room for all
  their cutters, and swaps in six shops made of shuffled families of up to 200 jobs.
- 8,000 rings of 9 to 60 pockets, most with some out of service, and jobs that just fit or just don't.
  The refusals matched a separate count, and nothing panicked. Full rings of 1,000 pockets took 7 s.
- 5,000 random `after` lists, for the order or the circle that's named, and a chain of 20,000 jobs.
- Exponents, extra decimals, nulls, a byte order mark, CRLF, UTF-16, and names in other scripts.
- Time, for 320 shops with up to 40 cutters of each tool and long calendars. All that took over 10 s
  had most of a year's breaks listed, or more, as in bug 3.
