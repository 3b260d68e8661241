# Reviews

## 2027-01-08, at 9b3c9b9: two bugs

### 1. A night is lost and a job is late, with 23 of 24 pockets empty
```json
{"ring": {"pockets": 24}, "swap_minutes": 2,
 "operator_away": [{"from": 480, "to": 1440, "every": "day"}],
 "tools": [{"name": "face", "wide": true, "life": 900}, {"name": "bore", "wide": true, "life": 900}],
 "jobs": [{"name": "base", "minutes": {"face": 500}, "due": 1200},
          {"name": "hub", "minutes": {"bore": 500}, "due": 1200}]}
```
**Right:** put both cutters in at minute 0, say in pockets 1 and 3. That's 2 swaps in 1 stop, finished
at 1004, with nothing late and 1,000 minutes unattended. It has the same order and as many swaps, and
is better on every other count that differs. README.md doesn't promise the best plan, but no owner
would leave the machine idle overnight for a cutter that had room all along. The program prints just
this plan if the tools aren't wide.

**It did:** `2 swaps in 2 stops, finished at minute 1942` and `Late: hub by 742 min`. It waits from 502
to 1440, and then exchanges face for bore in pocket 1. The night is also lost without `every`, and
without `due`, even with `--tries 100000`.

### 2. A shop that has a plan is refused as bad input
Here the operator leaves for good at minute 60.
```json
{"ring": {"pockets": 2}, "swap_minutes": 2,
 "operator_away": [{"from": 60, "to": 780, "every": "day"}, {"from": 780, "to": 1500, "every": "day"}],
 "tools": [{"name": "A", "life": 500, "cutters": [{"remaining": 150, "pocket": 1}]},
           {"name": "B", "life": 500}],
 "jobs": [{"name": "j0", "minutes": {"A": 100, "B": 100}},
          {"name": "j1", "minutes": {"A": 100, "B": 100}}]}
```
**Right:** at minute 0, put B in and exchange A #1 for the duplicate that's needed anyway. That's 2
swaps in 1 stop, finished at 404, as the program prints if `remaining` is 0. README.md and NOTES.md
refuse absences only where a swap is *needed* when there's no time for one, and here none is.

**It did:** exit 2, with `operator_away leaves no time for a swap from minute 202 on, but job "j1"
needs one`.

Bug 1's shop is wrongly refused too, "from minute 502 on", if `{"from": 1440, "to": 2000, "every":
"day"}` is added to its absences. Both cutters could have gone in by minute 4.

### For the owner to decide
These are as NOTES.md or README.md say, but could hurt. The first two use README.md's working week.
- **Should a job be late, just so that swaps aren't spread?** Take 4 empty pockets, 100-minute swaps,
  job j0 `{"A": 10, "C": 100}`, and job j1 `{"B": 10, "C": 100, "D": 10}`, due at 1500. Listed j0
  first, j1 is 260 minutes late. Listed j1 first, nothing is late, with as many swaps.
- **Should a stop wait for days, rather than be spread?** One job needs 25 swaps of 10 minutes. With
  lunch every day they're spread around it, and the job ends at minute 380. With no lunch on Fridays,
  the machine stands still from Monday to Friday, and the job ends at 6110.
- **The slow case that README.md names** took up to 36 s in my tries. That was with 1,000 pockets and
  1,000 two-minute jobs, each with a tool of its own, 100 of them due at 0 and the rest at 5000,
  swaps of 0.01 minutes, and a weekly absence from 30 to 4000.

### Tried, with nothing else found
- 40,000 random shops with wide and worn cutters, dead pockets, `after`, `ready`, `due`, and daily,
  weekly and single absences. A separate checker followed each printed plan, including 285 that
  spread swaps, for safety, life, first chances, the summary and rule 7.
- 12,000 small shops against every order of their jobs, and against listing each repeat. The three
  that differed from the listing had an operator who leaves for good, and the listing had to end.
- The edges of `every` and of the minutes, repeated keys, odd names, input that's cut short or given
  twice, the plan as input, a link, a pipe, a full disk, and extreme `--tries`.
- Time: 500 shops of up to 500 jobs and 320 pockets each took under 10 s. So did 10,000 jobs, 720
  repeating absences, 26,000 spread stops, and 1,000 jobs with the largest minutes.
