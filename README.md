# magazine

Orders a milling machine's jobs and assigns cutters to the pockets of its ring, so that the operator
has few swaps to make. It allows for wide cutters and wear, adds duplicates, and gathers the swaps
into stops that fall while the operator is there. It plans around earlier operations, late material
and due times.

    stet release -o out/magazine                     # builds it
    out/magazine examples/pump-parts.json            # or give the JSON on standard input
    out/magazine examples/pump-parts.json --tries 0  # keeps the jobs in the starting order

The plan begins like this, and goes on with every stop and job:

    8 jobs, 13 swaps in 3 stops, finished at minute 798.5
    Order: housing, flange, cover, bracket, impeller, diffuser, coupling, hub
    Duplicates to prepare: face-80 #2, rough-16 #3, ball-6 #2
    Longest unattended stretch: 487 min, minute 311.5 to 798.5 (impeller, diffuser, coupling, hub)

    At each stop, take out all the cutters listed before you put any in.

    Stop 1, minute 0 to 10: 5 swaps
      Pocket  Take out           Put in
           1  face-80 #1 (wide)  drill-8.5 #1
           2  -                  tap-M10 #1
           6  -                  rough-16 #3
           8  -                  face-80 #2 (wide)
          10  -                  bore-62 #1 (wide)

    Job housing, minute 10 to 140
      Pocket  Cutter        Cuts  Life left
           8  face-80 #2      25        155

A *swap* is one pocket being filled, emptied or exchanged. Each tool's cutters are numbered as you
list them, and then come its duplicates. **The control has to use the cutters that each job lists.**
If it picks among a tool's cutters by itself, a later job may run out of life.

**Two wide cutters may share the one empty pocket between them.** On a machine where they'd touch,
these plans are unsafe.

**Unless an absence repeats, the operator counts as present after the last one.** A plan that runs on
past it gets no warning, so give nights, breaks and weekends an `every`, as in the working week below.

If the starting ring has room for all the cutters that the plan puts in, none is taken out or moved.
Without wide tools, the summary is the same whichever pockets the cutters start in.

Where the duplicates that a tool needs anyway have the life for all its work, its worn cutters go
unused if that gives a better plan. With several such tools it's all of them or none. So the plan
ranks no lower than its order would with 0 left on all those cutters, though using just some might be
better. A worn cutter is still used if the tool's work would take one more duplicate's life without it.

If the next job isn't ready, the machine waits and then starts it by itself, which ends an unattended
stretch. If any job has a due time, the summary gains a line that names the late ones, or says `none`.

    Late: cover by 3 min, hub by 12.5 min

    Wait for material, minute 52 to 100

The fewest minutes late, summed over all jobs, ranks first, and then the fewest swaps. The search
begins from the *starting order*, which takes, again and again, the first listed job whose `after`
jobs have all been taken. It takes a few seconds, and the same input always gives the same plan. For
about eight jobs or fewer it tries every order that `after` allows, and `--tries N` sets how many it
may try. It finds good plans, but not always the fewest minutes late or swaps that are possible. With
due times, it can take minutes if one stop could load for many hundreds of jobs that each lack a tool
and all run during one absence.

It exits with 1 if a job can't fit in the ring, 2 for bad input or options, and 3 if output was lost.
Absences that leave no time for a swap that's needed are bad input. It then says "found no plan",
since there might be one that it didn't try.
If its reader closes the pipe, it ends quietly with 141.

## The input

```json
{
  "ring": {"pockets": 12, "out_of_service": [7]},
  "swap_minutes": 2,
  "operator_away": [{"from": 480, "to": 1440}],
  "tools": [
    {"name": "face-80", "wide": true, "life": 180, "cutters": [{"remaining": 70, "pocket": 1}]},
    {"name": "drill-5", "life": 60}
  ],
  "jobs": [{"name": "cover", "minutes": {"face-80": 18, "drill-5": 10.5}}]
}
```

| Field | Meaning | If it's left out |
|-|-|-|
| `ring.pockets` | How many, up to 1,000. They're numbered from 1, and the last is next to the first | |
| `ring.out_of_service` | Pockets that have to stay empty | none |
| `swap_minutes` | How long the machine stands still for each swap | 0 |
| `operator_away` | Absences, in minutes from the plan's start | never away |
| `operator_away[].every` | `"day"` (1,440 minutes) or `"week"` (10,080). `from` and `to` give the first time, and it then comes again without end. It has to be shorter than its day or week | just once |
| `tools[].life` | A new cutter's minutes of cutting | |
| `tools[].wide` | Whether the pockets on both sides have to be empty | false |
| `tools[].cutters` | Those on hand, each with its `remaining` life, and its `pocket` if it's in the ring | one new one, on the shelf |
| `jobs[].minutes` | The cutting minutes for each tool. The job takes their sum | |
| `jobs[].after` | The jobs, by name, that must end before it starts. Others may run in between. Jobs can't wait for each other in a circle | none |
| `jobs[].ready` | The minute when its material arrives. It can't start sooner | 0 |
| `jobs[].due` | The minute by which it should end. One that can't be met is no error | never late |

Minutes are exact, with up to three decimal places, and go up to 10,000,000.

This is a working week, for a plan that starts on Monday at 8:00. Lunch is from 12:00 to 12:30, the
shift ends at 16:00, weekends are free, and the third Monday is a holiday.

```json
"operator_away": [
  {"from": 240, "to": 270, "every": "day"},
  {"from": 480, "to": 1440, "every": "day"},
  {"from": 7200, "to": 10080, "every": "week"},
  {"from": 20160, "to": 21600}
]
```

No stop can then take over 240 minutes, and a job whose swaps take longer gets several stops in a row.

**A long stop may wait for a far-off gap.** A job's swaps are spread only where no gap will ever hold
them. If you list a year of breaks one by one, a stop that fits between none of them waits until they
run out, with no warning. Give them an `every` instead.

## How sure it is

**Checked on every run.** The planner only proposes. Its swaps and cuts are carried out on a model of
the machine (src/machine.stet). If the model refuses one, or if a job is missing, repeated or ahead
of one of its `after` jobs, the command panics and prints no plan.

**Proved,** of every plan that gets past that check, and so of every plan that's handed over for
printing (src/rules.stet):
- Each job runs once, and cutters in the ring do exactly its minutes for each tool.
- No job starts before it's ready, or before all its `after` jobs have ended.
- Whenever a job runs, no cutter is beside a wide one, even across the join, or in two pockets, or in
  one that's out of service.
- Each life left is what the cutter began with, less all that it has cut so far. A duplicate begins
  new, and no cutter is given more work than it had life.
- From the starting ring on, the ring changes only at stops, and a stop lists exactly the pockets
  that change.
- A stop has the time for its swaps, no moment of it falls in an absence or in any of its repeats,
  however far off, and it overlaps no job. It starts at the operator's first chance.
- A job starts as soon as it's ready and the stop or job before it has ended. A stretch's jobs run
  back to back, and only a stop or a wait for material comes between two stretches.
- The jobs that are picked as late are exactly those that end after their due time, in running order,
  each with its exact minutes.
- No stretch is longer than the one that's picked as the longest, which is the first of any that tie.

**Proved,** of the planner, whenever it doesn't panic:
- The jobs that it refuses are exactly those whose cutters, even new, are more than the ring's
  capacity. Working out that capacity is only tested, against every layout of up to 8 pockets.
- It refuses the absences only if, from some minute on, they leave no time for a single swap. It isn't
  proved that a swap is still needed by then, and a shop that's refused might have a plan.
- If it finds a plan for the starting order, it chooses an order that's no worse: one with fewer
  minutes late, or with as many and no more swaps.
- The chosen order is also no worse than the order by due time, unless `--tries 0` is given.
- Of an order's two plans, which use worn cutters or leave them unused, it takes one that ranks no
  lower than the other. Working out which cutters may go unused is only tested.

The last three go by the planner's own figures for a plan. It's only tested that it works out the two
orders correctly, and that the printed plan is the chosen one and matches those figures.

**Only tested:**
- Reading the input, adding up the summary's totals, and printing. The proofs start from the shop as
  it was read, and end before the text. The tests follow the printed plans of random shops line by
  line, as an operator would, with whole minutes and with thousandths.
- That the planner's proposal passes the check, so that the command doesn't panic.
- That the ring is safe partway through a stop.
- That a job's swaps are spread over several stops only if no gap that's still to come would hold
  them. An order whose plan spreads none gets the same plan from listing each repeat of an absence.
- That no cutter is taken out or moved if the starting ring has room for all that go in.
- That without wide tools, the starting pockets don't change the summary.
- When a duplicate may be added, that each one is used, and which of a tool's cutters cuts first.
- That each cutter that's put in is needed, and, without wide cutters, that those with no work left
  are taken out first, as is the longer idle of two that the same job needs next.
- How plans are ranked, and that for a small batch no other order ranks higher.
- That without wide cutters or wear, the swaps are the fewest possible for the chosen order.
- That when one wide cutter comes in, no other pocket would be better in one way and as good in the
  others: fewer swaps, fewer soon-needed cutters lost, or more room left. It displaces no cutter if
  some pocket would spare them all.
- That no other choice of stops has fewer minutes late, or as many and an earlier finish, if each
  job's swaps stay together and in their turn, and no worn cutter is passed over by staying in the
  ring. For a small batch, none that ties on both has fewer stops, or as many and a longer stretch.
  This compares stops for the same swaps. Other pockets might give a better plan.
- That the search takes a few seconds for shops of many shapes (slow/search_time.py, run by hand),
  and that five years of listed breaks take little longer than a week of them.
