# magazine

A milling machine holds its cutters in a ring of pockets, and the operator has to swap in any that the
next job lacks. `magazine` is a command that plans those swaps. You give it the ring, the tools and
the jobs. It puts the jobs in an order that needs few swaps, and prints what to change in each pocket,
and when. It allows for wide cutters, wear, the operator's absences, earlier operations, late material
and due times.

Read the [four warnings](#four-warnings) before you use a plan on a real machine.

## Making a plan

You describe the shop in a JSON file. This one is examples/three-jobs.json. Its ring has five pockets,
one of which holds a worn drill, and the operator takes a break an hour after the start. All times and
lives are in minutes.

```json
{
  "ring": {"pockets": 5},
  "swap_minutes": 2,
  "operator_away": [{"from": 60, "to": 90, "every": "day"}],
  "tools": [
    {"name": "face", "wide": true, "life": 180},
    {"name": "drill", "life": 40, "cutters": [{"remaining": 25, "pocket": 1}]},
    {"name": "tap", "life": 45},
    {"name": "ream", "life": 90}
  ],
  "jobs": [
    {"name": "cover", "minutes": {"face": 18, "drill": 10.5}},
    {"name": "hub", "minutes": {"drill": 35, "tap": 8, "ream": 6}},
    {"name": "flange", "minutes": {"face": 30, "drill": 12}}
  ]
}
```

From the project's folder, build the command and run it on that file. It can also read standard input.

```sh
stet release -o out/magazine
out/magazine examples/three-jobs.json
```

It prints this plan.

```text
3 jobs, 4 swaps in 2 stops, finished at minute 145
Order: cover, flange, hub
Duplicates to prepare: drill #2
Longest unattended stretch: 70.5 min, minute 2 to 72.5 (cover, flange)

At each stop, take out all the cutters listed before you put any in.

Stop 1, minute 0 to 2: 1 swap
  Pocket  Take out  Put in
       3  -         face #1 (wide)

Job cover, minute 2 to 30.5
  Pocket  Cutter    Cuts  Life left
       3  face #1     18        162
       1  drill #1  10.5       14.5

Job flange, minute 30.5 to 72.5
  Pocket  Cutter    Cuts  Life left
       3  face #1     30        132
       1  drill #1    12        2.5

Wait for the operator, minute 72.5 to 90

Stop 2, minute 90 to 96: 3 swaps
  Pocket  Take out        Put in
       2  -               ream #1
       3  face #1 (wide)  tap #1
       5  -               drill #2

Job hub, minute 96 to 145
  Pocket  Cutter    Cuts  Life left
       1  drill #1   2.5          0
       5  drill #2  32.5        7.5
       3  tap #1       8         37
       2  ream #1      6         84
```

Here the two jobs that need the face mill run together. The drill wears out during the last job, so
the plan asks for a *duplicate*, which is a new cutter of the same tool. Each tool's cutters are
numbered as you list them, and then come its duplicates.

A *swap* is one pocket being filled, emptied or exchanged, and a *stop* is one visit by the operator
to make some swaps. An *unattended stretch* is a run of jobs with no stop or wait between them.

There is a larger shop to try in examples/pump-parts.json.

## Four warnings

**The control has to use the cutters that each job lists.** If it picks among a tool's cutters by
itself, a later job may run out of life.

**Two wide cutters may share the one empty pocket between them.** On a machine where they'd touch,
these plans are unsafe.

**Unless an absence repeats, the operator counts as present after the last one.** A plan that runs on
past it gets no warning, so give nights, breaks and weekends an `every`, as in the working week below.

**A long stop may wait for a far-off gap.** A job's swaps are spread over several stops only where no
gap will ever hold them all. If Friday is the one day with no lunch break, a long stop waits from
Monday until Friday. If you list a year of breaks one by one, a stop that fits between none of them
waits until they run out, with no warning. Give those breaks an `every` instead.

## The input

| Field | Meaning | If it's left out |
|-|-|-|
| `ring.pockets` | How many, up to 1,000. They're numbered from 1, and the last is next to the first | |
| `ring.out_of_service` | Pockets that have to stay empty | none |
| `swap_minutes` | How long the machine stands still for each swap | 0 |
| `operator_away` | Absences, in minutes from the plan's start | never away |
| `operator_away[].every` | `"day"` (1,440 minutes) or `"week"` (10,080). `from` and `to` give the first time, and it then comes again without end. It has to be shorter than its day or week | just once |
| `tools[].life` | A new cutter's minutes of cutting | |
| `tools[].wide` | Whether the pockets on both sides have to be empty | false |
| `tools[].cutters` | Those on hand, each with its `remaining` life, and its `pocket` if it's in the ring | one new one, on the shelf |
| `jobs[].minutes` | The cutting minutes for each tool. The job takes their sum | |
| `jobs[].after` | The jobs, by name, that must end before it starts. Others may run in between. Jobs can't wait for each other in a circle | none |
| `jobs[].ready` | The minute when its material arrives. It can't start sooner | 0 |
| `jobs[].due` | The minute by which it should end. One that can't be met is no error | never late |

Minutes are exact, with up to three decimal places, and go up to 10,000,000.

This is a working week, for a plan that starts on Monday at 8:00. Lunch is from 12:00 to 12:30, the
shift ends at 16:00, weekends are free, and the third Monday is a holiday.

```json
"operator_away": [
  {"from": 240, "to": 270, "every": "day"},
  {"from": 480, "to": 1440, "every": "day"},
  {"from": 7200, "to": 10080, "every": "week"},
  {"from": 20160, "to": 21600}
]
```

No stop can then take over 240 minutes, and a job whose swaps take longer gets several stops in a row.

If the next job isn't `ready`, the machine waits and then starts it by itself, which ends an unattended
stretch. The plan then has a line such as `Wait for material, minute 52 to 100`.

If any job has a `due` time, the summary gains a line that names the late jobs, such as
`Late: cover by 3 min, hub by 12.5 min`, or says `Late: none`.

## How the plan is chosen

The plan with the fewest minutes late, summed over all jobs, ranks first, and then the one with the
fewest swaps. The search begins from the *starting order*, which takes, again and again, the first
listed job whose `after` jobs have all been taken. For about eight jobs or fewer, it tries every order
that `after` allows. It takes a few seconds, and the same input always gives the same plan.

The option `--tries N` sets how many other orders it may try, so `--tries 0` keeps the starting order.

Where the duplicates that a tool needs anyway have the life for all its work, its worn cutters may go
unused. With several such tools it's all of them or none, though using just some might be better.
NOTES.md has the full rules for that, and for ties, stops and pockets.

The search has these limits:
- It finds good plans, but not always the fewest minutes late or swaps that are possible.
- A large batch with tight ready and due times can be very late when it needn't be. Shops of 200 jobs
  that had a plan with nothing late have come out tens of thousands of minutes late in all.
- With due times, it can take minutes if one stop could load for many hundreds of jobs that each lack
  a tool and all run during one absence.

## Exit codes

| Code | Meaning |
|-|-|
| 0 | The plan was printed. |
| 1 | A job can't fit in the ring, so there is no plan. |
| 2 | The input or the options are bad. |
| 3 | Some output was lost. |
| 141 | The reader closed the pipe, and the command ended quietly. |

Absences that leave no time for a swap that's needed count as bad input. The message then says "found
no plan", since there might be one that the search didn't try.

## What is proved, and what is only tested

### Checked on every run

The planner only proposes. Its swaps and cuts are carried out on a model of
the machine (src/machine.stet). If the model refuses one, or if a job is missing, repeated or ahead
of one of its `after` jobs, the command panics and prints no plan.

### Proved of every plan

These rules hold for every plan that gets past that check, and so for every plan that's handed over
for printing (src/rules.stet).
- Each job runs once, and cutters in the ring do exactly its minutes for each tool.
- No job starts before it's ready, or before all its `after` jobs have ended.
- Whenever a job runs, no cutter is beside a wide one, even across the join, or in two pockets, or in
  one that's out of service.
- Each life left is what the cutter began with, less all that it has cut so far. A duplicate begins
  new, and no cutter is given more work than it had life.
- From the starting ring on, the ring changes only at stops, and a stop lists exactly the pockets
  that change.
- A stop has the time for its swaps, no moment of it falls in an absence or in any of its repeats,
  however far off, and it overlaps no job. It starts at the operator's first chance.
- A job starts as soon as it's ready and the stop or job before it has ended. A stretch's jobs run
  back to back, and only a stop or a wait for material comes between two stretches.
- The jobs that are picked as late are exactly those that end after their due time, in running order,
  each with its exact minutes.
- No stretch is longer than the one that's picked as the longest, which is the first of any that tie.

### Proved of the planner

These rules hold whenever the planner doesn't panic.
- The jobs that it refuses are exactly those whose cutters, even new, are more than the ring's
  capacity. Working out that capacity is only tested, against every layout of up to 8 pockets.
- It refuses the absences only if, from some minute on, they leave no time for a single swap. It isn't
  proved that a swap is still needed by then, and a shop that's refused might have a plan.
- If it finds a plan for the starting order, it chooses an order that's no worse: one with fewer
  minutes late, or with as many and no more swaps.
- The chosen order is also no worse than the order by due time, unless `--tries 0` is given. That's
  the starting order, had the jobs been listed by `due`.
- Of an order's two plans, which use worn cutters or leave them unused, it takes one that ranks no
  lower than the other. Working out which cutters may go unused is only tested.

The last three go by the planner's own figures for a plan. It's only tested that it works out the two
orders correctly, and that the printed plan is the chosen one and matches those figures.

### Only tested

The proofs start from the shop as it was read, and end before the text. So reading the input, adding
up the summary's totals and printing are only tested. The tests follow the printed plans of random
shops line by line, as an operator would, with whole minutes and with thousandths.

These rules are also tested, and not proved.
- The planner's proposal passes the check, so the command doesn't panic.
- The ring is safe partway through a stop.
- A job's swaps are spread over several stops only if no gap that's still to come would hold them. An
  order whose plan spreads none gets the same plan from listing each repeat of an absence.
- No cutter is taken out or moved if the starting ring has room for all that go in.
- Without wide tools, the summary is the same whichever pockets the cutters start in.
- A plan ranks no lower than its order would with 0 left on all the cutters that may go unused.
- Each duplicate is used. Duplicates are added, and a tool's cutters take turns, as NOTES.md says.
- Each cutter that's put in is needed. Without wide cutters, those with no work left are taken out
  first, as is the longer idle of two that the same job needs next.
- Plans are ranked as described above and in NOTES.md, and for a small batch no other order ranks
  higher.
- Without wide cutters or wear, the swaps are the fewest possible for the chosen order.
- When one wide cutter comes in, no other pocket would be better in one way and as good in the others:
  fewer swaps, fewer soon-needed cutters lost, or more room left. It displaces no cutter if some
  pocket would let them all stay.
- No other choice of stops has fewer minutes late, or as many and an earlier finish, if each job's
  swaps stay together and in their turn, and no worn cutter is passed over by staying in the ring. For
  a small batch, none that ties on both has fewer stops, or as many and a longer stretch. This
  compares stops for the same swaps. Other pockets might give a better plan.
- The search takes a few seconds for shops of many shapes, and five years of listed breaks take little
  longer than a week of them.

### Running the checks

The first two commands run the proofs and the tests. The last one times the search on many shops,
which takes some minutes.

```sh
stet prove --thorough
stet test --thorough --scripts
stet build && PROGRAM=tmp/main slow/search_time.py
```
