# restack

A container ship carries its boxes in stacks, and a crane can only take the top one. If a box that's
due at this port is under one that stays aboard, the crane has to set that one aside and put it
back. That is an **extra lift**.

restack is for the planner who has a draft stowage plan and wants fewer of them. It reorders the
containers within each stack, and prints the extra lifts expected at every port. It never moves a
container to another stack, moves a pinned one, or proposes an order that breaks a load limit. It
also shows where unloading order conflicts with keeping heavy boxes low.

## An example
A plan is a CSV file with a row for each container. This one is examples/draft.csv. In stack 01-02,
the box for the first port, SGSIN, is at the bottom, and the one for the last, NLRTM, is on top.

```text
stack,tier,container,destination,weight_kg,limit_kg,pinned
01-01,02,BOX101,NLRTM,24000,96000,
01-01,04,BOX102,AEJEA,18000,96000,
01-01,06,BOX103,SGSIN,9000,96000,
01-02,02,BOX201,SGSIN,21000,96000,
01-02,04,BOX202,AEJEA,17000,96000,yes
01-02,06,BOX203,NLRTM,12000,96000,
01-03,02,BOX301,SGSIN,28000,96000,
01-03,04,BOX302,AEJEA,26000,96000,
01-03,06,BOX303,NLRTM,4000,30000,
01-04,02,BOX401,NLRTM,3000,10000,
01-04,04,BOX402,AEJEA,22000,96000,
01-05,02,BOX501,NLRTM,5000,20000,yes
01-05,04,BOX502,SGSIN,27000,96000,
```

Build the program, and give it the plan and the ports in the order of their calls:

    stet build -o tmp/restack
    tmp/restack examples/draft.csv --ports SGSIN,AEJEA,NLRTM --out tmp/proposed.csv

It saves the new plan in tmp/proposed.csv, and prints this report:

```text
Changed stacks, and their extra lifts
Stack  Result    Draft  Proposed  Ordering            From the bottom up
01-02  improved      3         0  unloading           BOX203 BOX202 BOX201
01-03  improved      3         1  unloading, bearing  BOX302 BOX303 BOX301
01-04  repaired      0         1  unloading, bearing  BOX402 BOX401

Conflicts: unloading order would take fewer extra lifts, but breaks a load limit
Stack  Unloading  Proposed  Heavy low  Unloading order would put
01-03          0         1          3  54,000 kg on BOX303, limit 30,000 kg
01-04          0         1          1  22,000 kg on BOX401, limit 10,000 kg

FLAGGED: no valid order was found, so these are still overloaded
Stack  As drafted
01-05  27,000 kg on BOX501 (pinned), limit 20,000 kg

Stacks
kept      1  valid, and no better order was found
improved  2  reordered for fewer extra lifts
repaired  1  reordered because the draft broke a load limit
flagged   1  no valid order was found

Extra lifts at each port
Port   Unloaded  Draft  Proposed  Saved
SGSIN         4      4         0      4
AEJEA         4      2         2      0
NLRTM         5      0         0      0
Total        13      6         2      4
```

The voyage now takes two extra lifts in place of six. Stack 01-05 can't be made safe, so the run
also prints `restack: no valid order was found for 1 stack` on standard error, and exits with 1.

## Reading the report
An order is **valid** if no container has more weight on it than its load limit. Each stack gets one
of four results:
- It's `kept` if its draft is valid and is left alone.
- It's `improved` if its draft is valid, but another order takes fewer extra lifts over the voyage.
  One port may still get more.
- It's `repaired` if its draft is overloaded and a valid order replaces it. Load limits come first,
  so a repair may add lifts.
- It's `flagged` if no order that keeps its pins is valid. It's left as drafted, still overloaded.

**Unloading order** has the containers for the latest port lowest, and **heavy low** has the
heaviest lowest. A stack that isn't flagged has a **conflict** if unloading order would take fewer
lifts than its proposed order, but is overloaded. A conflict or a flag names the lowest overloaded
container, and the load that rests on it.

## Options and exit codes
| Option | What it does |
|-|-|
| `--ports A,B,C` | Lists the ports in the order of their calls. It's required. |
| `--out FILE` | Saves the plan with its new tiers, and each stack's result in a `stack_result` column. |
| `--summary` | Leaves the changed stacks and the conflicts out of the report. |
| `--max-inversion KG` | Limits [heavy over light](#heavy-over-light). KG is from 0 to 1,000,000,000. |
| `--min-saving N` | Skips [changes that save too little](#changes-that-save-too-little). N is from 1 to 1,000,000,000. |

KG and N are whole numbers, in digits alone. An option that takes a value is refused if it's given
twice.

`--out` won't overwrite the draft. Its file is saved whole or not at all, so a save that fails
partway leaves an earlier file as it was. Neither that nor Ctrl-C leaves a hidden file beside it.

The exit code is 0 if every stack is valid, 1 if any is flagged, 2 if the plan or an option is
refused, and 3 if the output couldn't be written.

## The plan
The plan is a file, or `-` for standard input. Its first row is a header. The other rows, and the
columns, may come in any order.

| Column | Holds |
|-|-|
| `stack` | The stack's name |
| `tier` | A whole number. The lowest in a stack is its bottom |
| `container` | An id that's unique in the plan |
| `destination` | One of `--ports` |
| `weight_kg` | The container's gross weight, in whole kilograms |
| `limit_kg` | The most that may rest on it, in whole kilograms |
| `pinned` | `yes` if it must keep its tier, or else `no` or blank |
| `max_inversion_kg` | The stack's own inversion limit, or blank. This column is optional |

Other columns are passed through to the saved plan, even if they share a name. A repeat of one of
these, or of `stack_result`, is refused. So are [some slips](#slips-that-are-refused) that could
hide an overload.

## Heavy over light
An order's **inversion** is the most by which a container outweighs one anywhere below it, pinned or
not, or else 0. A stack with no limit on that is ordered with no regard to it, so 30,000 kg may go
on top of 2,200 kg to save one lift, with no conflict shown.

`--max-inversion KG` sets a limit for every stack. The `max_inversion_kg` column takes the same
numbers, and sets one for a single stack, such as a deck that's stricter than its hold. The smallest
value on a stack's rows replaces the option, whether it's higher or lower, and works without it.
Blank cells say nothing, and the column is saved unchanged.

A stack's **allowance** is its limit, or its draft's inversion if that's more. An order may equal
its allowance, and only a repair may go over it, when every valid order does. A valid draft is
changed only to save lifts, even if it's over its limit. A limit never changes which stacks are
flagged, or the exit code.

The report has two more tables, after the conflicts, if they have any rows:

```text
Weight conflicts: unloading order would take fewer extra lifts, but puts heavy over light
Stack  Unloading  Proposed  Allowance  Unloading order would put
01-01          0         1      5,000  BOX1 (30,000 kg) over BOX2 (2,200 kg)

Over the inversion limit, in kg
Stack  Limit  Draft  Proposed  Worst pair
04-01  5,000      0    20,000  E1 (24,000 kg) over E2 (4,000 kg)
```

The first has each stack whose unloading order is valid, and takes fewer lifts than its proposed
order, but is over the allowance. If that unloading order is overloaded, the stack is among the
other conflicts instead, whose `Heavy low` column ignores inversion.

The second has each stack, flagged or not, whose proposed order is over its limit, with the
inversions of its draft and its proposed order. `--summary` leaves out the first table, and in the
second it keeps only the stacks that a repair took over their allowance.

The pair that's named gives that order's inversion. Between equal pairs, it has the lowest light
container, and then the lowest heavy one.

## Changes that save too little
Every reordered stack has to be agreed with the terminal, and one lift may not be worth that. A
stack's **saving** is its draft's extra lifts over the whole voyage, less those of the order that it
would get without `--min-saving N`. With that option, a valid stack is left as drafted if it saves
less than N. An overloaded draft gets its usual repair, whatever that saves, so the option never
changes which stacks are repaired or flagged, or the exit code.

A stack that's left alone counts as `kept`, and the report's `kept` line names the threshold:

    kept      2  valid, and no order was found that saves 2 or more

Its draft is then its proposed order in the tables, in each port's totals and in the saved plan. So
it's listed if its draft is over its inversion limit, and either kind of conflict is judged by its
draft's lifts, however few unloading order would save. The threshold alone makes no conflict.

## How an order is chosen
Stacks of one height go through a sorting network sixteen at a time, one in each vector lane. The
network skips the pinned tiers, and is run under four orderings. A stack with an inversion limit
also tries the fifth.

| Ordering | What goes lowest |
|-|-|
| unloading | The container for the latest port |
| unloading, bearing | The same, among those that can bear all that's left to stack |
| heavy low | The heaviest |
| heavy low, bearing | The same, among those that can bear all that's left to stack |
| unloading, steady | The container for the latest port, among the steady ones |

The steady ordering fills the unpinned tiers from the bottom. It prefers, in turn:
1. A container that can bear all that's left to stack.
2. One that nothing left to stack, pinned or not, outweighs by more than the allowance.
3. The latest port, then the heaviest, then the lowest in the draft.

Of the valid orders that are within any allowance, the one with the fewest extra lifts wins. If none
is within it, the smallest inversion wins, and then the fewest lifts. A tie goes to a valid draft,
and then to the ordering that's listed first. `--min-saving` is applied last.

## Slips that are refused
**Names that look alike.** A plan is refused if two stacks' names look alike but aren't the same,
since a stack that's taken for two could hide an overload. Two ids that look alike are a repeated
container. A name that's spelled one way throughout is accepted, whatever is in it. Names look alike
if they're the same once these are ignored:
- Case, by Unicode's default rules.
- Invisible characters anywhere, and any spaces that are then at either end.
- Which kind of space is inside the name.
- Whether an accented letter is one character or two. The accent itself still counts.

The message writes an invisible character or an unusual space by its code:

    restack: line 4: stack "01-A<U+200B>" looks like "01-A" on line 2

**Ditto marks.** A `"` on each of two rows would read as one quoted cell, with a row hidden in it.
So a plan is refused if a cell or a heading has both a line break and at least a row's commas, which
is one fewer than the header's columns. A real note like that is refused too. So is a row that would
be two whole rows if the quotes that stand alone in it were ditto marks, as in `",","`.

**A mistyped heading.** If a plan has no `max_inversion_kg` column, any heading that contains
`inversion`, in any case, is refused.

## Limits
The orders are good, but aren't always the best:
- Only those orderings are tried. On random stacks of six with no inversion limit, they give the
  best order about 19 times in 20. On bench/fleet.py's plan, they take about 1% more lifts than the
  best possible orders, and up to ten more in one stack. With `--max-inversion 5000`, they take
  about 2% more than the best that are within the allowances.
- A looser inversion limit can cost lifts, since it changes the order that the steady ordering
  tries.
- Orders are chosen with no regard to how many containers move, or to the ship's stability.
- An inversion is only a stack's worst pair. A draft with one bad pair may be given more that are no
  worse, to save lifts.
- Lifted boxes are taken to go back as they were, and nothing is loaded on the way.

Some mistakes in a plan aren't noticed:
- A hold and its deck need different stack names, or they may trade containers.
- A stack's height has no limit, so a wrong `stack` column isn't caught by that.
- A mistyped name that doesn't look alike, such as `O1` for `01`, is another stack. Its row's weight
  is then hidden from the real one.
- Ids that differ by inner spaces, such as `MSKU1234567` and `MSKU 123456 7`, are different
  containers. One space and two differ as well.
- A weight of 0 is taken as real, so one that stands for "not weighed yet" can hide an overload.
- A heading such as `max_invertion_kg` is passed through, and sets no limit.
- Four or more stray quotes on two rows can still hide a row, if any has text after it, as in
  `"cold`.
- A last row needs no line ending, so a file that's cut short can pass. Its missing rows put no load
  on their stack, and a cut that takes a final `yes` takes that container's pin.

Take care with `--out` in these cases:
- A passed-through column that describes a position, such as a slot, isn't updated.
- A plan that's saved by `--out /dev/stdout` is followed by the report, so it can't be piped into
  another run as it is.
- `--out x > x` loses the report without a word, and leaves only the saved plan in `x`.

## Speed
A long plan is cut into pieces of whole stacks. Every core reads, sorts and writes pieces, and the
proposed plan is synced to the disk as it grows. What stays in memory is the report's rows, and four
bytes for each name, to find repeats.

That needs each stack's rows to be together, in any order of tiers. If they aren't, or the plan has
a mistake, it's read again whole, on one core. The answers are the same either way.

| 300,000 stacks (96 MB), with `--out`, on four cores | Time | Memory |
|-|-|-|
| Each stack's rows together | 0.15 s | 65 MB |
| The same, with quotes, accents or a two-line note on every row | 0.3 s | 75 MB |
| Rows shuffled | 2.1 s | 530 MB |

With inversion limits, the first two take up to about half as long again, mostly for the longer
report, and the first takes 85 MB.

A plan that comes through a pipe is also kept in memory, and so is a proposed plan that goes to a
pipe, a device or a link. A stack's time grows with the square of its height, so a single stack of
20,000 takes about 15 s.

These commands make that plan and time ten runs on it:

    python3 bench/fleet.py > tmp/fleet.csv
    python3 bench/measure.py tmp/fleet.csv 10 tmp/restack

## What's proved, and what's only tested
These are **proved** of every stack as it was read, in any run that finishes:
- Every container stays in its stack, once, and the pinned ones keep their tiers.
- A stack is flagged exactly when no order that keeps its pins is valid. Any other ends up valid.
- A stack goes over its allowance only if every valid order does, and then by as little as any.
- Each stack gets the order that [the rules above](#how-an-order-is-chosen) choose, and the result
  that goes with it. So a valid stack is changed only to save extra lifts, and at least
  `--min-saving` of them. An order that wasn't tried may save more.
- The figures that are handed to the report are true: each stack's lifts, conflicts, overloads and
  inversions, and each port's totals. The lifts are those that a crane would make.
- The rows that are made for `--out` have each container's new tier and its stack's result, and its
  other cells as they were read.

Every run also checks each changed stack's containers, pins and loads again, and with `--out`, that
each row is in exactly one stack. If a check failed, the run would stop before it replaced a file or
printed a report.

The rest is **only tested**:
- Reading the plan, the route and the options is tested, as is refusing their mistakes. That
  includes finding each stack's rows and its inversion limit.
- Cutting a long plan into pieces and joining their output is tested, and so is reading a draft
  that's rewritten during a run as it was or as it is, and never as a mixture.
- Printing the report is tested, with the stacks that it lists, its `Saved` column, its `Total` row
  and the exit code. Generated plans are compared with a plain version in src/plain.tests.
- Saving is tested, with a full disk, failed writes and power cuts. So are the saved plan's header,
  finding its `tier` and `stack_result` columns, and that a row copied without quotes needs none.
- Tests also show that runs have no internal error, and how often a small stack gets its best order.
  Time, memory and the figures for bench/fleet.py's plan were measured by hand.

The main claims are on `stow` in src/stowage.stet and `rows` in src/proposed.stet, and
`stet prove --list-claims` lists them all. `stet test --scripts` runs the tests.
