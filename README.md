# restack

Reorders the containers within each stack of a draft stowage plan, so that fewer boxes are lifted
just to reach others. It prints the extra lifts expected at every port, and shows where unloading
order conflicts with keeping heavy boxes low.

    stet build -o tmp/restack
    tmp/restack examples/draft.csv --ports SGSIN,AEJEA,NLRTM --out tmp/proposed.csv

```text
Changed stacks, and their extra lifts
Stack  Result    Draft  Proposed  Ordering            From the bottom up
01-02  improved      3         0  unloading           BOX203 BOX202 BOX201
01-03  improved      3         1  unloading, bearing  BOX302 BOX303 BOX301
01-04  repaired      0         1  unloading, bearing  BOX402 BOX401

Conflicts: unloading order would take fewer extra lifts, but breaks a load limit
Stack  Unloading  Proposed  Heavy low  Unloading order would put
01-03          0         1          3  54,000 kg on BOX303, limit 30,000 kg
01-04          0         1          1  22,000 kg on BOX401, limit 10,000 kg

FLAGGED: no valid order was found, so these are still overloaded
Stack  As drafted
01-05  27,000 kg on BOX501 (pinned), limit 20,000 kg

Stacks
kept      1  valid, and no better order was found
improved  2  reordered for fewer extra lifts
repaired  1  reordered because the draft broke a load limit
flagged   1  no valid order was found

Extra lifts at each port
Port   Unloaded  Draft  Proposed  Saved
SGSIN         4      4         0      4
AEJEA         4      2         2      0
NLRTM         5      0         0      0
Total        13      6         2      4
```

`--ports` lists the calls in order. `--summary` leaves out the changed stacks and the conflicts.
`--out` saves the plan with its new tiers, and with each stack's result in a `stack_result` column.
`--max-inversion KG` limits [heavy over light](#heavy-over-light). `--min-saving N` skips
[changes that save too little](#changes-that-save-too-little). An option that takes a value is
refused if it's given twice.

The exit code is 0 if every stack is valid, 1 if any is flagged (as in this example), 2 for bad
input, and 3 if the output couldn't be written.

## The plan
A CSV file, or `-` for standard input, with a header and a row for each container. Rows and columns
may come in any order. Other columns are passed through, even if they share a name, but a repeat of
`stack_result` or of a column below is refused.

| Column | Holds |
|-|-|
| `stack` | The stack's name |
| `tier` | A whole number. The lowest in a stack is its bottom |
| `container` | An id that's unique in the plan |
| `destination` | One of `--ports` |
| `weight_kg` | The container's gross weight, in whole kilograms |
| `limit_kg` | The most that may rest on it, in whole kilograms |
| `pinned` | `yes` if it must keep its tier, or else `no` or blank |
| `max_inversion_kg` | The stack's own inversion limit, or blank. This column is optional |

A plan is refused if two stacks' names look alike but aren't the same, since a stack that's taken
for two could hide an overload. Two ids that look alike are a repeated container. Names look alike
if they're the same once these are ignored:
- Case, by Unicode's default rules.
- Invisible characters anywhere, and any spaces that are then at either end.
- Which kind of space is inside the name.
- Whether an accented letter is one character or two. The accent itself still counts.

The message writes an invisible character or an unusual space by its code:

    restack: line 4: stack "01-A<U+200B>" looks like "01-A" on line 2

A name that's spelled one way throughout is accepted, whatever is in it.

## Heavy over light
An order's **inversion** is the most by which a container outweighs one anywhere below it, pinned or
not, or else 0.

`--max-inversion KG` sets a limit on it for every stack. The `max_inversion_kg` column sets one for
a single stack, such as a deck that's stricter than its hold. The smallest value on a stack's rows
replaces the option, whether it's higher or lower, and works without it. Blank cells say nothing,
and the column is saved unchanged. Both take whole kilograms, from 0 to 1,000,000,000, in digits
alone, and anything else exits with 2. A stack with no limit is ordered with no regard to inversion.

If a plan has no `max_inversion_kg` column, any heading that contains `inversion`, in any case, is
refused. Other misspellings, such as `max_invertion_kg`, are passed through and set no limit.

A stack's **allowance** is its limit, or its draft's inversion if that's more. An order may equal
its allowance.
- Of the valid orders tried that are within the allowance, the fewest lifts wins. Valid means within
  the load limits.
- A valid draft is changed only to save lifts, even if it's over its limit.
- Load limits come first. If an overloaded draft has no repair within its allowance, it gets the
  valid order tried with the smallest inversion, and then the fewest lifts.
- So a limit never changes which stacks are flagged, or the exit code.

The report has two more tables, after the conflicts, if they have any rows:

```text
Weight conflicts: unloading order would take fewer extra lifts, but puts heavy over light
Stack  Unloading  Proposed  Allowance  Unloading order would put
01-01          0         1      5,000  BOX1 (30,000 kg) over BOX2 (2,200 kg)

Over the inversion limit, in kg
Stack  Limit  Draft  Proposed  Worst pair
04-01  5,000      0    20,000  E1 (24,000 kg) over E2 (4,000 kg)
```

The first has each stack whose unloading order is valid, and takes fewer lifts than its proposed
order, but is over the allowance. If that unloading order is overloaded, the stack is among the
other conflicts instead, whose `Heavy low` column ignores inversion.

The second has each stack, flagged or not, whose proposed order is over its limit, with the
inversions of its draft and its proposed order.

The pair that's named gives that order's inversion. Between equal pairs, it has the lowest light
container, and then the lowest heavy one.

`--summary` leaves out the first table. In the second, it keeps only the stacks whose inversion is
greater than their draft's, which are those that a repair took over their allowance.

## Changes that save too little
Every reordered stack has to be agreed with the terminal, and one lift may not be worth that.
`--min-saving N` sets a threshold. N is a whole number from 1 to 1,000,000,000, in digits alone, and
anything else exits with 2.

A stack's **saving** is its draft's extra lifts over the whole voyage, less those of the order that
it would get without the option.
- A valid stack that saves less than N is left as drafted. One that saves N or more gets that order.
- Load limits come first. An overloaded draft gets its usual repair, whatever that saves.
- So a threshold never changes which stacks are repaired or flagged, or the exit code.

A stack that's left alone counts as `kept`. Its draft is its proposed order in the tables, in each
port's totals and in the saved plan, so it's listed as over its inversion limit if its draft is.
It's a conflict only if unloading order would take fewer lifts than its draft, and breaks a load
limit or is over the allowance. The threshold alone makes no conflict.

With the option, the report's `kept` line names the threshold:

    kept      2  valid, and no order was found that saves 2 or more

## How it works
Stacks of one height go through a sorting network sixteen at a time, one in each vector lane. The
network skips the pinned tiers, and is run under four orderings, or five for a stack with an
inversion limit:

| Ordering | What goes lowest |
|-|-|
| unloading | The container for the latest port |
| unloading, bearing | The same, among those that can bear all that's left to stack |
| heavy low | The heaviest |
| heavy low, bearing | The same, among those that can bear all that's left to stack |
| unloading, steady | The container for the latest port, among the steady ones |

The steady ordering fills the unpinned tiers from the bottom. It prefers, in turn:
1. A container that can bear all that's left to stack.
2. One that nothing left to stack, pinned or not, outweighs by more than the allowance.
3. The latest port, then the heaviest, then the lowest in the draft.

The valid order with the fewest extra lifts wins, within any allowance. A tie goes to a valid draft,
and then to the ordering that's listed first. That isn't always the best order there is: on random
stacks of six with no inversion limit, it's the best about 19 times in 20. Last, a valid draft is
put back if the winner saves less than `--min-saving`.

## Limits
- Lifted boxes are taken to go back as they were, and nothing is loaded on the way.
- Repairing an overloaded draft may add lifts. A change may also add lifts at one port, if the whole
  voyage has fewer.
- Only those orderings are tried. On bench/fleet.py's plan, they take about 1% more lifts than the
  best possible orders, and up to ten more in one stack. With `--max-inversion 5000`, they take
  about 2% more than the best that are within the allowances.
- Orders are chosen with no regard to how many containers move.
- A looser inversion limit can cost lifts, since it changes the order that the steady ordering
  tries.
- A hold and its deck need different stack names, or they may trade containers.
- A passed-through column that describes a position, such as a slot, isn't updated.
- A weight of 0 is taken as real, so one that stands for "not weighed yet" can hide an overload.
- A stack's height has no limit, so a wrong `stack` column isn't caught by that.
- The ship's stability isn't considered. With no inversion limit, 30,000 kg may go on top of
  2,200 kg to save one lift, with no conflict shown.
- An inversion is only a stack's worst pair. A draft with one bad pair may be given more that are no
  worse, to save lifts.
- Ditto marks (`"`) on two rows would read as one quoted cell, with a row hidden in it. So a plan is
  refused if a cell or a heading has both a line break and at least a row's commas, which is one
  fewer than the header's columns. A real note like that is refused too. So is a row that would be
  two whole rows if the quotes that stand alone in it were ditto marks, as in `",","`. Four or more
  stray quotes on two rows can still hide one, if any has text after it, as in `"cold`.
- A last row needs no line ending, so a file that's cut short can pass unnoticed. Its missing rows
  put no load on their stack, and a cut that takes a final `yes` takes that container's pin.
- Any other mistyped name than the look-alikes above, such as `O1` for `01`, is another stack. Its
  row's weight is then hidden from the real one.
- Ids that differ by inner spaces, such as `MSKU1234567` and `MSKU 123456 7`, are different
  containers. One space and two differ as well.
- A plan that's saved to standard output, by `--out /dev/stdout`, is followed by the report. So it
  can't be piped into another run as it is.
- `--out x > x` loses the report without a word, and leaves only the saved plan in `x`.

## Speed
A long plan is cut into pieces of whole stacks. Every core reads, sorts and writes pieces, and the
proposed plan is synced to the disk as it grows. What stays in memory is the report's rows, and four
bytes for each name, to find repeats.

That needs each stack's rows to be together, in any order of tiers. If they aren't, or the plan has
a mistake, it's read again whole, on one core. The answers are the same either way.

| 300,000 stacks (96 MB), with `--out`, on four cores | Time | Memory |
|-|-|-|
| Each stack's rows together | 0.15 s | 65 MB |
| The same, with quotes, accents or a two-line note on every row | 0.3 s | 75 MB |
| Rows shuffled | 2.1 s | 500 MB |

With inversion limits, the first two take up to about half as long again, mostly for the longer
report, and the first takes 85 MB.

A plan that comes through a pipe is also kept in memory, and so is a proposed plan that goes to a
pipe, a device or a link. A stack's time grows with the square of its height, so a single stack of
20,000 takes about 15 s.

    python3 bench/fleet.py > tmp/fleet.csv
    python3 bench/measure.py tmp/fleet.csv 10 tmp/restack

## What's proved, checked and tested
**Proved,** of every stack once it has been read, through the vector code itself.

Safety:
- Every container stays in its stack, once, and the pinned ones keep their tiers.
- A stack that isn't flagged ends up within its load limits.
- A stack is flagged exactly when no order that keeps its pins is valid. So a valid order is found
  whenever one exists.
- A stack goes over its inversion allowance only if every valid order that keeps its pins does. It
  then gets the smallest inversion of any of them.

The choice of order:
- The network gives each ordering's order, as in [How it works](#how-it-works).
- The winner has the fewest lifts of the valid orders tried that are within the allowance. If none
  is within it, the smallest inversion wins, and then the fewest lifts. A tie goes to a valid draft,
  and then to the earlier ordering. An order that wasn't tried may take fewer lifts.
- With no inversion limit, the valid orders tried are compared by lifts alone, and the steady
  ordering is never used.
- Every stack that isn't flagged gets its winner, except that a valid draft is kept if the winner
  saves less than `--min-saving`.
- A valid stack is changed only to save extra lifts over the whole voyage, and at least
  `--min-saving` of them if that's given. One port may still get more.
- A stack is called kept or improved exactly when its draft is valid. One that's kept or flagged is
  left as drafted, and any other is changed.

The figures behind the report:
- A stack's extra lifts, as drafted and as proposed, are the containers that a crane would set
  aside, added up over the ports.
- Each port's totals are the sums over the stacks: the containers unloaded, and the extra lifts as
  drafted and as proposed. Adding those up over the pieces of a long plan is proved too.
- A stack has a conflict exactly when it isn't flagged, and unloading order would take fewer lifts
  than its proposed order, but is overloaded. A conflict or a flag picks out the lowest overloaded
  container, and the load that rests on it.
- A stack has a weight conflict exactly when unloading order is valid and would take fewer lifts,
  but is over the allowance. So `--min-saving` alone makes no conflict of either kind.
- A stack counts as over its inversion limit exactly when its proposed order is. The inversions, the
  allowance and the worst pairs are as in [Heavy over light](#heavy-over-light).

The saved plan:
- In the rows that are made for `--out`, each container has the tier of its place in the proposed
  order and its stack's result, and its other cells are as they were read.

**Where the proofs stop.** They start from what was read. So it's only tested that a stack has the
right rows in the right order, and that its weights, destinations, pins and limits, the route and
the options were read correctly. They end at the figures that are handed to the report, and at the
saved rows' bytes. So it's only tested that the report lists the right stacks and containers, that
the `tier` and `stack_result` columns are found, and that a row that's copied without quotes needs
none. They're about runs that finish, so it's only tested that a run has no internal error.

The main claims are on `stow` in src/stowage.stet and `rows` in src/proposed.stet. Their terms are
defined there and in src/stack.stet, src/orders.stet and src/sorting.stet, and the longer proofs
are in src/proofs/. `stet prove --list-claims` lists them all.

**Checked on every run.** If one of these failed, the program would stop before it replaced the
saved plan or printed a report:
- Each changed stack has every container once, keeps its pins and is within its load limits. That's
  proved, and the check is kept as well. A flagged stack is saved as drafted, still overloaded.
- With `--out`, the stacks that were read have each row exactly once.

**Only tested:**
- Reading the plan and the route, refusing their mistakes, and cutting a long plan into pieces and
  joining them again. A draft that's rewritten during a run is read as it was or as it is, and not
  as a mixture.
- Reading `--max-inversion` and `max_inversion_kg`, and finding each stack's limit from them.
- Reading `--min-saving`, and passing it on for every piece of the plan.
- Refusing names that look alike, and no others. Generated pairs of names are put in any two rows of
  a plan, whole and in pieces, and a script has them at the two ends of 300,000 stacks.
- Refusing a row that's hidden in a quoted cell, a mistyped `max_inversion_kg`, and a repeated
  column or option. Generated plans have ditto marks in any cells, and one that's accepted has to be
  saved with all its rows.
- Reading each container's passed-through cells, whatever their columns are called.
- A plan with line breaks in its notes is still done in pieces. Time and memory are measured by
  hand.
- `--out` doesn't overwrite the draft.
- Laying out and printing the report, with its `Saved` column and `Total` row, what `--summary`
  keeps, the saved plan's header, and the exit code. On generated plans, whole and in pieces, all
  the output is compared with that of a plain version in src/plain.tests. One script checks the
  saved plan and the printed totals against the rules, on 20,000 stacks. Another checks that 300,000
  stacks get the same output in pieces as whole. All of these run with inversion limits and without,
  and with `--min-saving` and without.
- `--out` is saved whole or not at all, whether the disk fills, a write or a sync fails, or the
  power is cut. A save that fails partway leaves an earlier file as it was. Neither that nor Ctrl-C
  leaves a hidden file beside it.
- How often the proposed order is the best that there is.
