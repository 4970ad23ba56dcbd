# Reviews

## 2027-01-07, at 1b2f4a1
No order, flag or total broke a rule. The one bug is a figure in README.md.

### What was tried
- 1,600 generated plans, 315 of them long enough for pieces, against a separate model. Every table,
  total, saved cell and exit code agreed. They mixed `--min-saving`, both kinds of inversion limit,
  `--summary`, pins, ties, huge weights, shuffled rows and columns, CRLF, pipes, and quoted notes
  that look like rows.
- 6,000 plans with damaged bytes, or repeated or moved rows. None panicked. None that was accepted
  lost a row, moved a pin or hid an overload.
- The edges of `--min-saving`, control characters in names, and the same plan twice in one file.
- `--out` through links, onto the draft, onto a private file and to a full device. Also six saves to
  one name at once, four signals during a save, and a draft that's replaced during a run, 30 times.
- An exact search on the first 3,000 stacks of bench/fleet.py's plan, which agreed with every flag.
- 300,000 stacks took 0.3 s, or 4 s shuffled. One stack of 20,000 with an inversion limit took 19 s.

### Bugs
1. **A stack can be further from its best order than README.md says.** This is minor.
   - Input: bench/fleet.py's plan, with its ports and no other option.
   - Right answer: README.md's Limits say that this plan takes "up to six more" lifts in one stack
     than the best order would.
   - What it did: six stacks take 7 to 10 more. V121-59-08 is repaired from 8 lifts to 12, though a
     valid order takes 2. V024-53-17 is kept at 12, though one takes 3. Given either better order as
     a draft, the program agrees that it's valid and takes those lifts.
   - SPEC.md doesn't ask for the best order, so the commit after this one corrects the figure.

### For the owner to decide
Each of these was seen, and could hurt a user, but may be wanted. The first three aren't named in
README.md or NOTES.md.
1. **Ditto marks in a note can swallow a row, and hide an overload.** This is legal CSV, in which
   c's row is part of b's note. The stack is `kept`, with three containers and exit 0, though a
   bears 30,000 kg. It takes a file that's edited by hand, since a spreadsheet would quote the marks.

       stack,tier,container,destination,weight_kg,limit_kg,pinned,note
       S,1,a,B,10000,25000,,reefer
       S,2,b,B,10000,99000,,"
       S,3,c,B,10000,99000,,"
       S,4,d,A,10000,99000,,

2. **A mistyped `max_inversion_kg` heading drops its limits without a word.** With the heading
   `max_inversion` and cells of 0, 30,000 kg went on top of 2,200 kg.
3. **A repeated option takes its last value without a word.** `-p A,B -p B,A` sails to B first.
4. **A file that's cut short passes.** A final weight of 28000 that was cut to 280 made an
   overloaded stack `kept`. Without its final `yes`, a pinned container was moved.
5. **A mistyped stack name hides an overload.** That's so for `O1` and `01`, and also for names that
   can't be told apart by eye: `01-A` with a Cyrillic A, or with the hyphen U+2010.
6. **`cat draft.csv | restack - --out draft.csv` overwrites the draft.**
7. **Repairs ignore `--min-saving`, and may move far more than they need to.** The first part is
   NOTES.md's open question. In the bench plan, V001-03-04's repair moves all nine containers, where
   one swap is valid and takes the same lifts. In 26 of the first 95 repairs, one swap would move
   fewer and cost at most one more lift.
8. **`kept` doesn't mean that no order saves N.** With `--min-saving 2`, 9 of the first 829 kept
   stacks have a valid order that saves 2 to 6 lifts, but that no ordering gives.
9. **One bad pair allows more.** With `--max-inversion 0`, a 2,200 kg container that had one of
   30,000 kg above it was given three, and `--summary` listed nothing.
10. **A saved plan can change again.** With `--max-inversion 5000 --min-saving 2`, a second run
    reordered 91 of the 300,000 stacks.

## 2027-01-07, at c0057a5
A second look, where the review above didn't go. No order, flag or total broke a rule, and nothing
panicked. The one bug is in time and memory.

### What was tried
- 6,000 pairs of Unicode names against a separate model of the look-alike rule, half of them at the
  two ends of a long plan. All agreed.
- 300 long plans whose line endings, blank lines, padding and notes change partway. The notes had
  NULs, byte-order marks, CRs and the header. Each gave the plain plan's report, and kept its cells.
- The bench plan against the build from before `--min-saving`, with and without an inversion limit.
  The report, the saved plan, the exit code and the speed were the same.
- That plan sorted by tier, reversed, with one late row, with one id on every row, and on a route of
  20,000 ports. Also 16,000 columns, UTF-16, CR endings, inch marks and the largest tiers.
- Closed, full and non-blocking output, partly read input, process substitution, one core, limits on
  files, ignored signals, long and non-UTF-8 file names, and a save after one that was killed.
- Eight inversion limits on the same 3,000 stacks, each compared with the others.

### Bugs
1. **Notes with line breaks take 9 to 30 times the memory that README.md gives.** This is minor,
   since the report is right and the run takes seconds.
   - Input: bench/fleet.py's plan, with `--out` and a last column, `note`. In (a), every 100th row's
     note is three quoted lines: `reefer`, `keep at 4 C` and `call agent`. In (b), every row's is
     two: `x` and `y`.
   - Right answer: about 0.3 s and 75 MB, which README.md's Speed gives for quotes on every row. It
     asks only that each stack's rows are together and that there's no mistake, and both are so.
   - What it did: (a) took 1 s and 660 MB. (b) took 1.6 to 2.7 s, and from 680 MB to 2.3 GB over
     eight runs. With `"x, y"` on every row, it took 0.16 s and 73 MB.

### For the owner to decide
Each of these was seen, and could hurt a user, but may be wanted. The first six aren't spelled out
in README.md or NOTES.md.
1. **A valid stack may have every container moved where one swap would do.** The ticket counts moved
   containers as a cost. In the bench plan, V000-51-11 has all ten moved to save one lift. Among its
   first 3,000 stacks, 728 of the 2,443 that are improved move more than two containers, though one
   valid swap saves at least as many lifts. Those move 3,252 containers, where 1,456 would do.
2. **A looser inversion limit can cost lifts.** V000-14-13 goes from 10 lifts to 5 with
   `--max-inversion 20000`, but is kept at 10 with `25000`, which allows that same order. Going from
   10,000 to 15,000 makes 14 of the 3,000 stacks worse.
3. **A column that describes the position goes stale.** With a `slot` column beside `tier`, a
   container that goes up a tier is saved with its new tier and its old slot, `010102`.
4. **A weight of 0 passes without a word.** If it stands for "not weighed yet", it can hide an
   overload.
5. **Two unused columns with one name refuse the plan,** even `Ref` and `REF`, though README.md says
   that other columns are passed through. The message doesn't say which columns they are.
6. **`--out x > x` loses the report without a word.** Only the saved plan is left in x.
7. **A hold and its deck under one name trade containers.** Those at tiers 02 and 82 were swapped,
   through the hatch cover, to save one lift.
8. **A repair that breaks the inversion limit shows only in the report.** With `--max-inversion 0`,
   30,000 kg was put over 2,200 kg. The exit code was 0, and the saved plan said just `repaired`.
9. **One container can be in the plan twice,** as `MSKU1234567` and `MSKU 123456 7`.
