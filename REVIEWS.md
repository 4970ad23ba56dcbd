# Reviews

## 2027-01-07, at 1b2f4a1
No order, flag or total broke a rule. The one bug is a figure in README.md.

### What was tried
- 1,600 generated plans, 315 of them long enough for pieces, against a separate model. Every table,
  total, saved cell and exit code agreed. They mixed `--min-saving`, both kinds of inversion limit,
  `--summary`, pins, ties, huge weights, shuffled rows and columns, CRLF, pipes, and quoted notes
  that look like rows.
- 6,000 plans with damaged bytes, or repeated or moved rows. None panicked. None that was accepted
  lost a row, moved a pin or hid an overload.
- The edges of `--min-saving`, control characters in names, and the same plan twice in one file.
- `--out` through links, onto the draft, onto a private file and to a full device. Also six saves to
  one name at once, four signals during a save, and a draft that's replaced during a run, 30 times.
- An exact search on the first 3,000 stacks of bench/fleet.py's plan, which agreed with every flag.
- 300,000 stacks took 0.3 s, or 4 s shuffled. One stack of 20,000 with an inversion limit took 19 s.

### Bugs
1. **A stack can be further from its best order than README.md says.** This is minor.
   - Input: bench/fleet.py's plan, with its ports and no other option.
   - Right answer: README.md's Limits say that this plan takes "up to six more" lifts in one stack
     than the best order would.
   - What it did: six stacks take 7 to 10 more. V121-59-08 is repaired from 8 lifts to 12, though a
     valid order takes 2. V024-53-17 is kept at 12, though one takes 3. Given either better order as
     a draft, the program agrees that it's valid and takes those lifts.
   - SPEC.md doesn't ask for the best order, so the commit after this one corrects the figure.

### For the owner to decide
Each of these was seen, and could hurt a user, but may be wanted. The first three aren't named in
README.md or NOTES.md.
1. **Ditto marks in a note can swallow a row, and hide an overload.** This is legal CSV, in which
   c's row is part of b's note. The stack is `kept`, with three containers and exit 0, though a
   bears 30,000 kg. It takes a file that's edited by hand, since a spreadsheet would quote the marks.

       stack,tier,container,destination,weight_kg,limit_kg,pinned,note
       S,1,a,B,10000,25000,,reefer
       S,2,b,B,10000,99000,,"
       S,3,c,B,10000,99000,,"
       S,4,d,A,10000,99000,,

2. **A mistyped `max_inversion_kg` heading drops its limits without a word.** With the heading
   `max_inversion` and cells of 0, 30,000 kg went on top of 2,200 kg.
3. **A repeated option takes its last value without a word.** `-p A,B -p B,A` sails to B first.
4. **A file that's cut short passes.** A final weight of 28000 that was cut to 280 made an
   overloaded stack `kept`. Without its final `yes`, a pinned container was moved.
5. **A mistyped stack name hides an overload.** That's so for `O1` and `01`, and also for names that
   can't be told apart by eye: `01-A` with a Cyrillic A, or with the hyphen U+2010.
6. **`cat draft.csv | restack - --out draft.csv` overwrites the draft.**
7. **Repairs ignore `--min-saving`, and may move far more than they need to.** The first part is
   NOTES.md's open question. In the bench plan, V001-03-04's repair moves all nine containers, where
   one swap is valid and takes the same lifts. In 26 of the first 95 repairs, one swap would move
   fewer and cost at most one more lift.
8. **`kept` doesn't mean that no order saves N.** With `--min-saving 2`, 9 of the first 829 kept
   stacks have a valid order that saves 2 to 6 lifts, but that no ordering gives.
9. **One bad pair allows more.** With `--max-inversion 0`, a 2,200 kg container that had one of
   30,000 kg above it was given three, and `--summary` listed nothing.
10. **A saved plan can change again.** With `--max-inversion 5000 --min-saving 2`, a second run
    reordered 91 of the 300,000 stacks.
