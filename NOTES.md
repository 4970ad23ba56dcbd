# Notes

## Open questions about the spec
- How far should rule 12 go? Ditto marks side by side, as in `",","`, hide a row though no one cell
  has a row's commas, so those are refused too. But a stray quote that has text after it, as in
  `"cold`, can't be told from the start of a real note. Among three or more other stray quotes on
  the same two rows, it can still hide one. Counting the commas in all of a row's cells would stop
  that, but would refuse more real notes than the ticket allows.

## Rules that must always hold
1. Every container stays in its stack. None is lost, and none appears twice.
2. A pinned container never moves.
3. No order that's proposed puts more on a container than its load limit.
4. A valid stack is changed only if that saves extra lifts over the voyage, and at least
   `--min-saving` of them if that's given.
5. A stack that has no valid order is flagged and left as drafted. No other stack is flagged.
6. Each stack gets the order with the fewest extra lifts, out of the valid ones that were tried and
   are within its allowance. If none is within it, the smallest inversion wins, and then the fewest
   lifts. The one exception is a valid draft that this order would save fewer than `--min-saving`
   lifts on, which is kept. Any other stack gets the same order as without that option.
7. The extra lifts that are printed for a port are those that its cranes would have to make.
8. No plan is accepted with two stacks, or two containers, whose names look alike.
9. No proposed order's inversion exceeds its stack's allowance, unless every valid order that keeps
   the pins does.
10. A plan with neither `--max-inversion` nor a `max_inversion_kg` column is ordered, reported and
    saved with no regard to inversion, and about as fast as if limits didn't exist.
11. Without `--min-saving`, a plan is ordered, reported and saved as if there were no such option,
    and about as fast.
12. No plan is accepted with a container's row hidden in a quoted cell.
13. Every container in an accepted plan keeps its own passed-through cells when it's saved.

## Other rules
- A lifted container goes back as it was. That's one extra lift, and nothing is loaded on the way.
- A repair may add lifts, since load limits come first. Any change may add lifts at one port, if the
  voyage has fewer.
- The best of the four orderings is enough, or of five for a stack with an inversion limit. A
  stack's height has no limit.
- `--max-inversion` and `--min-saving` take only digits, so a sign, a space, a comma or a blank is
  refused. Leading zeros are allowed.
- If unloading order breaks a load limit or is over the allowance, that's a conflict even where it
  would also save fewer than `--min-saving` lifts.
- A repair gets the same order whatever `--min-saving` is, even if another would move fewer
  containers and take almost as few lifts.
- A bad `max_inversion_kg` cell is named after its row's other mistakes, and is refused even if
  another row has a smaller value. In a saved plan, each such cell stays on its container's row.
- An allowance comes from the draft that's given. So a saved plan that's run again may have another
  allowance, and be improved again.
- The pair that's named for an inversion isn't marked as pinned. Between equal pairs, lowest means
  in the order that's described, and not in the draft.
- A last row needs no line ending, so a file that's cut short can pass unnoticed.
- A mistyped name that doesn't look alike by README.md's rule, such as `O1` for `01`, is another
  stack.
- A plan that's saved to standard output is followed by the report.
- A weight, a limit and a whole stack's weight are each at most 1,000,000,000 kg, so that they fit
  in a 32-bit vector lane. A plan with more is refused.
- A load may equal its limit. It's the weight of everything above, without the container's own.
- Tier numbers may skip, as 02, 04 and 82 do, and everything with one stack name is one pile. A
  container only moves to a tier that its stack already uses.
- One mistake refuses the whole plan, with its line. That includes a missing column, a repeated
  container, a repeated tier in a stack, and a destination that isn't on the route.
- A quoted cell that looks like more than one row is named before its row's other mistakes, unless
  the row isn't CSV at all. A CR alone in that cell counts as a line break.
- Of a header's other mistakes, the first repeated column is named, then a missing one, and then a
  mistyped `max_inversion_kg`.
- A stack's second spelling is a mistake in the first row that has it, and is named before that
  row's other mistakes. An id that looks like an earlier one is a repeated container. A stack may
  look like a container.
- When names are compared for their look, `ß` is `ss`, and the Turkish `ı` and `İ` aren't `i`. A tab
  or a line break is a kind of space, but two spaces aren't one. A name that has only invisible
  characters isn't blank, and looks like any other such name.
- Spaces of any kind around a cell or a port are ignored, no-break spaces too. Case is ignored in
  headings and in `yes` and `no`. Otherwise a destination has to be spelled exactly as its port is.
- A port may be on the route only once. For a second call there, give that call its own name.
- Between orders with equal lifts, a valid draft wins, and then the ordering that README.md lists
  first.
- A flagged stack counts toward the lifts in its drafted order. It's saved in that order by `--out`,
  marked `flagged`, and isn't listed as a conflict of either kind.
- A conflict with a load limit, or a flag, names the lowest container that's overloaded.
- A draft that changes while it's being read is read again, and is refused if that keeps happening.
- `--out` refuses the draft's own file, by any name, even if that's given as `- < draft.csv`. It
  can't tell which file is behind a pipe, or behind an input that's also open for writing or has
  been partly read.
- `--out` is saved whole or not at all, and has LF line endings. It overwrites a `stack_result`
  column that's already there.
- Ctrl-C, SIGTERM or SIGHUP during a save gives the run two seconds to remove its hidden file from
  beside `--out`. A run that's killed outright, or is still sorting a stack of many thousands, can
  leave that file. The next save to that name removes it.
