# Notes

## Rules that must always hold
1. Every container stays in its stack. None is lost, none appears twice, and each keeps its own
   passed-through cells when it's saved.
2. A pinned container never moves.
3. No order that's proposed puts more on a container than its load limit. A stack that has no valid
   order is flagged and left as drafted, and no other stack is flagged.
4. Each stack gets the order with the fewest extra lifts, out of the valid ones that were tried and
   are within its allowance. If none is within it, the smallest inversion wins, and then the fewest
   lifts. But a valid draft is kept unless that order saves extra lifts over the voyage, and at
   least `--min-saving` of them if that's given. The option changes no other stack's order.
5. No proposed order's inversion exceeds its stack's allowance, unless every valid order that keeps
   the pins does.
6. The extra lifts that are printed for a port are those that its cranes would have to make.
7. No plan is accepted with two stacks, or two containers, whose names look alike.
8. No plan is accepted with a container's row hidden in a quoted cell, except that four or more
   stray quotes on two rows can still hide one if any has text after it, as in `"cold`.

## Other rules

### Reading a plan
- Spaces of any kind around a cell or a port are ignored, no-break spaces too. Case is ignored in
  headings and in `yes` and `no`. Otherwise a destination has to be spelled exactly as its port is.
- A port may be on the route only once. For a second call there, give that call its own name.
- A number may have leading zeros, in a cell or in an option.
- A weight, a limit and a whole stack's weight are each at most 1,000,000,000 kg, so that they fit
  in a 32-bit vector lane. A plan with more is refused.
- Tier numbers may skip, as 02, 04 and 82 do. A container only moves to a tier that its stack
  already uses.
- When names are compared for their look, `ß` is `ss`, and the Turkish `ı` and `İ` aren't `i`. A tab
  or a line break is a kind of space. A name that has only invisible characters isn't blank, and
  looks like any other such name. A stack may look like a container.
- A draft that changes while it's being read is read again, and is refused if that keeps happening.

### Which mistake is named
- One mistake refuses the whole plan, with its line. That includes a missing column, a repeated
  container, a repeated tier in a stack, and a destination that isn't on the route.
- A quoted cell that looks like more than one row is named before its row's other mistakes, unless
  the row isn't CSV at all. A CR alone in that cell counts as a line break.
- Of a header's other mistakes, the first repeated column is named, then a missing one, and then a
  mistyped `max_inversion_kg`.
- A stack's second spelling is a mistake in the first row that has it, and is named before that
  row's other mistakes.
- A bad `max_inversion_kg` cell is named after its row's other mistakes, and is refused even if
  another row has a smaller value.

### Orders and the report
- A load may equal its limit. It's the weight of everything above, without the container's own.
- An allowance comes from the draft that's given. So a saved plan that's run again may have another
  allowance, and be improved again.
- The pair that's named for an inversion isn't marked as pinned. Between equal pairs, lowest means
  in the order that's described, and not in the draft.
- A flagged stack counts toward the lifts in its drafted order, and isn't listed as a conflict of
  either kind.

### Saving
- `--out` refuses the draft's own file, by any name, even if that's given as `- < draft.csv`. It
  can't tell which file is behind a pipe, or behind an input that's also open for writing or has
  been partly read.
- A saved plan has LF line endings. It overwrites a `stack_result` column that's already there.
- Ctrl-C, SIGTERM or SIGHUP during a save gives the run two seconds to remove its hidden file from
  beside `--out`. A run that's killed outright, or is still sorting a stack of many thousands, can
  leave that file. The next save to that name removes it.
