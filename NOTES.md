# Notes

## Open questions about the spec
- **Does a lifted container go back where it was?** This program assumes so. It counts one extra
  lift each time that a container is set aside and put back, and nothing is loaded on the way.
- **Is a heavy box above a light one a conflict in itself?** The only rule on weight that the spec
  gives is the load limit. So a conflict is reported only where unloading order breaks a limit, and
  the stack pays for that in extra lifts. The ship's stability isn't considered.
- **May repairing an overloaded draft add lifts?** This program assumes so: the limits come first.

## Rules that must always hold
1. Every container stays in its stack. None is lost, and none appears twice.
2. A pinned container never moves.
3. No order that's proposed puts more on a container than its load limit.
4. A valid stack is changed only if that saves extra lifts.
5. A stack with no valid order found is flagged and left as drafted. No other stack is flagged.
6. Each stack gets the permitted order with the fewest extra lifts, out of those that were tried.
7. The extra lifts that are printed for a port are those that its cranes would have to make.
