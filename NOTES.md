# Notes

## Open questions about the spec
- **Does a delay "fit its run" if it makes the van late for its next one?** We say that it fits
  if the van's runs can be retimed so that nobody goes past the waiting limit, or further past it
  than they were. So a delay that would strand the next run's passengers may move someone.
- **What if the vans can't meet the waiting limit?** We give the delegate a later run and mark
  them `late`, rather than leave them without one.
- **How little is "as little as it can"?** We compare a few small repairs and take the cheapest.
  That isn't always the least possible.
- **Does a wheelchair user take a seat too?** We say no: just a wheelchair space.

## What must always hold
1. No van is planned beyond its seats, its luggage room or its wheelchair spaces.
2. No delegate is on two runs, and one who has a run is never left without one.
3. Once I've boarded, I'm never reassigned.
4. A delay that still fits its run within the waiting limit changes nobody's van.
5. A transfer stays pending until both drivers have acknowledged it.
6. No run is planned to leave before its passengers are out, or before its van is back.
7. A driver sees only their own runs, and their mirror ends up matching the board.
