# Notes

## Open questions about the spec
None.

## What must always hold
1. No van is planned beyond its seats, its luggage room or its wheelchair spaces. A run that has
   left stays as it was, whatever its van is now.
2. No delegate is on two runs, and one who has a run is never left without one.
3. Once I've boarded, I'm never reassigned.
4. A delay, a rebooking or time off that still fits within the waiting limit changes nobody's van.
5. A change of van, whichever command causes it, stays pending until both drivers have acknowledged
   it, each for themselves.
6. No run is planned to leave before its passengers are out, or before its van is back.
7. A driver sees only their own runs, and a refusal tells them nothing about other vans' delegates.
   A mirror ends up matching the board, however often and whenever its client sends `WATCH`.
8. No run is planned to leave during its van's time off, nor to be on the road during it unless
   someone has boarded that run.
9. Nobody whom a `DELAY`, `REBOOK` or `BAGS` is about stays `late` on a van that has time off, while
   some van has a free place for them in time.
10. A correction of a van that fits changes nobody's van.
11. After I cancel someone who had a run, nobody who hasn't boarded stays `late` while some van has
a
    free place for them in time, unless the repair's search is cut off.
12. A repair brings a run forward only as far as helps someone who would be late.

## Other rules that a user would notice

### Whether a change fits
A `DELAY`, a `REBOOK`, a `BAGS`, a new or longer period or a correction of a van *fits* if all of
these hold, with everyone on the run that they have and each run leaving as soon as it can:
- Each run that hasn't left has room for its passengers.
- Nobody goes past the waiting limit, or further past it than without the change. That includes the
  van's later runs, so a delay may move someone for the sake of the next run's passengers.
- Nobody whom a `DELAY`, `REBOOK` or `BAGS` is *about* is past the limit at all on a van that has
  any time off. It's about the flight's passengers who haven't boarded, or the delegate named.

### Whom a repair helps
A repair helps whoever a command puts past the waiting limit, or further past it. After these it
also helps some who were late already:

| Command | Also helps |
|-|-|
| `DELAY`, `REBOOK`, `BAGS` | Everyone late on a van with time off, if someone whom it's about is late there. For `BAGS` that's judged on the run that they had, even if their bags no longer fit in it |
| `VAN` | Whoever no longer has room |
| `DEPART`, `BACK` | Everyone late on that van |
| `PLAN`, a changed `DAY`, a removed or shorter period, a `CANCEL` of someone who has a run | Everyone late |

- Unless they've boarded, none of those people stays `late` while some van has a *free* place for
  them in time. That's one that has space for them, and puts nobody else further past the limit.
- If nobody is late after a `CANCEL`, everyone keeps their run. Lateness is judged by the clock, so
  an overdue run's passengers may be helped before they've been marked `late`.
- `BOARD` helps nobody, since the rest of that flight may be about to board. Someone who boards
  early counts as waiting from then, and can wait past the limit in the van until another command
  helps.
- Someone with `run=none` gets a run as soon as a van could carry them. After a correction that
  fits, that puts nobody who had a run past the limit, or further past it, so it's the newcomer who
  waits.

### Which places it chooses
- A wheelchair user takes a wheelchair space, and no seat.
- A repair prefers the same run, then the same van. Keeping one person within the limit is worth
  five transfers to it, and every ten minutes of lateness that it saves is worth one more.
- Nobody is transferred if their old van has a free place where they'd be no later.
- On a run that has become too small, room goes first to those who have boarded, then to those whom
  no other van could carry, and then to those with the fewest bags. The repair may still swap them,
  if that helps someone who would be late.
- A repair's search is cut off after a fixed amount of work, which only a huge or hopelessly
  overloaded board reaches. The plan is still valid, but free places may have been missed. `PLAN`
  tries again from the first van, and may get no further. Rule 9 holds even then.

### When runs leave
- All vans go to one place, so each has a single round trip. A boarding shows that the van is back,
  if it was due later.
- A run keeps its time even if it could now go sooner, but for rule 12 and these three cases. In
  them, runs are timed to leave as soon as they can, after any repair:
  - every van's, when `DAY` moves the start of the day
  - a van's, when one of its periods is removed or shortened, though no transfer is undone
  - a van's, when a boarding brings any of its runs from after a period to before it.
- The clock alone changes nothing. An overdue run's time, and its `late` marks, catch up at the next
  report. If that fits it moves nobody, since the passengers may be walking up to the van. So a run
  that can no longer be back before a period shows a time after it, until a boarding or a repair.
- The day has one UTC offset, even if the clocks change that night. Correcting it doesn't shift the
  times that were entered.
- A run's number is only its name: a van's runs needn't leave in the order of their numbers.

### Time off
- It counts wherever the board asks how soon a van could leave. A van may be back just as a period
  begins, and leave just as one ends. Whoever has no better place keeps a run, even after `47:59`.
- A run whose time clashes with a period waits until after it, unless that would make someone late.
  Then it goes before the period, if it can. Once someone has boarded, it can do so by cutting into
  the period, even if it was planned for after it.
- A period that has passed still counts toward a van's ten, and as time off that the van has.

### Transfers
- A first run, a cancellation or a move between one van's runs needs no acknowledgment.
- If a delegate is moved again while a transfer is pending, the new one replaces it under a new
  number, and also waits for any driver who hadn't acknowledged the old one. `ACK` and `ACKTO` go by
  that number, so a transfer that was replaced after the driver last looked stays pending.
- A pending transfer doesn't stop a boarding, and outlasts a cancellation. The canceled name can't
  be used again until it's acknowledged.

### What people are told
- Greeters see the whole board, since they have to send each delegate to the right van.
- `SHOW` lists transfers oldest first. They're numbered across the whole board, so a gap shows a
  driver how many there were, though not whose. A driver who has yet to acknowledge one also sees
  which vans that delegate is moved between next.
- A driver's `BOARD` for anyone who isn't on their van gets `ERR missing`, as an unknown name does.
- A boarding gets `ERR off` or `ERR over` only if there's no other reason to refuse it.
