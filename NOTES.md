# Notes

## Open questions about the spec
None.

## What must always hold
1. No van is planned beyond its seats, its luggage room or its wheelchair spaces. A run that has
   left stays as it was, whatever its van is now.
2. No delegate is on two runs, and one who has a run is never left without one.
3. Once I've boarded, I'm never reassigned.
4. A delay, a rebooking or time off that still fits within the waiting limit changes nobody's van.
5. A change of van, whichever command causes it, stays pending until both drivers have acknowledged
   it, each for themselves.
6. No run is planned to leave before its passengers are out, or before its van is back.
7. A driver sees only their own runs, and a refusal tells them nothing about other vans' delegates.
   A mirror ends up matching the board, however often and whenever its client sends `WATCH`.
8. No run is planned to leave during its van's time off, nor to be on the road during it unless
   someone has boarded that run.
9. Nobody whom a `DELAY`, `REBOOK` or `BAGS` is about stays `late` on a van that has time off, while
   some van has a free place for them in time.
10. A correction of a van that fits changes nobody's van.
11. After I cancel someone who had a run, nobody who hasn't boarded stays `late` while some van has a
    free place for them in time, unless the repair's search is cut off.
12. A repair brings a run forward only as far as helps someone who would be late.

## Other rules that a user would notice
- All vans go to one place, so each has a single round-trip time.
- A wheelchair user takes a wheelchair space, and no seat.
- A delay fits if the van's runs, its later ones included, can be retimed so that nobody goes past
  the waiting limit, or further past it than they were. So a delay that would strand the next run's
  passengers may move someone.
- A `DELAY`, `REBOOK` or `BAGS` is about the flight's passengers who haven't boarded, or the delegate
  named. It doesn't fit if one of them would be past the limit on a van that has any time off, even
  if they were already. It then helps everyone who is late on each such van. For `BAGS`, that's
  judged on the run that they had, even if their bags no longer fit in it.
- If the vans can't meet the waiting limit, a delegate gets a later run and is marked `late`.
- A repair is for whoever a change, other than a boarding, puts past the waiting limit or further
  past it. `DEPART` and `BACK` also help everyone who is late on that van, and on no other. `PLAN`,
  a changed `DAY`, a removed or shorter period of time off and a `CANCEL` of someone who has a run
  help everyone who is late on any. So send `PLAN` after adding a van, or after another command has
  freed a place.
- If nobody is late after a `CANCEL`, everyone keeps their run. That's judged by the clock, as for
  `PLAN`, so an overdue run's passengers may be moved before they've been marked `late`.
- Unless they've boarded, none of those people stays `late` while some van has a free place for them
  in time. A place is free if it has space for them, and puts nobody else further past the limit.
- Nobody is transferred if their old van has a free place where they'd be no later.
- A repair is the cheapest of a few small ones, which isn't always the least possible.
- A repair prefers the same run, then the same van. Keeping one person within the limit is worth
  five transfers to it, and every ten minutes of lateness that it saves is worth one more.
- A repair's search is cut off after a fixed amount of work, which only a huge or hopelessly
  overloaded board reaches. The plan is still valid, but free places may have been missed. `PLAN`
  tries again from the first van, and may get no further. Rule 9 holds even then.
- A run keeps its time even if it could now go sooner. It goes sooner only by as much as makes
  someone less late, whether or not its van has time off. But when `DAY` moves the start of the day,
  the plan is repaired and then every run is timed to leave as soon as it can. Flight, `BAGS`,
  `BACK` and `OFF` times stay as entered.
- `DAY` can always change the waiting limit. Once anyone has boarded, one that moves the start of the
  day is refused whole. One that repeats the start and the limit changes nothing.
- `REBOOK` is a delay for one person, who is then ready when the new flight is due. They keep their
  bags and wheelchair, but not a time from `BAGS`. Naming their own flight changes nothing.
- Time off counts wherever the board asks how soon a van could leave, as in whether a delay fits or a
  place is free. A van may be back just as a period begins, and leave just as one ends.
- A new or longer period is a delay, and is never refused for the passengers' sake. Whoever has
  boarded, or has no better place, keeps a run, even at `47:59` or after.
- A run whose time clashes with a period waits until after it, unless that would make someone late.
  Then it goes before the period, if it can.
- When a period is removed or shortened, the plan is repaired and then that van's runs are timed to
  leave as soon as they can. That doesn't undo the transfers that the period caused.
- Only `OFF` and `ON` change periods, so one that has passed still counts toward a van's ten, and
  as time off that the van has.
- During a van's time off, a new boarding gets `ERR off`, unless there's another reason to refuse it.
  `DEPART` and `BACK` report facts, so time off never refuses them.
- A boarding just before a period is accepted, even for a run that was planned for after it. The run
  then goes first and cuts into the period, if waiting would make someone late.
- When a boarding brings any of a van's runs forward from after a period to before it, all of that
  van's runs are timed to leave as soon as they can.
- A boarding leads to no repair, since the rest of that flight may be about to board. So someone who
  boards early can wait past the limit in the van, until a command that helps those who are late.
- A boarding shows that the van is back, if it was due later.
- The clock alone changes nothing. An overdue run's time, and its `late` marks, catch up at the next
  report. If that fits it moves nobody, since the passengers may be walking up to the van. So a run
  that can no longer be back before a period shows a time after it, until a boarding or a repair.
  Its van's later passengers wait for a command that helps those who are late on that van.
- The day has one UTC offset, even if the clocks change that night.
- `BOARD` and `DEPART` are refused before the day begins, and `DEPART` if nobody has boarded.
- From 72:00, a new boarding gets `ERR over`, unless there's another reason to refuse it. An earlier
  one can still be repeated, and its run can still leave.
- Someone who boards before they were expected counts as waiting from then.
- `BAGS` is refused if no van could carry that many, and the delegate keeps their run.
- If a delegate is moved again while a transfer is pending, the new one replaces it under a new
  number, and also waits for any driver who hadn't acknowledged the old one.
- `ACKTO` goes by a transfer's latest number, so one that was replaced after the driver last looked
  stays pending.
- Nobody can acknowledge for a driver, so a transfer stays pending if they can't.
- Transfers are numbered across the whole board, so a gap shows a driver how many there were, though
  not whose. A driver who has yet to acknowledge one also sees which vans that delegate is moved
  between next.
- A pending transfer doesn't stop a boarding, and outlasts a cancellation. The canceled name can't
  be used again until it's acknowledged.
- A first run, a cancellation or a move between one van's runs needs no acknowledgment.
- A van's corrected numbers apply at once to all of its runs that haven't left, and to the next
  `DEPART`. Its `back` time and its time off stay. Repeating its numbers changes nothing.
- A correction fits if each of those runs still has room for its passengers, and the new round trip
  puts nobody past the waiting limit, or further past it. Everyone then keeps their run, so more
  room or a shorter trip helps nobody onto another until a command that helps those who are late.
- A correction that doesn't fit is repaired for whoever no longer has room, even if they were late
  already, and for whoever it puts past the limit or further past it.
- A `VAN` gets `ERR in_use` if it has no room for those who have boarded its next run, or leaves a
  passenger whom no van could carry. It can be sent again once that run has left, or once a van has
  been added for that passenger. Meanwhile the round trip can be corrected with the old room.
- On a run that has become too small, room goes first to those who have boarded, then to those whom
  no other van could carry, and then to those with the fewest bags. The repair may still swap them,
  if that helps someone who would be late.
- Someone with `run=none` gets a run as soon as a corrected van can carry them. If the correction
  fits, that puts nobody who had a run past the limit, or further past it. So the newcomer is the
  one who waits, until a command that helps those who are late.
- A driver's `BOARD` for anyone who isn't on their van gets `ERR missing`, as an unknown name does.
- `SHOW` lists transfers oldest first.
- Greeters see the whole board, since they have to send each delegate to the right van.
- A run's number is only its name: a van's runs needn't leave in the order of their numbers.
