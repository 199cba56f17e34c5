# Notes

## Open questions about the spec
- **Does a delay "fit its run" if it makes the van late for its next one?** We say that it fits
  if the van's runs can be retimed so that nobody goes past the waiting limit, or further past it
  than they were. So a delay that would strand the next run's passengers may move someone. Read
  literally, the spec would leave them where they are, and late.
- **What if the vans can't meet the waiting limit?** We give the delegate a later run and mark
  them `late`, rather than leave them without one.
- **How little is "as little as it can"?** We compare a few small repairs and take the cheapest.
  That isn't always the least possible.
- **Should a boarding lead to a repair?** We say no, since the rest of that flight may be about to
  board. So someone who boards early can wait past the limit in the van, until `PLAN` is sent.
- **Should the clock?** We say no. While a run is overdue, its van's later passengers can become
  `late`, and aren't helped until its `DEPART`, a `BACK` or `PLAN`.
- **Can a mistake in the setup be corrected?** Not `DAY` once there's a plan, so a wrong date means
  starting again in a new data folder. Nor a van that has passengers, or has carried any.
- **Is a change of flight a transfer?** It takes `CANCEL` and then `DELEGATE`, so it isn't. The
  delegate may change vans with no acknowledgment from either driver.
- **What if a driver can't acknowledge?** Nobody can do it for them, so the transfer stays pending.
- **Does a wheelchair user take a seat too?** We say no: just a wheelchair space.
- **May a driver learn that other vans have had transfers?** We say yes. Transfers are numbered
  across the whole board, so a gap shows how many there were, though not whose. A driver who has yet
  to acknowledge one also sees which vans that delegate is moved between next.

## What must always hold
1. No van is planned beyond its seats, its luggage room or its wheelchair spaces.
2. No delegate is on two runs, and one who has a run is never left without one.
3. Once I've boarded, I'm never reassigned.
4. A delay that still fits its run within the waiting limit changes nobody's van.
5. A transfer stays pending until both drivers have acknowledged it.
6. No run is planned to leave before its passengers are out, or before its van is back.
7. A driver sees only their own runs, and their mirror ends up matching the board. A refusal tells
   them nothing about other vans' delegates.

## Other rules that a user would notice
- All vans go to one place, so each has a single round-trip time.
- A repair is for whoever a change, other than a boarding, puts past the waiting limit or further
  past it. `DEPART` and `BACK` also help everyone who is late on that van, and `PLAN` helps everyone
  who is late on any. So send `PLAN` after adding a van.
- Unless they've boarded, none of those people stays `late` while some van has a free place for them
  in time. A place is free if it has space for them, and puts nobody else further past the limit.
- Nobody is transferred if their old van has a free place where they'd be no later.
- A repair prefers the same run, then the same van. Keeping one person within the limit is worth
  five transfers to it, and every ten minutes of lateness that it saves is worth one more.
- A repair's search is cut off after a fixed amount of work, which only a huge or hopelessly
  overloaded board reaches. The plan is still valid, but free places may have been missed. `PLAN`
  tries again from the first van, and may get no further.
- A run keeps its time even if it could now go sooner, unless that would make someone late.
- The clock alone changes nothing. An overdue run's time, and its `late` marks, catch up at the next
  report. The day's UTC offset is fixed, even if the clocks change that night.
- `BOARD` and `DEPART` are refused before the day begins, and `DEPART` if nobody has boarded.
- Someone who boards before they were expected counts as waiting from then.
- `BAGS` is refused if no van could carry that many, and the delegate keeps their run.
- If a delegate is moved again while a transfer is pending, the new one replaces it under a new
  number, and also waits for any driver who hadn't acknowledged the old one.
- A pending transfer doesn't stop a boarding, and outlasts a cancellation. The canceled name can't
  be used again until it's acknowledged.
- A first run, a cancellation or a move between one van's runs needs no acknowledgment.
- A driver's `BOARD` for anyone who isn't on their van gets `ERR missing`, as an unknown name does.
- `SHOW` lists transfers oldest first.
- Greeters see the whole board, since they have to send each delegate to the right van.
- A run's number is only its name: a van's runs needn't leave in the order of their numbers.
