# Reviews

## 2027-01-07, of 7feaee5
One small bug. I saw no panic, no lost change, no overfilled van and no unmarked transfer.

### What I tried
All of it was on the built server.
- About 137,000 commands on random boards, checked from `SHOW` against a separate model of NOTES.md:
  1,500 small boards, 100 with 200 delegates in six vans, and 60 whose runs fell overdue by the real
  clock. Each ended by comparing the drivers' mirrors, and with a kill and a restart.
- Ten callers at once beside a watcher who never reads, strangers, and a driver's commands for
  another van.
- Odd names, times and dates, the longest line, a line cut off by a disconnect, and one that's sent
  in halves around a mirror's batch.
- A second server on the same data, and each data file cut short or removed. A journal that's cut
  part way opens at its last whole change, with a line in the log.
- Seven boards of 1,000 delegates, in 1 to 50 vans with time off. The slowest command took 6 s.

### Bugs
**1. A run is brought forward though that helps nobody,** on a van that has no time off.

    DAY 2035-05-14 +02:00 30
    VAN red 4 6 1 90
    FLIGHT a 09:25
    FLIGHT b 11:00
    FLIGHT c 13:00
    DELEGATE ann a 1 seat
    DELEGATE bo b 4 seat
    DELEGATE cy c 4 seat
    PLAN
    DELAY a 09:00
    DELAY c 11:10

- **Right answer:** red/1 stays at 09:25, where it was before the last line. NOTES.md says that "a run
  keeps its time even if it could now go sooner, unless that would make someone late". Ann waits 25
  minutes, red is back at 10:55, and red/2 can't leave before Bo is out at 11:00. So Cy leaves at
  12:30 either way.
- **What it did:** `RUN red/1 leaves=09:00`, with red/2 at 11:00 and red/3 at 12:30. The driver is now
  due 25 minutes sooner than they were told, and a new time needs no acknowledgment.
- With an irrelevant `OFF red 01:00 01:10` after the `VAN`, red/1 does stay at 09:25.
- It happened on 64 of the 100 boards of 200 delegates, which were busy ones.

### For the owner to decide
NOTES.md or README.md allows each of these, but each could hurt someone. I saw them all. The limit is
30 minutes, red is `4 6 1 90`, and blue is `7 9 0 90`.

1. **A breakdown strands whoever has boarded.** After `BOARD bo red/1` and `OFF red 09:00 47:59`, Bo
   leaves at 47:59 while blue stands empty. `PLAN` doesn't help, and `CANCEL` is refused. Should the
   coordinator be able to undo a boarding?
2. **A refused `VAN` leaves the board planning with the wrong van.** If Ann uses a wheelchair,
   `VAN red 4 6 0 90` gets `ERR in_use`, which doesn't name her. She still shows as on time in red,
   which can no longer carry her. This is the first open question in NOTES.md.
3. **A refused `BAGS` loses its time too.** For the same Ann, `BAGS ann 7 14:30` gets `ERR no_van`. Her
   run stays at 14:00, with her one bag.
4. **Someone who boards early can wait for hours.** Ann and Bo are due at 14:00 on red/1, and Ann
   boards at 09:00. She's marked `late`, but the run stays at 14:00 until someone sends `PLAN`.
5. **One boarding makes a wrong date permanent.** With last year's date in `DAY`, `BOARD` is accepted.
   The right `DAY` then gets `ERR boarded`, and the run stays at a time such as `8770:45`.
6. **A delay that fits its own run can still change a van.** Ann is alone on red/1 at 09:00, and Bo is
   on red/2 at 10:30. Delaying Ann to 09:35 moves her to blue, for Bo's sake. NOTES.md says so, but
   SPEC.md speaks only of a delay that "fits its run".
7. **A mistyped delegate can't always be entered again.** After `CANCEL ann` with a transfer pending,
   `DELEGATE ann …` gets `ERR pending` until both drivers acknowledge. Nobody can do that for them,
   even if a van has broken down.
