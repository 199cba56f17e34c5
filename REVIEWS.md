# Reviews

## 2027-01-07, of 7feaee5
One small bug. I saw no panic, no lost change, no overfilled van and no unmarked transfer.

### What I tried
All of it was on the built server.
- About 137,000 commands on random boards, checked from `SHOW` against a separate model of NOTES.md:
  1,500 small boards, 100 with 200 delegates in six vans, and 60 whose runs fell overdue by the real
  clock. Each ended by comparing the drivers' mirrors, and with a kill and a restart.
- Ten callers at once beside a watcher who never reads, strangers, and a driver's commands for
  another van.
- Odd names, times and dates, the longest line, a line cut off by a disconnect, and one that's sent
  in halves around a mirror's batch.
- A second server on the same data, and each data file cut short or removed. A journal that's cut
  part way opens at its last whole change, with a line in the log.
- Seven boards of 1,000 delegates, in 1 to 50 vans with time off. The slowest command took 6 s.

### Bugs
**1. A run is brought forward though that helps nobody,** on a van that has no time off.

    DAY 2035-05-14 +02:00 30
    VAN red 4 6 1 90
    FLIGHT a 09:25
    FLIGHT b 11:00
    FLIGHT c 13:00
    DELEGATE ann a 1 seat
    DELEGATE bo b 4 seat
    DELEGATE cy c 4 seat
    PLAN
    DELAY a 09:00
    DELAY c 11:10

- **Right answer:** red/1 stays at 09:25, where it was before the last line. NOTES.md says that "a run
  keeps its time even if it could now go sooner, unless that would make someone late". Ann waits 25
  minutes, red is back at 10:55, and red/2 can't leave before Bo is out at 11:00. So Cy leaves at
  12:30 either way.
- **What it did:** `RUN red/1 leaves=09:00`, with red/2 at 11:00 and red/3 at 12:30. The driver is now
  due 25 minutes sooner than they were told, and a new time needs no acknowledgment.
- With an irrelevant `OFF red 01:00 01:10` after the `VAN`, red/1 does stay at 09:25.
- It happened on 64 of the 100 boards of 200 delegates, which were busy ones.

### For the owner to decide
NOTES.md or README.md allows each of these, but each could hurt someone. I saw them all. The limit is
30 minutes, red is `4 6 1 90`, and blue is `7 9 0 90`.

1. **A breakdown strands whoever has boarded.** After `BOARD bo red/1` and `OFF red 09:00 47:59`, Bo
   leaves at 47:59 while blue stands empty. `PLAN` doesn't help, and `CANCEL` is refused. Should the
   coordinator be able to undo a boarding?
2. **A refused `VAN` leaves the board planning with the wrong van.** If Ann uses a wheelchair,
   `VAN red 4 6 0 90` gets `ERR in_use`, which doesn't name her. She still shows as on time in red,
   which can no longer carry her. This is the first open question in NOTES.md.
3. **A refused `BAGS` loses its time too.** For the same Ann, `BAGS ann 7 14:30` gets `ERR no_van`. Her
   run stays at 14:00, with her one bag.
4. **Someone who boards early can wait for hours.** Ann and Bo are due at 14:00 on red/1, and Ann
   boards at 09:00. She's marked `late`, but the run stays at 14:00 until someone sends `PLAN`.
5. **One boarding makes a wrong date permanent.** With last year's date in `DAY`, `BOARD` is accepted.
   The right `DAY` then gets `ERR boarded`, and the run stays at a time such as `8770:45`.
6. **A delay that fits its own run can still change a van.** Ann is alone on red/1 at 09:00, and Bo is
   on red/2 at 10:30. Delaying Ann to 09:35 moves her to blue, for Bo's sake. NOTES.md says so, but
   SPEC.md speaks only of a delay that "fits its run".
7. **A mistyped delegate can't always be entered again.** After `CANCEL ann` with a transfer pending,
   `DELEGATE ann …` gets `ERR pending` until both drivers acknowledge. Nobody can do that for them,
   even if a van has broken down.

## 2027-01-07, of e197305
One new bug, which is small and rare. The code is the same as in the review above, and its bug is
still there. I saw no panic, no lost change, no overfilled van and no unmarked transfer.

### What I tried
I looked where that review didn't. It was on the built server, but for the first item.
- Whole days on a moving clock, in a scratch build that's told the time: about 131,000 commands on 40
  boards of 200 delegates and 3,000 small ones. Each was checked against a separate model of NOTES.md,
  and sent again if it was accepted.
- About 6,400 small boards, against a search for a plan with nobody late and the fewest transfers.
- Big repairs at 200 delegates, such as adding five vans after `PLAN` or correcting the year. None
  left anyone late beside a free place.
- Data from before there was time off, a return to that older build (which refuses to start), a data
  folder reached through a link, failing writes, 20 stops and kills while busy, and 20,000 changes in
  a row. The data folder was under 5 MB whenever I looked.
- 40 watchers of 1,000 delegates with the longest names, and `WATCH` sent twice.
- About 260 boards of 1,000 delegates, looking for a slow command. The slowest took 22 s, but that
  needed one-seat vans with ten periods each.

### Bugs
**1. A second `WATCH` on a connection can lose a removal, so a driver's mirror keeps a passenger who
has been moved away.** The coordinator sends:

    DAY 2035-05-14 +02:00 30
    VAN red 4 6 1 90
    VAN blue 7 9 0 90
    FLIGHT a 09:00
    FLIGHT b 09:10
    DELEGATE ann a 1 wheelchair
    DELEGATE bo b 2 seat
    PLAN

Red's driver sends `WATCH`, and reads up to `SYNC`. Then the coordinator sends `DELAY b 09:45`, which
moves Bo to blue, and at the same moment the driver sends `WATCH` again, as a refresh button might.

- **Right answer:** the driver is sent `- DELEGATE bo`. Rule 7 in NOTES.md says that "their mirror ends
  up matching the board", and README.md tells a client to clear its mirror only after reconnecting.
- **What it did:** it sent `OK`, the four rows that red now has, and `SYNC`. The removal never came,
  not even with the batch after `ACK bo 1`. So the mirror keeps
  `DELEGATE bo run=red/1 flight=b ready=09:10 bags=2`, with no `pending`, and the driver may wait for
  someone who is in blue.
- **To see it,** have the driver send `WATCH` 30 times in a row, without waiting for the `DELAY`'s
  reply. That left the stale row in 286 of 1,000 tries, and the same with `SHOW` in none. A single
  repeat did it once in 3,000 tries, while a greeter was sending `SHOW`.

### For the owner to decide
NOTES.md or README.md allows each of these, but each could hurt someone. I saw them all on the built
server. Unless it says otherwise, the day and the vans are as in the bug above.

1. **A mistyped correction adds a van that can't be removed.** `VAN rde 4 6 2 90`, meant for red, gets
   `OK`, and the next repair can put passengers on `rde`. `VAN rde 0 0 0 90` takes them off again, but
   their transfers stay pending until someone restarts the server with a token for `driver-rde`.
2. **A freed place isn't offered to someone who is late.** Ann and Bo use wheelchairs, Cy doesn't, and
   all are due at 09:00, so Bo waits for red/2 at 10:30. After `CANCEL ann`, red/1 is to leave at 09:00
   with its wheelchair space empty, and Bo still waits. `PLAN` mends it, but nothing says to send it.
   A `DELAY` can do the same, to anyone who ends up no later than they were before it.
3. **`PLAN` can leave someone late though the vans could meet the limit,** and nobody can be moved by
   hand. Ann is due at 09:30 with 1 bag, and Bo and Cy at 10:20 with 3 and 4. Cy is planned for 11:00,
   and another `PLAN` changes nothing. With Ann on red and the others on blue, nobody would wait. This
   happened on 3% of the two-van boards that had such a plan.
4. **Correcting the year can leave a much worse plan.** One busy board of 200 had 34 late after its
   `DAY` was corrected, and 14 when it was right from the start. There's no way to plan afresh. `SHOW`
   lists neither the date nor the limit, so a wrong one is easy to miss.
5. **Sending a `BAGS` or `DELAY` again can transfer someone else,** though README.md calls it safe. It
   needs one of its passengers to be late on a van with time off. Here the last line moves Ann to blue,
   where she's still late, and puts Di back from 11:01 to 11:50, so that Bo is on time:

       DAY 2035-05-14 +02:00 30
       VAN red 4 2 1 45
       VAN blue 2 4 1 90
       FLIGHT a 10:20
       FLIGHT b 09:25
       DELEGATE ann a 0 seat
       DELEGATE bo a 0 seat
       DELEGATE cy b 2 seat
       DELEGATE di a 1 seat
       DELEGATE ed a 2 seat
       PLAN
       OFF red 09:01 11:01
       DELEGATE flo a 2 wheelchair
       BAGS bo 2 11:05
       BAGS bo 2 11:05
