#!/usr/bin/env python3
# Runs the built server with the most delegates that it accepts, and corrects a van that has them all.
import sys

sys.dont_write_bytecode = True
from harness import DAY, clock, count, server


def runs(board):
    return {key: row[0] for key, row in board.items() if key[0] == "DELEGATE" and row[0] != "run=none"}


with server("corrections") as coordinator:
    coordinator.socket.settimeout(120)  # A development build is slow to give everyone a run each.
    coordinator.send(f"DAY {DAY} +01:00 30")
    coordinator.send("VAN v0 999 999 0 20")
    for flight in range(100):
        coordinator.send(f"FLIGHT f{flight} {clock(7 * 60 + 9 * flight)}")
    for delegate in range(1000):
        place = "wheelchair" if delegate % 2 == 0 else "seat"
        coordinator.send(f"DELEGATE d{delegate} f{delegate // 10} 1 {place}")
    coordinator.send("PLAN")
    before = runs(coordinator.send("SHOW"))
    assert len(before) == 500

    coordinator.send("VAN v0 999 999 2 20")
    after = runs(coordinator.send("SHOW"))
    assert len(after) == 1000 and before.items() <= after.items(), "someone lost their run"

    coordinator.send("VAN v0 1 2 1 90")
    board = coordinator.send("SHOW")
    assert count(board, "run=none") == 0
    loads = [row[1:] for key, row in board.items() if key[0] == "RUN"]
    assert all(int(seats[6:]) <= 1 and int(wheelchairs[12:]) <= 1 for seats, _, wheelchairs in loads)
    print("corrections: the slowest request took %.2f s (%s)" % coordinator.slowest)

with server("corrections") as coordinator:
    assert coordinator.send("SHOW") == board, "the correction didn't survive a kill"
