#!/usr/bin/env python3
# Runs the built server on the largest boards that it accepts. The slowest is left to one_seat.py,
# so that the two can run side by side.
import random, sys

sys.dont_write_bytecode = True
from harness import DAY, WRONG_DAY, Client, count, plan, server, slip


def largest_board(name, vans, flights):
    rng = random.Random(2)
    with server(name) as coordinator:
        due = plan(coordinator, rng, vans, flights, 1000)
        coordinator.send("WATCH")
        slip(coordinator, rng, due, 3)
        for request in ["BACK v0 23:00", "BAGS d1 2 20:00", "CANCEL d2", "PLAN"]:
            coordinator.send(request)
        coordinator.send("REBOOK d1 f0")
        for day in [WRONG_DAY, DAY]:
            coordinator.send(f"DAY {day} +01:00 30")
        for hour in range(4, 24, 2):
            coordinator.send(f"OFF v0 {hour:02}:00 {hour:02}:30")
        for request in ["OFF v0 04:00 47:59", "OFF v0 04:00 12:00", "ON v0 04:00"]:
            coordinator.send(request)
        Client("driver-v0").send("ACKTO 1000000")
        coordinator.send("WATCH")
        board = coordinator.send("SHOW")
        assert board == coordinator.mirror and count(board, "run=none") == 0
        print(f"{name}: the slowest request took %.2f s (%s)" % coordinator.slowest)


if __name__ == "__main__":
    largest_board("most-vans", ["8 12 1 70"] * 50, 1000)
    largest_board("overloaded", ["8 12 1 70"] * 6, 100)
    largest_board("one-flight", ["2 4 1 70"] * 50, 1)
    largest_board("one-huge-van", ["999 999 999 70"], 100)
