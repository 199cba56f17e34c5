#!/usr/bin/env python3
# Runs the built server on real sockets: the spec's day of 200 delegates and six vans.
import random, sys

sys.dont_write_bytecode = True
from harness import ACCOUNTS, DAY, WRONG_DAY, Client, clock, count, plan, server, slip

SIX_VANS = ["7 12 1 70"] * 2 + ["8 12 0 70"] * 4


def conference_day():
    rng = random.Random(1)
    with server("conference") as coordinator:
        due = plan(coordinator, rng, SIX_VANS, 45, 200)
        board = coordinator.send("SHOW")
        assert count(board, "run=none") == 0
        # Three wheelchair users land within half an hour, so one has to wait for a round trip.
        assert count(board, "late") == 1 and board["DELEGATE", "d80"][-2:] == ["wheelchair", "late"]

        drivers = [Client(account) for account in ACCOUNTS[1:]]
        for client in [coordinator] + drivers:
            client.send("WATCH")
        slip(coordinator, rng, due, 40)
        board = coordinator.send("SHOW")
        print(f"40 delays: {count(board, 'pending')} transfers, {count(board, 'late')} late")
        assert count(board, "pending") > 0

        for driver in drivers:
            for (kind, name), details in driver.send("SHOW").items():
                if kind == "TRANSFER":
                    driver.send(f"ACK {name} {details[0].removeprefix('number=')}")
        for client in [coordinator] + drivers:
            client.send("SHOW")  # Any push that was still due comes before the next reply.
            assert client.send("SHOW") == client.mirror
        board = coordinator.mirror
        assert count(board, "pending") == 0

    with server("conference") as coordinator:
        assert coordinator.send("SHOW") == board, "the board didn't survive a kill"


def mistyped_year():
    with server("mistyped") as coordinator:
        plan(coordinator, random.Random(1), SIX_VANS, 45, 200, WRONG_DAY)
        assert count(coordinator.send("SHOW"), "late") == 200
        coordinator.send(f"DAY {DAY} +01:00 40")
        assert count(coordinator.send("SHOW"), "late") == 1  # As if it had been right all along.


def breakdown():
    with server("breakdown") as coordinator:
        plan(coordinator, random.Random(1), SIX_VANS, 45, 200)
        for van in range(6):
            coordinator.send(f"OFF v{van} {clock(11 * 60 + 30 * van)} {clock(11 * 60 + 30 * van + 45)}")
        driver = Client("driver-v2")
        riders = sum(kind == "DELEGATE" for kind, _ in driver.send("SHOW"))
        driver.send("OFF v2 00:00 47:59")
        seen = driver.send("SHOW")
        assert {kind for kind, _ in seen} == {"VAN", "TRANSFER"}, "someone was left on the van"
        assert len(seen) > riders > 0
        print(f"a breakdown: {riders} riders moved, {count(coordinator.send('SHOW'), 'late')} late")

        numbers = [int(row[0].removeprefix("number=")) for key, row in seen.items() if key[0] != "VAN"]
        driver.send(f"ACKTO {max(numbers)}")
        board = coordinator.send("SHOW")
        assert not any("v2" in row[-1] for key, row in board.items() if key[0] == "TRANSFER")

    with server("breakdown") as coordinator:
        assert coordinator.send("SHOW") == board, "the time off didn't survive a kill"


def cancellations():
    rng = random.Random(1)
    with server("cancellations") as coordinator:
        plan(coordinator, rng, ["3 4 1 90"] * 6, 45, 200)  # These vans are too small for the day.
        for delegate in rng.sample(range(200), 20):
            coordinator.send(f"CANCEL d{delegate}")
            board = coordinator.send("SHOW")
            coordinator.send("PLAN")
            assert coordinator.send("SHOW") == board, "a cancellation left something for PLAN to mend"
        print(f"20 cancellations: {count(board, 'late')} late")


conference_day()
mistyped_year()
breakdown()
cancellations()
