#!/usr/bin/env python3
# Runs the built server with so many people late that a repair's search is cut off. Those whom a
# report is about still have to get the free places.
import sys

sys.dont_write_bytecode = True
from harness import DAY, count, server

with server("crowded") as coordinator:
    coordinator.socket.settimeout(120)  # A development build takes 20 s over the last DELAY.
    coordinator.send(f"DAY {DAY} +01:00 30")
    for request in ["FLIGHT early 09:00", "FLIGHT evening 20:00", "DELEGATE ann evening 1 seat"]:
        coordinator.send(request)
    for delegate in range(999):
        coordinator.send(f"DELEGATE d{delegate} early 1 seat")
    for request in ["VAN v0 1 9 0 5", "OFF v0 08:00 47:59", "PLAN", "VAN v1 999 999 0 5"]:
        coordinator.send(request)
    coordinator.send("DELAY evening 20:05")
    ann = coordinator.send("SHOW")["DELEGATE", "ann"]
    assert ann[0].startswith("run=v1/") and "late" not in ann, ann

    coordinator.send("DELAY early 09:05")
    late = count(coordinator.send("SHOW"), "late")
    assert late == 0, f"{late} are late beside a free place"
    print("crowded: the slowest request took %.2f s (%s)" % coordinator.slowest)
