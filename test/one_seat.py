#!/usr/bin/env python3
# Runs the slowest of the largest boards, where everyone has to share a van with one seat.
import sys

sys.dont_write_bytecode = True
from largest import largest_board

largest_board("one-seat", ["1 2 1 70"], 100)
