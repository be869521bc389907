#!/usr/bin/env python3
"""Has the built program plan a dozen drawn hierarchies, each in reasonable time.

This takes about two minutes, so the gate leaves it out. After a change to the search, run
`stet build`, and then this from an empty folder, with the full path of tmp/main in PROGRAM.
"""
import pathlib
import sys

sys.path.append(str(pathlib.Path(__file__).resolve().parent.parent / "test"))
from exports import check, hierarchy

for seed, shortest in enumerate([47, 53, 45, 51, 54, 49, 48, 50, 49, 55, 50, 51]):
    check(f"hierarchy {seed}", hierarchy(seed, own=70), shortest, seconds=75)
