#!/usr/bin/env python3
"""Requests whose search takes minutes get a safe plan within a time limit."""
from exports import check_limited, circle, hierarchy, ring_of_conflicts

for seed in (1, 3, 5):
    check_limited(f"hierarchy {seed}", hierarchy(seed, own=100), limit=3)
assert check_limited("a ring of 40 conflicts", ring_of_conflicts(40), limit=3) < 80, "no gain"
check_limited("nesting 20,000 deep", circle(20_000), limit=3)
