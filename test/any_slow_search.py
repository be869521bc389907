#!/usr/bin/env python3
"""Whichever step of the search an export makes slow, the time limit still stops it.

Each shape keeps a different loop busy for longer than the limit. Their sizes are drawn.
"""
import random

from exports import Export, check_limited, circle, hierarchy, many_memberships, ring_of_conflicts


def busy_hierarchy(own):
    return hierarchy(seed=own, own=own)


def paired_funnels(count, into="finance"):
    """A colleague needs one of each pair of funnels."""
    export = Export()
    export.grant("finance", "pay")
    for funnel in range(2 * count):
        export.funnel(f"f{funnel}", into)
        export.join(f"u{funnel // 2}", f"f{funnel}")
    return export


def multiplied_conflicts(count):
    """The pairs' chains meet before the resource, so they can't be planned apart."""
    export = paired_funnels(count, "hub")
    export.nest("hub", "left", "finance")
    export.nest("hub", "right", "finance")
    return export


def crowded_link(size):
    """One removal would do, but each of many users has to be shown to keep many resources."""
    export = Export()
    export.funnel("f", "finance")
    for i in range(size):
        export.join(f"u{i}", "f")
        export.join(f"u{i}", "staff")
        for group in ("finance", "staff"):
            export.grant(group, f"r{i}" if i else "pay")
    return export


def wide_cut(count):
    """The cut is soon found, but everyone has to be looked at again for each of its links."""
    export = paired_funnels(count)
    for user in range(40_000):
        export.join(f"v{user}", "staff")
    for funnel in range(2 * count):
        export.nest("staff", f"f{funnel}")
    return export


rng = random.Random(1)
for shape, low, high in [
    (busy_hierarchy, 150, 400),
    (ring_of_conflicts, 50, 500),
    (circle, 20_000, 50_000),
    (many_memberships, 40_000, 50_000),
    (paired_funnels, 500, 2_000),
    (multiplied_conflicts, 25, 100),
    (crowded_link, 30_000, 40_000),
    (wide_cut, 200, 1_500),
]:
    for _ in range(2):
        size = rng.randrange(low, high)
        check_limited(f"{shape.__name__}({size})", shape(size), limit=1)
