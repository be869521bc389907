#!/usr/bin/env python3
"""Runs the built program on large exports, and checks each plan by carrying it out."""
import random

from exports import Export, check


def company():
    """100,000 users, a million memberships, and 20,000 groups with circles among them."""
    export, rng = Export(), random.Random(1)
    for group in range(1, 20_000):
        export.nest(f"g{group}", f"g{group // 8}")
    for _ in range(2_000):
        export.nest(f"g{rng.randrange(20_000)}", f"g{rng.randrange(20_000)}")
    for _ in range(50):
        group = rng.randrange(20_000)
        export.nest(f"g{group // 64}", f"g{group}")
    for user in range(100_000):
        for _ in range(10):
            export.join(f"u{user}", f"g{rng.randrange(20_000)}")
    for resource in range(5_000):
        export.grant(f"g{rng.randrange(20_000)}", f"r{resource}")

    # Ann is in 100 busy groups. Each has a colleague who's in no other, so none can be cut off.
    export.grant("g0", "pay")
    for group in range(10_000, 10_100):
        export.join("ann", f"g{group}")
        export.join(f"loner{group}", f"g{group}")

    # She also has 20 funnels, in pairs of which a colleague needs one.
    for funnel in range(20):
        export.funnel(f"f{funnel}", "g0")
        export.join(f"colleague{funnel // 2}", f"f{funnel}")
    return export


def circle(size):
    """Every link on the way around would be a shorter plan, but bob needs each of them."""
    export = Export()
    export.nest(*(f"g{group}" for group in range(size)), "g0")
    export.funnel("f", "g0")
    export.join("bob", "f")
    export.grant(f"g{size - 1}", "pay")
    return export


def many_memberships(count):
    export = Export()
    for group in range(count):
        export.join("ann", f"g{group}")
        export.grant(f"g{group}", "pay")
    return export


def ring_of_conflicts(size):
    """Each colleague needs one of two neighboring funnels, so no part can be planned alone."""
    export = Export()
    export.grant("finance", "pay")
    for funnel in range(size):
        export.funnel(f"f{funnel}", "finance")
        export.join(f"u{funnel}", f"f{funnel}")
        export.join(f"u{funnel}", f"f{(funnel + 1) % size}")
    return export


check("a large company", company(), shortest=100 + 10 * 3)
check("a circle of 5,000 groups", circle(5_000), shortest=2)
check("5,000 memberships of her own", many_memberships(5_000), shortest=5_000)
check("a ring of 24 conflicts", ring_of_conflicts(24), shortest=24 + 12)
