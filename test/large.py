#!/usr/bin/env python3
"""Runs the built program on large exports, and checks each plan by carrying it out."""
from exports import check, circle, company, many_memberships, ring_of_conflicts

check("a large company", company(), shortest=100 + 10 * 3)
check("a circle of 5,000 groups", circle(5_000), shortest=2)
check("5,000 memberships of her own", many_memberships(5_000), shortest=5_000)
check("a ring of 24 conflicts", ring_of_conflicts(24), shortest=24 + 12)
