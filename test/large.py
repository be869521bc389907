#!/usr/bin/env python3
"""Runs the built program on large exports, and checks each plan by carrying it out."""
from exports import Export, check, circle, company, many_memberships, ring_of_conflicts


def check_dropouts(user_count, group_count):
    """One removal takes these users out of a line of groups, and they have pay another way."""
    users = sorted(f"u{user}" for user in range(user_count))
    groups = sorted(f"g{group}" for group in range(group_count))
    export = Export()
    export.funnel("f", groups[0])
    export.nest(*groups)
    export.grant(groups[0], "pay")
    export.grant("staff", "pay")
    for user in users:
        export.join(user, "f")
        export.join(user, "staff")

    title = f"{user_count:,} users drop out of {group_count:,} groups"
    printed = check(title, export, shortest=1, seconds=10)
    names = ", ".join(f'"{user}"' for user in users)
    lines = "".join(f'   "{group}": {names}\n' for group in groups)
    assert f"\n\nGroups that other users are no longer in:\n{lines}\nEveryone" in printed, title


check("a large company", company(), shortest=100 + 10 * 3)
check("a circle of 5,000 groups", circle(5_000), shortest=2)
check("5,000 memberships of her own", many_memberships(5_000), shortest=5_000)
check("a ring of 24 conflicts", ring_of_conflicts(24), shortest=24 + 12)
check_dropouts(user_count=100_000, group_count=3)
check_dropouts(user_count=3, group_count=100_000)
check_dropouts(user_count=1_000, group_count=1_000)
