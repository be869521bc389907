#!/usr/bin/env python3
"""Gives back access in large exports, with and without a time limit, and checks the additions."""
import random
import re
import resource

from exports import carry_out, overlapping_groups, ring_of_conflicts, run, team


def check_additions(title, export, printed):
    """Checks that the additions are allowed, give back all that can be, and are each needed."""
    had = export.access()["ann"]
    carry_out(title, export, printed)
    lost = had & ~export.access().get("ann", 0)

    # In these exports, ann reached every group that's granted anything.
    gives = {group: bits for group, bits in export.group_access().items() if not bits & 1}
    added = re.findall(r'^\d+\. Add user "ann" to group "(.*)"$', printed, re.M)
    once = twice = 0
    for group in added:
        twice |= once & gives[group]
        once |= gives[group]
    assert not once & ~had, f"{title}: she gained an access"
    assert not any(bits & lost & ~once for bits in gives.values()), f"{title}: more could come back"
    assert all(gives[group] & lost & ~twice for group in added), f"{title}: an addition is spare"
    return added


def check_fewest(title, export, count):
    ran = run(title, export, ["--give-back-all"], seconds=30)
    assert ran.returncode == 0, f"{title}: exit code {ran.returncode}: {ran.stderr}"
    assert len(check_additions(title, export, ran.stdout)) == count, title


def check_stopped(title, export, limit):
    ran = run(title, export, ["--give-back-all", "--time-limit", str(limit)], seconds=limit + 2)
    assert ran.returncode == 4 and not ran.stderr, f"{title}: {ran.returncode}: {ran.stderr}"
    assert ran.stdout.endswith("have.\nThe time limit ran out, so a shorter plan may exist.\n"), title
    check_additions(title, export, ran.stdout)


def check_kept(title, export, groups, options, exit_code, count):
    keeping = [f"--keep-in={group}" for group in groups]
    ran = run(title, export, ["--give-back-all", *keeping, *options], seconds=30)
    assert ran.returncode == exit_code, f"{title}: exit code {ran.returncode}: {ran.stderr}"
    kept = re.findall(r'to group "(.*)"\n   Keeps them in it, as asked$', ran.stdout, re.M)
    assert kept == sorted(groups), f"{title}: she isn't kept in just the named groups"
    assert len(check_additions(title, export, ran.stdout)) == count, title


def own_groups(count):
    """Each resource comes by one or two groups of its own."""
    return team((f"{way}{i}", f"r{i}") for i in range(count) for way in "ab"[:1 + i % 2])


def ring(size):
    """Each resource comes by two neighboring groups, whose names are in no order."""
    groups = [f"g{group}" for group in random.Random(1).sample(range(size), size)]
    return team((groups[i - way], f"r{i}") for i in range(size) for way in (0, 1))


def ladder(depth):
    """Each group is in the one before it, and has a resource, so the last gives them all."""
    # With the innermost declared first, `group_access` takes one pass.
    groups = [f"g{i:06}" for i in reversed(range(depth))]
    export = team((group, f"r{group}") for group in groups)
    export.nest(*groups)
    return export


def seconds_to_run(title, export, options):
    """The program's processor time, which a busy machine doesn't stretch."""
    before = sum(resource.getrusage(resource.RUSAGE_CHILDREN)[:2])
    assert run(title, export, options).returncode == 0, title
    return sum(resource.getrusage(resource.RUSAGE_CHILDREN)[:2]) - before


crowded = own_groups(200)
for user in range(100_000):
    crowded.join(f"u{user}", "team")
    crowded.join(f"u{user}", f"a{user % 200}")
plain = seconds_to_run("a team of 100,000", crowded, [])
assert seconds_to_run("the same, giving back", crowded, ["--give-back-all"]) < plain + 1
check_fewest("200 resources", crowded, count=200)
check_fewest("20,000 resources", own_groups(20_000), count=20_000)
check_fewest("a ring of 201 resources", ring(201), count=101)
check_fewest("a ladder of 3,000", ladder(3_000), count=1)

# Without being named, each of these would lose a tie to its twin.
twins = [f"b{i}" for i in range(1, 20_000, 2)]
check_kept("10,000 kept groups", own_groups(20_000), twins, [], exit_code=0, count=20_000)
check_kept("the same with no search", own_groups(20_000), twins, ["--time-limit", "0"],
           exit_code=4, count=20_000)

check_stopped("20,000 resources with no search", own_groups(20_000), limit=0)
check_stopped("300 overlapping groups", overlapping_groups(300), limit=1)
check_stopped("10,000 overlapping groups", overlapping_groups(10_000), limit=1)
check_stopped("a ring of 20,001 resources", ring(20_001), limit=1)
check_stopped("a ladder of 50,000", ladder(50_000), limit=1)

# Both searches are slow here, and they have to share the limit.
both = ring_of_conflicts(60)
overlapping = overlapping_groups(300)
both.groups.update(overlapping.groups)
for name, groups in overlapping.resources.items():
    both.resources.setdefault(name, set()).update(groups)
check_stopped("slow removals and slow additions", both, limit=3)
