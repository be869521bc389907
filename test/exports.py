"""Lets a script build an export, run the built program on it, and carry out its plan."""
import json
import os
import random
import re
import subprocess
import time


class Export:
    """A directory in which ann is to lose pay."""

    def __init__(self):
        self.groups = {}
        self.resources = {}

    def group(self, name):
        return self.groups.setdefault(name, {"users": set(), "subgroups": set()})

    def join(self, user, group):
        self.group(group)["users"].add(user)

    def nest(self, *groups):
        for inner, outer in zip(groups, groups[1:]):
            self.group(inner)
            self.group(outer)["subgroups"].add(inner)

    def grant(self, group, resource):
        self.group(group)
        self.resources.setdefault(resource, set()).add(group)

    def funnel(self, name, into):
        """Gives ann two ways into a group that's nested in `into`."""
        for way in (name + "a", name + "b"):
            self.join("ann", way)
            self.nest(way, name, into)

    def to_json(self):
        return json.dumps({
            "users": list(set().union(*(group["users"] for group in self.groups.values()))),
            "groups": [{"name": name, **group} for name, group in self.groups.items()],
            "resources": [{"name": r, "granted_to": to} for r, to in self.resources.items()],
        }, default=list)

    def group_access(self):
        """Each group's resources as bits, with pay as the lowest."""
        bits = dict.fromkeys(self.groups, 0)
        for bit, resource in enumerate(sorted(self.resources, key=lambda name: name != "pay")):
            for group in self.resources[resource]:
                bits[group] |= 1 << bit
        pending = list(self.groups)
        while pending:
            outer = pending.pop()
            for inner in self.groups[outer]["subgroups"]:
                if bits[outer] & ~bits[inner]:
                    bits[inner] |= bits[outer]
                    pending.append(inner)
        return bits

    def own_count(self):
        """How many of ann's own memberships lead to pay."""
        bits = self.group_access()
        return sum(bits[name] & 1 for name, group in self.groups.items() if "ann" in group["users"])

    def access(self):
        """Each user's resources, in the same form."""
        bits, access = self.group_access(), {}
        for name, group in self.groups.items():
            for user in group["users"]:
                access[user] = access.get(user, 0) | bits[name]
        return access


def hierarchy(seed, own):
    """5,000 users who are each in 5 of 2,000 groups, drawn at random and not built to be easy.

    A third of the groups are nested in two others, and a tenth are granted something. The top group
    is granted pay, and ann is in about `own` groups.
    """
    export, rng, groups = Export(), random.Random(seed), 2_000
    for group in range(1, groups):
        for _ in range(rng.choice([1, 1, 2])):
            export.nest(f"g{group}", f"g{rng.randrange(max(1, group // 2))}")
    for user in range(5_000):
        for _ in range(5):
            export.join(f"u{user}", f"g{rng.randrange(groups)}")
    for _ in range(own):
        export.join("ann", f"g{rng.randrange(groups // 2, groups)}")
    for resource in range(groups // 10):
        export.grant(f"g{rng.randrange(groups)}", f"r{resource}")
    export.grant("g0", "pay")
    export.grant("g3", "pay")
    return export


def company():
    """100,000 users, a million memberships, and 20,000 groups with circles among them."""
    export, rng = Export(), random.Random(1)
    for group in range(1, 20_000):
        export.nest(f"g{group}", f"g{group // 8}")
    for _ in range(2_000):
        export.nest(f"g{rng.randrange(20_000)}", f"g{rng.randrange(20_000)}")
    for _ in range(50):
        group = rng.randrange(20_000)
        export.nest(f"g{group // 64}", f"g{group}")
    for user in range(100_000):
        for _ in range(10):
            export.join(f"u{user}", f"g{rng.randrange(20_000)}")
    for resource in range(5_000):
        export.grant(f"g{rng.randrange(20_000)}", f"r{resource}")

    # Ann is in 100 busy groups. Each has a colleague who's in no other, so none can be cut off.
    export.grant("g0", "pay")
    for group in range(10_000, 10_100):
        export.join("ann", f"g{group}")
        export.join(f"loner{group}", f"g{group}")

    # She also has 20 funnels, in pairs of which a colleague needs one.
    for funnel in range(20):
        export.funnel(f"f{funnel}", "g0")
        export.join(f"colleague{funnel // 2}", f"f{funnel}")
    return export


def circle(size):
    """Every link on the way around would be a shorter plan, but bob needs each of them."""
    export = Export()
    export.nest(*(f"g{group}" for group in range(size)), "g0")
    export.funnel("f", "g0")
    export.join("bob", "f")
    export.grant(f"g{size - 1}", "pay")
    return export


def many_memberships(count):
    export = Export()
    for group in range(count):
        export.join("ann", f"g{group}")
        export.grant(f"g{group}", "pay")
    return export


def ring_of_conflicts(size):
    """Each colleague needs one of two neighboring funnels, so no part can be planned alone."""
    export = Export()
    export.grant("finance", "pay")
    for funnel in range(size):
        export.funnel(f"f{funnel}", "finance")
        export.join(f"u{funnel}", f"f{funnel}")
        export.join(f"u{funnel}", f"f{(funnel + 1) % size}")
    return export


def team(gifts):
    """Ann has pay by a team, which is in each of these groups. Each is paired with a resource."""
    export = Export()
    export.join("ann", "team")
    export.grant("team", "pay")
    for group, resource in gifts:
        export.nest("team", group)
        export.grant(group, resource)
    return export


def overlapping_groups(count):
    """The removal is plain, but each resource comes by three groups that are drawn at random."""
    rng = random.Random(count)
    return team((f"g{group}", f"r{resource}")
                for resource in range(3 * count) for group in rng.sample(range(count), 3))


def run(title, export, options=(), seconds=300):
    with open("export.json", "w") as file:
        file.write(export.to_json())
    started = time.monotonic()
    ran = subprocess.run([os.environ["PROGRAM"], *options, "export.json", "ann", "pay"],
                         capture_output=True, text=True, timeout=seconds)
    print(f"{title}: {time.monotonic() - started:.2f} s", flush=True)
    return ran


def carry_out(title, export, printed):
    """Makes the printed removals, checks what they do to everyone's access, and counts them."""
    removals = re.findall(r'^\d+\. Remove (user|group) "(.*)" from group "(.*)"$', printed, re.M)
    before = export.access()
    for kind, member, group in removals:
        export.groups[group]["users" if kind == "user" else "subgroups"].remove(member)
    after = export.access()
    assert before.pop("ann") & 1 and not after.pop("ann", 0) & 1, f"{title}: access didn't end"
    assert before == after, f"{title}: someone else's access changed"
    return len(removals)


def check(title, export, shortest, seconds=300):
    ran = run(title, export, seconds=seconds)
    assert ran.returncode == 0, f"{title}: exit code {ran.returncode}: {ran.stderr}"
    count = carry_out(title, export, ran.stdout)
    assert count == shortest, f"{title}: {count} removals, not {shortest}"
    return ran.stdout


def check_limited(title, export, limit):
    """With a time limit, a safe plan has to come within two seconds more. Returns its length."""
    own = export.own_count()
    ran = run(title, export, ["--time-limit", str(limit)], seconds=limit + 2)
    assert ran.returncode in (0, 4) and not ran.stderr, f"{title}: {ran.returncode}: {ran.stderr}"
    says_so = ran.stdout.endswith("have.\nThe time limit ran out, so a shorter plan may exist.\n")
    assert says_so == (ran.returncode == 4), f"{title}: the last line and the exit code disagree"
    count = carry_out(title, export, ran.stdout)
    assert count <= own, f"{title}: {count} removals, but her own {own} would do"
    return count
