# Reviews

## 2027-01-07, of commit 58db7b7

**No bug found.**

### What I tried

- 49,000 small random exports with circles, odd names and every mix of the options, against a
  brute-force model of my own. Removals were safe and fewest. Additions, ties, losses, dropouts and
  exit codes matched, and shuffling the export changed nothing. The 23 given cases match too.
- Exports that are cut short at each byte, doubled, inside another, in UTF-16, or with repeated, null or
  misspelled fields. All were refused. A link, a slow pipe, a byte-order mark and a file replaced
  during the search did no harm. A full disk and a closed output exit with 3.
- Wrong and repeated options, names that are empty, begin with a dash or don't show, and huge limits.
- 184 requests with `--give-back-all` on 100,000 users and a million memberships. People in 10 groups
  took under 2 seconds, and in 40 under 20. On slow exports, every time limit was kept.

### For the owner to decide

README.md or NOTES.md names each of the first five, so they look deliberate, but each could hurt
someone. The first two use this export:

    {"users": ["ann", "bob"],
     "groups": [{"name": "A", "users": ["ann"]}, {"name": "B", "users": ["ann"]},
                {"name": "Team", "users": ["bob"], "subgroups": ["A", "B"]},
                {"name": "Dept", "subgroups": ["Team"]}, {"name": "News", "subgroups": ["Dept"]},
                {"name": "Finance", "users": ["bob"], "subgroups": ["Dept"]}],
     "resources": [{"name": "pay", "granted_to": ["Finance"]}]}

1. **Other people can lose a mailing list needlessly.** For `ann pay`, the plan takes Team out of Dept,
   so bob drops out of Dept and News. The report lists that, and exits with 0. Taking Dept out of
   Finance is as short, and costs bob nothing. `--keep-in` can't protect him. Should dropouts break ties?
2. **"Can't be kept in" may be true of just the plan that was chosen.** With `--keep-in Dept`, it makes
   the same removal, says that ann can't be kept in Dept, and exits with 5. Taking Dept out of Finance
   would keep her there. The ticket does ask for the same removals. This bears on the open question in
   NOTES.md.
3. **A name that only looks right can give "Nothing to remove".** If the export has both "José" with one
   accented letter and "José" with a combining accent, and only the second has pay, asking for the
   first exits with 0, and nothing shows that there's a twin. Should it warn?
4. **A script that leaves out `--` can take the help for a plan.** `revplan export.json -h pay`, for a
   user named `-h`, prints the help and exits with 0.
5. **With no time limit, some small exports take minutes.** README.md warns of both kinds. In each,
   `--time-limit 2` gave a plan that was just as short, with exit code 4.
   - 18 separate conflicts whose chains meet in one group took 200 seconds, and 20 weren't done after
     300. That's `multiplied_conflicts` in test/any_slow_search.py.
   - `--give-back-all` took 250 seconds where ann's team is in 25 projects' groups. Each project has
     three groups and a resource for each pair of them, and one group of each is also granted a shared
     wiki.
6. **A name with a private-use character from U+10FE80 to U+10FEFF can't be given on the command line.**
   For a user with such a name, it says that the export has no such user, and exits with 1. I don't
   count it as a bug, since it refuses and no real directory is likely to have one.

## 2027-01-07, of commit 73244b4

**One bug found, of speed.** I saw no wrong plan.

### Bug: users who have nothing to do with a request turn a second's search into minutes

Ann and bob are in the same teams, two in each department. Each department heads a line of nested
groups of its own, and the last is granted pay. The other users are in flat groups that are granted
nothing, and are linked to none of those. Save this as make.py:

    import json, sys
    depts, depth, others = map(int, sys.argv[1:])
    groups = [{"name": f"other{g}", "users": [f"x{(g * 10 + i) % others}" for i in range(100)]}
              for g in range(others // 10)]
    for d in range(depts):
        inner = [f"team{d}a", f"team{d}b"]
        groups += [{"name": team, "users": ["ann", "bob"]} for team in inner]
        for level in range(depth):
            groups.append({"name": f"g{d}-{level}", "subgroups": inner})
            inner = [f"g{d}-{level}"]
    pay = {"name": "pay", "granted_to": [f"g{d}-{depth - 1}" for d in range(depts)]}
    users = ["ann", "bob"] + [f"x{i}" for i in range(others)]
    json.dump({"users": users, "groups": groups, "resources": [pay]}, sys.stdout)

Then run `python3 make.py 10 4 100000 | out/revplan - ann pay`. These are the release build's times:

| Arguments    | Ann's groups | Other users | Seconds |
|--------------|--------------|-------------|---------|
| 10 4 0       | 20           | none        | 0.6     |
| 10 4 1000    | 20           | 1,000       | 4       |
| 10 4 10000   | 20           | 10,000      | 36      |
| 10 4 100000  | 20           | 100,000     | **530** |
| 5 7 0        | 10           | none        | 0.15    |
| 5 7 100000   | 10           | 100,000     | **58**  |

**The right answer** is the same plan in a second or two. The other users can't affect it, the large
export is read in 0.2 seconds, and the output is the same byte for byte with them or without: 11
removals for 10 departments, and 6 for 5. README.md says that with 100,000 users and a million
memberships, which is this size, "a request for someone in 10 groups takes 1 to 3 seconds". It warns
of dozens of memberships, but not that unrelated users multiply the time.

**What the program did:** it printed the right plan, after up to nine minutes. `--time-limit 2` gave
one just as short, but with exit code 4.

It isn't only this shape, though few of my drawn exports were hard enough to show it. Two drawn
hierarchies, of 42 and 67 groups with ann in 12 and 14, each took under a second alone. Beside the
same 100,000 users, neither was done in 240.

### What else I tried

- The release build, on odd paths, pipes and options, and with closed or full standard streams. An
  interrupt, a hangup or a termination ends it at once, with no plan. A slow reader gets the whole plan.
- Every Unicode character as a name: each reads back as JSON, in order. Half a surrogate pair, repeats
  that are spelled with escapes, and a million open brackets are refused.
- For time alone: 63,000 drawn layered hierarchies with colleagues who share ann's groups, and 6,000
  drawn companies with `--give-back-all`. None of these small exports took over 3 seconds.
- A million users and ten million memberships, in 700 MB, took 8 seconds for someone in 10 groups.

### For the owner to decide

README.md names the first three, so they look deliberate. The exports start from test/exports.py.

1. **One hard part costs a time-limited plan all its easy savings.** Take `ring_of_conflicts(60)`, and
   add 20 groups in finance, each of which ann alone reaches by five teams. One removal for each would
   do, for 127 in all. `--time-limit 5` prints 207.
2. **So it does for additions.** `overlapping_groups(100)` gets 54 with `--give-back-all --time-limit 2`.
   Add 200 resources, each granted to a group of its own (app0 and so on) and to one group, zall, with
   ann's team in them all. One more addition would do, but it prints 254.
3. **The time limit doesn't bound the wait.** Ann's two teams are in a department of 100,000 users,
   which is in Old. Those users are also in New. Both Old and New are granted pay, and are in the same
   20,000 mailing lists. With 100,000 unrelated users too, `--time-limit 1` took 37 seconds, and exited
   with 0. A script that relies on the limit would be surprised.
4. **The blank Braille character, U+2800, is printed as it is.** A group name with it in place of a
   space can pass for another. That's like the look-alike letters that NOTES.md allows.
