# Reviews

## 2027-01-07, of commit 58db7b7

**No bug found.**

### What I tried

- 49,000 small random exports with circles, odd names and every mix of the options, against a
  brute-force model of my own. Removals were safe and fewest. Additions, ties, losses, dropouts and
  exit codes matched, and shuffling the export changed nothing. The 23 given cases match too.
- Exports that are cut short at each byte, doubled, inside another, in UTF-16, or with repeated, null or
  misspelled fields. All were refused. A link, a slow pipe, a byte-order mark and a file replaced
  during the search did no harm. A full disk and a closed output exit with 3.
- Wrong and repeated options, names that are empty, begin with a dash or don't show, and huge limits.
- 184 requests with `--give-back-all` on 100,000 users and a million memberships. People in 10 groups
  took under 2 seconds, and in 40 under 20. On slow exports, every time limit was kept.

### For the owner to decide

README.md or NOTES.md names each of the first five, so they look deliberate, but each could hurt
someone. The first two use this export:

    {"users": ["ann", "bob"],
     "groups": [{"name": "A", "users": ["ann"]}, {"name": "B", "users": ["ann"]},
                {"name": "Team", "users": ["bob"], "subgroups": ["A", "B"]},
                {"name": "Dept", "subgroups": ["Team"]}, {"name": "News", "subgroups": ["Dept"]},
                {"name": "Finance", "users": ["bob"], "subgroups": ["Dept"]}],
     "resources": [{"name": "pay", "granted_to": ["Finance"]}]}

1. **Other people can lose a mailing list needlessly.** For `ann pay`, the plan takes Team out of Dept,
   so bob drops out of Dept and News. The report lists that, and exits with 0. Taking Dept out of
   Finance is as short, and costs bob nothing. `--keep-in` can't protect him. Should dropouts break ties?
2. **"Can't be kept in" may be true of just the plan that was chosen.** With `--keep-in Dept`, it makes
   the same removal, says that ann can't be kept in Dept, and exits with 5. Taking Dept out of Finance
   would keep her there. The ticket does ask for the same removals. This bears on the open question in
   NOTES.md.
3. **A name that only looks right can give "Nothing to remove".** If the export has both "José" with one
   accented letter and "José" with a combining accent, and only the second has pay, asking for the
   first exits with 0, and nothing shows that there's a twin. Should it warn?
4. **A script that leaves out `--` can take the help for a plan.** `revplan export.json -h pay`, for a
   user named `-h`, prints the help and exits with 0.
5. **With no time limit, some small exports take minutes.** README.md warns of both kinds. In each,
   `--time-limit 2` gave a plan that was just as short, with exit code 4.
   - 18 separate conflicts whose chains meet in one group took 200 seconds, and 20 weren't done after
     300. That's `multiplied_conflicts` in test/any_slow_search.py.
   - `--give-back-all` took 250 seconds where ann's team is in 25 projects' groups. Each project has
     three groups and a resource for each pair of them, and one group of each is also granted a shared
     wiki.
6. **A name with a private-use character from U+10FE80 to U+10FEFF can't be given on the command line.**
   For a user with such a name, it says that the export has no such user, and exits with 1. I don't
   count it as a bug, since it refuses and no real directory is likely to have one.
