# revplan

Finds the fewest group membership removals that end one user's access to one resource, and leave
everyone else's access as it is. It prints a plan, and changes nothing.

Build it with `stet release -o out/revplan`, and run it as

    revplan [--time-limit SECONDS] [--give-back-all | --give-back NAME...] [--keep-in GROUP...]
      EXPORT USER RESOURCE

For example:

    $ out/revplan examples/office.json ann payroll
    To end the access of user "ann" to resource "payroll", make 2 removals:

    1. Remove user "ann" from group "Audit"
       Cuts "ann" > "Audit" > "Finance" > "payroll"
    2. Remove group "Contractors" from group "Finance"
       Cuts "ann" > "Budget" > "Contractors" > "Finance" > "payroll"

    Other resources that user "ann" loses:
       "ledger"

    Groups that user "ann" is no longer in:
       "Audit"
       "Finance"

    Everyone else keeps exactly the access they have.

Each removal is shown with one chain that only it cuts. If removing just the user's own memberships
is as short as any plan, that's the one you get.

Other people keep every resource, but may drop out of a group. If any do, they're named after the
user's own groups:

    Groups that other users are no longer in:
       "Finance": "cy", "dee"
       "Treasury": "cy"

It exits with 0 for a shortest plan or if there's no access to end, 1 if the export has no such user,
resource or group or the user doesn't reach one that `--give-back` or `--keep-in` names, 2 for a wrong
command line or an export that's unreadable or invalid, 3 if the plan couldn't be printed, and 4 for a
plan that may not be shortest. It's 5 in place of 0 or 4 if a resource that `--give-back` names can't
be given back, or the user can't be kept in a group that `--keep-in` names.

A script should put `--` before EXPORT, and write `--give-back=NAME` and `--keep-in=GROUP`, or a name
that begins with a dash is taken for an option, and `-h` prints the help and exits with 0.

## Giving back other access

`--give-back-all` asks for every other resource that the removals cost the user. `--give-back NAME`,
which may be repeated, asks for just those that it names. It can't name RESOURCE, and the two options
can't be used together. The removals stay the same, and these sections follow them, unless empty:

    Then, to give back other access, make 2 additions:

    2. Add user "ann" to group "Printers"
       Gives back "printer"
    3. Add user "ann" to group "Staff"
       Gives back "intranet", "wiki"

    Resources that can't be given back, and the groups that gave them:
       "ledger": "Finance", "Treasury"

The user is only added to groups that they reached before, and that don't lead to RESOURCE once all the
removals are made. You get the fewest such additions that give back all that's wanted and can be, and
of equally few, those whose sorted names come first. They may bring back resources that you didn't
name. The user's lists of losses then tell what's lost after the additions too.

## Keeping the user in groups

`--keep-in GROUP`, which may be repeated, names a group that the user reaches now and should stay in,
such as a mailing list. The removals stay the same. Each named group that they cost the user gets an
addition of its own, even if another addition leads to it. One that the user still reaches needs none.

    Then, to give back other access, make 2 additions:

    2. Add user "ann" to group "Newsletter"
       Keeps them in it, as asked
    3. Add user "ann" to group "Staff"
       Keeps them in it, as asked
       Gives back "intranet", "wiki"

It works alone, with either option to give back, and with any time limit. The other additions share
that section, and are chosen for the wanted resources that these don't give back.

A named group that still leads to RESOURCE after the removals gets no addition, since that would give
the access back. The rest of the plan is printed, the exit code is 5, and this follows the additions:

    Groups that user "ann" can't be kept in, as they lead to resource "payroll":
       "Finance"

## A time limit

The search can be slow. After 5 seconds it says so once, on standard error, and goes on until it has
a shortest plan.

With `--time-limit SECONDS`, it stops that many whole seconds after the export has been read. If it
hasn't finished, it prints the shortest acceptable plan that it has found, exits with 4, and adds a
last line:

    The time limit ran out, so a shorter plan may exist.

That plan is just as safe, and never has more removals than the user has memberships of their own that
lead to the resource. It may differ between runs. `--time-limit 0` does no search, and gives those
memberships. Reading the export and writing the report don't count toward the limit.

The one limit and the one notice cover the search for additions too. If time runs out in either
search, the additions may not be the fewest, but they give back just as much of what's wanted, and
none can be spared. Those that `--keep-in` asks for take no search, and are made all the same.

## The export

EXPORT is a JSON file, or `-` for standard input.

    {
      "users": ["ann", "bob"],
      "groups": [
        {"name": "Clerks", "users": ["ann"]},
        {"name": "Finance", "users": ["bob"], "subgroups": ["Clerks"]}
      ],
      "resources": [{"name": "payroll", "granted_to": ["Finance"]}]
    }

A group's `users` and `subgroups` are its direct members, and either may be left out. Here Clerks is
in Finance, so ann reaches payroll. Groups may be nested in circles. Every name has to be declared
exactly once, and an unknown field is refused.

## How it searches

A maximum flow gives the fewest removals that would cut every chain (src/cut.stet). If those would
cost someone else an access (src/loss.stet), the search tries a membership that's to blame both
ways, starting with those that have the most members behind them (src/search.stet). Conflicts are
settled separately where the user's chains to them share no membership that could be removed
(src/parts.stet). If time runs out there (src/deadline.stet), the parts' plans aren't yet known to be
safe together, so the plan has only the best part's, and the user's own memberships in the rest.

With 100,000 users and a million memberships, a request for someone in 10 groups takes 1 to 3
seconds and 100 MB, and one that needs 130 removals takes about 30 seconds. But the problem is
NP-hard, and the search is exact, so with no time limit it can run for longer than anyone would wait:

- **Time grows exponentially when dozens of the user's memberships lead to the resource,** and other
  people have it by the same groups. In random hierarchies of 5,000 users and 2,000 groups, 70 such
  memberships take 1 to 50 seconds. With 100, some take 3 seconds, and nearly half over two minutes.
- A small directory can be slow too. A ring of 30 removals that each conflict with the next takes
  about 10 seconds, and one of 36 two minutes. Separate conflicts multiply as well, if their chains
  meet in a group that has two ways on to the resource: 14 take 7 seconds, and each one doubles that.
- Nesting that's thousands deep, and that someone else needs all of, takes quadratic time. A depth of
  5,000 takes 3 seconds, and 20,000 about a minute.

Finding who drops out of groups (src/dropouts.stet) adds about a tenth of a second on that large
export. It takes quadratic time if a removal lies between thousands of users and thousands of groups.

Choosing additions (src/give_back.stet) is the set cover problem, which is NP-hard too. Resources that
share no group are settled separately (src/needs.stet), each part by branch and bound (src/cover.stet,
and src/ties.stet for the order of names). If time runs out, additions are chosen with no search,
preferring the groups nearest the user (src/quick.stet).

- With 100,000 users, 200 resources that have groups of their own add under a tenth of a second.
- **Time grows exponentially when many groups overlap.** With three resources for each group, and each
  resource granted to three groups at random, 60 groups take about a second, and 70 take 10.
- Time and memory are quadratic if thousands of groups each lead to thousands of wanted resources.
- Time is quadratic in the number of groups that `--keep-in` names: 60,000 take about 7 seconds.

## What's proved

The proofs run from the bytes of the export to the text that's printed. They hold for every export,
with chains of any length and any circles. `is_answer` in src/answer.stet joins them into one claim.

They take the request as given. That the command line is read into the right user, resource, time
limit, resources to give back and groups to keep is only tested.

**Reading** (src/export.stet)
- An export is accepted just when it's JSON of the right shape, declares no name twice, and lists no
  member that it doesn't declare.
- The directory that's searched has exactly the export's users, groups, resources, memberships and
  grants, each of them once.
- The plan is for the user and the resource of exactly the given names.
- If a valid export has both, the request is refused just when it names a resource to give back, or a
  group to keep, that the user doesn't reach now.

**The removals** (src/plan.stet, in the terms of src/rules.stet and src/chains.stet), even if time
runs out
- The plan removes only memberships, and afterward no chain leads from the user to the resource.
- With all the removals applied together, every other user reaches exactly the resources that they
  did before.
- No plan that does both is shorter, unless the report says that time ran out.
- The plan either removes just the user's own memberships that lead to the resource, or is shorter
  than that.

**The additions** (src/give_back.stet and src/outcome.stet), even if time runs out
- Each is to a group that the user reached before, and that doesn't lead to the resource after the
  removals.
- In the directory with all the removals and additions made, the user doesn't reach the resource, or
  any resource or group that they didn't before. Every other user has exactly the resources they had.
- They give back every lost resource that's asked for, if any such addition can.
- Each `--keep-in` group that the removals cost the user has one addition of its own, unless it leads
  to the resource after the removals.
- After those removals, no fewer additions would give back those resources and keep those groups,
  unless the report says that time ran out. Even then, none of them can be left out.

**The report** (src/explain.stet, and src/wording.stet for its text)
- It lists each of the plan's removals once, and no others. It says "Nothing to remove" just when the
  user has no access.
- Each removal comes with a real chain from the user to the resource, which it cuts and no other
  removal does.
- It lists each addition once, with exactly the resources that the removals cost the user and that the
  group leads to afterward. It says "Keeps them in it" under just the `--keep-in` groups.
- The groups that it says the user can't be kept in are exactly the `--keep-in` groups that the
  removals cost them and that still lead to the resource.
- It lists exactly the lost resources that are asked for and can't be given back, each with exactly the
  groups that are granted it and that the user reached before.
- In both lists, "can't" means after this plan's removals. Other removals, even as few, might allow it.
- The losses that it lists are exactly the other resources, and the groups, that the user reached
  before and doesn't after the removals and additions.
- It names every other user who reached a group before and doesn't afterward, once for each such
  group, and nobody else.
- It only says that time ran out if the timer stopped a search, and a timer with no limit never does.
- A printed name never holds a line feed, an escape code or any other byte below a space.

**The command** (src/main.stet)
- Apart from its help, it prints nothing on standard output but that report, once. For a command line
  that asks for a plan, it exits with 0, 4 or 5 just when the whole report was written.
- Of those, it's 5 if a `--give-back` resource can't be given back or the user can't be kept in a
  `--keep-in` group. Otherwise it's 4 if the report says that time ran out, and 0 if it doesn't.
- The timer is set to the request's limit. That the searches use that timer is only tested.
- It answers every such command line, unless the export can't be read, is invalid or lacks a name, or
  the user doesn't reach a resource or group that an option names.
- It never panics: no index is out of range, no number overflows and no recursion is too deep.
- Working out the answer always ends, with or without a time limit. That's proved with a countdown in
  place of the clock (src/proofs/answer.stet).

**Where the proofs stop.** They say nothing about how long the search takes, or about running out of
memory. They rely on the claims of Stet's libraries, such as its JSON reader, and on the operating
system. The format is defined by the types in src/export.stet, and the report's words by
src/wording.stet, so a mistake in those would be in the claims too. The claims about text suppose that
the library's `Int.hex` returns.

## What's only tested

- That those types and words are the ones that this page shows.
- Reading the command line, choosing the file or standard input, the error messages, and which of the
  codes 1, 2 and 3 goes with each. Which of several wrong names is reported.
- That `--keep-in` and the two options to give back don't change which removals are chosen.
- That of equally few additions, those whose names come first are chosen.
- That a search stops soon after its time limit, and never early. That a limit of 0 gives the user's
  own memberships, that a stopped search gives the best removals that it found, and that one which
  finishes in time prints what it would have anyway.
- The notice after 5 seconds.
- That the order of the export never affects the output of a search that finishes, and that lists are
  in the order of their names.
- That a printed name reads back as that name in JSON, and that the other characters which are unsafe
  for a terminal or don't show, such as direction marks and zero-width spaces, are escaped. Letters
  that only look alike, such as a Latin and a Cyrillic "a", are printed as they are.

The tests also compare printed removals, additions, losses and dropouts with a slow model's on
generated exports, and carry out the built program's plans on large ones.
