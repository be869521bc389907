# revplan

Finds the fewest group membership removals that end one user's access to one resource, and leave
everyone else's access as it is. It prints a plan, and changes nothing.

Build it with `stet release -o out/revplan`, and run it as `revplan EXPORT USER RESOURCE`:

    $ out/revplan examples/office.json ann payroll
    To end the access of user "ann" to resource "payroll", make 2 removals:

    1. Remove user "ann" from group "Audit"
       Cuts "ann" > "Audit" > "Finance" > "payroll"
    2. Remove group "Contractors" from group "Finance"
       Cuts "ann" > "Budget" > "Contractors" > "Finance" > "payroll"

    Other resources that user "ann" loses:
       "ledger"

    Groups that user "ann" is no longer in:
       "Audit"
       "Finance"

    Everyone else keeps exactly the access they have.

Each removal is shown with one chain that only it cuts. If removing just the user's own memberships
is as short as any plan, that's the one you get.

It exits with 0 for a plan or if there's no access to end, 1 if the export has no such user or
resource, 2 for a wrong command line or an export that's unreadable or invalid, and 3 if the plan
couldn't be printed.

## The export

EXPORT is a JSON file, or `-` for standard input.

    {
      "users": ["ann", "bob"],
      "groups": [
        {"name": "Clerks", "users": ["ann"]},
        {"name": "Finance", "users": ["bob"], "subgroups": ["Clerks"]}
      ],
      "resources": [{"name": "payroll", "granted_to": ["Finance"]}]
    }

A group's `users` and `subgroups` are its direct members, and either may be left out. Here Clerks is
in Finance, so ann reaches payroll. Groups may be nested in circles. Every name has to be declared
exactly once, and an unknown field is refused.

## How it searches

A maximum flow gives the fewest removals that would cut every chain (src/cut.stet). If those would
cost someone else an access (src/loss.stet), the search tries the membership that's to blame both
ways (src/search.stet). Unrelated conflicts are settled separately (src/parts.stet).

With 100,000 users and a million memberships, an ordinary request takes 1 to 3 seconds and 100 MB,
and one that needs 130 removals takes 10 to 30 seconds. The search is exact and has no time limit,
so two kinds of contrived directory are slow:

- Dozens of removals that all conflict with each other take exponential time. A ring of 30 takes
  under 10 seconds, and one of 36 over a minute.
- Nesting that's thousands deep, and that someone else needs all of, takes quadratic time. A depth of
  5,000 takes 2 seconds, and 20,000 under a minute.

## What's proved

These hold for every directory, once it has been read, with chains of any length and any circles.
The terms are defined in src/rules.stet and src/chains.stet, and the claims are on `shortest_plan`
and `lost_by`.

- The plan removes only memberships, and afterward no chain leads from the user to the resource.
- With all the removals applied together, every other user reaches exactly the resources that they
  did before.
- No plan that does both is shorter.
- The search always ends, though nothing is proved about how soon.
- The resources and groups that are worked out as the user's losses are exactly those that the user
  reached before and doesn't afterward.

## What's only tested

- Reading the export, looking up the two names, printing the plan and the losses, the example chains
  and the rule for ties.
- That it doesn't crash. Indexes and arithmetic are checked at run time, so a bug there would stop
  the program without a plan.

The tests also compare plans with a slow model's on generated directories, and carry out the built
program's plans on large ones.
