# Notes

## Open questions about the spec
- **Is being in a group "access"?** Here it isn't: access means resources. So a plan may take a group out of another even though other people then drop out of the outer group, as long as each of them still reaches every resource that they did. If a group matters in itself, as a mailing list does, list it as a resource that's granted to that group.
- **Should the person's other losses count?** Here they don't. The spec asks for the fewest removals, so those losses are reported and not minimized, even between plans of equal length.
- **What should happen when the shortest plan takes too long to find?** Here the search goes on, silently, for as long as it takes, since the spec allows no longer plan. README.md says when that happens. The alternative is a time limit, after which it prints the best plan so far and says that a shorter one may exist. That plan would still end the access and harm nobody.
- **Should names that only look alike be refused?** Here they aren't. "Finance" with a Cyrillic "а", or "Zoë" with a separate accent, is another name, and is printed as it is, so a reader could take it for its twin. The alternatives are to refuse an export that has such a pair, or to escape everything but ASCII.

## Rules that must always hold
1. Once the plan is carried out, the person can't reach the resource by any chain.
2. With all the removals applied together, everyone else has exactly the access that they had, to every resource.
3. A plan only removes memberships that exist, and no shorter plan keeps rules 1 and 2.
4. I'm told everything else that the person would lose, and nothing that they'd keep.
5. Groups that are nested in a circle never hang the search or hide a chain.
6. An export that's damaged or ambiguous is refused, so I never get a plan that's based on a guess.

## Other rules
- Names are compared exactly, so "Ann" isn't "ann". A user, a group and a resource may share a name.
- Only groups are granted resources, and a plan never removes a grant.
- A membership that's listed twice is one membership, and takes one removal.
- The order of the export never affects the output. Among equally short plans that change the nesting of groups, the choice is repeatable but has no other meaning.
- Names are printed as JSON strings. Quotes, backslashes and characters that don't show are escaped: controls, direction marks, zero-width characters, private and unassigned codes, and every space but the ordinary one.
