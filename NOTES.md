# Notes

## Open questions about the spec
- What should `--keep-in` do with a group that still leads to the resource after the removals, such as the very team that the person leaves? The ticket says to add them to every named group that they lose, but that would give the access back, against SPEC.md and rule 1. So that one addition isn't made. The rest of the plan is printed, a section names the group, and the exit code is 5, as for a named resource that can't be given back. Would you prefer an error and no plan?

## Rules that must always hold
1. Once the plan is carried out, with its additions, the person can't reach the resource by any chain, and reaches no resource or group that they didn't before, whenever the search was stopped.
2. With all the removals and additions applied together, everyone else has exactly the access that they had, to every resource, whenever the search was stopped.
3. A plan only removes memberships that exist. Unless it says that time ran out, no fewer removals keep rules 1 and 2, and no fewer additions keep rules 8 and 9 after those removals. A plan that says so never comes with exit code 0.
4. I'm told every other resource and group that the person would lose once every printed step is made, and nothing that they'd keep.
5. Groups that are nested in a circle never hang the search or hide a chain.
6. An export that's damaged or ambiguous is refused, so I never get a plan that's based on a guess.
7. I'm told of every other user who drops out of a group, and of none who stays in it.
8. Every wanted resource that an allowed addition can give back is given back, and I'm told of each one that can't be, whenever the search was stopped. No addition can be spared, apart from those of rule 9.
9. Every `--keep-in` group that the removals cost the person gets its own addition if that's allowed, and I'm told of each one where it isn't, whenever the search was stopped.

## Other rules
- Being in a group isn't access. A plan may make other people drop out of a group, as long as they keep every resource.
- The person's other losses are reported, and don't break ties. Nor does what can be given back or kept: the removals are chosen first, even if others as few would need fewer additions, or let the person stay in a named group.
- An addition is allowed only into a group that the person reached before, and that doesn't lead to the resource after the removals.
- Of several wrong `--give-back` names, the first is reported. If there's none, the first wrong `--keep-in` name is.
- If time runs out while the additions are searched for, they're the same ones that would have followed those removals with no search.
- Names that only look alike, such as with a Latin and a Cyrillic "a", are accepted as different names.
- SECONDS is written in digits alone, so "+3" is refused, and it may be of any size.
- Names are compared exactly, so "Ann" isn't "ann". A user, a group and a resource may share a name.
- Only groups are granted resources, and a plan never removes a grant.
- A membership that's listed twice is one membership, and takes one removal.
- The order of the export never affects the output of a search that finishes. Among equally short plans that change the nesting of groups, the choice is repeatable but has no other meaning.
- Names are printed as JSON strings. Quotes, backslashes and characters that don't show are escaped: controls, direction marks, zero-width characters, private and unassigned codes, and every space but the ordinary one.
