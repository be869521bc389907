# Notes

## Open questions about the spec
None.

## Rules that must always hold
1. Once the plan is carried out, the person can't reach the resource by any chain, whenever the search was stopped.
2. With all the removals applied together, everyone else has exactly the access that they had, to every resource, whenever the search was stopped.
3. A plan only removes memberships that exist. If it comes with exit code 0, no shorter plan keeps rules 1 and 2, and a plan that may not be shortest says so.
4. I'm told everything else that the person would lose, and nothing that they'd keep.
5. Groups that are nested in a circle never hang the search or hide a chain.
6. An export that's damaged or ambiguous is refused, so I never get a plan that's based on a guess.
7. I'm told of every other user who drops out of a group, and of none who stays in it.

## Other rules
- Being in a group isn't access. A plan may make other people drop out of a group, as long as they keep every resource.
- The person's other losses are reported, and don't break ties.
- Names that only look alike, such as with a Latin and a Cyrillic "a", are accepted as different names.
- SECONDS is written in digits alone, so "+3" is refused, and it may be of any size.
- Names are compared exactly, so "Ann" isn't "ann". A user, a group and a resource may share a name.
- Only groups are granted resources, and a plan never removes a grant.
- A membership that's listed twice is one membership, and takes one removal.
- The order of the export never affects the output of a search that finishes. Among equally short plans that change the nesting of groups, the choice is repeatable but has no other meaning.
- Names are printed as JSON strings. Quotes, backslashes and characters that don't show are escaped: controls, direction marks, zero-width characters, private and unassigned codes, and every space but the ordinary one.
