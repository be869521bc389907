// Plans for separate parts of a directory one at a time, so that unrelated conflicts add to the
// search's time and don't multiply it.
//
// Any acceptable plan has to cut the chains within each part. So if the parts' own shortest plans
// are acceptable together, nothing is shorter. If they harm someone together, the parts that are to
// blame are joined, and planned again as one.
import graph
import ./chains { is_subset, leads_with_fewer_removed, subset_is_smaller }
import ./cut { Choice, Request, respects, with_ignored }
import ./deadline { Deadline, OutOfTime }
import ./directory { Directory, count_links }
import ./loss { Loss, find_loss, fewer_removals_spare_others, own_removals_add_no_harm }
import ./reach { walk }
import ./rules { is_only_own, size_of, spares_others }
import ./search { improve, is_plan, needs }

part proofs/parts

spec fn is_same_or_better(
  directory: Directory,
  request: Request,
  choices: [Choice],
  before: [Bool],
  after: [Bool],
) -> Bool {
  after == before
    or (is_plan(directory, request, choices, after) and size_of(after) < size_of(before))
}

// Returns a shortest plan, or none if the directory has to be searched as a whole. `own` is the
// person's own memberships that lead to the resource. `fallback` is what to print if time runs out,
// and is replaced by any shorter acceptable plan that turns up.
pub fn plan_in_parts(
  directory: Directory,
  request: Request,
  choices: [Choice],
  own: [Bool],
  edit fallback: List<Bool>,
) -> List<Bool>? {
  proved require choices.size == directory.links.size, request.is_in(directory)
  proved require every choice in choices { choice is :open | :kept }, respects(choices, own)
  proved require is_only_own(directory, request.person, own)
  claim is_same_or_better(directory, request, choices, old fallback, fallback)
  claim if succeeds and result is some(plan) {
    is_plan(directory, request, choices, plan) and needs(directory, request, choices, size_of(plan))
  }

  var part_of = split(directory, request, choices)
  parts = parts_with(own, part_of)
  var part_count = parts.size
  if part_count < 2 { return none }

  var plan = directory.no_links()
  for part in parts {
    plan_part(directory, request, choices, own, part_of, part, edit plan, edit fallback)
  }

  while find_loss(directory, plan, request.person) is some(loss) {
    invariant respects(choices, plan), part_of.size == choices.size

    // Within each part, no acceptable plan removes fewer links than this one does.
    invariant every each_part: Size {
      is_least_in(directory, request, choices, part_of, each_part, plan)
    }

    decreases part_count

    to_join = parts_with(cause_of(directory, plan, loss), part_of)
    if not 2 <= to_join.size < part_count { return none }
    part_count -= to_join.size - 1
    joined = to_join[0]
    spec before = part_of
    part_of = part_of.map(part => if to_join.has(part) { joined } else { part })
    proof joining_leaves_others(directory, request, choices, before, part_of, to_join, plan)
    plan_part(directory, request, choices, own, part_of, joined, edit plan, edit fallback)
  }

  // With this test, a poor split could cost time, but never give a wrong plan.
  if walk(directory, plan, request.person, :forward).has[request.resource] { return none }
  proof least_in_each_part(directory, request, choices, part_of, plan)
  plan
}

// Numbers each link's part. Two groups on the person's chains are in one part if a link joins them.
// But a group that reaches the resource by kept links alone joins nothing, since every chain has to
// be cut before it gets there.
fn split(directory: Directory, request: Request, choices: [Choice]) -> List<Size> {
  proved require choices.size == directory.links.size, request.is_in(directory)
  claim result.size == choices.size

  is_open = choices.map(choice => choice == :open)
  is_too_late = walk(directory, is_open, request.resource, :backward).has
  leads_there = walk(directory, directory.no_links(), request.resource, :backward).has
  is_off_course = directory.links.map(link => is_too_late[link.to] or not leads_there[link.to])
  is_on_course = walk(directory, is_off_course, request.person, :forward).has

  var sets = graph.UnionFind.new()
  for link in directory.links {
    if link.from != request.person and is_on_course[link.from] and is_on_course[link.to] {
      _ = sets.union(link.from, link.to)
    }
  }

  labels = sets.labels(directory.nodes.size)
  directory.links.map(link => labels[if link.from == request.person { link.to } else { link.from }])
}

// The parts that have any of these links.
fn parts_with(links: [Bool], part_of: [Size]) -> List<Size> {
  proved require links.size == part_of.size

  var parts = Set<Size>()
  for link, is_flagged in links {
    if is_flagged { parts.add(part_of[link]) }
  }

  parts.keys()
}

// Replaces what `plan` does in one part with a shortest plan for the chains in that part.
fn plan_part(
  directory: Directory,
  request: Request,
  choices: [Choice],
  own: [Bool],
  part_of: [Size],
  part: Size,
  edit plan: List<Bool>,
  edit fallback: List<Bool>,
) {
  proved require choices.size == directory.links.size, request.is_in(directory)
  proved require every choice in choices { choice is :open | :kept }
  proved require respects(choices, own), respects(choices, plan), part_of.size == choices.size
  proved require is_only_own(directory, request.person, own)
  proved require every other: Size {
    other == part or is_least_in(directory, request, choices, part_of, other, plan)
  }

  claim is_same_or_better(directory, request, choices, old fallback, fallback)
  claim respects(choices, plan)
  claim if succeeds {
    every each_part: Size {
      is_least_in(directory, request, choices, part_of, each_part, plan)
    }
  }

  within: List<Choice> = List.filled_by(choices.size, link => {
    if choices[link] == :open and part_of[link] != part { :ignored } else { choices[link] }
  })

  var best = List.filled_by(own.size, link => own[link] and part_of[link] == part)
  proof own_removals_add_no_harm(directory, directory.no_links(), best, request.person)
  proof part_bounds_plans(directory, request, choices, within, part_of, part)
  improve(directory, request, within, edit best) catch OutOfTime(stop) {
    offer(directory, request, choices, own, part_of, part, best, edit fallback)
    fail stop
  }

  offer(directory, request, choices, own, part_of, part, best, edit fallback)
  plan =
    List.filled_by(plan.size, link => if part_of[link] == part { best[link] } else { plan[link] })
  proof { subset_is_smaller(share(plan, part_of, part), best) }
}

// One part's plan makes a whole one, if the person is taken out of their groups in all the others.
// Unlike the other parts' plans, that can't conflict with it.
fn offer(
  directory: Directory,
  request: Request,
  _choices: [Choice],
  own: [Bool],
  part_of: [Size],
  part: Size,
  part_plan: [Bool],
  edit fallback: List<Bool>,
) {
  proved require request.is_in(directory), is_only_own(directory, request.person, own)
  proved require every choice in _choices { choice is :open | :kept }
  proved require part_of.size == own.size, respects(_choices, own), respects(_choices, part_plan)
  proved require spares_others(directory, part_plan, request.person)
  claim terminates
  claim is_same_or_better(directory, request, _choices, old fallback, fallback)

  whole = List.filled_by(own.size, link => part_plan[link] or (own[link] and part_of[link] != part))
  proof own_removals_add_no_harm(directory, part_plan, whole, request.person)
  if count_links(whole) >= count_links(fallback) { return }
  if not walk(directory, whole, request.person, :forward).has[request.resource] { fallback = whole }
}

// Some of the plan's links that are enough to cause the loss, with none to spare.
fn cause_of(directory: Directory, plan: [Bool], loss: Loss) -> List<Bool> {
  proved require plan.size == directory.links.size
  proved require loss.user < directory.nodes.size, loss.resource < directory.nodes.size
  claim if succeeds { result.size == plan.size }

  var cause = copy plan
  for link, is_removed in plan {
    if not is_removed { continue }
    Deadline.check()
    cause[link] = false
    if walk(directory, cause, loss.user, :forward).has[loss.resource] { cause[link] = true }
  }

  cause
}
