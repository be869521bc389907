// Finds a few groups that meet every need, by branch and bound. This is the set cover problem.
import ./deadline { Deadline }
import ./search { tree_size, tree_size_grows }

part proofs/cover

// The groups that would each give back one resource. Any one of them meets the need.
pub type Need = List<Size>

pub spec fn meets(groups: [Size], need: [Size]) -> Bool {
  any group in need { groups.has(group) }
}

pub spec fn covers(groups: [Size], needs: [Need]) -> Bool {
  every need in needs { meets(groups, need) }
}

pub spec fn is_used(group: Size, needs: [Need]) -> Bool {
  any need in needs { need.has(group) }
}

// Whether every cover has at least `count` groups.
pub spec fn takes(needs: [Need], count: Int) -> Bool {
  every rival: List<Size> {
    if covers(rival, needs) { rival.size >= count }
  }
}

pub fn smallest_cover(needs: [Need]) -> List<Size> {
  proved require every need in needs { need.size > 0 }
  claim if succeeds { covers(result, needs) and takes(needs, result.size) }

  for limit in lower_bound(needs)..needs.size {
    if cover_within(needs, limit) is some(groups) { return groups }
  }

  needs.map(need => need[0])
}

// The groups that have been chosen, and the needs that are left, without the groups that have been
// ruled out.
data Branch { chosen: List<Size>, needs: List<Need> }

// Returns a cover that has at most `limit` groups, if there is one.
pub fn cover_within(needs: [Need], limit: Int) -> List<Size>? {
  claim fails or match result {
    some(groups) => covers(groups, needs) and groups.size <= limit
    none => takes(needs, limit + 1)
  }

  var pending: List<Branch> = [Branch { chosen: [], needs }]
  while not pending.is_empty() {
    invariant every branch in pending { branch.is_sound(needs) }
    invariant takes(needs, limit + 1) or any branch in pending { not branch.is_hopeless(limit) }
    decreases pending.sum(branch => tree_size(weight(branch.needs)))

    Deadline.check()
    var branch = pending.pop() else never
    spec before = branch
    counts = need_counts(branch.needs)
    put_hardest_first(edit branch.needs, counts)
    prove branch.is_sound(needs)
    prove branch.is_hopeless(limit) == before.is_hopeless(limit)
    if branch.chosen.size + lower_bound(branch.needs) > limit { continue }
    hardest = branch.needs.first() else return branch.chosen
    group = hardest.max_by(each => counts.get(each) else 0) else continue

    // Choosing the group is tried first. If that fails, so would any group that meets no more.
    rest = unmet(branch.needs, group)
    others = only_groups_of(rest, branch.needs)
    proof {
      prove is_used(group, branch.needs) and not is_used(group, rest)
      takes_either_way(branch.needs, rest, others, limit + 1 - branch.chosen.size)
      tree_size_grows(weight(rest), weight(branch.needs) - 1)
      tree_size_grows(weight(others), weight(branch.needs) - 1)
    }

    if not others.any(need => need.is_empty()) {
      pending.push(Branch { chosen: branch.chosen, needs: others })
    }

    pending.push(Branch { chosen: branch.chosen + [group], needs: rest })
  }

  none
}

// Taking the needs with the fewest choices first tightens the bound and saves guessing. A group
// that meets just one need is never better than another, so it isn't a real choice.
fn put_hardest_first(edit needs: List<Need>, counts: Map<Size, Int>) {
  claim weight(needs) == weight(old needs)
  claim every groups: List<Size> { covers(groups, needs) == covers(groups, old needs) }

  needs.sort_by_int(need => need.count(group => counts.get(group) != 1))
}

// The needs that this group doesn't meet.
pub fn unmet(needs: [Need], group: Size) -> List<Need> {
  claim every need in result { needs.has(need) and not need.has(group) }
  claim every need in needs { need.has(group) or result.has(need) }
  claim if is_used(group, needs) { weight(result) < weight(needs) }

  needs.filter(need => not need.has(group))
}

pub fn groups_in(needs: [Need]) -> Set<Size> {
  claim every group: Size { result.has(group) == is_used(group, needs) }

  var groups = Set<Size>()
  for need in needs { groups.extend(need) }
  groups
}

// The needs, with just the groups that meet one of `rest`.
fn only_groups_of(rest: [Need], needs: [Need]) -> List<Need> {
  claim has_only_groups_of(rest, needs, result)
  claim every groups: List<Size> {
    if covers(groups, result) { covers(groups, needs) }
  }

  claim every group: Size {
    if is_used(group, needs) and not is_used(group, rest) { weight(result) < weight(needs) }
  }

  useful = groups_in(rest)
  needs.map(need => need.filter(group => useful.has(group)))
}

// How many needs each group meets.
fn need_counts(needs: [Need]) -> Map<Size, Int> {
  var counts = Map<Size, Int>()
  for need in needs {
    for group in need { counts.increment(group) }
  }

  counts
}

// Counts some needs that share no group, and so take one each.
fn lower_bound(needs: [Need]) -> Size {
  claim takes(needs, result)

  var used = Set<Size>(), count = 0
  spec var apart: [Need] = []
  for need in needs {
    invariant takes(apart, count), every each in apart { needs.has(each) }
    invariant every each in apart {
      every group in each { used.has(group) }
    }

    if need.any(group => used.has(group)) { continue }
    proof takes_both(apart, count, [need], 1)
    spec apart = apart + [need]
    used.extend(need)
    count += 1
  }

  count
}
