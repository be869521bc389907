// Finds a few groups that meet every need, by branch and bound. This is the set cover problem.
import ./deadline { Deadline }

// The groups that would each give back one resource. Any one of them meets the need.
pub type Need = List<Size>

pub spec fn meets(groups: [Size], need: [Size]) -> Bool {
  any group in need { groups.has(group) }
}

pub spec fn covers(groups: [Size], needs: [Need]) -> Bool {
  every need in needs { meets(groups, need) }
}

// Whether every cover has at least `count` groups.
pub spec fn takes(needs: [Need], count: Int) -> Bool {
  every rival: List<Size> {
    if covers(rival, needs) { rival.size >= count }
  }
}

pub fn smallest_cover(needs: [Need]) -> List<Size> {
  proved require every need in needs { need.size > 0 }
  claim if succeeds { covers(result, needs) and takes(needs, result.size) }

  for limit in lower_bound(needs)..needs.size {
    if cover_within(needs, limit) is some(groups) { return groups }
  }

  needs.map(need => need[0])
}

// The groups that have been chosen, and the needs that are left, without the groups that have been
// ruled out.
data Branch { chosen: List<Size>, needs: List<Need> }

// Returns a cover that has at most `limit` groups, if there is one.
pub fn cover_within(needs: [Need], limit: Int) -> List<Size>? {
  claim fails or match result {
    some(groups) => covers(groups, needs) and groups.size <= limit
    none => takes(needs, limit + 1)
  }

  var pending: List<Branch> = [Branch { chosen: [], needs }]
  while not pending.is_empty() {
    Deadline.check()
    var branch = pending.pop() else never
    counts = need_counts(branch.needs)

    // A group that meets just one need is never better than another, so it isn't a real choice.
    // Taking the needs with the fewest choices first tightens the bound and saves guessing.
    branch.needs.sort_by_int(need => need.count(group => counts.get(group) != 1))
    if branch.chosen.size + lower_bound(branch.needs) > limit { continue }
    hardest = branch.needs.first() else return branch.chosen
    group = hardest.max_by(each => counts.get(each) else 0) else continue

    // Choosing the group is tried first. If that fails, so would any group that meets no more.
    rest = unmet(branch.needs, group)
    others = only_groups_of(rest, branch.needs)
    if not others.any(need => need.is_empty()) {
      pending.push(Branch { chosen: branch.chosen, needs: others })
    }

    pending.push(Branch { chosen: branch.chosen + [group], needs: rest })
  }

  none
}

// The needs that this group doesn't meet.
pub fn unmet(needs: [Need], group: Size) -> List<Need> { needs.filter(need => not need.has(group)) }

pub fn groups_in(needs: [Need]) -> Set<Size> {
  var groups = Set<Size>()
  for need in needs { groups.extend(need) }
  groups
}

// The needs, with just the groups that meet one of `rest`.
fn only_groups_of(rest: [Need], needs: [Need]) -> List<Need> {
  useful = groups_in(rest)
  needs.map(need => need.filter(group => useful.has(group)))
}

// How many needs each group meets.
fn need_counts(needs: [Need]) -> Map<Size, Int> {
  var counts = Map<Size, Int>()
  for need in needs {
    for group in need { counts.increment(group) }
  }

  counts
}

// Counts some needs that share no group, and so take one each.
fn lower_bound(needs: [Need]) -> Size {
  claim takes(needs, result)

  var used = Set<Size>(), count = 0
  for need in needs {
    if need.any(group => used.has(group)) { continue }
    used.extend(need)
    count += 1
  }

  count
}
