// Makes the search for a cover smaller. It drops the needs that others imply, and covers needs that
// share no group separately, so that they add to the search's time and don't multiply it.
import graph
import ./cover { Need, covers, takes }
import ./deadline { Deadline }
import ./ties { first_smallest_cover }

// Returns the same groups as `first_smallest_cover`, though not in order.
pub fn cover_in_parts(needs: [Need], node_count: Size) -> List<Size> {
  proved require node_count < 1 << 32, are_needs(needs, node_count)
  claim if succeeds { covers(result, needs) and takes(needs, result.size) }

  essential = without_implied(needs)
  part_of = split(essential, node_count)
  var chosen = List<Size>()
  for _, part in essential.group_by(need => part_of[need[0]]) {
    chosen.append(first_smallest_cover(part))
  }

  chosen
}

pub spec fn are_needs(needs: [Need], node_count: Int) -> Bool {
  every need in needs {
    need.size > 0 and every group in need { group < node_count }
  }
}

// Leaves out each need that has all the groups of another, and so is met whenever that one is.
// Nesting makes these common: whatever gives a group's resources gives those of the groups it's in.
fn without_implied(needs: [Need]) -> List<Need> {
  proved require every need in needs { need.size > 0 }
  claim if succeeds {
    every need in result { needs.has(need) }
  }

  claim every groups: List<Size> {
    if succeeds and covers(groups, result) { covers(groups, needs) }
  }

  var kept = List<Need>(), by_first_group = Map<Size, List<Need>>()
  for need in needs.sorted_by(each => each.size) {
    Deadline.check()
    if is_implied(need, by_first_group) { continue }
    kept.push(need)
    by_first_group.get_or_insert(need[0], []).push(need)
  }

  kept
}

fn is_implied(need: Need, by_first_group: Map<Size, List<Need>>) -> Bool {
  groups = Set.of(need)
  for first in need {
    others = by_first_group.get(first) else continue
    if others.any(other => other.all(group => groups.has(group))) { return true }
  }

  false
}

// Numbers each group's part. Two groups are in one part if they meet the same need.
fn split(needs: [Need], node_count: Size) -> List<Size> {
  proved require node_count < 1 << 32, are_needs(needs, node_count)
  claim result.size == node_count
  claim every need in needs {
    every group in need { result[group] == result[need[0]] }
  }

  var sets = graph.UnionFind.new()
  for need in needs {
    for group in need { _ = sets.union(need[0], group) }
  }

  sets.labels(node_count)
}
