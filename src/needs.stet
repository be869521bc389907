// Makes the search for a cover smaller. It drops the needs that others imply, and covers needs that
// share no group separately, so that they add to the search's time and don't multiply it.
import graph
import ./cover { Need, cover_is_no_smaller, covers, is_used, takes }
import ./deadline { Deadline }
import ./ties { first_smallest_cover }

part proofs/needs

// Returns the same groups as `first_smallest_cover`, though not in order.
pub fn cover_in_parts(needs: [Need], node_count: Size) -> List<Size> {
  proved require node_count < 1 << 32, are_needs(needs, node_count)
  claim if succeeds { covers(result, needs) and takes(needs, result.size) }

  essential = without_implied(needs)
  parts = split(essential, node_count)
  var chosen = List<Size>()
  for at, part in parts {
    invariant parts_take(parts, at, chosen.size),
      every done in 0..at { covers(chosen, parts[done]) }

    groups = first_smallest_cover(part)
    proof one_more_part(parts, at, chosen.size, groups.size)
    chosen.append(groups)
  }

  chosen
}

pub spec fn are_needs(needs: [Need], node_count: Int) -> Bool {
  every need in needs {
    need.size > 0 and every group in need { group < node_count }
  }
}

// Leaves out each need that has all the groups of another, and so is met whenever that one is.
// Nesting makes these common: whatever gives a group's resources gives those of the groups it's in.
fn without_implied(needs: [Need]) -> List<Need> {
  proved require every need in needs { need.size > 0 }
  claim if succeeds {
    every need in result { needs.has(need) }
  }

  claim every groups: List<Size> {
    if succeeds and covers(groups, result) { covers(groups, needs) }
  }

  var kept = List<Need>(), by_first_group = Map<Size, List<Need>>()
  shortest_first = needs.sorted_by(need => need.size)
  for at, need in shortest_first {
    // Each need so far has been kept, or is implied by one that has.
    invariant every done in 0..at {
      any other in kept { implies(other, shortest_first[done]) }
    }

    invariant every other in kept { needs.has(other) }
    invariant every _, others in by_first_group {
      every other in others { kept.has(other) }
    }

    Deadline.check()
    if is_implied(need, by_first_group) { continue }
    kept.push(need)
    by_first_group.get_or_insert(need[0], []).push(need)
  }

  prove every need in needs {
    any other in kept { implies(other, need) }
  }

  kept
}

spec fn implies(other: Need, need: Need) -> Bool {
  every group in other { need.has(group) }
}

fn is_implied(need: Need, by_first_group: Map<Size, List<Need>>) -> Bool {
  claim if result {
    any _, others in by_first_group {
      any other in others { implies(other, need) }
    }
  }

  groups = Set.of(need)
  for first in need {
    others = by_first_group.get(first) else continue
    if others.any(other => other.all(group => groups.has(group))) { return true }
  }

  false
}

// Divides the needs into as many parts as it can, so that no two parts share a group.
fn split(needs: [Need], node_count: Size) -> List<List<Need>> {
  proved require node_count < 1 << 32, are_needs(needs, node_count)
  claim every need in needs {
    any part in result { part.has(need) }
  }

  claim every part in result {
    every need in part { needs.has(need) }
  }

  claim every at, part in result {
    every earlier in 0..at {
      every group: Size {
        not (is_used(group, part) and is_used(group, result[earlier]))
      }
    }
  }

  part_of = number_parts(needs, node_count)
  needs.group_by(need => part_of[need[0]]).values()
}

// Numbers each group's part. Two groups are in one part if they meet the same need.
fn number_parts(needs: [Need], node_count: Size) -> List<Size> {
  proved require node_count < 1 << 32, are_needs(needs, node_count)
  claim result.size == node_count
  claim every need in needs {
    every group in need { result[group] == result[need[0]] }
  }

  var sets = graph.UnionFind.new()
  for at, need in needs {
    for joined, group in need {
      invariant every done in 0..at { are_joined(sets, needs[done], needs[done].size) }
      invariant are_joined(sets, need, joined)

      _ = sets.union(need[0], group)
    }
  }

  sets.labels(node_count)
}
