part of needs

// Whether it takes at least `count` groups to cover all the parts before `end`.
spec fn parts_take(parts: [List<Need>], end: Int, count: Int) -> Bool {
  require end <= parts.size

  every rival: List<Size> {
    if every at in 0..end { covers(rival, parts[at]) } { rival.size >= count }
  }
}

// A cover's groups that meet this part's needs are of no use to the earlier parts.
proof fn one_more_part(parts: [List<Need>], at: Int, count: Int, more: Int) {
  require 0 <= at < parts.size, parts_take(parts, at, count), takes(parts[at], more)
  require every earlier in 0..at {
    every group: Size {
      not (is_used(group, parts[at]) and is_used(group, parts[earlier]))
    }
  }

  claim parts_take(parts, at + 1, count + more)

  prove every rival: List<Size> {
    if every done in 0..(at + 1) { covers(rival, parts[done]) } { rival.size >= count + more }
  } by {
    // The rival falls into a cover of this part, and a cover of the earlier ones.
    prove covers(rival, parts[at])
    cover_is_no_smaller(parts[at], more, rival.filter(group => is_used(group, parts[at])))
    rest = rival.filter(group => not is_used(group, parts[at]))
    prove every earlier in 0..at { covers(rest, parts[earlier]) } by {
      // The filter drops no group that an earlier part can use.
      prove every need in parts[earlier] {
        every group in need {
          is_used(group, parts[earlier]) and not is_used(group, parts[at])
        }
      }
    }
  }
}

// Whether the need's first `count` groups are in one set.
spec fn are_joined(sets: graph.UnionFind, need: Need, count: Int) -> Bool {
  every at, group in need {
    at >= count or sets.smallest_in_set(group) == sets.smallest_in_set(need[0])
  }
}
