part of cover

spec fn weight(needs: [Need]) -> Int { needs.sum(need => need.size) }

// Whether the chosen groups, and any that meet what's left, meet all of `needs`.
spec fn Branch.is_sound(self, needs: [Need]) -> Bool {
  every groups: List<Size> {
    if covers(groups, @needs) and every group in @chosen { groups.has(group) } {
      covers(groups, needs)
    }
  }
}

spec fn Branch.is_hopeless(self, limit: Int) -> Bool { takes(@needs, limit + 1 - @chosen.size) }

pub proof fn cover_is_no_smaller(needs: [Need], count: Int, rival: List<Size>) {
  require takes(needs, count), covers(rival, needs)
  claim rival.size >= count
}

pub proof fn smallest_has_no_idle_group(needs: [Need], groups: List<Size>) {
  require covers(groups, needs), takes(needs, groups.size)
  claim every group in groups { is_used(group, needs) }

  cover_is_no_smaller(needs, groups.size, groups.filter(group => is_used(group, needs)))
}

// If two lists of needs share no group, any cover of both falls into a cover of each.
proof fn takes_both(a: [Need], a_count: Int, b: [Need], b_count: Int) {
  require takes(a, a_count), takes(b, b_count)
  require every need in b {
    every group in need { not is_used(group, a) }
  }

  claim takes(a + b, a_count + b_count)

  prove every rival: List<Size> {
    if covers(rival, a + b) { rival.size >= a_count + b_count }
  } by {
    prove covers(rival, a)
    prove covers(rival, b)
    cover_is_no_smaller(a, a_count, rival.filter(group => is_used(group, a)))
    cover_is_no_smaller(b, b_count, rival.filter(group => not is_used(group, a)))
  }
}

// A cover either has just groups that meet one of `rest`, or has one to spare once it covers those.
proof fn takes_either_way(needs: [Need], rest: [Need], others: [Need], count: Int) {
  require has_only_groups_of(rest, needs, others), every need in rest { needs.has(need) }
  claim if takes(rest, count - 1) and takes(others, count) { takes(needs, count) } by {
    prove every rival: List<Size> {
      if covers(rival, needs) { rival.size >= count }
    } by {
      if every group in rival { is_used(group, rest) } {
        prove every i in 0..others.size { meets(rival, others[i]) } by {
          prove meets(rival, needs[i])
        }

        cover_is_no_smaller(others, count, rival)
      } else {
        prove covers(rival, rest)
        cover_is_no_smaller(rest, count - 1, rival.filter(group => is_used(group, rest)))
      }
    }
  }
}

spec fn has_only_groups_of(rest: [Need], needs: [Need], others: [Need]) -> Bool {
  others.size == needs.size and every i in 0..needs.size {
    (every group in others[i] { needs[i].has(group) })
      and every group in needs[i] { others[i].has(group) == is_used(group, rest) }
  }
}
