// Breaks ties among the smallest covers.
import ./cover { Need, cover_within, covers, groups_in, meets, smallest_cover, takes, unmet }
import ./deadline { Deadline }

// Of the smallest covers, returns the one that comes first once each has its groups in order. It
// takes the groups in turn, and chooses each one that can still be part of a smallest cover.
pub fn first_smallest_cover(needs: [Need]) -> List<Size> {
  proved require every need in needs { need.size > 0 }
  claim if succeeds { covers(result, needs) and takes(needs, result.size) }

  // `chosen` and `others` are always a smallest cover together, in which `others` meets what's
  // left.
  var chosen = List<Size>(), others = smallest_cover(needs), left = copy needs
  var untried = groups_in(needs).keys().sorted()
  while not untried.is_empty() {
    invariant covers(others, left), takes(needs, chosen.size + others.size)
    invariant every need in needs { meets(chosen, need) or left.has(need) }
    decreases untried.size

    Deadline.check()
    group = untried[0]
    rest = unmet(left, group)

    // A later group that meets none of the rest is no use beside this one, or in place of it.
    useful = groups_in(rest)
    untried = untried[1..].filter(later => useful.has(later))
    if others.has(group) {
      others.retain(other => other != group)
    } else {
      others = cover_within(rest, others.size - 1) else continue
    }

    chosen.push(group)
    left = rest
  }

  chosen + others
}
