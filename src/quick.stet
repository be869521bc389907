// Finds groups that lead to some resources without a search, for when time has run out.
import ./chains { leads, leads_on, link_leads, stays_inside }
import ./directory { Directory }
import ./reach { walk }
import ./rules { any_leads, needs_each_group }

part proofs/quick

// Returns some of the groups that lead to all the resources between them, with none to spare.
// Earlier groups are preferred.
pub fn quick_cover(
  directory: Directory,
  removed: [Bool],
  groups: [Size],
  resources: [Size],
) -> List<Size> {
  proved require removed.size == directory.links.size
  proved require every group in groups { group < directory.nodes.size }
  proved require every resource in resources {
    resource < directory.nodes.size and any_leads(directory, removed, groups, resource)
  }

  claim terminates
  claim every group in result { groups.has(group) }
  claim every resource in resources { any_leads(directory, removed, result, resource) }
  claim needs_each_group(directory, removed, result, resources)

  // A resource gets the first group that leads to it, and later groups are chosen first. So no
  // group that's chosen afterward leads to that resource too.
  first = first_leading(directory, removed, groups)
  var chosen = List<Size>(), given = Set<Size>()
  latest_first = resources.sorted_by(resource => -first[resource])

  // For each chosen group, the resource that only it leads to.
  spec var reasons: [Size] = []
  for at, resource in latest_first {
    invariant every node in 0..directory.nodes.size {
      given.has(node) == any_leads(directory, removed, chosen, node)
    }

    invariant every done in 0..at { given.has(latest_first[done]) }
    invariant reasons.size == chosen.size, every reason in reasons { resources.has(reason) }
    invariant every reason in reasons {
      every later in at..latest_first.size { first[latest_first[later]] <= first[reason] }
    }

    invariant every i, reason in reasons {
      chosen[i] == groups[first[reason]] and every other in chosen {
        leads(directory, removed, other, reason) == (other == chosen[i])
      }
    }

    if given.has(resource) { continue }
    group = groups[first[resource]]
    prove every reason in reasons { not leads(directory, removed, group, reason) }
    given.extend(walk(directory, removed, group, :forward).nodes)
    chosen.push(group)
    spec reasons = reasons + [resource]
  }

  chosen
}

// For each node, the position of the first of `starts` that leads to it, or `starts.size` if none
// does. It visits each node once, however many starts there are.
pub fn first_leading(directory: Directory, removed: [Bool], starts: [Size]) -> List<Size> {
  proved require removed.size == directory.links.size
  proved require every start in starts { start < directory.nodes.size }
  claim terminates
  claim result.size == directory.nodes.size
  claim every node, at in result {
    (at < starts.size) == any_leads(directory, removed, starts, node)
  }

  claim every node, at in result {
    (at == starts.size or (at < starts.size and leads(directory, removed, starts[at], node)))
      and every earlier in 0..at { not leads(directory, removed, starts[earlier], node) }
  }

  var first: List<Size> = List.filled(directory.nodes.size, starts.size)
  for at, start in starts {
    // This is why a later start can stop at the nodes that have been visited.
    invariant every id in 0..removed.size { is_followed(directory, removed, first, id) }

    var pending: List<Size> = [start]
    while not pending.is_empty() {
      invariant first.size == directory.nodes.size,
        is_led_to(directory, removed, starts, first, at + 1)

      // Every earlier start has been visited, in its own turn or before.
      invariant every done in 0..at { first[starts[done]] <= done }
      invariant first[start] <= at or pending.has(start)
      invariant every node in pending {
        node < first.size and leads(directory, removed, start, node)
      }

      invariant every id, link in directory.links {
        is_followed(directory, removed, first, id)
          or (first[link.from] == at and pending.has(link.to))
      }

      decreases (first.count(position => position > at), pending.size)

      node = pending.pop() else never
      if first[node] <= at { continue }
      first[node] = at
      next = next_nodes(directory, removed, node)
      prove every each in next { leads(directory, removed, start, each) } by {
        leads_on(directory, removed, start, node, each)
      }

      pending.append(next)
    }
  }

  proof no_earlier_start_leads(directory, removed, starts, first)
  first
}

fn next_nodes(directory: Directory, removed: [Bool], node: Size) -> List<Size> {
  proved require removed.size == directory.links.size, node < directory.nodes.size
  claim every next in result {
    next < directory.nodes.size and leads(directory, removed, node, next)
  }

  claim every id, link in directory.links {
    link.from != node or removed[id] or result.has(link.to)
  }

  kept = directory.links_from[node].filter(id => not removed[id])
  prove every id in kept { leads(directory, removed, node, directory.links[id].to) } by {
    link_leads(directory, removed, id)
  }

  kept.map(id => directory.links[id].to)
}
