// Finds groups that lead to some resources without a search, for when time has run out.
import ./chains { leads }
import ./directory { Directory }
import ./reach { walk }
import ./rules { any_leads, needs_each_group }

// Returns some of the groups that lead to all the resources between them, with none to spare.
// Earlier groups are preferred.
pub fn quick_cover(
  directory: Directory,
  removed: [Bool],
  groups: [Size],
  resources: [Size],
) -> List<Size> {
  proved require removed.size == directory.links.size
  proved require every group in groups { group < directory.nodes.size }
  proved require every resource in resources {
    resource < directory.nodes.size and any_leads(directory, removed, groups, resource)
  }

  claim terminates
  claim every group in result { groups.has(group) }
  claim every resource in resources { any_leads(directory, removed, result, resource) }
  claim needs_each_group(directory, removed, result, resources)

  // A resource gets the first group that leads to it, and later groups are chosen first. So no
  // group that's chosen afterward leads to that resource too.
  first = first_leading(directory, removed, groups)
  var chosen = List<Size>(), is_given = List.filled(directory.nodes.size, false)
  for resource in resources.sorted_by(each => -first[each]) {
    if is_given[resource] { continue }
    group = groups[first[resource]]
    for node in walk(directory, removed, group, :forward).nodes { is_given[node] = true }
    chosen.push(group)
  }

  chosen
}

// For each node, the position of the first of `starts` that leads to it, or `starts.size` if none
// does. It visits each node once, however many starts there are.
pub fn first_leading(directory: Directory, removed: [Bool], starts: [Size]) -> List<Size> {
  proved require removed.size == directory.links.size
  proved require every start in starts { start < directory.nodes.size }
  claim terminates
  claim result.size == directory.nodes.size
  claim every node, at in result {
    (at < starts.size) == any_leads(directory, removed, starts, node)
  }

  claim every node, at in result {
    (at == starts.size or (at < starts.size and leads(directory, removed, starts[at], node)))
      and every earlier in 0..at { not leads(directory, removed, starts[earlier], node) }
  }

  var first: List<Size> = List.filled(directory.nodes.size, starts.size)
  for at, start in starts {
    var pending: List<Size> = [start]
    while not pending.is_empty() {
      node = pending.pop() else never
      if first[node] <= at { continue }
      first[node] = at
      for link in directory.links_from[node] {
        if not removed[link] { pending.push(directory.links[link].to) }
      }
    }
  }

  first
}
