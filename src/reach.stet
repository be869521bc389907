// Follows chains of links.
import ./chains { is_linked, is_route, leads, leads_on, stays_inside }
import ./directory { Directory }

// Forward goes from a member to its groups and their resources, and backward goes the other way.
pub type Direction = forward | backward

// The nodes that a walk came to, both as a list and as a flag for each node of the directory.
pub data Reached { nodes: List<Size>, has: List<Bool> }

// Finds `start` and every node that a chain joins it to, without using the removed links. No node
// is visited twice, so a circle of groups costs no more than a line of them.
pub fn walk(directory: Directory, removed: [Bool], start: Size, direction: Direction) -> Reached {
  require removed.size == directory.links.size, start < directory.nodes.size
  claim terminates
  claim result.has.size == directory.nodes.size
  claim every node in 0..directory.nodes.size {
    result.has[node] == is_joined(directory, removed, start, node, direction)
  }

  claim every node in result.nodes { node < directory.nodes.size and result.has[node] }
  claim every node in 0..directory.nodes.size {
    if result.has[node] { result.nodes.has(node) }
  }

  claim if direction == :forward { is_tree(directory, removed, start, result.nodes) }

  var nodes: List<Size> = [start], has = List.filled(directory.nodes.size, false), done = 0
  has[start] = true
  while done < nodes.size {
    decreases has.count(is_reached => not is_reached) + nodes.size - done

    node = nodes[done]
    spec work_left = has.count(is_reached => not is_reached) + nodes.size
    for at, link in links_ahead(directory, node, direction) {
      invariant lists_flagged(nodes, has)
      invariant if direction == :forward { is_tree(directory, removed, start, nodes) }

      // Only nodes that are joined to the start are ever listed.
      invariant every n in nodes { is_joined(directory, removed, start, n, direction) }
      invariant every i in 0..done { is_explored(directory, removed, has, nodes[i], direction) }
      invariant every i in 0..at {
        id = links_ahead(directory, node, direction)[i]
        removed[id] or has[far_end(directory, id, direction)]
      }

      invariant has.count(is_reached => not is_reached) + nodes.size == work_left

      next = far_end(directory, link, direction)
      if not removed[link] and not has[next] {
        proof joins_next(directory, removed, start, link)
        has[next] = true
        nodes.push(next)
      }
    }

    done += 1
  }

  proof misses_nothing(directory, removed, has, start, direction)
  Reached { nodes, has }
}

// The nodes of a shortest chain between these two that uses none of the removed links.
pub fn route(directory: Directory, removed: [Bool], from: Size, to: Size) -> List<Size> {
  require removed.size == directory.links.size, from < directory.nodes.size
  proved require to < directory.nodes.size, leads(directory, removed, from, to)
  claim terminates
  claim is_route(directory, removed, result, from, to)

  if from == to { return [from] }
  order = walk(directory, removed, from, :forward).nodes
  came_from = first_members(directory, removed, order)
  var at = order.find(to) else never
  var backward: List<Size> = [to]
  while at > 0 {
    invariant is_route(directory, removed, backward.reversed(), order[at], to)
    decreases at

    at = came_from[order[at]]
    backward.push(order[at])
  }

  backward.reversed()
}

// For each node that one of these is linked to, the position of the first that is.
fn first_members(directory: Directory, removed: [Bool], order: [Size]) -> Map<Size, Size> {
  proved require removed.size == directory.links.size
  proved require every node in order { node < directory.nodes.size }
  claim every node, at in result {
    at < order.size and is_linked(directory, removed, order[at], node)
  }

  claim every at, member in order {
    every node in 0..directory.nodes.size {
      if is_linked(directory, removed, member, node) { result.has(node) and result[node] <= at }
    }
  }

  var first = Map<Size, Size>()
  for at, member in order {
    invariant every _, earlier in first { earlier < at }

    for done, link in directory.links_from[member] {
      invariant every earlier in 0..at {
        every node in 0..directory.nodes.size {
          if is_linked(directory, removed, order[earlier], node) {
            first.has(node) and first[node] <= earlier
          }
        }
      }

      invariant every i in 0..done {
        id = directory.links_from[member][i]
        removed[id] or first.has(directory.links[id].to)
      }

      if not removed[link] { _ = first.get_or_insert(directory.links[link].to, at) }
    }
  }

  first
}

fn links_ahead(directory: Directory, node: Size, direction: Direction) -> [Size] {
  proved require node < directory.nodes.size

  match direction {
    :forward => directory.links_from[node]
    :backward => directory.links_to[node]
  }
}

fn far_end(directory: Directory, link: Size, direction: Direction) -> Size {
  proved require link < directory.links.size

  match direction {
    :forward => directory.links[link].to
    :backward => directory.links[link].from
  }
}

pub spec fn is_joined(
  directory: Directory,
  removed: [Bool],
  start: Int,
  node: Int,
  direction: Direction,
) -> Bool {
  match direction {
    :forward => leads(directory, removed, start, node)
    :backward => leads(directory, removed, node, start)
  }
}

// Whether the first node is `start`, and a link leads to each of the rest from an earlier one.
spec fn is_tree(directory: Directory, removed: [Bool], start: Int, nodes: [Size]) -> Bool {
  nodes.first() == start and every i in 1..nodes.size {
    any earlier in 0..i { is_linked(directory, removed, nodes[earlier], nodes[i]) }
  }
}

spec fn lists_flagged(nodes: [Size], has: [Bool]) -> Bool {
  (every node in nodes { node < has.size and has[node] }) and every node in 0..has.size {
    if has[node] { nodes.has(node) }
  }
}

// Whether all of this node's neighbors are flagged.
spec fn is_explored(
  directory: Directory,
  removed: [Bool],
  has: [Bool],
  node: Int,
  direction: Direction,
) -> Bool {
  require removed.size == directory.links.size, has.size == directory.nodes.size

  every id, link in directory.links {
    match direction {
      :forward => link.from != node or removed[id] or has[link.to]
      :backward => link.to != node or removed[id] or has[link.from]
    }
  }
}

proof fn joins_next(directory: Directory, removed: [Bool], start: Size, id: Size) {
  require removed.size == directory.links.size, id < removed.size, not removed[id]
  require start < directory.nodes.size

  spec link = directory.links[id]
  claim if leads(directory, removed, start, link.from) { leads(directory, removed, start, link.to) }
  claim if leads(directory, removed, link.to, start) { leads(directory, removed, link.from, start) }

  leads_on(directory, removed, start, link.from, link.to)
}

proof fn misses_nothing(
  directory: Directory,
  removed: [Bool],
  has: [Bool],
  start: Size,
  direction: Direction,
) {
  require removed.size == directory.links.size, has.size == directory.nodes.size
  require start < has.size, has[start]
  require every node in 0..has.size {
    if has[node] { is_explored(directory, removed, has, node, direction) }
  }

  claim every node in 0..has.size {
    if is_joined(directory, removed, start, node, direction) { has[node] }
  } by {
    if direction == :forward {
      stays_inside(directory, removed, has, start, node)
    } else {
      stays_inside(directory, removed, has.map(is_reached => not is_reached), node, start)
    }
  }
}
