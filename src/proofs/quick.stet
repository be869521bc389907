part of quick

// Whether each node that has a position is one that the start there leads to.
spec fn is_led_to(
  directory: Directory,
  removed: [Bool],
  starts: [Size],
  first: [Size],
  done: Int,
) -> Bool {
  every node, at in first {
    at == starts.size
      or (at < done and at < starts.size and leads(directory, removed, starts[at], node))
  }
}

// Whether the link is removed, or its end has a position that's no later than its start's.
spec fn is_followed(directory: Directory, removed: [Bool], first: [Size], id: Int) -> Bool {
  require removed.size == directory.links.size,
    first.size == directory.nodes.size,
    0 <= id < removed.size

  removed[id] or first[directory.links[id].to] <= first[directory.links[id].from]
}

// No link leaves the nodes whose positions are at most `at`, so that start leads to no others.
proof fn no_earlier_start_leads(
  directory: Directory,
  removed: [Bool],
  starts: [Size],
  first: [Size],
) {
  require removed.size == directory.links.size, first.size == directory.nodes.size
  require every at, start in starts { start < first.size and first[start] <= at }
  require every id in 0..removed.size { is_followed(directory, removed, first, id) }
  claim every node in 0..first.size {
    every at in 0..starts.size {
      if leads(directory, removed, starts[at], node) { first[node] <= at }
    }
  } by {
    stays_inside(directory, removed, first.map(position => position <= at), starts[at], node)
  }
}
