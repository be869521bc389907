// What it means for a chain to lead from one node to another, and the facts that follow from that.
// None of this is in the built program.
import ./directory { Directory }
import ./rules { size_of }

// The positions of some links, in order. It may be of any length, and go around circles.
spec data Chain { links: List<Int> }

// Whether any chain of links that aren't removed leads from one node to the other.
pub spec fn leads(directory: Directory, removed: [Bool], from: Int, to: Int) -> Bool {
  opaque
  any chain: Chain { is_chain(directory, removed, chain.links, from, to) }
}

spec fn is_chain(directory: Directory, removed: [Bool], chain: [Int], from: Int, to: Int) -> Bool {
  last = chain.last() else return from == to
  0 <= last < directory.links.size
    and removed.get(last) != true
    and directory.links[last].to == to
    and is_chain(directory, removed, chain[..chain.size - 1], from, directory.links[last].from)
}

// Whether a link that isn't removed goes straight from one node to the other.
pub spec fn is_linked(directory: Directory, removed: [Bool], from: Int, to: Int) -> Bool {
  opaque
  any id, link in directory.links {
    link.from == from and link.to == to and removed.get(id) != true
  }
}

// Whether these are the nodes of a chain, in order.
pub spec fn is_route(
  directory: Directory,
  removed: [Bool],
  nodes: [Size],
  from: Int,
  to: Int,
) -> Bool {
  nodes.size > 0
    and nodes[0] == from
    and nodes[nodes.size - 1] == to
    and (every node in nodes { node < directory.nodes.size })
    and every i in 1..nodes.size { is_linked(directory, removed, nodes[i - 1], nodes[i]) }
}

// Whether the only links out of the flagged nodes are removed ones.
pub spec fn is_closed(directory: Directory, removed: [Bool], inside: [Bool]) -> Bool {
  removed.size == directory.links.size
    and inside.size == directory.nodes.size
    and every id, link in directory.links {
      removed[id] or not inside[link.from] or inside[link.to]
    }
}

// A flag for each node that `from` leads to.
pub spec fn beyond(directory: Directory, removed: [Bool], from: Int) -> [Bool] {
  opaque

  claim result.size == directory.nodes.size
  claim every node in 0..result.size { result[node] == leads(directory, removed, from, node) }

  range_list(0, directory.nodes.size).map(node => leads(directory, removed, from, node))
}

pub spec fn is_subset(some_links: [Bool], all_links: [Bool]) -> Bool {
  some_links.size == all_links.size and every id in 0..some_links.size {
    if some_links[id] { all_links[id] }
  }
}

pub proof fn subset_is_smaller(fewer: [Bool], more: [Bool]) {
  require is_subset(fewer, more)
  claim fewer == more or size_of(fewer) < size_of(more)

  if more.size > 0 {
    subset_is_smaller(fewer[..more.size - 1], more[..more.size - 1])
  }
}

proof fn chain_leads(directory: Directory, removed: [Bool], chain: Chain, from: Int, to: Int) {
  require is_chain(directory, removed, chain.links, from, to)
  claim leads(directory, removed, from, to)
}

pub proof fn leads_to_itself(directory: Directory, removed: [Bool], node: Int) {
  claim leads(directory, removed, node, node)
}

proof fn leads_one_further(directory: Directory, removed: [Bool], from: Int, id: Int) {
  require removed.size == directory.links.size, 0 <= id < removed.size

  spec link = directory.links[id]
  claim if not removed[id] and leads(directory, removed, from, link.from) {
    leads(directory, removed, from, link.to)
  } by {
    prove every chain: Chain {
      if is_chain(directory, removed, chain.links, from, link.from) {
        leads(directory, removed, from, link.to)
      }
    } by {
      prove (chain.links + [id])[..chain.links.size] == chain.links
      chain_leads(directory, removed, Chain { links: chain.links + [id] }, from, link.to)
    }
  }
}

pub proof fn link_leads(directory: Directory, removed: [Bool], id: Int) {
  require removed.size == directory.links.size, 0 <= id < removed.size, not removed[id]
  claim leads(directory, removed, directory.links[id].from, directory.links[id].to)

  leads_one_further(directory, removed, directory.links[id].from, id)
}

proof fn chain_stays_inside(
  directory: Directory,
  removed: [Bool],
  inside: [Bool],
  chain: [Int],
  from: Int,
  to: Int,
) {
  require is_closed(directory, removed, inside), 0 <= from < inside.size, 0 <= to < inside.size
  require inside[from], is_chain(directory, removed, chain, from, to)
  claim inside[to]

  if chain.last() is some(last) {
    chain_stays_inside(
      directory,
      removed,
      inside,
      chain[..chain.size - 1],
      from,
      directory.links[last].from,
    )
  }
}

// No chain leaves a closed set of nodes. This is how every proof shows that there's no chain.
pub proof fn stays_inside(
  directory: Directory,
  removed: [Bool],
  inside: [Bool],
  from: Int,
  to: Int,
) {
  require is_closed(directory, removed, inside), 0 <= from < inside.size, 0 <= to < inside.size
  claim if inside[from] and leads(directory, removed, from, to) { inside[to] } by {
    prove every chain: Chain {
      if is_chain(directory, removed, chain.links, from, to) { inside[to] }
    } by {
      chain_stays_inside(directory, removed, inside, chain.links, from, to)
    }
  }
}

pub proof fn beyond_is_closed(directory: Directory, removed: [Bool], from: Int) {
  require removed.size == directory.links.size, 0 <= from < directory.nodes.size
  claim is_closed(directory, removed, beyond(directory, removed, from))
  claim beyond(directory, removed, from)[from]

  prove every id, link in directory.links {
    removed[id]
      or not leads(directory, removed, from, link.from)
      or leads(directory, removed, from, link.to)
  } by {
    leads_one_further(directory, removed, from, id)
  }
}

pub proof fn leads_on(directory: Directory, removed: [Bool], from: Int, via: Int, to: Int) {
  require removed.size == directory.links.size
  require 0 <= from < directory.nodes.size,
    0 <= via < directory.nodes.size,
    0 <= to < directory.nodes.size
  claim if leads(directory, removed, from, via) and leads(directory, removed, via, to) {
    leads(directory, removed, from, to)
  }

  beyond_is_closed(directory, removed, from)
  stays_inside(directory, removed, beyond(directory, removed, from), via, to)
}

pub proof fn leads_with_fewer_removed(
  directory: Directory,
  fewer: [Bool],
  more: [Bool],
  from: Int,
  to: Int,
) {
  require more.size == directory.links.size, is_subset(fewer, more)
  require 0 <= from < directory.nodes.size, 0 <= to < directory.nodes.size
  claim if leads(directory, more, from, to) { leads(directory, fewer, from, to) }

  beyond_is_closed(directory, fewer, from)
  stays_inside(directory, more, beyond(directory, fewer, from), from, to)
}
