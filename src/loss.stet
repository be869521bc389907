// Works out who would lose what if some links were removed.
import ./chains {
  beyond, beyond_is_closed, is_subset, leads, leads_on, leads_to_itself, leads_with_fewer_removed,
  link_leads, stays_inside,
}
import ./deadline { Deadline }
import ./directory { Directory, Kind }
import ./reach { walk }
import ./rules { is_a, leads_now, spares_others }

part proofs/loss

pub data Loss { user: Size, resource: Size }

pub spec fn is_loss(
  directory: Directory,
  removed: [Bool],
  person: Int,
  user: Int,
  resource: Int,
) -> Bool {
  user != person
    and is_a(directory, user, :user)
    and is_a(directory, resource, :resource)
    and leads_now(directory, user, resource)
    and not leads(directory, removed, user, resource)
}

// Finds an access that someone other than `person` would lose, with all the links removed at once.
pub fn find_loss(directory: Directory, removed: [Bool], person: Size) -> Loss? {
  require removed.size == directory.links.size
  claim terminates
  claim if succeeds {
    (result is none) == spares_others(directory, removed, person)
  }

  claim if succeeds and result is some(loss) {
    is_loss(directory, removed, person, loss.user, loss.resource)
  }

  for link, is_removed in removed {
    if is_removed and loss_at(directory, removed, person, link) is some(loss) { return loss }
  }

  proof losses_need_a_break(directory, removed, person)
  none
}

// Like `find_loss`, but only looks for chains that break at this link. For that, the user has to
// get to its start and no longer to its end, and the resource has to lie beyond its end and be out
// of reach from its start. That usually leaves few users or few resources to try.
pub fn loss_at(directory: Directory, removed: [Bool], person: Size, link: Size) -> Loss? {
  require removed.size == directory.links.size, link < directory.links.size
  claim terminates
  claim fails or match result {
    some(loss) => is_loss(directory, removed, person, loss.user, loss.resource)
    none => breaks_nothing(directory, removed, person, link)
  }

  Deadline.check()
  start = directory.links[link].from
  end = directory.links[link].to
  members = walk(directory, removed, start, :backward).nodes
    .filter(node => directory.nodes[node].kind == :user and node != person)
  if members.is_empty() { return none }

  reaches_end = walk(directory, removed, end, :backward).has
  users = members.filter(user => not reaches_end[user])
  beyond_start = walk(directory, removed, start, :forward).has
  resources = walk(directory, directory.no_links(), end, :forward).nodes
    .filter(node => directory.nodes[node].kind == :resource and not beyond_start[node])
  proof {
    prove every user in users {
      every resource in resources { leads_now(directory, user, resource) }
    } by {
      crosses_link(directory, removed, link, user)
    }
  }

  unjoined_pair(directory, removed, users, resources)
}

// Whether this is a loss whose chain first goes wrong at this link.
pub spec fn breaks_at(
  directory: Directory,
  removed: [Bool],
  person: Int,
  link: Int,
  user: Int,
  resource: Int,
) -> Bool {
  require 0 <= link < directory.links.size

  is_loss(directory, removed, person, user, resource)
    and leads(directory, removed, user, directory.links[link].from)
    and not leads(directory, removed, user, directory.links[link].to)
    and leads_now(directory, directory.links[link].to, resource)
}

pub spec fn breaks_nothing(directory: Directory, removed: [Bool], person: Int, link: Int) -> Bool {
  require 0 <= link < directory.links.size

  every user in 0..directory.nodes.size {
    every resource in 0..directory.nodes.size {
      not breaks_at(directory, removed, person, link, user, resource)
    }
  }
}

// Finds a user and a resource with no chain between them, by walking from the smaller side.
fn unjoined_pair(directory: Directory, removed: [Bool], users: [Size], resources: [Size]) -> Loss? {
  require removed.size == directory.links.size
  proved require every user in users { user < directory.nodes.size }
  proved require every resource in resources { resource < directory.nodes.size }
  claim fails or match result {
    some(loss) => users.has(loss.user)
      and resources.has(loss.resource)
      and not leads(directory, removed, loss.user, loss.resource)
    none => every user in users {
      every resource in resources { leads(directory, removed, user, resource) }
    }
  }

  if users.size <= resources.size {
    for user in users {
      Deadline.check()
      reached = walk(directory, removed, user, :forward).has
      for resource in resources {
        if not reached[resource] { return Loss { user, resource } }
      }
    }
  } else {
    for resource in resources {
      Deadline.check()
      reached = walk(directory, removed, resource, :backward).has
      for user in users {
        if not reached[user] { return Loss { user, resource } }
      }
    }
  }

  none
}

// The nodes of this kind that `person` reaches now, and wouldn't once the links are removed.
pub fn lost_by(directory: Directory, removed: [Bool], person: Size, kind: Kind) -> List<Size> {
  require removed.size == directory.links.size, person < directory.nodes.size
  claim result.strictly_sorted((a, b) => a < b),
    every node in result { is_a(directory, node, kind) }
  claim every node in 0..directory.nodes.size {
    result.has(node)
      == (is_a(directory, node, kind)
        and leads_now(directory, person, node)
        and not leads(directory, removed, person, node))
  }

  before = walk(directory, directory.no_links(), person, :forward).has
  after = walk(directory, removed, person, :forward).has
  var lost = List<Size>()
  for id, node in directory.nodes {
    if node.kind == kind and before[id] and not after[id] { lost.push(id) }
  }

  lost
}
