// Works out who would lose what if some links were removed.
import ./chains {
  beyond, beyond_is_closed, is_subset, leads, leads_on, leads_to_itself, leads_with_fewer_removed,
  link_leads, stays_inside,
}
import ./deadline { Deadline }
import ./directory { Directory, Kind }
import ./reach { Direction, is_joined, walk }
import ./rules { is_a, leads_now, spares_others }

part proofs/loss

pub data Loss { user: Size, resource: Size }

// The users who may lose something by one removal, and the groups or resources that they may lose.
pub data AtRisk { users: List<Size>, targets: List<Size> }

// Whether this is another user, who reaches the node now and wouldn't afterward.
pub spec fn loses(
  directory: Directory,
  removed: [Bool],
  person: Int,
  user: Int,
  node: Int,
) -> Bool {
  user != person
    and is_a(directory, user, :user)
    and leads_now(directory, user, node)
    and not leads(directory, removed, user, node)
}

pub spec fn is_loss(
  directory: Directory,
  removed: [Bool],
  person: Int,
  user: Int,
  resource: Int,
) -> Bool {
  is_a(directory, resource, :resource) and loses(directory, removed, person, user, resource)
}

// Finds an access that someone other than `person` would lose, with all the links removed at once.
pub fn find_loss(directory: Directory, removed: [Bool], person: Size) -> Loss? {
  require removed.size == directory.links.size
  claim if succeeds {
    (result is none) == spares_others(directory, removed, person)
  }

  claim if succeeds and result is some(loss) {
    is_loss(directory, removed, person, loss.user, loss.resource)
  }

  for link, is_removed in removed {
    if is_removed and loss_at(directory, removed, person, link) is some(loss) { return loss }
  }

  proof losses_need_a_break(directory, removed, person)
  none
}

// Like `find_loss`, but only looks for chains that break at this link.
pub fn loss_at(directory: Directory, removed: [Bool], person: Size, link: Size) -> Loss? {
  require removed.size == directory.links.size, link < directory.links.size
  claim fails or match result {
    some(loss) => is_loss(directory, removed, person, loss.user, loss.resource)
    none => breaks_nothing(directory, removed, person, link)
  }

  Deadline.check()
  risk = at_risk(directory, removed, person, link, :resource)
  unjoined_pair(directory, removed, risk.users, risk.targets)
}

// For a chain to break at this link, the user has to get to its start and no longer to its end, and
// the target has to lie beyond its end and be out of reach from its start. That usually leaves few
// users or few targets to try.
pub fn at_risk(
  directory: Directory,
  removed: [Bool],
  person: Size,
  link: Size,
  kind: Kind,
) -> AtRisk {
  require removed.size == directory.links.size, link < directory.links.size
  claim terminates
  claim every user in result.users { is_a(directory, user, :user) and user != person }
  claim every target in result.targets { is_a(directory, target, kind) }
  claim every user in result.users {
    every target in result.targets { leads_now(directory, user, target) }
  }

  claim every user in 0..directory.nodes.size {
    every target in 0..directory.nodes.size {
      if is_a(directory, target, kind)
          and breaks_at(directory, removed, person, link, user, target) {
        result.users.has(user) and result.targets.has(target)
      }
    }
  }

  start = directory.links[link].from
  end = directory.links[link].to
  members = walk(directory, removed, start, :backward).nodes
    .filter(node => directory.nodes[node].kind == :user and node != person)
  if members.is_empty() { return AtRisk { users: [], targets: [] } }

  reaches_end = walk(directory, removed, end, :backward).has
  users = members.filter(user => not reaches_end[user])
  beyond_start = walk(directory, removed, start, :forward).has
  targets = walk(directory, directory.no_links(), end, :forward).nodes
    .filter(node => directory.nodes[node].kind == kind and not beyond_start[node])
  proof {
    prove every user in users {
      every target in targets { leads_now(directory, user, target) }
    } by {
      crosses_link(directory, removed, link, user)
    }
  }

  AtRisk { users, targets }
}

// Whether the user loses the target by a chain that first goes wrong at this link.
pub spec fn breaks_at(
  directory: Directory,
  removed: [Bool],
  person: Int,
  link: Int,
  user: Int,
  target: Int,
) -> Bool {
  require 0 <= link < directory.links.size

  loses(directory, removed, person, user, target)
    and leads(directory, removed, user, directory.links[link].from)
    and not leads(directory, removed, user, directory.links[link].to)
    and leads_now(directory, directory.links[link].to, target)
}

pub spec fn breaks_nothing(directory: Directory, removed: [Bool], person: Int, link: Int) -> Bool {
  require 0 <= link < directory.links.size

  every user in 0..directory.nodes.size {
    every resource in 0..directory.nodes.size {
      if is_a(directory, resource, :resource) {
        not breaks_at(directory, removed, person, link, user, resource)
      }
    }
  }
}

// Finds a user and a resource with no chain between them, by walking from the smaller side.
fn unjoined_pair(directory: Directory, removed: [Bool], users: [Size], resources: [Size]) -> Loss? {
  require removed.size == directory.links.size
  proved require every user in users { user < directory.nodes.size }
  proved require every resource in resources { resource < directory.nodes.size }
  claim fails or match result {
    some(loss) => users.has(loss.user)
      and resources.has(loss.resource)
      and not leads(directory, removed, loss.user, loss.resource)
    none => every user in users {
      every resource in resources { leads(directory, removed, user, resource) }
    }
  }

  if users.size <= resources.size {
    for user in users {
      Deadline.check()
      reached = walk(directory, removed, user, :forward).has
      for resource in resources {
        if not reached[resource] { return Loss { user, resource } }
      }
    }
  } else {
    for resource in resources {
      Deadline.check()
      reached = walk(directory, removed, resource, :backward).has
      for user in users {
        if not reached[user] { return Loss { user, resource } }
      }
    }
  }

  none
}

// The nodes of this kind that `start` reaches now, and wouldn't once the links are removed.
// Backward, it's those that reach `start`.
pub fn lost_by(
  directory: Directory,
  removed: [Bool],
  start: Size,
  kind: Kind,
  direction: Direction = :forward,
) -> List<Size> {
  require removed.size == directory.links.size, start < directory.nodes.size
  claim result.strictly_sorted((a, b) => a < b),
    every node in result { is_a(directory, node, kind) }
  claim every node in 0..directory.nodes.size {
    result.has(node)
      == (is_a(directory, node, kind)
        and is_joined(directory, directory.no_links(), start, node, direction)
        and not is_joined(directory, removed, start, node, direction))
  }

  before = walk(directory, directory.no_links(), start, direction).has
  after = walk(directory, removed, start, direction).has
  var lost = List<Size>()
  for id, node in directory.nodes {
    if node.kind == kind and before[id] and not after[id] { lost.push(id) }
  }

  lost
}
