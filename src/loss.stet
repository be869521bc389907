// Works out who would lose what if some links were removed.
import ./directory { Directory, Kind }
import ./reach { walk }

pub data Loss { user: Size, resource: Size }

// Finds an access that someone other than `person` would lose, with all the links removed at once.
pub fn find_loss(directory: Directory, removed: [Bool], person: Size) -> Loss? {
  require removed.size == directory.links.size

  for link, is_removed in removed {
    if is_removed and loss_at(directory, removed, person, link) is some(loss) { return loss }
  }

  none
}

// Like `find_loss`, but only looks for chains that break at this link. For that, the user has to
// get to its start and no longer to its end, and the resource has to lie beyond its end and be out
// of reach from its start. That usually leaves few users or few resources to try.
pub fn loss_at(directory: Directory, removed: [Bool], person: Size, link: Size) -> Loss? {
  require removed.size == directory.links.size, link < directory.links.size

  start = directory.links[link].from
  end = directory.links[link].to
  members = walk(directory, removed, start, :backward).nodes
    .filter(node => directory.nodes[node].kind == :user and node != person)
  if members.is_empty() { return none }

  reaches_end = walk(directory, removed, end, :backward).has
  users = members.filter(user => not reaches_end[user])
  beyond_start = walk(directory, removed, start, :forward).has
  resources = walk(directory, directory.no_links(), end, :forward).nodes
    .filter(node => directory.nodes[node].kind == :resource and not beyond_start[node])
  unjoined_pair(directory, removed, users, resources)
}

// Finds a user and a resource with no chain between them, by walking from the smaller side.
fn unjoined_pair(directory: Directory, removed: [Bool], users: [Size], resources: [Size]) -> Loss? {
  if users.size <= resources.size {
    for user in users {
      reached = walk(directory, removed, user, :forward).has
      for resource in resources {
        if not reached[resource] { return Loss { user, resource } }
      }
    }
  } else {
    for resource in resources {
      reached = walk(directory, removed, resource, :backward).has
      for user in users {
        if not reached[user] { return Loss { user, resource } }
      }
    }
  }

  none
}

// The nodes of this kind that `person` reaches now, and wouldn't once the links are removed.
pub fn lost_by(directory: Directory, removed: [Bool], person: Size, kind: Kind) -> List<Size> {
  require removed.size == directory.links.size, person < directory.nodes.size

  before = walk(directory, directory.no_links(), person, :forward).has
  after = walk(directory, removed, person, :forward).has
  var lost = List<Size>()
  for id, node in directory.nodes {
    if node.kind == kind and before[id] and not after[id] { lost.push(id) }
  }

  lost
}
