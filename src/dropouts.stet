// Works out which other users would drop out of which groups if some links were removed.
import ./directory { Directory }
import ./loss { at_risk, breaks_at, loses, loss_needs_a_break, lost_by }
import ./rules { is_a }

pub data Dropouts { group: Size, users: List<Size> }

// Whether this is another user, who's in the group by some chain now and would be by none.
spec fn drops_out(
  directory: Directory,
  removed: [Bool],
  person: Int,
  user: Int,
  group: Int,
) -> Bool {
  is_a(directory, group, :group) and loses(directory, removed, person, user, group)
}

// Whether these are just the users who drop out of the group, each once and in order.
spec fn are_leavers(
  directory: Directory,
  removed: [Bool],
  person: Int,
  users: [Size],
  group: Int,
) -> Bool {
  users.strictly_sorted((a, b) => a < b)
    and (every user in users { user < directory.nodes.size })
    and every user in 0..directory.nodes.size {
      users.has(user) == drops_out(directory, removed, person, user, group)
    }
}

// Whether it has just the groups that anyone drops out of, each once and in order, with who does.
pub spec fn are_dropouts(
  directory: Directory,
  removed: [Bool],
  person: Int,
  listed: [Dropouts],
) -> Bool {
  listed.strictly_sorted((a, b) => a.group < b.group)
    and (every each in listed {
      each.group < directory.nodes.size
        and not each.users.is_empty()
        and are_leavers(directory, removed, person, each.users, each.group)
    })
    and every group in 0..directory.nodes.size {
      every user in 0..directory.nodes.size {
        if drops_out(directory, removed, person, user, group) {
          any each in listed { each.group == group }
        }
      }
    }
}

pub fn dropouts(directory: Directory, removed: [Bool], person: Size) -> List<Dropouts> {
  require removed.size == directory.links.size
  claim terminates
  claim are_dropouts(directory, removed, person, result)

  var listed = List<Dropouts>()
  for group, users in leavers(directory, removed, person) {
    if not users.is_empty() { listed.push(Dropouts { group, users }) }
  }

  listed
}

// For each node, the other users who drop out of it. Many users may leave a few groups, or a few
// users many, so this walks from the smaller side.
fn leavers(directory: Directory, removed: [Bool], person: Size) -> List<List<Size>> {
  proved require removed.size == directory.links.size
  claim terminates
  claim result.size == directory.nodes.size
  claim every group, users in result { are_leavers(directory, removed, person, users, group) }

  (users, groups) = suspects(directory, removed, person)
  var users_of = List.filled(directory.nodes.size, List<Size>())
  if users.size <= groups.size {
    for at, user in users {
      invariant users_of.size == directory.nodes.size
      invariant every group, listed in users_of {
        listed == users[..at].filter(each => drops_out(directory, removed, person, each, group))
      }

      lost = lost_by(directory, removed, user, :group)
      spec before = users_of
      for done, group in lost {
        invariant users_of.size == before.size
        invariant every node, listed in users_of {
          listed == if lost[..done].has(node) { before[node] + [user] } else { before[node] }
        }

        users_of[group].push(user)
      }
    }
  } else {
    for at, group in groups {
      invariant users_of.size == directory.nodes.size
      invariant every node, listed in users_of {
        if groups[..at].has(node) {
          are_leavers(directory, removed, person, listed, node)
        } else {
          listed.is_empty()
        }
      }

      users_of[group] =
        lost_by(directory, removed, group, :user, :backward).filter(user => user != person)
    }
  }

  users_of
}

// Some users and some groups, in order, that include all who drop out and all that they leave.
fn suspects(directory: Directory, removed: [Bool], person: Size) -> (List<Size>, List<Size>) {
  proved require removed.size == directory.links.size
  claim terminates
  claim result.0.strictly_sorted((a, b) => a < b)
  claim every user in result.0 { is_a(directory, user, :user) and user != person }
  claim every group in result.1 { is_a(directory, group, :group) }
  claim every user in 0..directory.nodes.size {
    every group in 0..directory.nodes.size {
      if drops_out(directory, removed, person, user, group) {
        result.0.has(user) and result.1.has(group)
      }
    }
  }

  var users = Set<Size>(), groups = Set<Size>()
  for link, is_removed in removed {
    invariant every user in users { is_a(directory, user, :user) and user != person }
    invariant every group in groups { is_a(directory, group, :group) }
    invariant every user in 0..directory.nodes.size {
      every group in 0..directory.nodes.size {
        every done in 0..link {
          if removed[done]
              and is_a(directory, group, :group)
              and breaks_at(directory, removed, person, done, user, group) {
            users.has(user) and groups.has(group)
          }
        }
      }
    }

    if not is_removed { continue }
    risk = at_risk(directory, removed, person, link, :group)
    users.extend(risk.users)
    groups.extend(risk.targets)
  }

  proof {
    prove every user in 0..directory.nodes.size {
      every group in 0..directory.nodes.size {
        if drops_out(directory, removed, person, user, group) {
          users.has(user) and groups.has(group)
        }
      }
    } by {
      if not (users.has(user) and groups.has(group)) {
        loss_needs_a_break(directory, removed, person, user, group)
      }
    }
  }

  (users.keys().sorted(), groups.keys())
}
