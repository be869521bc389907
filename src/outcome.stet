// What a directory is like once a plan's removals and additions have all been made. None of this is
// in the built program.
import ./chains {
  beyond, beyond_is_closed, is_linked, leads, leads_on, leads_with_fewer_removed, stays_inside,
}
import ./cut { Request }
import ./directory { Directory }
import ./rules { any_leads, is_a, is_acceptable, is_allowed, leads_now }

part proofs/outcome

// Whether `after` is the directory without the removed links, and with the person in these groups.
spec fn is_carried_out(
  directory: Directory,
  removed: [Bool],
  person: Int,
  added: [Size],
  after: Directory,
) -> Bool {
  after.nodes == directory.nodes and every from in 0..directory.nodes.size {
    every to in 0..directory.nodes.size {
      is_linked(after, after.no_links(), from, to)
        == (is_linked(directory, removed, from, to) or (from == person and added.has(to)))
    }
  }
}

// Whether the person has lost the resource and gained nothing, and nobody else's access has
// changed.
spec fn is_harmless(directory: Directory, request: Request, after: Directory) -> Bool {
  not leads_now(after, request.person, request.resource)
    and (every node in 0..directory.nodes.size {
      if leads_now(after, request.person, node) { leads_now(directory, request.person, node) }
    })
    and every user in 0..directory.nodes.size {
      every resource in 0..directory.nodes.size {
        if user != request.person
            and is_a(directory, user, :user)
            and is_a(directory, resource, :resource) {
          leads_now(after, user, resource) == leads_now(directory, user, resource)
        }
      }
    }
}

pub spec fn is_safe(
  directory: Directory,
  request: Request,
  removed: [Bool],
  added: [Size],
) -> Bool {
  opaque
  every after: Directory {
    if is_carried_out(directory, removed, request.person, added, after) {
      is_harmless(directory, request, after)
    }
  }
}
