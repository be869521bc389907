part of outcome

pub proof fn allowed_additions_are_safe(
  directory: Directory,
  request: Request,
  removed: [Bool],
  added: [Size],
) {
  require request.is_in(directory),
    is_acceptable(directory, request.person, request.resource, removed)
  require every group in added {
    is_allowed(directory, request.person, request.resource, removed, group)
  }

  claim is_safe(directory, request, removed, added)

  prove every node in 0..directory.nodes.size {
    if leads_after(directory, removed, request.person, added, request.person, node) {
      leads_now(directory, request.person, node)
    }
  } by {
    leads_with_fewer_removed(directory, directory.no_links(), removed, request.person, node)
    prove every group in added {
      if leads(directory, removed, group, node) { leads_now(directory, request.person, node) }
    } by {
      leads_on(directory, directory.no_links(), request.person, group, node)
    }
  }

  prove every after: Directory {
    if is_carried_out(directory, removed, request.person, added, after) {
      is_harmless(directory, request, after)
    }
  } by {
    prove every from in 0..directory.nodes.size {
      every to in 0..directory.nodes.size {
        leads_now(after, from, to)
          == leads_after(directory, removed, request.person, added, from, to)
      }
    } by {
      no_other_chain_is_made(directory, removed, request.person, added, after, from, to)
      those_chains_are_made(directory, removed, request.person, added, after, from, to)
    }
  }
}

// The chains that are left once it's all carried out, in terms of the directory as it was.
spec fn leads_after(
  directory: Directory,
  removed: [Bool],
  person: Int,
  added: [Size],
  from: Int,
  to: Int,
) -> Bool {
  leads(directory, removed, from, to)
    or (from == person and any_leads(directory, removed, added, to))
}

// No link leads to a user, so a new link can only be the first of a chain of the person's.
proof fn no_other_chain_is_made(
  directory: Directory,
  removed: [Bool],
  person: Int,
  added: [Size],
  after: Directory,
  from: Int,
  to: Int,
) {
  require removed.size == directory.links.size,
    is_carried_out(directory, removed, person, added, after)
  require is_a(directory, person, :user), every group in added { is_a(directory, group, :group) }
  require 0 <= from < directory.nodes.size, 0 <= to < directory.nodes.size
  claim if leads_now(after, from, to) { leads_after(directory, removed, person, added, from, to) }

  inside = range_list(0, directory.nodes.size).map(node => {
    (node == from or node != person) and leads_after(directory, removed, person, added, from, node)
  })

  beyond_is_closed(directory, removed, from)
  prove every link in after.links { not inside[link.from] or inside[link.to] } by {
    prove is_linked(after, after.no_links(), link.from, link.to) and link.to != person
    leads_across(directory, removed, from, link.from, link.to)

    beyond_is_closed(directory, removed, link.to)
  }

  stays_inside(after, after.no_links(), inside, from, to)
}

proof fn those_chains_are_made(
  directory: Directory,
  removed: [Bool],
  person: Int,
  added: [Size],
  after: Directory,
  from: Int,
  to: Int,
) {
  require removed.size == directory.links.size,
    is_carried_out(directory, removed, person, added, after)
  require every group in added { group < directory.nodes.size }
  require 0 <= from < directory.nodes.size, 0 <= to < directory.nodes.size
  claim if leads_after(directory, removed, person, added, from, to) { leads_now(after, from, to) }

  inside = beyond(after, after.no_links(), from)
  beyond_is_closed(after, after.no_links(), from)
  prove every id, link in directory.links {
    removed[id] or not inside[link.from] or inside[link.to]
  } by {
    prove removed[id] or is_linked(directory, removed, link.from, link.to)
    leads_across(after, after.no_links(), from, link.from, link.to)
  }

  stays_inside(directory, removed, inside, from, to)
  prove every group in added {
    if from == person and leads(directory, removed, group, to) { inside[to] }
  }
}

proof fn leads_across(directory: Directory, removed: [Bool], from: Int, via: Int, to: Int) {
  require removed.size == directory.links.size, 0 <= from < directory.nodes.size
  claim if leads(directory, removed, from, via) and is_linked(directory, removed, via, to) {
    leads(directory, removed, from, to)
  }

  beyond_is_closed(directory, removed, from)
}
