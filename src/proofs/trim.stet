part of trim

// Putting back links that start out of the person's reach gives them nothing new.
proof fn unmet_removals_are_spare(
  directory: Directory,
  request: Request,
  plan: [Bool],
  met: [Bool],
) {
  require request.is_in(directory), plan.size == directory.links.size, met.size == plan.size
  require not leads(directory, plan, request.person, request.resource)
  require every id, link in directory.links {
    met[id] == (plan[id] and leads(directory, plan, request.person, link.from))
  }

  claim not leads(directory, met, request.person, request.resource)
  claim every id, link in directory.links {
    if met[id] { leads(directory, met, request.person, link.from) }
  } by {
    leads_with_fewer_removed(directory, met, plan, request.person, link.from)
  }

  beyond_is_closed(directory, plan, request.person)
  stays_inside(
    directory,
    met,
    beyond(directory, plan, request.person),
    request.person,
    request.resource,
  )
}

// Putting back links whose ends don't lead to the resource lets nothing new lead there.
proof fn dead_ends_are_spare(directory: Directory, request: Request, met: [Bool], needed: [Bool]) {
  require request.is_in(directory), met.size == directory.links.size, needed.size == met.size
  require not leads(directory, met, request.person, request.resource)
  require every id, link in directory.links {
    (not met[id] or leads(directory, met, request.person, link.from))
      and needed[id] == (met[id] and leads(directory, met, link.to, request.resource))
  }

  claim not leads(directory, needed, request.person, request.resource)
  claim needs_each(directory, request.person, request.resource, needed)

  prove every id, link in directory.links {
    if needed[id] {
      leads(directory, needed, request.person, link.from)
        and leads(directory, needed, link.to, request.resource)
    }
  } by {
    leads_with_fewer_removed(directory, needed, met, request.person, link.from)

    // The chain on from the link is still there, just as the one to it is.
    leads_with_fewer_removed(directory, needed, met, link.to, request.resource)
  }

  cut_off = range_list(0, directory.nodes.size)
    .map(node => not leads(directory, met, node, request.resource))
  prove every id, link in directory.links {
    needed[id] or not cut_off[link.from] or cut_off[link.to]
  } by {
    if not met[id] { link_leads(directory, met, id) }
    leads_on(directory, met, link.from, link.to, request.resource)
  }

  leads_to_itself(directory, met, request.resource)
  stays_inside(directory, needed, cut_off, request.person, request.resource)
}
