part of explain

// Without any one of its removals, a shortest plan would leave a chain. So what lies on either side
// of that link is still there afterward.
proof fn cuts_its_own_chain(directory: Directory, request: Request, plan: [Bool], id: Int) {
  require request.is_in(directory), is_shortest(directory, request.person, request.resource, plan)
  require 0 <= id < plan.size, plan[id]
  claim leads(directory, plan, request.person, directory.links[id].from)
  claim leads(directory, plan, directory.links[id].to, request.resource)

  fewer = plan.with_item_at(id, false)
  fewer_removals_spare_others(directory, fewer, plan, request.person)

  // That's shorter and harms nobody, so it can't end the access.
  prove leads(directory, fewer, request.person, request.resource)

  if not leads(directory, plan, request.person, directory.links[id].from) {
    stays_inside(
      directory,
      fewer,
      beyond(directory, plan, request.person),
      request.person,
      request.resource,
    )
  }

  if not leads(directory, plan, directory.links[id].to, request.resource) {
    cut_off = range_list(0, directory.nodes.size)
      .map(node => not leads(directory, plan, node, request.resource))
    prove every other, link in directory.links {
      fewer[other] or not cut_off[link.from] or cut_off[link.to]
    } by {
      if not plan[other] { link_leads(directory, plan, other) }
      leads_on(directory, plan, link.from, link.to, request.resource)
    }

    leads_to_itself(directory, plan, request.resource)
    stays_inside(directory, fewer, cut_off, request.person, request.resource)
  }
}

proof fn empty_without_access(directory: Directory, request: Request, plan: [Bool]) {
  require request.is_in(directory), is_shortest(directory, request.person, request.resource, plan)
  claim plan.has(true) == leads_now(directory, request.person, request.resource)
}
