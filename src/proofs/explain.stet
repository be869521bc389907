part of explain

proof fn empty_without_access(directory: Directory, request: Request, plan: [Bool]) {
  require request.is_in(directory), is_acceptable(directory, request.person, request.resource, plan)
  require needs_each(directory, request.person, request.resource, plan)
  claim plan.has(true) == leads_now(directory, request.person, request.resource)

  // The chain that a removal cuts is there now.
  if plan.find(true) is some(id) {
    link = directory.links[id]
    leads_with_fewer_removed(directory, directory.no_links(), plan, request.person, link.from)
    leads_with_fewer_removed(directory, directory.no_links(), plan, link.to, request.resource)
    link_leads(directory, directory.no_links(), id)
    leads_on(directory, directory.no_links(), request.person, link.from, link.to)
    leads_on(directory, directory.no_links(), request.person, link.to, request.resource)
  }
}
