part of plan

// At the start of the search, its plans are exactly the acceptable ones.
proof fn plans_are_acceptable(directory: Directory, request: Request, choices: [Choice]) {
  require choices.size == directory.links.size
  require every id, link in directory.links {
    choices[id] == if is_a(directory, link.to, :group) { :open } else { :kept }
  }

  claim every plan: List<Bool> {
    is_plan(directory, request, choices, plan)
      == is_acceptable(directory, request.person, request.resource, plan)
  }
}

// Afterward, the person only reaches nodes that don't lead to the resource.
proof fn own_memberships_end_access(directory: Directory, request: Request, own: [Bool]) {
  require request.is_in(directory), own.size == directory.links.size
  require every id, link in directory.links {
    own[id] == (link.from == request.person and leads_now(directory, link.to, request.resource))
  }

  claim not leads(directory, own, request.person, request.resource)

  inside = range_list(0, directory.nodes.size)
    .map(node => node == request.person or not leads_now(directory, node, request.resource))
  prove every id, link in directory.links {
    own[id] or not inside[link.from] or inside[link.to]
  } by {
    link_leads(directory, directory.no_links(), id)
    leads_on(directory, directory.no_links(), link.from, link.to, request.resource)
  }

  stays_inside(directory, own, inside, request.person, request.resource)
}

// No link leads to a user, so nobody else's chains go through the person.
proof fn own_memberships_spare_others(directory: Directory, request: Request, own: [Bool]) {
  require request.is_in(directory), own.size == directory.links.size
  require every id, link in directory.links {
    if own[id] { link.from == request.person }
  }

  claim spares_others(directory, own, request.person)

  prove every user in 0..directory.nodes.size {
    every node in 0..directory.nodes.size {
      if user != request.person {
        leads(directory, own, user, node) == leads_now(directory, user, node)
      }
    }
  } by {
    leads_with_fewer_removed(directory, directory.no_links(), own, user, node)
    beyond_is_closed(directory, own, user)
    inside = beyond(directory, own, user).with_item_at(request.person, false)
    stays_inside(directory, directory.no_links(), inside, user, node)
  }
}
