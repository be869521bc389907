part of plan

// At the start of the search, its plans are exactly the acceptable ones.
proof fn plans_are_acceptable(directory: Directory, request: Request, choices: [Choice]) {
  require choices.size == directory.links.size
  require every id, link in directory.links {
    choices[id] == if is_a(directory, link.to, :group) { :open } else { :kept }
  }

  claim every plan: List<Bool> {
    is_plan(directory, request, choices, plan)
      == is_acceptable(directory, request.person, request.resource, plan)
  }
}

// Afterward, the person only reaches nodes that don't lead to the resource.
proof fn own_memberships_end_access(directory: Directory, request: Request, own: [Bool]) {
  require request.is_in(directory), own.size == directory.links.size
  require every id, link in directory.links {
    own[id] == (link.from == request.person and leads_now(directory, link.to, request.resource))
  }

  claim not leads(directory, own, request.person, request.resource)

  inside = range_list(0, directory.nodes.size)
    .map(node => node == request.person or not leads_now(directory, node, request.resource))
  prove every id, link in directory.links {
    own[id] or not inside[link.from] or inside[link.to]
  } by {
    link_leads(directory, directory.no_links(), id)
    leads_on(directory, directory.no_links(), link.from, link.to, request.resource)
  }

  stays_inside(directory, own, inside, request.person, request.resource)
}

// A plan that leaves the nesting alone has to remove each of them.
proof fn own_memberships_are_needed(directory: Directory, request: Request, own: [Bool]) {
  require request.is_in(directory), own.size == directory.links.size
  require every id, link in directory.links {
    own[id] == (link.from == request.person and leads_now(directory, link.to, request.resource))
  }

  claim every rival: List<Bool> {
    if is_acceptable(directory, request.person, request.resource, rival)
        and is_only_own(directory, request.person, rival) {
      own == rival or size_of(own) < size_of(rival)
    }
  } by {
    prove every id, link in directory.links {
      if own[id] { rival[id] }
    } by {
      avoids_person(
        directory,
        directory.no_links(),
        rival,
        request.person,
        link.to,
        request.resource,
      )
      if not rival[id] { link_leads(directory, rival, id) }
      leads_on(directory, rival, request.person, link.to, request.resource)
    }
  }
}
