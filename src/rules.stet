// The spec's rules, in the terms that the claims use. None of this is in the built program.
import ./chains { leads }
import ./directory { Directory, Kind }

pub spec fn is_a(directory: Directory, node: Int, kind: Kind) -> Bool {
  0 <= node < directory.nodes.size and directory.nodes[node].kind == kind
}

pub spec fn leads_now(directory: Directory, from: Int, to: Int) -> Bool {
  leads(directory, directory.no_links(), from, to)
}

pub spec fn size_of(links: [Bool]) -> Int { links.count(is_flagged => is_flagged) }

// Whether every other user has exactly the access that they had, with all the links removed.
pub spec fn spares_others(directory: Directory, removed: [Bool], person: Int) -> Bool {
  opaque
  every user in 0..directory.nodes.size {
    every resource in 0..directory.nodes.size {
      if user != person and is_a(directory, user, :user) and is_a(directory, resource, :resource) {
        leads(directory, removed, user, resource) == leads_now(directory, user, resource)
      }
    }
  }
}

// Whether these removals are all memberships, end the person's access and spare everyone else.
pub spec fn is_acceptable(directory: Directory, person: Int, resource: Int, plan: [Bool]) -> Bool {
  plan.size == directory.links.size
    and (every id, link in directory.links {
      if plan[id] { is_a(directory, link.to, :group) }
    })
    and not leads(directory, plan, person, resource)
    and spares_others(directory, plan, person)
}

// Whether the plan is acceptable, and no shorter one is.
pub spec fn is_shortest(directory: Directory, person: Int, resource: Int, plan: [Bool]) -> Bool {
  is_acceptable(directory, person, resource, plan) and every rival: List<Bool> {
    if is_acceptable(directory, person, resource, rival) { size_of(plan) <= size_of(rival) }
  }
}

// Whether each removal cuts a chain to the resource that no other removal does.
pub spec fn needs_each(directory: Directory, person: Int, resource: Int, plan: [Bool]) -> Bool {
  plan.size == directory.links.size and every id, link in directory.links {
    if plan[id] {
      leads(directory, plan, person, link.from) and leads(directory, plan, link.to, resource)
    }
  }
}

// Whether the plan only takes the person out of groups, and leaves their nesting alone.
pub spec fn is_only_own(directory: Directory, person: Int, plan: [Bool]) -> Bool {
  plan.size == directory.links.size and every id, link in directory.links {
    if plan[id] { link.from == person }
  }
}

// The rule for ties: the nesting of groups is left alone, unless changing it makes the plan
// shorter.
pub spec fn prefers_own(directory: Directory, person: Int, resource: Int, plan: [Bool]) -> Bool {
  every rival: List<Bool> {
    if is_acceptable(directory, person, resource, rival) and is_only_own(directory, person, rival) {
      plan == rival or size_of(plan) < size_of(rival)
    }
  }
}

// Whether the person may be added to this group, once these removals are made.
pub spec fn is_allowed(
  directory: Directory,
  person: Int,
  resource: Int,
  removed: [Bool],
  group: Int,
) -> Bool {
  is_a(directory, group, :group)
    and leads_now(directory, person, group)
    and not leads(directory, removed, group, resource)
}

pub spec fn any_leads(directory: Directory, removed: [Bool], groups: [Size], node: Int) -> Bool {
  any group in groups { leads(directory, removed, group, node) }
}

// Whether each group leads to one of the resources that none of the others does.
pub spec fn needs_each_group(
  directory: Directory,
  removed: [Bool],
  groups: [Size],
  resources: [Size],
) -> Bool {
  every group in groups {
    any resource in resources {
      every other in groups {
        leads(directory, removed, other, resource) == (other == group)
      }
    }
  }
}
