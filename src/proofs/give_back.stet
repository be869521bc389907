part of give_back

// An allowed group leads to no group that isn't allowed, so its chains use none of their links.
proof fn allowed_chains_stay(
  directory: Directory,
  request: Request,
  removed: [Bool],
  skipped: [Bool],
  group: Int,
  node: Int,
) {
  require request.is_in(directory),
    removed.size == directory.links.size,
    skipped.size == removed.size
  require every id, link in directory.links {
    skipped[id]
      == (removed[id]
        or not is_allowed(directory, request.person, request.resource, removed, link.from))
  }

  require is_allowed(directory, request.person, request.resource, removed, group),
    0 <= node < directory.nodes.size
  claim leads(directory, skipped, group, node) == leads(directory, removed, group, node)

  inside = beyond(directory, skipped, group)
  beyond_is_closed(directory, skipped, group)
  prove every link in directory.links {
    if inside[link.from] {
      is_allowed(directory, request.person, request.resource, removed, link.from)
    }
  } by {
    leads_with_fewer_removed(directory, removed, skipped, group, link.from)
    leads_on(directory, directory.no_links(), request.person, group, link.from)
  }

  stays_inside(directory, removed, inside, group, node)
}

// Additions that have the kept groups are enough just if they're allowed, and lead to all the
// resources that are left.
proof fn enough_is_giving_all(
  directory: Directory,
  request: Request,
  removed: [Bool],
  wanted: Wanted,
  allowed: [Size],
  kept: [Size],
  resources: [Size],
) {
  require lists_allowed(directory, request, removed, allowed)
  require every node in resources { node < directory.nodes.size }
  require every node in 0..directory.nodes.size {
    resources.has(node)
      == (is_wanted(directory, request, removed, wanted, node)
        and not any_leads(directory, removed, kept, node)
        and can_give(directory, request, removed, node))
  }

  claim every groups: List<Size> {
    if includes(groups, kept) {
      is_enough(directory, request, removed, wanted, groups)
        == gives_all(directory, removed, allowed, resources, groups)
    }
  }
}

proof fn each_kept_group_counts(kept: [Size]) {
  require kept.strictly_sorted((a, b) => a < b)
  claim every rival: List<Size> {
    if includes(rival, kept) { kept.size <= rival.size }
  } by {
    pigeonhole(kept, group => group, rival)
  }
}

// The kept groups lead to none of the resources that are left, so any rival falls into those groups
// and a rival to `others`.
proof fn kept_groups_are_extra(
  directory: Directory,
  removed: [Bool],
  allowed: [Size],
  resources: [Size],
  kept: [Size],
  others: [Size],
  added: [Size],
  is_fewest: Bool,
) {
  require kept.strictly_sorted((a, b) => a < b)
  require every resource in resources { not any_leads(directory, removed, kept, resource) }
  require added.size <= kept.size + others.size
  require every group in added { kept.has(group) or others.has(group) }
  require every rival: List<Size> {
    if gives_all(directory, removed, allowed, resources, rival) {
      if is_fewest { others.size <= rival.size } else { not is_part_of(rival, others) }
    }
  }

  claim every rival: List<Size> {
    if includes(rival, kept) and gives_all(directory, removed, allowed, resources, rival) {
      if is_fewest { added.size <= rival.size } else { not is_part_of(rival, added) }
    }
  } by {
    rest = rival.filter(group => not kept.has(group))

    // Without the kept groups, the rival still leads to every resource that's left.
    prove gives_all(directory, removed, allowed, resources, rest)
    prove if is_fewest { others.size <= rest.size } else { not is_part_of(rest, others) }
    pigeonhole(kept, group => group, rival.filter(group => kept.has(group)))
  }
}

proof fn covering_is_giving_all(
  directory: Directory,
  removed: [Bool],
  allowed: [Size],
  resources: [Size],
  needs: [Need],
) {
  require are_needs_for(directory, removed, allowed, resources, needs)
  require every group in allowed { group < directory.nodes.size }
  require every resource in resources { any_leads(directory, removed, allowed, resource) }
  claim are_needs(needs, directory.nodes.size)
  claim every groups: List<Size> {
    if every group in groups { allowed.has(group) } {
      covers(groups, needs) == gives_all(directory, removed, allowed, resources, groups)
    }
  }
}
