// Chooses the groups to add the person to, so that they get back what the removals cost them.
import ./chains {
  beyond, beyond_is_closed, leads, leads_on, leads_with_fewer_removed, stays_inside,
}
import ./cover { Need, covers, smallest_has_no_idle_group }
import ./cut { Request }
import ./deadline { Deadline, OutOfTime }
import ./directory { Directory, in_order }
import ./loss { lost_by }
import ./needs { are_needs, cover_in_parts }
import ./quick { first_leading, quick_cover }
import ./reach { walk }
import ./rules { any_leads, is_a, is_allowed, leads_now }

part proofs/give_back

// Which of the resources and groups that the removals cost the person are to be given back.
pub data Wanted { resources: Resources = :named([]), groups: List<Text> = [] }

pub type Resources = all | named(List<Text>)

pub fn Resources.has(self, name: Str) -> Bool {
  match self {
    :all => true
    :named(names) => names.has(name)
  }
}

pub fn Resources.names(self) -> List<Text> {
  match self {
    :all => []
    :named(names) => names
  }
}

pub data GiveBack {
  added: List<Size>,     // All the groups to add the person to.
  kept: List<Size>,      // Those of them that are wanted for their own sake.
  barred: List<Size>,    // The wanted groups that can't be added, as they lead to the resource.
  stranded: List<Size>,  // The wanted resources that no allowed addition gives back.
  is_fewest: Bool,       // If not, time ran out, and fewer groups may do.
}

pub spec fn GiveBack.is_in(self, directory: Directory) -> Bool {
  (every node in @added { node < directory.nodes.size })
    and (every node in @barred { node < directory.nodes.size })
    and every node in @stranded { node < directory.nodes.size }
}

// Whether this is another resource, which the removals cost the person and which is wanted back.
pub spec fn is_wanted(
  directory: Directory,
  request: Request,
  removed: [Bool],
  wanted: Wanted,
  node: Int,
) -> Bool {
  is_a(directory, node, :resource)
    and node != request.resource
    and leads_now(directory, request.person, node)
    and not leads(directory, removed, request.person, node)
    and match wanted.resources {
      :all => true
      :named(names) => names.has(directory.nodes[node].name)
    }
}

// Whether this is a named group that the removals cost the person.
spec fn is_wanted_group(
  directory: Directory,
  request: Request,
  removed: [Bool],
  wanted: Wanted,
  node: Int,
) -> Bool {
  is_a(directory, node, :group)
    and leads_now(directory, request.person, node)
    and not leads(directory, removed, request.person, node)
    and wanted.groups.has(directory.nodes[node].name)
}

// Whether just the wanted groups that would give the resource back are barred, and just the other
// wanted groups are kept. Both lists are in order.
spec fn are_kept_and_barred(
  directory: Directory,
  request: Request,
  removed: [Bool],
  wanted: Wanted,
  kept: [Size],
  barred: [Size],
) -> Bool {
  kept.strictly_sorted((a, b) => a < b)
    and barred.strictly_sorted((a, b) => a < b)
    and (every node in kept { node < directory.nodes.size })
    and (every node in barred { node < directory.nodes.size })
    and every node in 0..directory.nodes.size {
      is_asked = is_wanted_group(directory, request, removed, wanted, node)
      leads_there = leads(directory, removed, node, request.resource)
      kept.has(node) == (is_asked and not leads_there)
        and barred.has(node) == (is_asked and leads_there)
    }
}

spec fn are_allowed(
  directory: Directory,
  request: Request,
  removed: [Bool],
  groups: [Size],
) -> Bool {
  every group in groups {
    is_allowed(directory, request.person, request.resource, removed, group)
  }
}

// Whether any allowed addition leads to the node.
spec fn can_give(directory: Directory, request: Request, removed: [Bool], node: Int) -> Bool {
  any group in 0..directory.nodes.size {
    is_allowed(directory, request.person, request.resource, removed, group)
      and leads(directory, removed, group, node)
  }
}

// Whether these additions are allowed, and give back every wanted resource that can be.
pub spec fn is_enough(
  directory: Directory,
  request: Request,
  removed: [Bool],
  wanted: Wanted,
  added: [Size],
) -> Bool {
  are_allowed(directory, request, removed, added) and every node in 0..directory.nodes.size {
    if is_wanted(directory, request, removed, wanted, node)
        and can_give(directory, request, removed, node) {
      any_leads(directory, removed, added, node)
    }
  }
}

// Whether the additions have every kept group and are enough, and of all such are either the fewest
// or with none to spare, and whether just the wanted resources that can't be given back are
// stranded. Every list is in order.
pub spec fn GiveBack.is_right(
  self,
  directory: Directory,
  request: Request,
  removed: [Bool],
  wanted: Wanted,
) -> Bool {
  @added.strictly_sorted((a, b) => a < b)
    and are_kept_and_barred(directory, request, removed, wanted, @kept, @barred)
    and includes(@added, @kept)
    and is_enough(directory, request, removed, wanted, @added)
    and (every rival: List<Size> {
      if includes(rival, @kept) and is_enough(directory, request, removed, wanted, rival) {
        if @is_fewest { @added.size <= rival.size } else { not is_part_of(rival, @added) }
      }
    })
    and @stranded.strictly_sorted((a, b) => a < b)
    and (every node in @stranded { node < directory.nodes.size })
    and every node in 0..directory.nodes.size {
      @stranded.has(node)
        == (is_wanted(directory, request, removed, wanted, node)
          and not can_give(directory, request, removed, node))
    }
}

spec fn includes(groups: [Size], part: [Size]) -> Bool {
  every group in part { groups.has(group) }
}

// Whether `fewer` is just `groups` with one or more left out.
spec fn is_part_of(fewer: [Size], groups: [Size]) -> Bool {
  (every group in fewer { groups.has(group) }) and any group in groups { not fewer.has(group) }
}

pub fn give_back(
  directory: Directory,
  request: Request,
  removed: [Bool],
  wanted: Wanted,
) -> GiveBack {
  proved require request.is_in(directory), removed.size == directory.links.size
  claim result.is_right(directory, request, removed, wanted)
  claim result.is_fewest or Deadline.check failed _

  (kept, barred) = kept_and_barred(directory, request, removed, wanted)
  lost = wanted_back(directory, request, removed, wanted, kept)
  if lost.is_empty() {
    proof each_kept_group_counts(kept)
    return GiveBack { added: kept, kept, barred, stranded: [], is_fewest: true }
  }

  allowed = allowed_groups(directory, request, removed)
  first = first_leading(directory, removed, allowed)
  prove every node in 0..directory.nodes.size {
    (first[node] < allowed.size) == can_give(directory, request, removed, node)
  }

  stranded = lost.filter(resource => first[resource] >= allowed.size)
  resources = lost.filter(resource => first[resource] < allowed.size)
  proof enough_is_giving_all(directory, request, removed, wanted, allowed, kept, resources)
  (others, is_fewest) = groups_for(directory, request, removed, allowed, resources)
  spec chosen = others
  added = in_order(kept + others)
  proof kept_groups_are_extra(
    directory, removed, allowed, resources, kept, chosen, added, is_fewest,
  )
  prove includes(added, kept) and includes(added, chosen)
  prove gives_all(directory, removed, allowed, resources, added)
  prove is_enough(directory, request, removed, wanted, added)
  GiveBack { added, kept, barred, stranded, is_fewest }
}

fn kept_and_barred(
  directory: Directory,
  request: Request,
  removed: [Bool],
  wanted: Wanted,
) -> (List<Size>, List<Size>) {
  proved require request.is_in(directory), removed.size == directory.links.size
  claim are_kept_and_barred(directory, request, removed, wanted, result.0, result.1)

  lost = lost_by(directory, removed, request.person, :group)
    .filter(group => wanted.groups.has(directory.nodes[group].name))
  if lost.is_empty() { return ([], []) }

  leads_there = walk(directory, removed, request.resource, :backward).has
  (lost.filter(group => not leads_there[group]), lost.filter(group => leads_there[group]))
}

// The wanted resources that the kept groups don't give back.
fn wanted_back(
  directory: Directory,
  request: Request,
  removed: [Bool],
  wanted: Wanted,
  kept: [Size],
) -> List<Size> {
  proved require request.is_in(directory), removed.size == directory.links.size
  proved require every group in kept { group < directory.nodes.size }
  claim result.strictly_sorted((a, b) => a < b),
    every node in result { node < directory.nodes.size }
  claim every node in 0..directory.nodes.size {
    result.has(node)
      == (is_wanted(directory, request, removed, wanted, node)
        and not any_leads(directory, removed, kept, node))
  }

  first = first_leading(directory, removed, kept)
  lost_by(directory, removed, request.person, :resource)
    .filter(node => node != request.resource and wanted.resources.has(directory.nodes[node].name))
    .filter(node => first[node] >= kept.size)
}

// Allowed groups that lead to all the resources between them, and whether they're the fewest.
fn groups_for(
  directory: Directory,
  request: Request,
  removed: [Bool],
  allowed: [Size],
  resources: [Size],
) -> (List<Size>, Bool) {
  proved require request.is_in(directory), removed.size == directory.links.size
  proved require lists_allowed(directory, request, removed, allowed)
  proved require every resource in resources {
    resource < directory.nodes.size and any_leads(directory, removed, allowed, resource)
  }

  claim result.1 or Deadline.check failed _
  claim result.0.strictly_sorted((a, b) => a < b)
  claim gives_all(directory, removed, allowed, resources, result.0)
  claim every rival: List<Size> {
    if gives_all(directory, removed, allowed, resources, rival) {
      if result.1 { result.0.size <= rival.size } else { not is_part_of(rival, result.0) }
    }
  }

  fewest = {
    needs = needs_for(directory, request, removed, allowed, resources)
    proof covering_is_giving_all(directory, removed, allowed, resources, needs)

    // Nodes are numbered in the order of their names, so ties go by name.
    groups = in_order(cover_in_parts(needs, directory.nodes.size))
    proof smallest_has_no_idle_group(needs, groups)
    groups
  } catch OutOfTime(_) {
    quick = in_order(quick_cover(directory, removed, allowed, resources))
    return (quick, false)
  }

  (fewest, true)
}

// The groups that the person may be added to. The nearest come first, as they tend to give the
// most.
fn allowed_groups(directory: Directory, request: Request, removed: [Bool]) -> List<Size> {
  proved require request.is_in(directory), removed.size == directory.links.size
  claim lists_allowed(directory, request, removed, result)

  leads_there = walk(directory, removed, request.resource, :backward).has
  walk(directory, directory.no_links(), request.person, :forward).nodes
    .filter(node => directory.nodes[node].kind == :group and not leads_there[node])
}

spec fn lists_allowed(
  directory: Directory,
  request: Request,
  removed: [Bool],
  groups: [Size],
) -> Bool {
  are_allowed(directory, request, removed, groups) and every group in 0..directory.nodes.size {
    if is_allowed(directory, request.person, request.resource, removed, group) { groups.has(group) }
  }
}

// For each resource, the allowed groups that lead to it.
fn needs_for(
  directory: Directory,
  _request: Request,
  removed: [Bool],
  allowed: [Size],
  resources: [Size],
) -> List<Need> {
  proved require _request.is_in(directory), removed.size == directory.links.size
  proved require lists_allowed(directory, _request, removed, allowed)
  proved require every resource in resources { resource < directory.nodes.size }
  claim if succeeds {
    are_needs_for(directory, removed, allowed, resources, result)
  }

  // An allowed group leads only to allowed groups, so the walks can leave out everyone else.
  candidates = Set.of(allowed)
  skipped =
    List.filled_by(removed.size, id => removed[id] or not candidates.has(directory.links[id].from))
  prove every group in allowed {
    every node in resources {
      leads(directory, skipped, group, node) == leads(directory, removed, group, node)
    }
  } by {
    allowed_chains_stay(directory, _request, removed, skipped, group, node)
  }

  var needs = List<Need>()
  for at, resource in resources {
    invariant are_needs_for(directory, removed, allowed, resources[..at], needs)

    Deadline.check()
    leading = walk(directory, skipped, resource, :backward).nodes
    need = leading.filter(node => candidates.has(node))
    prove is_need_for(directory, removed, allowed, resource, need)
    needs.push(need)
  }

  needs
}

spec fn is_need_for(
  directory: Directory,
  removed: [Bool],
  allowed: [Size],
  resource: Int,
  need: Need,
) -> Bool {
  (every group in need { allowed.has(group) }) and every group in allowed {
    need.has(group) == leads(directory, removed, group, resource)
  }
}

spec fn are_needs_for(
  directory: Directory,
  removed: [Bool],
  allowed: [Size],
  resources: [Size],
  needs: [Need],
) -> Bool {
  needs.size == resources.size and every at, need in needs {
    is_need_for(directory, removed, allowed, resources[at], need)
  }
}

spec fn gives_all(
  directory: Directory,
  removed: [Bool],
  allowed: [Size],
  resources: [Size],
  groups: [Size],
) -> Bool {
  (every group in groups { allowed.has(group) })
    and every resource in resources { any_leads(directory, removed, groups, resource) }
}
