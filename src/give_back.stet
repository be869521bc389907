// Chooses the groups to add the person to, so that they get back what the removals cost them.
import ./chains { leads }
import ./cover { Need }
import ./cut { Request }
import ./deadline { Deadline, OutOfTime }
import ./directory { Directory, in_order }
import ./loss { lost_by }
import ./needs { are_needs, cover_in_parts }
import ./quick { first_leading, quick_cover }
import ./reach { walk }
import ./rules { any_leads, is_a, is_allowed, leads_now, needs_each_group }

// Which of the resources that the removals cost the person are to be given back.
pub type Wanted = all | named(List<Text>)

pub fn Wanted.has(self, name: Str) -> Bool {
  match self {
    :all => true
    :named(names) => names.has(name)
  }
}

pub fn Wanted.names(self) -> List<Text> {
  match self {
    :all => []
    :named(names) => names
  }
}

// The groups to add the person to, and the wanted resources that no allowed addition gives back.
// Unless `is_fewest`, time ran out, and fewer groups may do.
pub data GiveBack { added: List<Size>, stranded: List<Size>, is_fewest: Bool }

pub spec fn GiveBack.is_in(self, directory: Directory) -> Bool {
  (every node in @added { node < directory.nodes.size })
    and every node in @stranded { node < directory.nodes.size }
}

// Whether this is another resource, which the removals cost the person and which is wanted back.
pub spec fn is_wanted(
  directory: Directory,
  request: Request,
  removed: [Bool],
  wanted: Wanted,
  node: Int,
) -> Bool {
  is_a(directory, node, :resource)
    and node != request.resource
    and leads_now(directory, request.person, node)
    and not leads(directory, removed, request.person, node)
    and match wanted {
      :all => true
      :named(names) => names.has(directory.nodes[node].name)
    }
}

spec fn are_allowed(
  directory: Directory,
  request: Request,
  removed: [Bool],
  groups: [Size],
) -> Bool {
  every group in groups {
    is_allowed(directory, request.person, request.resource, removed, group)
  }
}

// Whether any allowed addition leads to the node.
spec fn can_give(directory: Directory, request: Request, removed: [Bool], node: Int) -> Bool {
  any group in 0..directory.nodes.size {
    is_allowed(directory, request.person, request.resource, removed, group)
      and leads(directory, removed, group, node)
  }
}

// Whether these additions are allowed, and give back every wanted resource that can be.
pub spec fn is_enough(
  directory: Directory,
  request: Request,
  removed: [Bool],
  wanted: Wanted,
  added: [Size],
) -> Bool {
  are_allowed(directory, request, removed, added) and every node in 0..directory.nodes.size {
    if is_wanted(directory, request, removed, wanted, node)
        and can_give(directory, request, removed, node) {
      any_leads(directory, removed, added, node)
    }
  }
}

// Whether the additions are enough, and either the fewest or with none to spare, and whether just
// the wanted resources that can't be given back are stranded. Both lists are in order.
pub spec fn GiveBack.is_right(
  self,
  directory: Directory,
  request: Request,
  removed: [Bool],
  wanted: Wanted,
) -> Bool {
  @added.strictly_sorted((a, b) => a < b)
    and is_enough(directory, request, removed, wanted, @added)
    and (every rival: List<Size> {
      if is_enough(directory, request, removed, wanted, rival) {
        if @is_fewest { @added.size <= rival.size } else { not is_part_of(rival, @added) }
      }
    })
    and @stranded.strictly_sorted((a, b) => a < b)
    and (every node in @stranded { node < directory.nodes.size })
    and every node in 0..directory.nodes.size {
      @stranded.has(node)
        == (is_wanted(directory, request, removed, wanted, node)
          and not can_give(directory, request, removed, node))
    }
}

// Whether `fewer` is just `groups` with one or more left out.
spec fn is_part_of(fewer: [Size], groups: [Size]) -> Bool {
  (every group in fewer { groups.has(group) }) and any group in groups { not fewer.has(group) }
}

pub fn give_back(
  directory: Directory,
  request: Request,
  removed: [Bool],
  wanted: Wanted,
) -> GiveBack {
  proved require request.is_in(directory), removed.size == directory.links.size
  claim result.is_right(directory, request, removed, wanted)
  claim result.is_fewest or Deadline.check failed _

  lost = lost_by(directory, removed, request.person, :resource)
    .filter(node => node != request.resource and wanted.has(directory.nodes[node].name))
  if lost.is_empty() { return GiveBack { added: [], stranded: [], is_fewest: true } }

  allowed = allowed_groups(directory, request, removed)
  first = first_leading(directory, removed, allowed)
  stranded = lost.filter(resource => first[resource] >= allowed.size)
  resources = lost.filter(resource => first[resource] < allowed.size)
  added = fewest_groups(directory, request, removed, allowed, resources) catch OutOfTime(_) {
    quick = quick_cover(directory, removed, allowed, resources)
    return GiveBack { added: in_order(quick), stranded, is_fewest: false }
  }

  GiveBack { added: in_order(added), stranded, is_fewest: true }
}

// The groups that the person may be added to. The nearest come first, as they tend to give the
// most.
fn allowed_groups(directory: Directory, request: Request, removed: [Bool]) -> List<Size> {
  proved require request.is_in(directory), removed.size == directory.links.size
  claim lists_allowed(directory, request, removed, result)

  leads_there = walk(directory, removed, request.resource, :backward).has
  walk(directory, directory.no_links(), request.person, :forward).nodes
    .filter(node => directory.nodes[node].kind == :group and not leads_there[node])
}

spec fn lists_allowed(
  directory: Directory,
  request: Request,
  removed: [Bool],
  groups: [Size],
) -> Bool {
  are_allowed(directory, request, removed, groups) and every group in 0..directory.nodes.size {
    if is_allowed(directory, request.person, request.resource, removed, group) { groups.has(group) }
  }
}

// The fewest allowed groups that lead to all the resources between them. Nodes are numbered in the
// order of their names, so ties go by name.
fn fewest_groups(
  directory: Directory,
  _request: Request,
  removed: [Bool],
  allowed: [Size],
  resources: [Size],
) -> List<Size> {
  proved require _request.is_in(directory), removed.size == directory.links.size
  proved require lists_allowed(directory, _request, removed, allowed)
  proved require every resource in resources {
    resource < directory.nodes.size and any_leads(directory, removed, allowed, resource)
  }

  claim if succeeds { gives_all(directory, removed, allowed, resources, result) }
  claim every rival: List<Size> {
    if succeeds and gives_all(directory, removed, allowed, resources, rival) {
      result.size <= rival.size
    }
  }

  // An allowed group leads only to allowed groups, so the walks can leave out everyone else.
  var is_candidate = List.filled(directory.nodes.size, false)
  for group in allowed { is_candidate[group] = true }
  skipped =
    List.filled_by(removed.size, id => removed[id] or not is_candidate[directory.links[id].from])

  var needs = List<Need>()
  for resource in resources {
    Deadline.check()
    needs.push(
      walk(directory, skipped, resource, :backward).nodes.filter(node => is_candidate[node])
    )
  }

  cover_in_parts(needs, directory.nodes.size)
}

spec fn gives_all(
  directory: Directory,
  removed: [Bool],
  allowed: [Size],
  resources: [Size],
  groups: [Size],
) -> Bool {
  (every group in groups { allowed.has(group) })
    and every resource in resources { any_leads(directory, removed, groups, resource) }
}
