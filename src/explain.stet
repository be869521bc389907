// Works out what there is to say about a plan.
import ./chains { is_linked, is_route, leads, leads_on, leads_with_fewer_removed, link_leads }
import ./cut { Request }
import ./directory { Directory, Kind, in_order }
import ./dropouts { Dropouts, are_dropouts, dropouts }
import ./give_back { GiveBack }
import ./loss { lost_by }
import ./quick { first_leading }
import ./reach { route, walk }
import ./rules { any_leads, is_a, is_acceptable, leads_now, needs_each }

part proofs/explain

// A link to remove, and a chain that only it cuts: from the person to that link, and from there on
// to the resource.
pub data Removal { link: Size, before: List<Size>, after: List<Size> }

// A group to add the person to, whether it was named, and the lost resources that it gives back.
pub data Addition { group: Size, is_kept: Bool, resources: List<Size> }

// A resource that can't be given back, and the groups that gave it to the person.
pub data Stranded { resource: Size, groups: List<Size> }

// A plan's steps, what it can't give back, the person's other losses, and the groups that other
// users drop out of.
pub data Explanation {
  removals: List<Removal>,
  additions: List<Addition>,
  barred: List<Size>,
  stranded: List<Stranded>,
  resources: List<Size>,
  groups: List<Size>,
  dropouts: List<Dropouts>,
}

// Whether it has just those, each once and in order.
pub spec fn explains(
  directory: Directory,
  request: Request,
  plan: [Bool],
  given: GiveBack,
  explanation: Explanation,
) -> Bool {
  explanation.removals.strictly_sorted((a, b) => a.link < b.link)
    and (every id, is_removed in plan {
      if is_removed {
        any removal in explanation.removals { removal.link == id }
      }
    })
    and (every removal in explanation.removals { is_removal(directory, request, plan, removal) })
    and are_additions(directory, request, plan, given, explanation.additions)
    and explanation.barred == given.barred
    and are_stranded(directory, request, given.stranded, explanation.stranded)
    and are_losses(directory, request, plan, given.added, :resource, explanation.resources)
    and are_losses(directory, request, plan, given.added, :group, explanation.groups)
    and are_dropouts(directory, plan, request.person, explanation.dropouts)
}

spec fn is_removal(directory: Directory, request: Request, plan: [Bool], removal: Removal) -> Bool {
  link = directory.links.get(removal.link) else return false
  plan.get(removal.link) == true
    and is_route(directory, plan, removal.before, request.person, link.from)
    and is_route(directory, plan, removal.after, link.to, request.resource)
}

// Whether each added group comes with just the resources that the removals cost the person and that
// it leads to, in order, and just the kept groups are marked.
spec fn are_additions(
  directory: Directory,
  request: Request,
  plan: [Bool],
  given: GiveBack,
  additions: [Addition],
) -> Bool {
  additions.size == given.added.size and every at, addition in additions {
    addition.group == given.added[at]
      and addition.is_kept == given.kept.has(addition.group)
      and is_addition(directory, request, plan, addition)
  }
}

spec fn is_addition(
  directory: Directory,
  request: Request,
  plan: [Bool],
  addition: Addition,
) -> Bool {
  addition.resources.strictly_sorted((a, b) => a < b)
    and (every node in addition.resources { node < directory.nodes.size })
    and every node in 0..directory.nodes.size {
      addition.resources.has(node)
        == (is_a(directory, node, :resource)
          and leads_now(directory, request.person, node)
          and not leads(directory, plan, request.person, node)
          and leads(directory, plan, addition.group, node))
    }
}

// Whether each resource comes with just the groups that are granted it and that the person reaches
// now, in order.
spec fn are_stranded(
  directory: Directory,
  request: Request,
  resources: [Size],
  listed: [Stranded],
) -> Bool {
  listed.size == resources.size and every at, each in listed {
    each.resource == resources[at] and is_stranded(directory, request, each)
  }
}

spec fn is_stranded(directory: Directory, request: Request, stranded: Stranded) -> Bool {
  stranded.groups.strictly_sorted((a, b) => a < b)
    and (every node in stranded.groups { node < directory.nodes.size })
    and every node in 0..directory.nodes.size {
      stranded.groups.has(node)
        == (is_linked(directory, directory.no_links(), node, stranded.resource)
          and leads_now(directory, request.person, node))
    }
}

// Whether these are just the nodes of this kind that the person reaches now and wouldn't after the
// removals and additions, apart from the resource that was asked about.
spec fn are_losses(
  directory: Directory,
  request: Request,
  plan: [Bool],
  added: [Size],
  kind: Kind,
  nodes: [Size],
) -> Bool {
  nodes.strictly_sorted((a, b) => a < b)
    and (every node in nodes { node < directory.nodes.size })
    and every node in 0..directory.nodes.size {
      nodes.has(node)
        == (node != request.resource
          and is_a(directory, node, kind)
          and leads_now(directory, request.person, node)
          and not leads(directory, plan, request.person, node)
          and not any_leads(directory, plan, added, node))
    }
}

pub fn explain(
  directory: Directory,
  request: Request,
  plan: [Bool],
  given: GiveBack,
) -> Explanation {
  proved require request.is_in(directory)
  proved require is_acceptable(directory, request.person, request.resource, plan)
  proved require needs_each(directory, request.person, request.resource, plan)
  proved require given.is_in(directory)
  claim terminates
  claim explains(directory, request, plan, given, result)

  // There's nothing to remove just when the person has no access.
  claim result.removals.is_empty() == not leads_now(directory, request.person, request.resource)

  var removals = List<Removal>()
  for id, link in directory.links {
    invariant every removal in removals {
      removal.link < id and is_removal(directory, request, plan, removal)
    }

    if not plan[id] { continue }
    removals.push(Removal {
      link: id,
      before: route(directory, plan, request.person, link.from),
      after: route(directory, plan, link.to, request.resource),
    })
  }

  proof empty_without_access(directory, request, plan)
  resources = lost_by(directory, plan, request.person, :resource)
  groups = lost_by(directory, plan, request.person, :group)
  is_back = first_leading(directory, plan, given.added).map(at => at < given.added.size)
  Explanation {
    removals,
    additions: explain_additions(directory, request, plan, given),
    barred: given.barred,
    stranded: explain_stranded(directory, request, given.stranded),
    resources: resources.filter(node => node != request.resource and not is_back[node]),
    groups: groups.filter(node => not is_back[node]),
    dropouts: dropouts(directory, plan, request.person),
  }
}

fn explain_additions(
  directory: Directory,
  request: Request,
  plan: [Bool],
  given: GiveBack,
) -> List<Addition> {
  proved require request.is_in(directory), plan.size == directory.links.size
  proved require given.is_in(directory)
  claim are_additions(directory, request, plan, given, result)

  lost = Set.of(lost_by(directory, plan, request.person, :resource))
  var additions = List<Addition>()
  for group in given.added {
    resources = walk(directory, plan, group, :forward).nodes.filter(node => lost.has(node))
    is_kept = given.kept.has(group)
    additions.push(Addition { group, is_kept, resources: in_order(resources) })
  }

  additions
}

fn explain_stranded(directory: Directory, request: Request, resources: [Size]) -> List<Stranded> {
  proved require request.is_in(directory)
  proved require every resource in resources { resource < directory.nodes.size }
  claim are_stranded(directory, request, resources, result)

  is_reached = walk(directory, directory.no_links(), request.person, :forward).has
  var listed = List<Stranded>()
  for resource in resources {
    granted = directory.links_to[resource].map(link => directory.links[link].from)
    listed.push(Stranded { resource, groups: in_order(granted.filter(group => is_reached[group])) })
  }

  listed
}
