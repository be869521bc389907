// Works out what there is to say about a plan.
import ./chains { is_route, leads, leads_on, leads_with_fewer_removed, link_leads }
import ./cut { Request }
import ./directory { Directory, Kind }
import ./dropouts { Dropouts, are_dropouts, dropouts }
import ./loss { lost_by }
import ./reach { route }
import ./rules { is_a, is_acceptable, leads_now, needs_each }

part proofs/explain

// A link to remove, and a chain that only it cuts: from the person to that link, and from there on
// to the resource.
pub data Removal { link: Size, before: List<Size>, after: List<Size> }

// A plan's removals, the person's other losses, and the groups that other users drop out of.
pub data Explanation {
  removals: List<Removal>,
  resources: List<Size>,
  groups: List<Size>,
  dropouts: List<Dropouts>,
}

// Whether it has just those, each once and in order.
pub spec fn explains(
  directory: Directory,
  request: Request,
  plan: [Bool],
  explanation: Explanation,
) -> Bool {
  explanation.removals.strictly_sorted((a, b) => a.link < b.link)
    and (every id, is_removed in plan {
      if is_removed {
        any removal in explanation.removals { removal.link == id }
      }
    })
    and (every removal in explanation.removals { is_removal(directory, request, plan, removal) })
    and are_losses(directory, request, plan, :resource, explanation.resources)
    and are_losses(directory, request, plan, :group, explanation.groups)
    and are_dropouts(directory, plan, request.person, explanation.dropouts)
}

spec fn is_removal(directory: Directory, request: Request, plan: [Bool], removal: Removal) -> Bool {
  link = directory.links.get(removal.link) else return false
  plan.get(removal.link) == true
    and is_route(directory, plan, removal.before, request.person, link.from)
    and is_route(directory, plan, removal.after, link.to, request.resource)
}

// Whether these are just the nodes of this kind that the person reaches now and wouldn't afterward,
// apart from the resource that was asked about.
spec fn are_losses(
  directory: Directory,
  request: Request,
  plan: [Bool],
  kind: Kind,
  nodes: [Size],
) -> Bool {
  nodes.strictly_sorted((a, b) => a < b)
    and (every node in nodes { node < directory.nodes.size })
    and every node in 0..directory.nodes.size {
      nodes.has(node)
        == (node != request.resource
          and is_a(directory, node, kind)
          and leads_now(directory, request.person, node)
          and not leads(directory, plan, request.person, node))
    }
}

pub fn explain(directory: Directory, request: Request, plan: [Bool]) -> Explanation {
  proved require request.is_in(directory)
  proved require is_acceptable(directory, request.person, request.resource, plan)
  proved require needs_each(directory, request.person, request.resource, plan)
  claim terminates
  claim explains(directory, request, plan, result)

  // There's nothing to remove just when the person has no access.
  claim result.removals.is_empty() == not leads_now(directory, request.person, request.resource)

  var removals = List<Removal>()
  for id, link in directory.links {
    invariant every removal in removals {
      removal.link < id and is_removal(directory, request, plan, removal)
    }

    if not plan[id] { continue }
    removals.push(Removal {
      link: id,
      before: route(directory, plan, request.person, link.from),
      after: route(directory, plan, link.to, request.resource),
    })
  }

  proof empty_without_access(directory, request, plan)
  resources = lost_by(directory, plan, request.person, :resource)
  Explanation {
    removals,
    resources: resources.filter(node => node != request.resource),
    groups: lost_by(directory, plan, request.person, :group),
    dropouts: dropouts(directory, plan, request.person),
  }
}
