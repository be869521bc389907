// Chooses the memberships to remove.
import ./chains {
  beyond, beyond_is_closed, is_subset, leads, leads_on, leads_with_fewer_removed, link_leads,
  stays_inside, subset_is_smaller,
}
import ./cut { Choice, Request }
import ./directory { Directory, count_links }
import ./parts { plan_in_parts }
import ./reach { walk }
import ./rules {
  is_a, is_acceptable, is_only_own, is_shortest, leads_now, prefers_own, size_of, spares_others,
}
import ./search { improve, is_plan, narrow, same_plans }

part proofs/plan

// Returns the fewest memberships whose removal ends the person's access to the resource, and
// changes nobody else's access. There are none if the person has no access to begin with.
pub fn shortest_plan(directory: Directory, request: Request) -> List<Bool> {
  require request.person < directory.nodes.size, directory.nodes[request.person].kind == :user
  require request.resource < directory.nodes.size
  require directory.nodes[request.resource].kind == :resource
  claim terminates
  claim is_shortest(directory, request.person, request.resource, result)
  claim prefers_own(directory, request.person, request.resource, result)

  // Only a shorter plan replaces this one.
  var best = own_memberships(directory, request)
  var choices: List<Choice> = List.filled_by(directory.links.size, link => {
    if directory.is_membership(link) { :open } else { :kept }
  })

  spec at_first = choices
  proof plans_are_acceptable(directory, request, choices)
  outcome = narrow(directory, request, edit choices, count_links(best))
  proof same_plans(directory, request, at_first, choices)
  match take outcome {
    :no_plan => {}
    :found(plan) => return plan
    :conflict(_) => {
      if plan_in_parts(directory, request, choices, best) is some(plan) {
        return if count_links(plan) < count_links(best) { plan } else { best }
      }

      improve(directory, request, choices, edit best)
    }
  }

  best
}

// The person's own memberships that lead to the resource. Removing them is always acceptable.
fn own_memberships(directory: Directory, request: Request) -> List<Bool> {
  proved require request.is_in(directory)
  claim is_acceptable(directory, request.person, request.resource, result)
  claim prefers_own(directory, request.person, request.resource, result)

  leads_there = walk(directory, directory.no_links(), request.resource, :backward).has
  own = directory.links.map(link => link.from == request.person and leads_there[link.to])

  // They end the access and harm nobody, and none can be spared without changing the nesting.
  proof {
    own_memberships_end_access(directory, request, own)
    own_memberships_spare_others(directory, request, own)
    own_memberships_are_needed(directory, request, own)
  }

  own
}
