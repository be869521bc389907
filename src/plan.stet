// Chooses the memberships to remove.
import ./chains { leads, leads_on, link_leads, stays_inside }
import ./cut { Choice, Request }
import ./deadline { Deadline, OutOfTime }
import ./directory { Directory, count_links }
import ./loss { avoids_person, own_removals_add_no_harm }
import ./parts { plan_in_parts }
import ./reach { walk }
import ./rules {
  is_a, is_acceptable, is_only_own, is_shortest, leads_now, needs_each, prefers_own, size_of,
}
import ./search { improve, is_plan, narrow, same_plans }
import ./trim { trimmed }

part proofs/plan

// The memberships to remove. Unless `is_shortest`, time ran out, and a shorter plan may exist.
pub data Plan { removed: List<Bool>, is_shortest: Bool }

// Whether the plan is safe to carry out, has nothing to spare, and is as short as it says.
pub spec fn Plan.is_right(self, directory: Directory, request: Request) -> Bool {
  is_acceptable(directory, request.person, request.resource, @removed)
    and needs_each(directory, request.person, request.resource, @removed)
    and prefers_own(directory, request.person, request.resource, @removed)
    and (not @is_shortest or is_shortest(directory, request.person, request.resource, @removed))
}

// Returns memberships whose removal ends the person's access to the resource, and changes nobody
// else's access: the fewest, or the fewest that were found in time. There are none if the person
// has no access to begin with.
pub fn best_plan(directory: Directory, request: Request) -> Plan {
  require request.person < directory.nodes.size, directory.nodes[request.person].kind == :user
  require request.resource < directory.nodes.size
  require directory.nodes[request.resource].kind == :resource
  claim result.is_right(directory, request)
  claim result.is_shortest or Deadline.check failed _

  // Only a shorter plan replaces this one.
  own = own_memberships(directory, request)
  var best = copy own, fallback = copy own, is_finished = true
  if count_links(own) > 0 {
    shorten(directory, request, edit best, edit fallback) catch OutOfTime(_) {
      is_finished = false
      if count_links(fallback) < count_links(best) { best = fallback }
    }
  }

  Plan { removed: trimmed(directory, request, best), is_shortest: is_finished }
}

// Replaces `best`, the person's own memberships, with a shortest plan if that's shorter. If time
// runs out, the shortest so far is either `best` or `fallback`, which comes from a search in parts.
fn shorten(
  directory: Directory,
  request: Request,
  edit best: List<Bool>,
  edit fallback: List<Bool>,
) {
  proved require request.is_in(directory)
  proved require is_acceptable(directory, request.person, request.resource, best)
  proved require is_only_own(directory, request.person, best), fallback == best
  claim is_acceptable(directory, request.person, request.resource, best)
  claim best == old best or size_of(best) < size_of(old best)
  claim is_acceptable(directory, request.person, request.resource, fallback)
  claim if succeeds {
    is_shortest(directory, request.person, request.resource, best)
  }

  var choices: List<Choice> = List.filled_by(directory.links.size, link => {
    if directory.is_membership(link) { :open } else { :kept }
  })

  spec at_first = choices
  proof plans_are_acceptable(directory, request, choices)
  outcome = narrow(directory, request, edit choices, count_links(best))
  proof same_plans(directory, request, at_first, choices)
  match take outcome {
    :no_plan => {}
    :found(plan) => best = plan
    :conflict(_) => match plan_in_parts(directory, request, choices, best, edit fallback) {
      some(plan) => if count_links(plan) < count_links(best) { best = plan }
      none => improve(directory, request, choices, edit best)
    }
  }
}

// The person's own memberships that lead to the resource. Removing them is always acceptable.
fn own_memberships(directory: Directory, request: Request) -> List<Bool> {
  proved require request.is_in(directory)
  claim is_acceptable(directory, request.person, request.resource, result)
  claim prefers_own(directory, request.person, request.resource, result)

  leads_there = walk(directory, directory.no_links(), request.resource, :backward).has
  own = directory.links.map(link => link.from == request.person and leads_there[link.to])

  // They end the access and harm nobody, and none can be spared without changing the nesting.
  proof {
    own_memberships_end_access(directory, request, own)
    own_removals_add_no_harm(directory, directory.no_links(), own, request.person)
    own_memberships_are_needed(directory, request, own)
  }

  own
}
