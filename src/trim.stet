// Drops the removals that a plan can do without. A search that's stopped early may leave some.
import ./chains {
  beyond, beyond_is_closed, leads, leads_on, leads_to_itself, leads_with_fewer_removed, link_leads,
  stays_inside,
}
import ./cut { Request }
import ./directory { Directory }
import ./loss { fewer_removals_spare_others }
import ./reach { walk }
import ./rules { is_acceptable, needs_each, size_of }

part proofs/trim

pub fn trimmed(directory: Directory, request: Request, plan: [Bool]) -> List<Bool> {
  proved require request.is_in(directory)
  proved require is_acceptable(directory, request.person, request.resource, plan)
  claim terminates
  claim is_acceptable(directory, request.person, request.resource, result)
  claim needs_each(directory, request.person, request.resource, result)
  claim result == plan or size_of(result) < size_of(plan)

  // The second walk has to see what the first one dropped, or two removals on one chain would each
  // seem spare because of the other.
  is_reached = walk(directory, plan, request.person, :forward).has
  met = List.filled_by(plan.size, id => plan[id] and is_reached[directory.links[id].from])
  leads_there = walk(directory, met, request.resource, :backward).has
  needed = List.filled_by(plan.size, id => met[id] and leads_there[directory.links[id].to])
  proof {
    unmet_removals_are_spare(directory, request, plan, met)
    dead_ends_are_spare(directory, request, met, needed)
    fewer_removals_spare_others(directory, needed, plan, request.person)
  }

  needed
}
