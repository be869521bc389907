// Chooses the memberships to remove.
import ./cut { Choice, Request }
import ./directory { Directory, size_of }
import ./parts { plan_in_parts }
import ./reach { walk }
import ./search { improve, narrow }

// Returns the fewest memberships whose removal ends the person's access to the resource, and
// changes nobody else's access. There are none if the person has no access to begin with.
pub fn shortest_plan(directory: Directory, request: Request) -> List<Bool> {
  require request.person < directory.nodes.size, directory.nodes[request.person].kind == :user
  require request.resource < directory.nodes.size
  require directory.nodes[request.resource].kind == :resource

  // Only a shorter plan replaces this one, so a tie leaves the nesting of groups alone.
  var best = own_memberships(directory, request)
  var choices: List<Choice> = List.filled_by(directory.links.size, link => {
    if directory.is_membership(link) { :open } else { :kept }
  })

  match take narrow(directory, request, edit choices, size_of(best)) {
    :no_plan => {}
    :found(plan) => return plan
    :conflict(_) => {
      if plan_in_parts(directory, request, choices, best) is some(plan) { return plan }
      improve(directory, request, choices, edit best)
    }
  }

  best
}

// The person's own memberships that lead to the resource. Removing them is always acceptable.
fn own_memberships(directory: Directory, request: Request) -> List<Bool> {
  leads_there = walk(directory, directory.no_links(), request.resource, :backward).has
  directory.links.map(link => link.from == request.person and leads_there[link.to])
}
