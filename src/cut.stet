// Finds the fewest links that cut a person off from a resource, whatever that does to other people.
//
// This is the maximum-flow method. It sends units of flow from the person to the resource until no
// more fit. A link that may be removed carries one unit, so a cut needs a link for each of them.
import ./chains { beyond_is_closed, leads, stays_inside }
import ./deadline { Deadline }
import ./directory { Directory }
import ./rules { is_a, size_of }

part proofs/cut

pub data Request { person: Size, resource: Size }

// What has been decided about a link.
pub type Choice =
  | open     // A cut may have it or not.
  | kept     // No cut may have it.
  | removed  // Every cut must have it.
  | ignored  // No cut has it, and the person's chains through it are left to another search.

pub spec fn Request.is_in(self, directory: Directory) -> Bool {
  is_a(directory, @person, :user) and is_a(directory, @resource, :resource)
}

pub spec fn respects(choices: [Choice], cut: [Bool]) -> Bool {
  cut.size == choices.size
    and every id, choice in choices { choice == :open or cut[id] == (choice == :removed) }
}

pub spec fn with_ignored(choices: [Choice], cut: [Bool]) -> [Bool] {
  opaque

  require cut.size == choices.size
  claim result.size == cut.size
  claim every id in 0..cut.size { result[id] == (cut[id] or choices[id] == :ignored) }

  range_list(0, cut.size).map(id => cut[id] or choices[id] == :ignored)
}

pub spec fn is_cut(directory: Directory, request: Request, choices: [Choice], cut: [Bool]) -> Bool {
  respects(choices, cut)
    and not leads(directory, with_ignored(choices, cut), request.person, request.resource)
}

// A move from the node of an earlier step to `node`: either along a link that has room, or against
// one that has flow, which reroutes that flow.
data Step { node: Size, link: Size, is_forward: Bool, previous: Size? }

// What the person can still send flow to. `has` has a flag for each node.
data Explored { steps: List<Step>, has: List<Bool> }

// Returns a smallest cut that respects the choices, or none if each has at least `limit` links.
// Of those that are smallest, it's the one nearest to the person.
pub fn smallest_cut(
  directory: Directory,
  request: Request,
  choices: [Choice],
  limit: Size,
) -> List<Bool>? {
  proved require choices.size == directory.links.size, request.is_in(directory)
  claim if succeeds and result is some(cut) {
    is_cut(directory, request, choices, cut) and size_of(cut) < limit
  }

  claim every rival: List<Bool> {
    if succeeds and is_cut(directory, request, choices, rival) {
      size_of(rival) >= if result is some(cut) { size_of(cut) } else { limit }
    }
  }

  var flow = List.filled(directory.links.size, 0)
  var least_size = choices.count(choice => choice == :removed)
  while least_size < limit {
    // Each unit of flow needs a link of its own in any cut, besides those that are removed already.
    invariant is_flow(directory, request, choices, flow, least_size - removed_count(choices))
    invariant every amount in flow { amount <= least_size }

    Deadline.check()
    explored = explore(directory, request, choices, flow)
    if not explored.has[request.resource] {
      cut = border(directory, choices, explored.has)
      proof {
        full_border_is_cut(directory, request, choices, flow, explored.has, cut)
        flow_bounds_cuts(directory, request, choices, flow, least_size - removed_count(choices))
      }

      return cut
    }

    send_unit(edit flow, explored.steps, directory, request.person, choices)
    least_size += 1
  }

  proof flow_bounds_cuts(directory, request, choices, flow, least_size - removed_count(choices))
  none
}

fn has_room(choice: Choice, flow: Int) -> Bool {
  match choice {
    :open => flow == 0
    :kept => true
    :removed | :ignored => false
  }
}

// Searches breadth first from the person. If it gets to the resource, that's its last step.
fn explore(directory: Directory, request: Request, choices: [Choice], flow: [Int]) -> Explored {
  proved require choices.size == directory.links.size,
    flow.size == choices.size,
    request.is_in(directory)
  claim terminates
  claim result.has.size == directory.nodes.size, result.has[request.person]
  claim if result.has[request.resource] {
    is_trail(directory, request.person, choices, flow, result.steps)
      and result.steps.last()?.node == request.resource
  } else {
    is_full(directory, choices, flow, result.has)
  }

  var steps = List<Step>(), has = List.filled(directory.nodes.size, false)
  has[request.person] = true
  var node = request.person, previous: Size? = none, done = 0
  loop {
    invariant 0 <= done <= steps.size, previous == if done == 0 { none } else { done - 1 }
    invariant flags_trail(directory, request.person, steps, has)
    decreases has.count(is_reached => not is_reached) + steps.size - done

    spec work_left = has.count(is_reached => not is_reached) + steps.size
    for at, link in directory.links_from[node] {
      invariant node == node_at(steps, request.person, previous), node < has.size, has[node]

      invariant has.count(is_reached => not is_reached) + steps.size == work_left
      invariant every i in 0..at {
        id = directory.links_from[node][i]
        has[directory.links[id].to] or not has_room(choices[id], flow[id])
      }

      next = directory.links[link].to
      if not has[next] and has_room(choices[link], flow[link]) {
        has[next] = true
        steps.push(Step { node: next, link, is_forward: true, previous })
        if next == request.resource { return Explored { steps, has } }
      }
    }

    for at, link in directory.links_to[node] {
      invariant has.size == directory.nodes.size, has[request.person], not has[request.resource]
      invariant node == node_at(steps, request.person, previous), node < has.size, has[node]
      invariant is_trail(directory, request.person, choices, flow, steps)
      invariant if done > 0 { is_explored(directory, choices, flow, has, request.person) }
      invariant every i in 0..(done - 1) {
        is_explored(directory, choices, flow, has, steps[i].node)
      }

      invariant has.count(is_reached => not is_reached) + steps.size == work_left
      invariant every id, each_link in directory.links {
        each_link.from != node or has[each_link.to] or not has_room(choices[id], flow[id])
      }

      invariant every i in 0..at {
        id = directory.links_to[node][i]
        has[directory.links[id].from] or flow[id] <= 0
      }

      if flow[link] > 0 and not has[directory.links[link].from] {
        next = directory.links[link].from
        has[next] = true
        steps.push(Step { node: next, link, is_forward: false, previous })
      }
    }

    prove is_explored(directory, choices, flow, has, node)
    if done == steps.size { return Explored { steps, has } }
    node = steps[done].node
    previous = done
    done += 1
  }
}

// Sends one more unit along the steps that led to the last one. Only the proof reads the
// parameters after `steps`.
fn send_unit(
  edit flow: List<Int>,
  steps: [Step],
  _directory: Directory,
  _person: Size,
  _choices: [Choice],
) {
  proved require flow.size == _directory.links.size,
    fits(_choices, flow),
    _person < _directory.nodes.size
  proved require steps.size > 0, is_trail(_directory, _person, _choices, flow, steps)
  proved require every amount in flow { amount < Int.max_value() }
  claim terminates
  claim flow.size == (old flow).size, fits(_choices, flow)
  claim every id, amount in flow { amount <= (old flow)[id] + 1 }
  claim adds_unit(_directory, old flow, flow, _person, steps[steps.size - 1].node)

  var at: Size? = steps.size - 1
  while at is some(index) {
    invariant every i in 0..=(at else -1) { flow[steps[i].link] == (old flow)[steps[i].link] }
    invariant adds_unit(
      _directory,
      old flow,
      flow,
      node_at(steps, _person, at),
      steps[steps.size - 1].node,
    )
    decreases (at else -1) + 1

    step = steps[index]
    spec before = flow
    flow[step.link] += if step.is_forward { 1 } else { -1 }
    proof changes_one_link(_directory, before, flow, step.link)
    at = step.previous
  }
}

// The links that are removed already, and the open ones that lead out of the flagged nodes.
fn border(directory: Directory, choices: [Choice], is_inside: [Bool]) -> List<Bool> {
  proved require choices.size == directory.links.size, is_inside.size == directory.nodes.size
  claim is_border(directory, choices, is_inside, result)

  List.filled_by(directory.links.size, id => {
    link = directory.links[id]
    leads_out = is_inside[link.from] and not is_inside[link.to]
    choices[id] == :removed or (choices[id] == :open and leads_out)
  })
}
