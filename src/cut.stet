// Finds the fewest links that cut a person off from a resource, whatever that does to other people.
//
// This is the maximum-flow method. It sends units of flow from the person to the resource until no
// more fit. A link that may be removed carries one unit, so a cut needs a link for each of them.
import ./directory { Directory }

pub data Request { person: Size, resource: Size }

// What has been decided about a link.
pub type Choice =
  | open     // A cut may have it or not.
  | kept     // No cut may have it.
  | removed  // Every cut must have it.
  | ignored  // No cut has it, and the person's chains through it are left to another search.

// A move from the node of an earlier step to `node`: either along a link that has room, or against
// one that has flow, which reroutes that flow.
data Step { node: Size, link: Size, is_forward: Bool, previous: Size? }

// What the person can still send flow to. `has` has a flag for each node.
data Explored { steps: List<Step>, has: List<Bool> }

// Returns a smallest cut that respects the choices, or none if each has at least `limit` links.
// Of those that are smallest, it's the one nearest to the person.
pub fn smallest_cut(
  directory: Directory,
  request: Request,
  choices: [Choice],
  limit: Size,
) -> List<Bool>? {
  require choices.size == directory.links.size

  var flow = List.filled(directory.links.size, 0)
  for _ in choices.count(choice => choice == :removed)..limit {
    explored = explore(directory, request, choices, flow)
    if not explored.has[request.resource] { return border(directory, choices, explored.has) }
    send_unit(edit flow, explored.steps)
  }

  none
}

fn has_room(choice: Choice, flow: Int) -> Bool {
  match choice {
    :open => flow == 0
    :kept => true
    :removed | :ignored => false
  }
}

// Searches breadth first from the person. If it gets to the resource, that's its last step.
fn explore(directory: Directory, request: Request, choices: [Choice], flow: [Int]) -> Explored {
  var steps = List<Step>(), has = List.filled(directory.nodes.size, false)
  has[request.person] = true
  var node = request.person, previous: Size? = none, done = 0
  loop {
    for link in directory.links_from[node] {
      next = directory.links[link].to
      if not has[next] and has_room(choices[link], flow[link]) {
        has[next] = true
        steps.push(Step { node: next, link, is_forward: true, previous })
        if next == request.resource { return Explored { steps, has } }
      }
    }

    for link in directory.links_to[node] {
      if flow[link] > 0 and not has[directory.links[link].from] {
        next = directory.links[link].from
        has[next] = true
        steps.push(Step { node: next, link, is_forward: false, previous })
      }
    }

    if done == steps.size { return Explored { steps, has } }
    node = steps[done].node
    previous = done
    done += 1
  }
}

// Sends one more unit along the steps that led to the last one.
fn send_unit(edit flow: List<Int>, steps: [Step]) {
  var at: Size? = steps.size - 1
  while at is some(index) {
    step = steps[index]
    flow[step.link] += if step.is_forward { 1 } else { -1 }
    at = step.previous
  }
}

// The links that are removed already, and the open ones that lead out of the flagged nodes.
fn border(directory: Directory, choices: [Choice], is_inside: [Bool]) -> List<Bool> {
  List.filled_by(directory.links.size, id => {
    link = directory.links[id]
    leads_out = is_inside[link.from] and not is_inside[link.to]
    choices[id] == :removed or (choices[id] == :open and leads_out)
  })
}
