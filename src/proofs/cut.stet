part of cut

// The max-flow min-cut theorem. The same amount of flow leaves every set of nodes that has the
// person and not the resource. No cut is smaller than that amount, and the last search's border is
// exactly that large.

spec fn removed_count(choices: [Choice]) -> Int { choices.count(choice => choice == :removed) }

spec fn fits(choices: [Choice], flow: [Int]) -> Bool {
  flow.size == choices.size and every id, choice in choices {
    flow[id] >= 0 and (choice == :kept or flow[id] <= Int(choice == :open))
  }
}

// What one link carries out of the flagged nodes. It's negative if that comes in.
spec fn carried_out(directory: Directory, flow: [Int], inside: [Bool], id: Int) -> Int {
  link = directory.links.get(id) else return 0
  amount = flow.get(id) else 0
  (if inside.get(link.from) == true { amount } else { 0 })
    - (if inside.get(link.to) == true { amount } else { 0 })
}

// The same, for the first `count` links together.
spec fn outflow(directory: Directory, flow: [Int], inside: [Bool], count: Int) -> Int {
  if count <= 0 { return 0 }
  outflow(directory, flow, inside, count - 1) + carried_out(directory, flow, inside, count - 1)
}

spec fn is_flow(
  directory: Directory,
  request: Request,
  choices: [Choice],
  flow: [Int],
  amount: Int,
) -> Bool {
  require request.is_in(directory)

  flow.size == directory.links.size and fits(choices, flow) and every inside: List<Bool> {
    if inside.size == directory.nodes.size
        and inside[request.person]
        and not inside[request.resource] {
      outflow(directory, flow, inside, flow.size) == amount
    }
  }
}

// Whether `after` sends one more unit between these nodes than `before` does.
spec fn adds_unit(directory: Directory, before: [Int], after: [Int], from: Int, to: Int) -> Bool {
  0 <= from < directory.nodes.size and 0 <= to < directory.nodes.size and every inside: List<Bool> {
    if inside.size == directory.nodes.size {
      outflow(directory, after, inside, after.size)
        == outflow(directory, before, inside, before.size) + Int(inside[from]) - Int(inside[to])
    }
  }
}

spec fn node_at(steps: [Step], person: Int, index: Size?) -> Int {
  if index is some(i) and i < steps.size { steps[i].node } else { person }
}

// Whether each step can be taken from the one before it, and no two use the same link.
spec fn is_trail(
  directory: Directory,
  person: Int,
  choices: [Choice],
  flow: [Int],
  steps: [Step],
) -> Bool {
  choices.size == directory.links.size
    and flow.size == choices.size
    and (every i, step in steps {
      origin = node_at(steps, person, step.previous)
      step.link < flow.size
        and (step.previous else -1) < i
        and if step.is_forward {
          directory.links[step.link].from == origin
            and directory.links[step.link].to == step.node
            and has_room(choices[step.link], flow[step.link])
        } else {
          directory.links[step.link].to == origin
            and directory.links[step.link].from == step.node
            and flow[step.link] > 0
        }
    })
    and every i in 0..steps.size {
      every j in 0..i { steps[i].link != steps[j].link }
    }
}

// Whether the flagged nodes are just the person and the ends of the steps' links.
spec fn flags_trail(directory: Directory, person: Int, steps: [Step], has: [Bool]) -> Bool {
  has.size == directory.nodes.size
    and (every step in steps {
      step.link < directory.links.size
        and has[directory.links[step.link].from]
        and has[directory.links[step.link].to]
    })
    and every node in 0..has.size {
      if has[node] and node != person {
        any step in steps { step.node == node }
      }
    }
}

// Whether every move from this node ends at a flagged one.
spec fn is_explored(
  directory: Directory,
  choices: [Choice],
  flow: [Int],
  has: [Bool],
  node: Int,
) -> Bool {
  require choices.size == directory.links.size,
    flow.size == choices.size,
    has.size == directory.nodes.size

  every id, link in directory.links {
    (link.from != node or has[link.to] or not has_room(choices[id], flow[id]))
      and (link.to != node or has[link.from] or flow[id] <= 0)
  }
}

// Whether no link out of the flagged nodes has room, and none into them has flow.
spec fn is_full(directory: Directory, choices: [Choice], flow: [Int], inside: [Bool]) -> Bool {
  require choices.size == directory.links.size,
    flow.size == choices.size,
    inside.size == directory.nodes.size

  every id, link in directory.links {
    if inside[link.from] != inside[link.to] {
      if inside[link.from] { not has_room(choices[id], flow[id]) } else { flow[id] <= 0 }
    }
  }
}

spec fn is_border(directory: Directory, choices: [Choice], inside: [Bool], cut: [Bool]) -> Bool {
  require choices.size == directory.links.size, inside.size == directory.nodes.size

  cut.size == choices.size and every id, link in directory.links {
    cut[id]
      == (choices[id] == :removed
        or (choices[id] == :open and inside[link.from] and not inside[link.to]))
  }
}

proof fn changes_one_link(directory: Directory, before: [Int], after: [Int], id: Size) {
  require before.size == after.size,
    id < after.size,
    every i in 0..after.size { i == id or before[i] == after[i] }
  claim every inside: List<Bool> {
    outflow(directory, after, inside, after.size) - outflow(directory, before, inside, before.size)
      == carried_out(directory, after, inside, id) - carried_out(directory, before, inside, id)
  }
}

proof fn flow_bounds_cuts(
  directory: Directory,
  request: Request,
  choices: [Choice],
  flow: [Int],
  amount: Int,
) {
  require request.is_in(directory), is_flow(directory, request, choices, flow, amount)
  claim every rival: List<Bool> {
    if is_cut(directory, request, choices, rival) {
      size_of(rival) >= amount + removed_count(choices)
    }
  } by {
    // Only the rival's links lead out of what the person still reaches, so they carry all the flow.
    beyond_is_closed(directory, with_ignored(choices, rival), request.person)
  }
}

proof fn full_border_is_cut(
  directory: Directory,
  request: Request,
  choices: [Choice],
  flow: [Int],
  inside: [Bool],
  cut: [Bool],
) {
  require request.is_in(directory), choices.size == directory.links.size, fits(choices, flow)
  require inside.size == directory.nodes.size, inside[request.person], not inside[request.resource]
  require is_full(directory, choices, flow, inside), is_border(directory, choices, inside, cut)
  claim is_cut(directory, request, choices, cut)
  claim size_of(cut) == outflow(directory, flow, inside, flow.size) + removed_count(choices)

  stays_inside(directory, with_ignored(choices, cut), inside, request.person, request.resource)
}
