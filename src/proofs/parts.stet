part of parts

// The links of a set that are in one part.
spec fn share(links: [Bool], part_of: [Size], part: Int) -> [Bool] {
  opaque

  claim result.size == links.size
  claim every id in 0..links.size { result[id] == (links[id] and part_of.get(id) == part) }

  range_list(0, links.size).map(id => links[id] and part_of.get(id) == part)
}

// The links of a set that are in parts with lower numbers.
spec fn shares_below(links: [Bool], part_of: [Size], part: Int) -> [Bool] {
  opaque

  require part_of.size == links.size
  claim result.size == links.size
  claim every id in 0..links.size { result[id] == (links[id] and part_of[id] < part) }

  range_list(0, links.size).map(id => links[id] and part_of[id] < part)
}

// Whether no plan has fewer links in this part than `links` does.
spec fn is_least_in(
  directory: Directory,
  request: Request,
  choices: [Choice],
  part_of: [Size],
  part: Int,
  links: [Bool],
) -> Bool {
  every rival: List<Bool> {
    if is_plan(directory, request, choices, rival) {
      size_of(share(links, part_of, part)) <= size_of(share(rival, part_of, part))
    }
  }
}

proof fn sizes_add(a: [Bool], b: [Bool], both: [Bool]) {
  require a.size == both.size, b.size == both.size
  require every id in 0..both.size { Int(a[id]) + Int(b[id]) == Int(both[id]) }
  claim size_of(a) + size_of(b) == size_of(both)

  last = both.size - 1
  if last >= 0 { sizes_add(a[..last], b[..last], both[..last]) }
}

// The share of any plan that's in one part is a plan for that part.
proof fn part_bounds_plans(
  directory: Directory,
  request: Request,
  choices: [Choice],
  within: [Choice],
  part_of: [Size],
  part: Size,
) {
  require request.is_in(directory), choices.size == directory.links.size
  require within.size == choices.size, part_of.size == choices.size
  require every id, choice in choices {
    choice is :open | :kept
      and within[id] == if choice == :open and part_of[id] != part { :ignored } else { choice }
  }

  claim every rival: List<Bool> {
    if is_plan(directory, request, choices, rival) {
      is_plan(directory, request, within, share(rival, part_of, part))
    }
  } by {
    in_part = share(rival, part_of, part)
    fewer_removals_spare_others(directory, in_part, rival, request.person)
    leads_with_fewer_removed(
      directory,
      with_ignored(choices, rival),
      with_ignored(within, in_part),
      request.person,
      request.resource,
    )
  }
}

// Each other part is now either empty, or as it was.
proof fn joining_leaves_others(
  directory: Directory,
  request: Request,
  choices: [Choice],
  before: [Size],
  after: [Size],
  joined: [Size],
  plan: [Bool],
) {
  require joined.size > 0, before.size == after.size
  require every id, part in before {
    after[id] == if joined.has(part) { joined[0] } else { part }
  }

  require every part: Size { is_least_in(directory, request, choices, before, part, plan) }
  claim every part: Size {
    part == joined[0] or is_least_in(directory, request, choices, after, part, plan)
  }
}

proof fn shares_add_up(plan: [Bool], rival: [Bool], part_of: [Size], bound: Int) {
  require plan.size == part_of.size, rival.size == part_of.size
  require every part: Size {
    size_of(share(plan, part_of, part)) <= size_of(share(rival, part_of, part))
  }

  require bound <= (1 << 56) + 1
  claim size_of(shares_below(plan, part_of, bound)) <= size_of(shares_below(rival, part_of, bound))

  if bound > 0 {
    part = bound - 1
    shares_add_up(plan, rival, part_of, part)
    sizes_add(
      shares_below(plan, part_of, part),
      share(plan, part_of, part),
      shares_below(plan, part_of, bound),
    )
    sizes_add(
      shares_below(rival, part_of, part),
      share(rival, part_of, part),
      shares_below(rival, part_of, bound),
    )
  }
}

proof fn least_in_each_part(
  directory: Directory,
  request: Request,
  choices: [Choice],
  part_of: [Size],
  plan: [Bool],
) {
  require part_of.size == choices.size, plan.size == choices.size
  require every part: Size {
    is_least_in(directory, request, choices, part_of, part, plan)
  }

  claim every rival: List<Bool> {
    if is_plan(directory, request, choices, rival) { size_of(rival) >= size_of(plan) }
  } by {
    past_every_size = (1 << 56) + 1
    shares_add_up(plan, rival, part_of, past_every_size)
  }
}
