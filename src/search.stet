// Searches for a smallest cut that costs nobody else any access, by branch and bound.
//
// The smallest cut is a lower bound, and is the answer if it harms nobody. Otherwise one of its
// links is to blame, and the search tries both removing that link and keeping it.
import ./chains { is_subset }
import ./cut { Choice, Request, is_cut, respects, smallest_cut }
import ./deadline { Deadline }
import ./directory { Directory, count_links }
import ./loss { Loss, find_loss, is_loss, loss_at, loss_is_harm }
import ./reach { walk }
import ./rules { size_of, spares_others }

part proofs/search

pub type Outcome =
  | no_plan            // No plan under the limit respects the choices.
  | found(List<Bool>)  // This is a shortest plan that respects them.
  | conflict(Size)     // This open link does harm, but only together with others.

pub spec fn open_count(choices: [Choice]) -> Int { choices.count(choice => choice == :open) }

// A cut that respects the choices and harms nobody.
pub spec fn is_plan(
  directory: Directory,
  request: Request,
  choices: [Choice],
  plan: [Bool],
) -> Bool {
  is_cut(directory, request, choices, plan) and spares_others(directory, plan, request.person)
}

// Whether every such plan has at least `size` links.
pub spec fn needs(directory: Directory, request: Request, choices: [Choice], size: Int) -> Bool {
  every rival: List<Bool> {
    if is_plan(directory, request, choices, rival) { size_of(rival) >= size }
  }
}

// Whether `after` only differs by deciding about some links that were open.
pub spec fn decides(before: [Choice], after: [Choice]) -> Bool {
  after.size == before.size and every id, choice in before {
    after[id] == choice or (choice == :open and after[id] != :ignored)
  }
}

// Whether `after` only differs by keeping some open links that no plan removes.
pub spec fn keeps_needed(
  directory: Directory,
  request: Request,
  before: [Choice],
  after: [Choice],
) -> Bool {
  after.size == before.size
    and (every id, choice in before {
      after[id] == choice or (choice == :open and after[id] == :kept)
    })
    and every rival: List<Bool> {
      if is_plan(directory, request, before, rival) { respects(after, rival) }
    }
}

// Replaces `best` with a shortest plan that respects the choices, if that's shorter. If time runs
// out, `best` is the shortest so far.
pub fn improve(directory: Directory, request: Request, choices: [Choice], edit best: List<Bool>) {
  proved require choices.size == directory.links.size, request.is_in(directory)
  claim best == old best or is_plan(directory, request, choices, best)
  claim best == old best or size_of(best) < size_of(old best)
  claim if succeeds { needs(directory, request, choices, size_of(best)) }

  // The branches that are still to be tried. With a list, no search is too deep for the stack.
  var pending: List<List<Choice>> = [copy choices]
  while not pending.is_empty() {
    invariant every branch in pending { decides(choices, branch) }

    // This is why the search can be stopped at any point.
    invariant best == old best or is_plan(directory, request, choices, best)
    invariant every rival: List<Bool> {
      if is_plan(directory, request, choices, rival) and size_of(rival) < size_of(best) {
        any branch in pending { respects(branch, rival) }
      }
    }

    decreases pending.sum(branch => tree_size(open_count(branch)))

    var branch = pending.pop() else never
    spec before = branch
    outcome = narrow(directory, request, edit branch, count_links(best))
    proof {
      same_plans(directory, request, choices, branch)
      tree_size_grows(open_count(branch), open_count(before))
    }

    match take outcome {
      :no_plan => {}
      :found(plan) => best = plan
      :conflict(link) => {
        // Removing the link is tried first.
        branch[link] = :kept
        pending.push(branch)
        branch[link] = :removed
        pending.push(branch)
      }
    }
  }
}

// Goes as far as it can without guessing, and only keeps links that no plan could remove.
pub fn narrow(
  directory: Directory,
  request: Request,
  edit choices: List<Choice>,
  limit: Size,
) -> Outcome {
  proved require choices.size == directory.links.size, request.is_in(directory)
  claim keeps_needed(directory, request, old choices, choices),
    open_count(choices) <= open_count(old choices)
  claim fails or match result {
    :no_plan => needs(directory, request, choices, limit)
    :found(plan) => is_plan(directory, request, choices, plan)
      and size_of(plan) < limit
      and needs(directory, request, choices, size_of(plan))
    :conflict(link) => link < choices.size and choices[link] == :open
  }

  loop {
    decreases open_count(choices)

    cut = smallest_cut(directory, request, choices, limit) else return :no_plan
    loss = find_loss(directory, cut, request.person) else return :found(cut)
    if not keep_needed_links(directory, request, cut, edit choices) {
      link = link_to_blame(directory, request, choices, cut, loss) else return :no_plan
      return :conflict(link)
    }
  }
}

// Keeps each open link of the cut that can't join the removed ones without costing someone an
// access. Returns whether there was any.
fn keep_needed_links(
  directory: Directory,
  request: Request,
  cut: [Bool],
  edit choices: List<Choice>,
) -> Bool {
  proved require choices.size == directory.links.size, cut.size == choices.size
  claim keeps_needed(directory, request, old choices, choices)
  claim open_count(choices) <= open_count(old choices)
  claim if succeeds {
    if result { open_count(choices) < open_count(old choices) } else { choices == old choices }
  }

  var removed = choices.map(choice => choice == :removed), has_kept = false
  for link, is_in_cut in cut {
    invariant removed.size == choices.size,
      every id, choice in choices { removed[id] == (choice == :removed) }

    if not is_in_cut or choices[link] != :open { continue }
    removed[link] = true
    if loss_at(directory, removed, request.person, link) is some(_loss) {
      proof no_plan_includes(directory, request, old choices, removed, _loss)
      choices[link] = :kept
      has_kept = true
    }

    removed[link] = false
  }

  has_kept
}

// Puts the cut's open links back one by one, widest first, and returns the one that undoes the
// loss. If none does, the links that are removed already are enough to cause it.
fn link_to_blame(
  directory: Directory,
  _request: Request,
  choices: [Choice],
  cut: [Bool],
  loss: Loss,
) -> Size? {
  proved require choices.size == directory.links.size, respects(choices, cut)
  proved require is_loss(directory, cut, _request.person, loss.user, loss.resource)
  claim fails or match result {
    some(link) => link < choices.size and choices[link] == :open
    none => every rival: List<Bool> { not is_plan(directory, _request, choices, rival) }
  }

  var removed = copy cut
  for link in widest_first(directory, choices, cut) {
    Deadline.check()
    removed[link] = false
    if walk(directory, removed, loss.user, :forward).has[loss.resource] { return link }
  }

  proof no_plan_includes(directory, _request, choices, removed, loss)
  none
}

// The cut's open links, ordered by how many users and groups are behind each. Deciding about a wide
// link settles much either way: keeping it lengthens the cut, and removing it leaves many people
// who need the other links.
fn widest_first(directory: Directory, choices: [Choice], cut: [Bool]) -> List<Size> {
  proved require choices.size == directory.links.size, cut.size == choices.size
  claim if succeeds {
    every link in result { link < cut.size and choices[link] == :open }
  }

  claim every link in 0..cut.size {
    if succeeds and cut[link] and choices[link] == :open { result.has(link) }
  }

  // Widths are negated, so that the widest sorts first.
  var ranked = List<(Int, Size)>()
  for link, is_in_cut in cut {
    invariant every done in 0..link {
      if cut[done] and choices[done] == :open {
        any entry in ranked { entry.1 == done }
      }
    }

    if not is_in_cut or choices[link] != :open { continue }
    Deadline.check()
    ranked.push((-walk(directory, cut, directory.links[link].from, :backward).nodes.size, link))
  }

  ranked.sort()
  ranked.map(((_, link)) => link)
}
