// Searches for a smallest cut that costs nobody else any access, by branch and bound.
//
// The smallest cut is a lower bound, and is the answer if it harms nobody. Otherwise one of its
// links is to blame, and the search tries both removing that link and keeping it.
import ./cut { Choice, Request, smallest_cut }
import ./directory { Directory, size_of }
import ./loss { Loss, find_loss, loss_at }
import ./reach { walk }

pub type Outcome =
  | no_plan            // No plan under the limit respects the choices.
  | found(List<Bool>)  // This is a shortest plan that respects them.
  | conflict(Size)     // This open link does harm, but only together with others.

// Replaces `best` with a shortest plan that respects the choices, if that's shorter.
pub fn improve(
  directory: Directory,
  request: Request,
  take choices: List<Choice>,
  edit best: List<Bool>,
) {
  proved require choices.size == directory.links.size, request.is_in(directory)

  loop {
    match take narrow(directory, request, edit choices, size_of(best)) {
      :no_plan => return
      :found(plan) => {
        best = plan
        return
      }
      :conflict(link) => {
        // Each level of recursion removes a link, so it's never deeper than `best` is long.
        choices[link] = :removed
        improve(directory, request, copy choices, edit best)
        choices[link] = :kept
      }
    }
  }
}

// Goes as far as it can without guessing, and only keeps links that no plan could remove.
pub fn narrow(
  directory: Directory,
  request: Request,
  edit choices: List<Choice>,
  limit: Size,
) -> Outcome {
  proved require choices.size == directory.links.size, request.is_in(directory)
  claim choices.size == (old choices).size

  loop {
    cut = smallest_cut(directory, request, choices, limit) else return :no_plan
    loss = find_loss(directory, cut, request.person) else return :found(cut)
    if not keep_needed_links(directory, request.person, cut, edit choices) {
      link = link_to_blame(directory, choices, cut, loss) else return :no_plan
      return :conflict(link)
    }
  }
}

// Keeps each open link of the cut that can't join the removed ones without costing someone an
// access. Returns whether there was any.
fn keep_needed_links(
  directory: Directory,
  person: Size,
  cut: [Bool],
  edit choices: List<Choice>,
) -> Bool {
  var removed = choices.map(choice => choice == :removed), has_kept = false
  for link, is_cut in cut {
    if not is_cut or choices[link] != :open { continue }
    removed[link] = true
    if loss_at(directory, removed, person, link) is not none {
      choices[link] = :kept
      has_kept = true
    }

    removed[link] = false
  }

  has_kept
}

// Puts the cut's open links back one by one, and returns the one that undoes the loss. If none
// does, the links that are removed already are enough to cause it.
fn link_to_blame(directory: Directory, choices: [Choice], cut: [Bool], loss: Loss) -> Size? {
  var removed = copy cut
  for link, is_cut in cut {
    if not is_cut or choices[link] != :open { continue }
    removed[link] = false
    if walk(directory, removed, loss.user, :forward).has[loss.resource] { return link }
  }

  none
}
