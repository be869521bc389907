part of search

// The most branches that a search can try, with this many decisions to make.
pub spec fn tree_size(open: Int) -> Int {
  claim result >= 1

  if open <= 0 { 1 } else { 1 + 2 * tree_size(open - 1) }
}

pub proof fn tree_size_grows(fewer: Int, more: Int) {
  require fewer <= more
  claim tree_size(fewer) <= tree_size(more)
}

// Deciding about open links leaves just the plans that agree with those decisions.
pub proof fn same_plans(directory: Directory, request: Request, before: [Choice], after: [Choice]) {
  require decides(before, after)
  claim every plan: List<Bool> {
    is_plan(directory, request, after, plan)
      == (is_plan(directory, request, before, plan) and respects(after, plan))
  }
}

proof fn no_plan_includes(
  directory: Directory,
  request: Request,
  choices: [Choice],
  removed: [Bool],
  loss: Loss,
) {
  require removed.size == directory.links.size
  require is_loss(directory, removed, request.person, loss.user, loss.resource)
  claim every plan: List<Bool> {
    if is_plan(directory, request, choices, plan) { not is_subset(removed, plan) }
  } by {
    loss_is_harm(directory, removed, plan, request.person, loss)
  }
}
