part of loss

// A loss stays a loss however many more links are removed.
pub proof fn loss_is_harm(
  directory: Directory,
  fewer: [Bool],
  more: [Bool],
  person: Int,
  loss: Loss,
) {
  require more.size == directory.links.size, is_subset(fewer, more)
  require is_loss(directory, fewer, person, loss.user, loss.resource)
  claim not spares_others(directory, more, person)

  leads_with_fewer_removed(directory, fewer, more, loss.user, loss.resource)
}

proof fn crosses_link(directory: Directory, removed: [Bool], link: Size, user: Size) {
  require removed.size == directory.links.size, link < removed.size, user < directory.nodes.size

  spec start = directory.links[link].from
  spec end = directory.links[link].to

  require leads(directory, removed, user, start)

  claim every node in 0..directory.nodes.size {
    if leads_now(directory, end, node) { leads_now(directory, user, node) }
  } by {
    leads_with_fewer_removed(directory, directory.no_links(), removed, user, start)
    leads_on(directory, directory.no_links(), user, start, end)
  }
}

// If no link broke a chain of this user's, then the nodes that the user still reaches, along with
// those that never led to the target, would be closed even with nothing removed.
pub proof fn loss_needs_a_break(
  directory: Directory,
  removed: [Bool],
  person: Int,
  user: Int,
  target: Int,
) {
  require removed.size == directory.links.size
  require is_a(directory, user, :user), 0 <= target < directory.nodes.size, user != person
  require every id in 0..removed.size {
    if removed[id] { not breaks_at(directory, removed, person, id, user, target) }
  }

  claim leads(directory, removed, user, target) == leads_now(directory, user, target)

  leads_with_fewer_removed(directory, directory.no_links(), removed, user, target)
  if loses(directory, removed, person, user, target) {
    inside = range_list(0, directory.nodes.size)
      .map(node => leads(directory, removed, user, node) or not leads_now(directory, node, target))
    prove every id, link in directory.links { not inside[link.from] or inside[link.to] } by {
      link_leads(directory, directory.no_links(), id)
      leads_on(directory, directory.no_links(), link.from, link.to, target)
    }

    leads_to_itself(directory, removed, user)
    stays_inside(directory, directory.no_links(), inside, user, target)
  }
}

proof fn losses_need_a_break(directory: Directory, removed: [Bool], person: Int) {
  require removed.size == directory.links.size
  require every id in 0..removed.size {
    if removed[id] { breaks_nothing(directory, removed, person, id) }
  }

  claim spares_others(directory, removed, person)

  prove every user in 0..directory.nodes.size {
    every resource in 0..directory.nodes.size {
      if user != person and is_a(directory, user, :user) and is_a(directory, resource, :resource) {
        leads(directory, removed, user, resource) == leads_now(directory, user, resource)
      }
    }
  } by {
    loss_needs_a_break(directory, removed, person, user, resource)
  }
}

pub proof fn fewer_removals_spare_others(
  directory: Directory,
  fewer: [Bool],
  more: [Bool],
  person: Int,
) {
  require more.size == directory.links.size,
    is_subset(fewer, more),
    spares_others(directory, more, person)
  claim spares_others(directory, fewer, person)

  prove every user in 0..directory.nodes.size {
    every resource in 0..directory.nodes.size {
      if user != person and is_a(directory, user, :user) and is_a(directory, resource, :resource) {
        leads(directory, fewer, user, resource) == leads_now(directory, user, resource)
      }
    }
  } by {
    leads_with_fewer_removed(directory, fewer, more, user, resource)
  }
}

// Whether `more` only adds some of the person's own memberships to `fewer`.
pub spec fn adds_only_own(directory: Directory, fewer: [Bool], more: [Bool], person: Int) -> Bool {
  more.size == directory.links.size
    and is_subset(fewer, more)
    and every id, link in directory.links { more[id] == fewer[id] or link.from == person }
}

// No link leads to a user, so no chain from another node goes through the person.
pub proof fn avoids_person(
  directory: Directory,
  fewer: [Bool],
  more: [Bool],
  person: Int,
  from: Int,
  to: Int,
) {
  require is_a(directory, person, :user), adds_only_own(directory, fewer, more, person)
  require 0 <= from < directory.nodes.size, 0 <= to < directory.nodes.size, from != person
  claim leads(directory, more, from, to) == leads(directory, fewer, from, to)

  leads_with_fewer_removed(directory, fewer, more, from, to)
  beyond_is_closed(directory, more, from)
  inside = beyond(directory, more, from).with_item_at(person, false)
  stays_inside(directory, fewer, inside, from, to)
}

pub proof fn own_removals_add_no_harm(
  directory: Directory,
  fewer: [Bool],
  more: [Bool],
  person: Int,
) {
  require is_a(directory, person, :user), adds_only_own(directory, fewer, more, person)
  require fewer == directory.no_links() or spares_others(directory, fewer, person)
  claim spares_others(directory, more, person)

  prove every user in 0..directory.nodes.size {
    every node in 0..directory.nodes.size {
      if user != person {
        leads(directory, more, user, node) == leads(directory, fewer, user, node)
      }
    }
  } by {
    avoids_person(directory, fewer, more, person, user, node)
  }
}
