import ./sketch { arrows_of, flags_of, id_of, sketch }

// The smallest cut between ann and #pay. Grants are always kept.
fn cut_in(arrows: Str, kept: Str = "", removed: Str = "", limit: Size = 99) -> Text {
  drawn = sketch(arrows)
  is_kept = flags_of(drawn, kept)
  is_removed = flags_of(drawn, removed)
  var choices = List.filled(drawn.links.size, Choice.open)
  for link, edit choice in choices {
    if is_kept[link] or not drawn.is_membership(link) { choice = :kept }
    if is_removed[link] { choice = :removed }
  }

  request = Request { person: id_of(drawn, "ann"), resource: id_of(drawn, "#pay") }
  arrows_of(drawn, smallest_cut(drawn, request, choices, limit) else return "none")
}

const funnel = "ann>A ann>B A>C B>C C>D D>E E>#pay"

test "the cut is at the nearest of the narrowest places" { expect cut_in(funnel) == "C>D" }

test "a cut goes around kept links, and includes removed ones" {
  expect cut_in(funnel, kept: "C>D") == "D>E"
  expect cut_in(funnel, kept: "C>D D>E") == "ann>A ann>B"
  expect cut_in(funnel, removed: "A>C") == "ann>B A>C"
}

test "there's no cut if it would reach the limit, or a chain is kept whole" {
  expect cut_in(funnel, limit: 2) == "C>D"
  expect cut_in(funnel, limit: 1) == "none"
  expect cut_in(funnel, removed: "A>C", limit: 2) == "none"
  expect cut_in(funnel, kept: "ann>A A>C C>D D>E") == "none"
}

test "nothing is cut if there's no chain" { expect cut_in("ann>A A>B B>A C>#pay") == "" }

test "flow that took a shortcut is rerouted" {
  // The first unit goes by A>B, which blocks both of the longer chains.
  expect cut_in("ann>A A>B B>Z ann>C C>D D>B A>E E>F F>Z Z>#pay") == "ann>A ann>C"
  expect cut_in("ann>A A>B B>Z ann>C C>D D>B A>E E>F F>Z Z>#pay", limit: 2) == "none"
}
