import ./sketch { id_of, sketch }

fn cover_in(arrows: Str, groups: Str, resources: Str) -> Text {
  drawn = sketch(arrows)
  chosen = quick_cover(
    drawn,
    drawn.no_links(),
    groups.words().map(name => id_of(drawn, name)),
    resources.words().map(name => id_of(drawn, name)),
  )
  chosen.map(group => drawn.nodes[group].name).sorted().join(" ")
}

test "an earlier group is preferred, even in a circle" {
  expect cover_in("A>B B>A B>#x", groups: "A B", resources: "#x") == "A"
  expect cover_in("A>B B>A B>#x", groups: "B A", resources: "#x") == "B"
}

test "a group is left out if a later one gives all that it does" {
  expect cover_in("A>#x B>A B>#y", groups: "A B", resources: "#x #y") == "B"
}

test "a group is left out if an earlier and a later one give all that it does between them" {
  expect cover_in("A>#w A>#x B>#x B>#y C>#y C>#z", groups: "A B C", resources: "#w #x #y #z")
    == "A C"
}
