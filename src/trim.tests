import ./sketch { arrows_of, flags_of, id_of, sketch }

fn trimmed_in(arrows: Str, plan: Str) -> Text {
  drawn = sketch(arrows)
  request = Request { person: id_of(drawn, "ann"), resource: id_of(drawn, "#pay") }
  arrows_of(drawn, trimmed(drawn, request, flags_of(drawn, plan)))
}

test "of several removals on one chain, just the first stays" {
  expect trimmed_in("ann>A A>B B>C C>#pay", plan: "ann>A A>B B>C") == "ann>A"
  expect trimmed_in("ann>A A>B B>C C>#pay", plan: "A>B B>C") == "A>B"
}

test "a removal goes if a later one cuts all of its chains" {
  expect trimmed_in("ann>A ann>B A>C B>C C>D D>#pay", plan: "ann>A C>D") == "C>D"
}

test "a removal stays if it has a chain of its own, and goes if it only closes a circle" {
  expect trimmed_in("ann>A ann>B A>C B>C C>#pay", plan: "ann>A B>C") == "ann>A B>C"
  expect trimmed_in("ann>A A>B B>A B>C C>#pay", plan: "B>A B>C") == "B>C"
}
