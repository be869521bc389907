import ./sketch { flags_of, id_of, sketch }

// What someone other than ann would lose.
fn loss_in(arrows: Str, removed: Str) -> Text {
  drawn = sketch(arrows)
  loss = find_loss(drawn, flags_of(drawn, removed), id_of(drawn, "ann")) else return "nothing"
  "{drawn.nodes[loss.user].name} loses {drawn.nodes[loss.resource].name}"
}

test "the person's own losses don't count" {
  expect loss_in("ann>A A>B B>#pay bob>B", removed: "A>B") == "nothing"
  expect loss_in("ann>A bob>A A>#pay", removed: "ann>A") == "nothing"
}

test "a loss of any resource counts, however deep the user is nested" {
  expect loss_in("ann>A bob>C C>A A>B B>#pay B>D D>#wiki bob>E E>#pay", removed: "A>B")
    == "bob loses #wiki"
}

test "leaving a group is no loss if its resources come another way" {
  expect loss_in("ann>A bob>A A>B B>#pay bob>C C>#pay", removed: "A>B") == "nothing"
}

test "removals are judged together" {
  two_ways = "ann>A bob>A A>B A>C B>#pay C>#pay"
  expect loss_in(two_ways, removed: "A>B") == "nothing"
  expect loss_in(two_ways, removed: "A>C") == "nothing"
  expect loss_in(two_ways, removed: "A>B A>C") == "bob loses #pay"
}

test "a circle doesn't hold up an access that nothing else gives" {
  expect loss_in("ann>A bob>A A>B B>A B>C C>B C>#pay", removed: "B>C") == "bob loses #pay"
}

test "one loser is found among many users who keep their access" {
  expect loss_in("ann>A bob>A cy>A di>A A>B B>#pay bob>C cy>C C>#pay", removed: "A>B")
    == "di loses #pay"
}

test "the person's losses leave out what they keep, and what they never had" {
  drawn = sketch("ann>A ann>C A>B B>#pay B>#wiki B>#mail C>#mail bob>D D>#lab")
  removed = flags_of(drawn, "A>B")
  for (kind, names) in [(Kind.resource, "#pay #wiki"), (Kind.group, "B")] {
    lost = lost_by(drawn, removed, id_of(drawn, "ann"), kind)
    expect lost.map(node => drawn.nodes[node].name).join(" ") == names
  }
}
