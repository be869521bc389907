import ./sketch { arrow_of, flags_of, sketch }

test "the cut's open links are put in order of how much is behind them" {
  drawn = sketch("ann>A ann>B ann>C ann>D bob>B bob>C E>C A>Z B>Z C>Z D>Z Z>#pay")
  choices =
    flags_of(drawn, "D>Z").map(is_removed => if is_removed { Choice.removed } else { :open })
  links = widest_first(drawn, choices, flags_of(drawn, "A>Z B>Z C>Z D>Z"))
  expect links.map(link => arrow_of(drawn, drawn.links[link])).join(" ") == "C>Z B>Z A>Z"
}
