import ./sketch { flags_of, id_of, sketch }

fn reached_names(arrows: Str, start: Str, direction: Direction, removed: Str = "") -> Text {
  drawn = sketch(arrows)
  reached = walk(drawn, flags_of(drawn, removed), id_of(drawn, start), direction)
  expect every node, is_reached in reached.has { is_reached == reached.nodes.has(node) }
  reached.nodes.map(node => drawn.nodes[node].name).join(" ")
}

const office = "ann>A A>B B>#pay bob>B bob>C C>#wiki"

test "a walk follows nested groups in either direction" {
  expect reached_names(office, "ann", :forward) == "ann A B #pay"
  expect reached_names(office, "#pay", :backward) == "#pay B A bob ann"
}

test "a walk doesn't use a removed link" {
  expect reached_names(office, "ann", :forward, removed: "A>B") == "ann A"
  expect reached_names(office, "#pay", :backward, removed: "A>B") == "#pay B bob"
}

test "a circle neither hangs a walk nor hides what's beyond it" {
  circle = "ann>A A>A A>B B>C C>A C>#pay"
  expect reached_names(circle, "ann", :forward) == "ann A B C #pay"
  expect reached_names(circle, "#pay", :backward) == "#pay C B A ann"
}

fn route_in(arrows: Str, from: Str, to: Str, removed: Str = "") -> Text {
  drawn = sketch(arrows)
  nodes = route(drawn, flags_of(drawn, removed), id_of(drawn, from), id_of(drawn, to))
  nodes.map(node => drawn.nodes[node].name).join(" ")
}

test "a route is a shortest chain, and goes around removed links" {
  two_ways = "ann>A A>B B>A B>C A>C C>#pay"
  expect route_in(two_ways, "ann", "#pay") == "ann A C #pay"
  expect route_in(two_ways, "ann", "#pay", removed: "A>C") == "ann A B C #pay"
  expect route_in(two_ways, "A", "A") == "A"
}
