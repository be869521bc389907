import ./deadline { Countdown }
import ./give_back { GiveBack }
import ./model { fault_in, harm_in, own_memberships_in }
import ./report
import ./sketch { arrows_of, drawing_of, id_of, sketch, tangle }

fn request_in(drawn: Directory) -> Request {
  Request { person: id_of(drawn, "ann"), resource: id_of(drawn, "#pay") }
}

// The plan that takes #pay from ann.
fn plan_for(drawing: Str) -> Text {
  drawn = sketch(drawing)
  plan = best_plan(drawn, request_in(drawn))
  expect plan.is_shortest
  arrows_of(drawn, plan.removed)
}

const funnel = "ann>A ann>B A>C B>C C>D D>#pay"

test "nothing is removed if there's no access" { expect plan_for("ann>A A>B B>A C>#pay") == "" }

test "a tie goes to the person's own memberships, and only those that lead to the resource" {
  expect plan_for("A>B B>#pay ann>A ann>C C>#wiki") == "ann>A"
}

test "a group is taken out of another if that's shorter and nobody else loses anything" {
  expect plan_for(funnel) == "C>D"
  expect plan_for("{funnel} bob>C bob>D") == "C>D"
}

test "a group stays in another if someone needs it there, even for a different resource" {
  expect plan_for("{funnel} bob>C") == "ann>A ann>B"
  expect plan_for("{funnel} bob>C bob>E E>#pay D>#wiki") == "ann>A ann>B"
}

test "removals that are harmless one by one aren't made together" {
  // Ann has two ways into C and three into G, and bob needs one of C>D and G>H.
  drawing = "{funnel} ann>E ann>F ann>I E>G F>G I>G G>H H>#pay bob>C bob>G"
  expect plan_for(drawing) == "ann>A ann>B G>H"
}

test "a circle is cut where it's left" {
  expect plan_for("ann>A ann>C A>B B>C C>A C>D D>A D>#pay") == "C>D"
}

type Few = Int where 0 <= it < 5
type Stroke = ann_in(Few) | other_in(Bool, Few) | nested(Few, Few) | granted(Few, Bool)

test "matches the model on any small directory" (strokes: List<Stroke>) {
  arrows = strokes.map(stroke => match stroke {
    :ann_in(group) => "ann>G{group}"
    :other_in(is_bob, group) => if is_bob { "bob>G{group}" } else { "cy>G{group}" }
    :nested(inner, outer) => "G{inner}>G{outer}"
    :granted(group, is_pay) => if is_pay { "G{group}>#pay" } else { "G{group}>#wiki" }
  })

  drawing = drawing_of(arrows + ["ann>G0", "G4>#pay"])
  expect fault_in(drawing, plan_for(drawing)) is none
}

test "matches the model where removals conflict" {
  drawing = tangle(each(0..300))
  expect fault_in(drawing, plan_for(drawing)) is none
}

// Ann has two ways into each funnel, and one removal closes it.
fn funnels(count: Int) -> Text {
  List.filled_by(count, i => "ann>A{i} ann>B{i} A{i}>H{i} B{i}>H{i} H{i}>Z").join(" ") + " Z>#pay"
}

fn size_of_plan(drawing: Str) -> Int { plan_for(drawing).words().count() }

test "unrelated conflicts don't multiply the search" {
  // Each colleague needs one of two funnels, so a single search would try 2^40 combinations.
  colleagues = List.filled_by(40, i => "u{i}>H{2 * i} u{i}>H{2 * i + 1}").join(" ")
  expect size_of_plan("{funnels(80)} {colleagues}") == 40 * 3
}

test "parts are joined for as long as their plans conflict" {
  // Three in a row need only the middle one to stay, and a triangle needs two.
  expect size_of_plan("{funnels(4)} u>H0 u>H1 v>H1 v>H2") == 4 + 1
  expect size_of_plan("{funnels(4)} u>H0 u>H1 v>H1 v>H2 w>H2 w>H0") == 4 + 2
  expect size_of_plan("{funnels(4)} u>H0 u>H1 u>H2 u>H3") == 4 + 1
}

test "a tie goes to the person's own memberships after a conflict too" {
  // Only removing both of H0>X and H0>Y would be shorter than the three ways into H0.
  drawing = "ann>A ann>B ann>C A>H0 B>H0 C>H0 H0>X H0>Y X>#pay Y>#pay bob>H0 ann>D D>E E>#pay"
  expect plan_for(drawing) == "ann>A ann>B ann>C ann>D"
}

const nothing_back = GiveBack { added: [], kept: [], barred: [], stranded: [], is_fewest: true }

// The removals that the printed chains go through, which all have to be real ones from ann to #pay.
fn removals_on_chains(drawing: Str, removals: Str, printed: Str) -> Text {
  var explained = List<Text>()
  for line in printed.replace("\"", "").lines() {
    chain = line.strip_prefix("   Cuts ") else continue
    names = chain.split_text(" > ").list()
    expect names.first() == "ann" and names.last() == "#pay"
    for i in 1..names.size {
      arrow = "{names[i - 1]}>{names[i]}"
      expect drawing.words().has(arrow)
      if removals.words().has(arrow) { explained.push(arrow) }
    }
  }

  explained.join(" ")
}

test "each removal is explained by a real chain that no other removal cuts" {
  drawing = tangle(each(0..100))
  drawn = sketch(drawing)
  plan = best_plan(drawn, request_in(drawn))
  removals = arrows_of(drawn, plan.removed)
  printed = report.describe(drawn, request_in(drawn), plan, nothing_back)
  expect removals_on_chains(drawing, removals, printed) == removals
}

fn plan_within(checks: Size, drawn: Directory) -> Plan {
  with Deadline = Countdown { left: checks } { best_plan(drawn, request_in(drawn)) }
}

test "wherever the search is stopped, the plan is safe, says so, and is no longer than before" {
  drawing = tangle(each(0..100))
  drawn = sketch(drawing)
  var checks = 0, plan = plan_within(0, drawn)
  expect arrows_of(drawn, plan.removed) == own_memberships_in(drawing)
  while not plan.is_shortest {
    removals = arrows_of(drawn, plan.removed)
    printed = report.describe(drawn, request_in(drawn), plan, nothing_back)
    expect harm_in(drawing, removals) is none
    expect removals_on_chains(drawing, removals, printed) == removals
    expect printed.ends_with("they have.\nThe time limit ran out, so a shorter plan may exist.\n")

    checks += 1
    plan = plan_within(checks, drawn)
    expect count_links(plan.removed) <= removals.words().count()
  }

  expect checks > 0 and arrows_of(drawn, plan.removed) == plan_for(drawing)
}

test "a search in parts that's stopped gives what its best part has saved" {
  // This ring is joined into ever larger parts, whose plans together always harm someone.
  ring = List.filled_by(40, i => "u{i}>H{i} u{i}>H{(i + 1) % 40}").join(" ")
  drawing = "{funnels(40)} {ring}"
  drawn = sketch(drawing)
  plan = plan_within(10_000, drawn)
  expect not plan.is_shortest and count_links(plan.removed) < 80 - 3
  expect harm_in(drawing, arrows_of(drawn, plan.removed)) is none
}

test "with no access to end, there's no search to stop" {
  expect plan_within(0, sketch("ann>A C>#pay"))
    == Plan { removed: [false, false], is_shortest: true }
}
