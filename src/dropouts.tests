import ./model { dropouts_in }
import ./sketch { drawing_of, flags_of, id_of, sketch }

// Such as "bob>B cy>B", if those two drop out of B.
fn listed_in(arrows: Str, removed: Str) -> List<Text> {
  drawn = sketch(arrows)
  dropouts(drawn, flags_of(drawn, removed), id_of(drawn, "ann")).flat_map(each => {
    expect not each.users.is_empty()
    each.users.map(user => "{drawn.nodes[user].name}>{drawn.nodes[each.group].name}")
  })
}

test "one user may leave many groups, and many users one" {
  expect listed_in("ann>A bob>A A>B B>C C>D", removed: "A>B") == ["bob>B", "bob>C", "bob>D"]
  expect listed_in("ann>A bob>A cy>C C>A di>A A>B", removed: "A>B") == ["bob>B", "cy>B", "di>B"]
}

test "the person isn't listed, and nor is anyone who stays by another chain" {
  expect listed_in("ann>A bob>A A>B", removed: "ann>A").is_empty()
  expect listed_in("ann>A bob>A A>B B>C bob>D D>C", removed: "A>B") == ["bob>B"]
}

test "removals are judged together, and a circle keeps nobody in" {
  circle = "ann>A bob>A A>B A>C B>C C>B"
  expect listed_in(circle, removed: "A>B").is_empty()
  expect listed_in(circle, removed: "A>B A>C") == ["bob>B", "bob>C"]
}

type Few = Int where 0 <= it < 6
data Stroke { is_user: Bool, member: Few, group: Few, is_removed: Bool }

fn arrow(stroke: Stroke) -> Text {
  member = if stroke.is_user { "u{stroke.member}" } else { "G{stroke.member}" }
  "{member}>G{stroke.group}"
}

test "matches the model for any removals from any small directory" (strokes: List<Stroke>) {
  drawing = drawing_of(strokes.map(arrow) + ["ann>G0"])
  removed = drawing_of(strokes.filter(stroke => stroke.is_removed).map(arrow))
  expect listed_in(drawing, removed).sorted() == dropouts_in(drawing, removed)
}
