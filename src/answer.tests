// The claims take the export's types and the report's wording on trust. These tests write the JSON
// by hand, and read the plan as a person would.
import ./directory { Kind }
import ./model {
  best_additions, dropouts_in, fault_in, given_by, givers_in, harm_in, kept_in, offers_in,
  other_losses,
}
import ./sketch { kind_of, tangle, team }

fn json_list(names: [Text]) -> Text { "[{names.map(name => "\"{name}\"").join(", ")}]" }

fn json_of(drawing: Str) -> Text {
  var members = Map<Text, List<Text>>()
  for arrow in drawing.words() {
    (from, some(to)) = arrow.cut('>') else panic("an arrow has a >")
    _ = members.get_or_insert(from, [])
    members.get_or_insert(to, []).push(from)
  }

  var users = List<Text>(), groups = List<Text>(), resources = List<Text>()
  for name, inside in members {
    people = json_list(inside.filter(member => kind_of(member) == :user))
    nested = json_list(inside.filter(member => kind_of(member) == :group))
    match kind_of(name) {
      :user => users.push(name)
      :group => groups.push("\{\"name\": \"{name}\", \"users\": {people}, \"subgroups\": {nested}}")
      :resource => resources.push("\{\"name\": \"{name}\", \"granted_to\": {nested}}")
    }
  }

  "\{\"users\": {json_list(users)}, \"groups\": [{groups.join(", ")}],"
    + "\"resources\": [{resources.join(", ")}]}"
}

test "the printed removals, losses and dropouts match the model, from the export's text" {
  drawing = tangle(each(0..100))
  printed = answer(json_of(drawing).into_bytes(), "ann", "#pay", Wanted {}).text.replace("\"", "")

  var removals = List<Text>(), losses = List<Text>(), heading: Kind? = none
  var dropouts = List<Text>()
  for line in printed.lines() {
    if line.starts_with("   ") and line.cut(':') is (group, some(users)) {
      for user in users.split(',') { dropouts.push("{user.trim()}>{group.trim()}") }
    }

    match line.words().list()[..] {
      [number, "Remove", kind, member, "from", "group", outer] => {
        removals.push("{member}>{outer}")
        expect number == "{removals.size}." and kind == kind_of(member).name
      }
      ["Other", "resources", ..] => heading = :resource
      ["Groups", ..] => heading = :group
      [name] => {
        expect heading == kind_of(name)
        losses.push(name)
      }
      else => {}
    }
  }

  expect printed.contains("make {removals.size} removal")
  expect fault_in(drawing, removals.join(" ")) is none
  expect losses == other_losses(drawing, removals.join(" "))
  expect dropouts.sorted() == dropouts_in(drawing, removals.join(" "))
  expect printed.contains("Groups that other users") == not dropouts.is_empty()
}

test "a name that a user, a group and a resource share is looked up as the right kind" {
  source = `{"users": ["x"], "groups": [{"name": "x", "users": ["x"]}],`
    + `"resources": [{"name": "x", "granted_to": ["x"]}]}`
  expect answer(source.into_bytes(), "x", "x", Wanted {}).text.starts_with("""
    To end the access of user "x" to resource "x", make 1 removal:

    1. Remove user "x" from group "x"
    """)
}

// The lines of the paragraph that begins this way, without their indents.
fn paragraph(printed: Str, start: Str) -> List<Text> {
  found = printed.split_text("\n\n").first_where(each => each.starts_with(start)) else return []
  found.lines().map(line => "{line.trim()}")
}

test "the printed additions, and what's still lost after them, match the model" {
  drawing = team(each(0..100))
  source = json_of(drawing).into_bytes()
  plain = answer(source, "ann", "#pay", Wanted {}).text.replace("\"", "")
  removals = paragraph(plain, "1. Remove").filter_map(line => {
    [_, "Remove", _, member, _, _, outer] = line.words().list()[..] else return none
    some("{member}>{outer}")
  })

  plan = removals.join(" ")
  lost = other_losses(drawing, plan).filter(name => kind_of(name) == :resource)
  wants_all = each(true, false)
  names: List<Text> = if wants_all { lost } else { lost.first_items(3) }

  // These are all groups that she reaches now. The plan may or may not cost her each of them.
  hers = other_losses(drawing, "ann>Team ann>A ann>B")
  choice = each("", "G0 G1 G2 G3", "G6 G7 Hub Team Top")
  groups = hers.filter(name => choice.words().has(name))
  wanted = Wanted { resources: if wants_all { :all } else { :named(names) }, groups }
  given = answer(source, "ann", "#pay", wanted)
  printed = given.text.replace("\"", "")
  for start in ["1. Remove", "Groups that other"] {
    expect paragraph(printed, start) == paragraph(plain, start)
  }

  offers = offers_in(drawing, plan)
  kept = kept_in(drawing, plan, groups)
  added = best_additions(offers, names, kept)
  var steps = List<Text>()
  for at, group in added {
    steps.push("{removals.size + at + 1}. Add user ann to group {group}")
    if kept.has(group) { steps.push("Keeps them in it, as asked") }
    if not offers[group].is_empty() { steps.push("Gives back {offers[group].join(", ")}") }
  }

  expect paragraph(printed, "{removals.size + 1}. Add") == steps

  stranded = names
    .filter(name => not given_by(offers, names, added).has(name))
    .map(name => "{name}: {givers_in(drawing, name).join(", ")}")
  expect paragraph(printed, "Resources that").filter(line => not line.ends_with("them:"))
    == stranded
  expect given.is_shortest and given.has_stranded == not stranded.is_empty()

  // Her new groups are ones that she reached anyway, so the model can take them as made beforehand.
  with_added = drawing + added.map(group => " ann>{group}").join("")
  losses =
    paragraph(printed, "Other resources")[1..] + paragraph(printed, "Groups that user ann is")[1..]
  expect losses == other_losses(with_added, plan)

  // She ends up in each named group, or else the report says why not.
  barred = groups.filter(group => losses.has(group))
  expect paragraph(printed, "Groups that user ann can't").filter(line => not line.ends_with(":"))
    == barred
  expect given.has_barred == not barred.is_empty()
  expect fault_in(drawing, plan) is none and harm_in(with_added, plan) is none
}
