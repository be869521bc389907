// The claims take the export's types and the report's wording on trust. These tests write the JSON
// by hand, and read the plan as a person would.
import ./directory { Kind }
import ./model { dropouts_in, fault_in, other_losses }
import ./sketch { kind_of, tangle }

fn json_list(names: [Text]) -> Text { "[{names.map(name => "\"{name}\"").join(", ")}]" }

fn json_of(drawing: Str) -> Text {
  var members = Map<Text, List<Text>>()
  for arrow in drawing.words() {
    (from, some(to)) = arrow.cut('>') else panic("an arrow has a >")
    _ = members.get_or_insert(from, [])
    members.get_or_insert(to, []).push(from)
  }

  var users = List<Text>(), groups = List<Text>(), resources = List<Text>()
  for name, inside in members {
    people = json_list(inside.filter(member => kind_of(member) == :user))
    nested = json_list(inside.filter(member => kind_of(member) == :group))
    match kind_of(name) {
      :user => users.push(name)
      :group => groups.push("\{\"name\": \"{name}\", \"users\": {people}, \"subgroups\": {nested}}")
      :resource => resources.push("\{\"name\": \"{name}\", \"granted_to\": {nested}}")
    }
  }

  "\{\"users\": {json_list(users)}, \"groups\": [{groups.join(", ")}],"
    + "\"resources\": [{resources.join(", ")}]}"
}

test "the printed removals, losses and dropouts match the model, from the export's text" {
  drawing = tangle(each(0..100))
  printed = answer(json_of(drawing).into_bytes(), "ann", "#pay").text.replace("\"", "")

  var removals = List<Text>(), losses = List<Text>(), heading: Kind? = none
  var dropouts = List<Text>()
  for line in printed.lines() {
    if line.starts_with("   ") and line.cut(':') is (group, some(users)) {
      for user in users.split(',') { dropouts.push("{user.trim()}>{group.trim()}") }
    }

    match line.words().list()[..] {
      [number, "Remove", kind, member, "from", "group", outer] => {
        removals.push("{member}>{outer}")
        expect number == "{removals.size}." and kind == kind_of(member).name
      }
      ["Other", "resources", ..] => heading = :resource
      ["Groups", ..] => heading = :group
      [name] => {
        expect heading == kind_of(name)
        losses.push(name)
      }
      else => {}
    }
  }

  expect printed.contains("make {removals.size} removal")
  expect fault_in(drawing, removals.join(" ")) is none
  expect losses == other_losses(drawing, removals.join(" "))
  expect dropouts.sorted() == dropouts_in(drawing, removals.join(" "))
  expect printed.contains("Groups that other users") == not dropouts.is_empty()
}

test "a name that a user, a group and a resource share is looked up as the right kind" {
  source = `{"users": ["x"], "groups": [{"name": "x", "users": ["x"]}],`
    + `"resources": [{"name": "x", "granted_to": ["x"]}]}`
  expect answer(source.into_bytes(), "x", "x").text.starts_with("""
    To end the access of user "x" to resource "x", make 1 removal:

    1. Remove user "x" from group "x"
    """)
}
