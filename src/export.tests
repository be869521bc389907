import random
import ./sketch { arrow_of }

fn arrows_in(source: Str) -> Text {
  found = read(source)
  found.links.map(link => arrow_of(found, link)).join(" ")
}

fn refusal(source: [u8]) -> Text {
  _ = read(source) catch e { return e.message }
  "accepted"
}

fn with_lists(users: Str = "", groups: Str = "", resources: Str = "") -> Text {
  "\{\"users\": [{users}], \"groups\": [{groups}], \"resources\": [{resources}]}"
}

fn office() -> Text {
  with_lists(
    `"bob", "ann"`,
    `{"name": "B", "users": ["bob", "ann"], "subgroups": ["A"]}, {"name": "A", "subgroups": ["B"]}`,
    `{"name": "#pay", "granted_to": ["B", "A"]}, {"name": "#idle", "granted_to": []}`,
  )
}

test "memberships and grants become links, in an order that doesn't depend on the export's" {
  expect arrows_in(office()) == "B>A ann>B bob>B A>B A>#pay B>#pay"
  expect read(office()).find(:resource, "#idle") is not none
}

// The same few names serve as users, groups and resources.
const names: List<Text> = ["a", "A", "ab", "é", ""]

fn some_names(edit rng: random.Rng) -> List<Text> {
  List.filled_by(rng.below(5), _ => names[rng.below(names.size)])
}

test "shuffling an export, or repeating its members, leaves the directory as it was" {
  var rng = random.new(each(0..100))
  var export = Export {
    users: names,
    groups: names.map(name => {
      Group { name, users: some_names(edit rng), subgroups: some_names(edit rng) }
    }),
    resources: names.map(name => Resource { name, granted_to: some_names(edit rng) }),
  }

  before = read(json.encode(export))
  rng.shuffle(edit export.users)
  rng.shuffle(edit export.groups)
  rng.shuffle(edit export.resources)
  for edit group in export.groups {
    group.users = group.users.reversed() + group.users
    rng.shuffle(edit group.subgroups)
  }

  for edit resource in export.resources { rng.shuffle(edit resource.granted_to) }
  expect read(json.encode(export)) == before
}

test "a membership or a grant that's listed twice counts once" {
  source = with_lists(
    `"ann", "bob"`,
    `{"name": "A", "users": ["ann", "bob", "ann"]}`,
    `{"name": "#pay", "granted_to": ["A", "A"]}`,
  )
  expect arrows_in(source) == "ann>A bob>A A>#pay"
}

test "a user, a group and a resource may share a name" {
  found =
    read(with_lists(`"x"`, `{"name": "x", "users": ["x"]}`, `{"name": "x", "granted_to": ["x"]}`))
  expect found.links == [Link { from: 0, to: 1 }, Link { from: 1, to: 2 }]
}

test "a name that's declared twice is refused" {
  expect refusal(with_lists(`"ann", "ann"`)) == `user "ann" is declared twice`
  expect refusal(with_lists(groups: `{"name": "A"}, {"name": "A"}`))
    == `group "A" is declared twice`
  twice = `{"name": "r", "granted_to": []}, {"name": "r", "granted_to": []}`
  expect refusal(with_lists(resources: twice)) == `resource "r" is declared twice`
}

test "a name that isn't declared as the right kind is refused" {
  expect refusal(with_lists(`"ann"`, `{"name": "A", "users": ["Ann"]}`))
    == `group "A" lists user "Ann", which isn't declared`
  expect refusal(with_lists(`"ann"`, `{"name": "A", "subgroups": ["ann"]}`))
    == `group "A" lists group "ann", which isn't declared`
  expect refusal(with_lists(`"ann"`, resources: `{"name": "r", "granted_to": ["ann"]}`))
    == `resource "r" lists group "ann", which isn't declared`
}

test "a field that's misspelled, repeated or missing is refused" {
  expect refusal(with_lists(groups: `{"name": "A", "subgroup": []}`)).contains("subgroup")
  expect refusal(with_lists(groups: `{"name": "A", "users": [], "users": []}`)).contains("users")
  expect refusal(with_lists(resources: `{"name": "r"}`)).contains("granted_to")
  expect refusal(`{"users": [], "groups": []}`).contains("resources")
}

test "a list that's null, a name that isn't text, or a second export is refused" {
  for group in [`{"name": "A", "users": null}`, `{"name": 1}`, `{"name": "\ud800"}`] {
    expect refusal(with_lists(groups: group)) != "accepted"
  }

  expect refusal(office() + office()) != "accepted"
}

test "a name is the same however its JSON spells it" {
  expect refusal(with_lists(`"ann", "\u0061nn"`)) == `user "ann" is declared twice`
}

test "an export that's cut short anywhere is refused" {
  whole = office()
  for size in 0..whole.size { expect refusal(whole.bytes[..size]) != "accepted" }
}

test "a damaged byte never crashes the reader" (position: u16, byte: u8) {
  var source = office().into_bytes()
  source[Int(position) % source.size] = byte
  _ = refusal(source)
}
