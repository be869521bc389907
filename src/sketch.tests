// Lets a test draw a directory in one line, such as "ann>A A>B B>#pay". A name that begins with a
// capital is a group, one that begins with # is a resource, and any other is a user.
import random
import ./directory { Directory, Kind, Link, Node }

pub fn kind_of(name: Str) -> Kind {
  match name[0] {
    'A'..='Z' => :group
    '#' => :resource
    else => :user
  }
}

pub fn sketch(arrows: Str) -> Directory {
  var ids = Map<Text, Size>(), links = List<Link>()
  for arrow in arrows.words() {
    (from, some(to)) = arrow.cut('>') else panic("an arrow has a >")
    for name in [from, to] {
      if not ids.has(name) { ids[name] = ids.size }
    }

    links.push(Link { from: ids[from], to: ids[to] })
  }

  Directory(ids.keys().map(name => Node { kind: kind_of(name), name }), links)
}

pub fn id_of(directory: Directory, name: Str) -> Size {
  directory.find(kind_of(name), name) else panic("the sketch has that name")
}

pub fn arrow_of(directory: Directory, link: Link) -> Text {
  "{directory.nodes[link.from].name}>{directory.nodes[link.to].name}"
}

// The set of links that these arrows stand for.
pub fn flags_of(directory: Directory, arrows: Str) -> List<Bool> {
  directory.links.map(link => arrows.words().has(arrow_of(directory, link)))
}

pub fn arrows_of(directory: Directory, flags: [Bool]) -> Text {
  var arrows = List<Text>()
  for id, link in directory.links {
    if flags[id] { arrows.push(arrow_of(directory, link)) }
  }

  arrows.join(" ")
}

pub fn drawing_of(arrows: [Text]) -> Text { Set.of(arrows).keys().join(" ") }

// Uniformly random directories seldom have a plan that's shorter than the person's own memberships.
// These have funnels that offer one, colleagues who depend on several funnels, and stray links.
pub fn tangle(seed: Int) -> Text {
  var rng = random.new(seed), arrows = List<Text>(), groups = List<Text>()
  funnels = 2 + rng.below(3)
  for i in 0..funnels {
    for j in 0..(2 + rng.below(2)) { arrows.extend(["ann>T{i}{j}", "T{i}{j}>H{i}"]) }
    arrows.extend(["H{i}>M{i}", "M{i}>G{i}", "G{i}>#pay"])
    groups.extend(["T{i}0", "H{i}", "M{i}", "G{i}"])
    if rng.chance(0.3) { arrows.push("M{i}>#wiki") }
  }

  for user in 0..(1 + rng.below(4)) {
    for _ in 0..(2 + rng.below(2)) { arrows.push("u{user}>H{rng.below(funnels)}") }
  }

  for _ in 0..rng.below(4) {
    arrows.push("{groups[rng.below(groups.size)]}>{groups[rng.below(groups.size)]}")
  }

  rng.shuffle(edit arrows)
  drawing_of(arrows)
}

// Ann has #pay through a team and a funnel, which give her other resources by way of eight groups.
// Some of those are nested in circles, some lead back to #pay, and some she never reached.
pub fn team(seed: Int) -> Text {
  var rng = random.new(seed)
  var arrows: List<Text> = ["ann>Team Team>#pay ann>A ann>B A>Hub B>Hub Hub>Top Top>#pay bob>Team"]
  ways = ["Team", "Team", "Top", "Top", "Hub", "bob"]
  for group in 0..8 { arrows.push("{ways[rng.below(ways.size)]}>G{group}") }
  for _ in 0..rng.below(5) { arrows.push("G{rng.below(8)}>G{rng.below(8)}") }
  for _ in 0..rng.below(3) { arrows.push("G{rng.below(8)}>{ways[rng.below(5)]}") }
  for resource in 0..8 {
    for _ in 0..(1 + rng.below(3)) { arrows.push("G{rng.below(8)}>#r{resource}") }
  }

  rng.shuffle(edit arrows)
  drawing_of(arrows)
}
