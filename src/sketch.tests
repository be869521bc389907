// Lets a test draw a directory in one line, such as "ann>A A>B B>#pay". A name that begins with a
// capital is a group, one that begins with # is a resource, and any other is a user.
import ./directory { Directory, Kind, Link, Node }

pub fn kind_of(name: Str) -> Kind {
  match name[0] {
    'A'..='Z' => :group
    '#' => :resource
    else => :user
  }
}

pub fn sketch(arrows: Str) -> Directory {
  var ids = Map<Text, Size>(), links = List<Link>()
  for arrow in arrows.words() {
    (from, some(to)) = arrow.cut('>') else panic("an arrow has a >")
    for name in [from, to] {
      if not ids.has(name) { ids[name] = ids.size }
    }

    links.push(Link { from: ids[from], to: ids[to] })
  }

  Directory(ids.keys().map(name => Node { kind: kind_of(name), name }), links)
}

pub fn id_of(directory: Directory, name: Str) -> Size {
  directory.find(kind_of(name), name) else panic("the sketch has that name")
}

pub fn arrow_of(directory: Directory, link: Link) -> Text {
  "{directory.nodes[link.from].name}>{directory.nodes[link.to].name}"
}

// The set of links that these arrows stand for.
pub fn flags_of(directory: Directory, arrows: Str) -> List<Bool> {
  directory.links.map(link => arrows.words().has(arrow_of(directory, link)))
}

pub fn arrows_of(directory: Directory, flags: [Bool]) -> Text {
  var arrows = List<Text>()
  for id, link in directory.links {
    if flags[id] { arrows.push(arrow_of(directory, link)) }
  }

  arrows.join(" ")
}
