// A directory as one graph. Users, groups and resources are its nodes, and memberships and grants
// are its links. A user has access to a resource if a chain of links leads from one to the other.
import unicode
import ./wording

pub type Kind = user | group | resource
pub data Node { kind: Kind, name: Text }

// A membership links a user or a group to a group. A grant links a group to a resource.
pub data Link { from: Size, to: Size }

// Nodes and links are known by their positions in these lists. A set of links, such as those that a
// plan removes, is a list with one flag for each link.
pub type Directory {
  pub readonly nodes: List<Node>,
  pub readonly links: List<Link>,
  pub readonly links_from: List<List<Size>>,
  pub readonly links_to: List<List<Size>>,
}
  claim @nodes.size < 1 << 32  // A Map holds no more, and nor does the UnionFind in parts.stet.
  claim every link in @links { can_link(@nodes, link) }

  // `links_from` and `links_to` list exactly the links that start and end at each node.
  claim @links_from.size == @nodes.size, @links_to.size == @nodes.size
  claim every node, ids in @links_from {
    every id in ids { id < @links.size and @links[id].from == node }
  }
  claim every node, ids in @links_to {
    every id in ids { id < @links.size and @links[id].to == node }
  }
  claim every id, link in @links {
    @links_from[link.from].has(id) and @links_to[link.to].has(id)
  }

pub fn Directory.new(take nodes: List<Node>, take links: List<Link>) -> Directory {
  require nodes.size < 1 << 32, every i in 0..links.size { can_link(nodes, links[i]) }
  claim result.nodes == nodes, result.links == links

  var links_from = List.filled(nodes.size, List<Size>())
  var links_to = List.filled(nodes.size, List<Size>())
  for id, link in links {
    links_from[link.from].push(id)
    links_to[link.to].push(id)
  }

  Directory { nodes, links, links_from, links_to }
}

pub fn can_link(nodes: [Node], link: Link) -> Bool {
  if link.from >= nodes.size or link.to >= nodes.size { return false }
  (nodes[link.from].kind, nodes[link.to].kind) is (:user | :group, :group) | (:group, :resource)
}

pub fn Directory.find(self, kind: Kind, name: Str) -> Size? {
  claim match result {
    some(id) => id < @nodes.size and @nodes[id].kind == kind and @nodes[id].name == name
    none => every node in @nodes { node.kind != kind or node.name != name }
  }

  @nodes.find_where(node => node.kind == kind and node.name == name)
}

pub fn Directory.is_membership(self, link: Size) -> Bool {
  require link < @links.size

  @nodes[@links[link].to].kind == :group
}

pub fn Directory.no_links(self) -> List<Bool> {
  claim result.size == @links.size, every id in 0..result.size { not result[id] }

  List.filled(@links.size, false)
}

// How many links a set has.
pub fn count_links(links: [Bool]) -> Size { links.count(is_flagged => is_flagged) }

// The same nodes, each once and in order. For nodes of one kind, that's the order of their names.
pub fn in_order(nodes: [Size]) -> List<Size> {
  claim result.strictly_sorted((a, b) => a < b), result.size <= nodes.size
  claim every node in result { nodes.has(node) }
  claim every node in nodes { result.has(node) }

  var ordered = nodes.sorted()
  ordered.dedup()
  ordered
}

// Such as `group "Domain Admins"`.
pub fn Node.label(self) -> Text {
  claim result == wording.label(self)

  "{@kind.name} {@quoted_name()}"
}

// Names come from other people, so they're escaped as in JSON: one can't pass for another line of a
// plan, drive the terminal, or differ from another name by a character that doesn't show.
pub fn Node.quoted_name(self) -> Text {
  claim result == wording.quoted(@name)

  // No name breaks a line, or holds an escape code.
  claim every byte in result.bytes { byte >= ' ' }

  var quoted = "\""
  for char in @name.chars { quoted.add(escaped(char)) }
  quoted + "\""
}

fn escaped(char: Char) -> Text {
  claim result == wording.escaped(char)
  claim every byte in result.bytes { byte >= ' ' }

  if char is '"' | '\\' { return "\\{char}" }
  is_hidden = not unicode.is_printable(char) or unicode.is_default_ignorable(char)
  if not is_hidden and not char.is_unsafe_to_print() { return "{char}" }
  if Int(char) <= 0xffff { return "\\u{Int(char).hex(4)}" }

  // An escape has four digits, so a character that needs more takes two, as a surrogate pair.
  rest = Int(char) - 0x10000
  "\\u{(0xd800 + rest / 0x400).hex(4)}\\u{(0xdc00 + rest % 0x400).hex(4)}"
}

expect Node { kind: :group, name: "Zoë's team" }.label() == `group "Zoë's team"`
expect Node { kind: :user, name: "a\"\\\n\u{202e}" }.label() == `user "a\"\\\u000a\u202e"`
