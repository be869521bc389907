// Reads a directory export. README.md describes the format.
import json { Json }
import ./directory { Directory, Kind, Link, Node, can_link }

part proofs/export

pub data Export { users: List<Text>, groups: List<Group>, resources: List<Resource> }
pub data Group { name: Text, users: List<Text> = [], subgroups: List<Text> = [] }
pub data Resource { name: Text, granted_to: List<Text> }

Export is Json

pub data BadExport { message: Text }

// Whether these bytes are the export's JSON, with no field that's unknown or repeated.
pub spec fn spells(source: [u8], export: Export) -> Bool {
  is_utf8(json.unmarked(source)) and json.means_strictly(json.unmarked(source), export)
}

pub spec fn Export.declares(self, node: Node) -> Bool {
  match node.kind {
    :user => @users.has(node.name)
    :group => any group in @groups { group.name == node.name }
    :resource => any resource in @resources { resource.name == node.name }
  }
}

// Whether the export has this membership or grant.
pub spec fn Export.lists(self, member: Node, holder: Node) -> Bool {
  (any group in @groups { group.lists(member, holder) })
    or any resource in @resources { resource.lists(member, holder) }
}

spec fn Group.lists(self, member: Node, holder: Node) -> Bool {
  holder.kind == :group and holder.name == @name and match member.kind {
    :user => @users.has(member.name)
    :group => @subgroups.has(member.name)
    :resource => false
  }
}

spec fn Resource.lists(self, member: Node, holder: Node) -> Bool {
  holder.kind == :resource
    and holder.name == @name
    and member.kind == :group
    and @granted_to.has(member.name)
}

spec fn Export.declares_each_once(self) -> Bool {
  @users.all_distinct(name => name)
    and @groups.all_distinct(group => group.name)
    and @resources.all_distinct(resource => resource.name)
}

// Whether each member of a group, and each group with a grant, is declared as that kind.
spec fn Export.declares_members(self) -> Bool {
  every member: Node {
    every holder: Node {
      if @lists(member, holder) { @declares(member) }
    }
  }
}

pub spec fn Export.is_valid(self) -> Bool { @declares_each_once() and @declares_members() }

// Whether the directory has just the export's names, memberships and grants, and each of them once.
pub spec fn Export.describes(self, directory: Directory) -> Bool {
  directory.nodes.all_distinct(node => node)
    and directory.links.all_distinct(link => link)
    and (every node: Node { directory.nodes.has(node) == @declares(node) })
    and every member: Node {
      every holder: Node {
        has_link(directory.nodes, directory.links, member, holder) == @lists(member, holder)
      }
    }
}

spec fn has_link(nodes: [Node], links: [Link], member: Node, holder: Node) -> Bool {
  any link in links {
    nodes.get(link.from) == member and nodes.get(link.to) == holder
  }
}

// Accepts every valid export, and nothing else. Nodes and links are sorted, so that nothing depends
// on the order of the export.
pub fn read(source: [u8]) -> Directory {
  claim succeeds == any export: Export { spells(source, export) and export.is_valid() }
  claim every export: Export {
    if succeeds and spells(source, export) { export.describes(result) }
  }

  // A misspelled field would hide memberships, so unknown fields are refused.
  export = json.decode_strict<Export>(source) catch e { fail BadExport { message: "{e}" } }
  nodes = nodes_in(export)
  var links = links_in(export, nodes)

  // A membership that's listed twice still takes only one removal.
  links.sort_by(link => (link.to, link.from))
  links.dedup()
  Directory(nodes, links)
}

fn nodes_in(export: Export) -> List<Node> {
  claim every node: Node { result.has(node) == export.declares(node) }
  claim result.all_distinct(node => node) == export.declares_each_once()

  nodes_of(:user, export.users)
    + nodes_of(:group, export.groups.map(group => group.name))
    + nodes_of(:resource, export.resources.map(resource => resource.name))
}

fn nodes_of(kind: Kind, names: [Text]) -> List<Node> {
  claim every node: Node {
    result.has(node) == (node.kind == kind and names.has(node.name))
  }

  claim result.all_distinct(node => node) == names.all_distinct(name => name)

  names.sorted().map(name => Node { kind, name })
}

// Each node's position.
fn ids_of(nodes: [Node]) -> Map<Node, Size> {
  claim succeeds == nodes.all_distinct(node => node)
  claim if succeeds { is_index(result, nodes) }

  var ids = Map<Node, Size>()
  for id, node in nodes {
    invariant is_index(ids, nodes[..id])

    if ids.has(node) {
      fail BadExport { message: "{node.label()} is declared twice" }
    }

    ids[node] = id
  }

  ids
}

// Taking the export lets its names be freed as the links are made.
fn links_in(take export: Export, nodes: [Node]) -> List<Link> {
  proved require every node: Node { nodes.has(node) == export.declares(node) }
  claim succeeds == (nodes.all_distinct(node => node) and export.declares_members())
  claim if succeeds {
    every link in result { can_link(nodes, link) }
  }

  claim if succeeds {
    every member: Node {
      every holder: Node {
        has_link(nodes, result, member, holder) == export.lists(member, holder)
      }
    }
  }

  ids = ids_of(nodes)
  var links = List<Link>()
  for at, group in export.groups {
    invariant every link in links { can_link(nodes, link) }
    invariant every member: Node {
      every holder: Node {
        has_link(nodes, links, member, holder)
          == any i in 0..at { export.groups[i].lists(member, holder) }
      }
    }

    holder = Node { kind: :group, name: group.name }
    links.append(links_into(holder, :user, group.users, ids))
    links.append(links_into(holder, :group, group.subgroups, ids))
  }

  for at, resource in export.resources {
    invariant every member: Node {
      every holder: Node {
        has_link(nodes, links, member, holder)
          == ((any group in export.groups { group.lists(member, holder) })
            or any i in 0..at { export.resources[i].lists(member, holder) })
      }
    }

    holder = Node { kind: :resource, name: resource.name }
    links.append(links_into(holder, :group, resource.granted_to, ids))
  }

  links
}

fn links_into(holder: Node, kind: Kind, names: [Text], ids: Map<Node, Size>) -> List<Link> {
  proved require ids.has(holder)
  claim succeeds == every name in names { ids.has(Node { kind, name }) }
  claim if succeeds {
    result.size == names.size and every i, link in result {
      ids.get(Node { kind, name: names[i] }) == link.from and ids.get(holder) == link.to
    }
  }

  to = ids[holder]
  var links = List<Link>()
  for name in names {
    member = Node { kind, name }
    from = ids.get(member) else fail BadExport {
      message: "{holder.label()} lists {member.label()}, which isn't declared",
    }

    links.push(Link { from, to })
  }

  links
}
