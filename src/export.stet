// Reads a directory export. README.md describes the format.
import json { Json }
import ./directory { Directory, Kind, Link, Node }

data Export { users: List<Text>, groups: List<Group>, resources: List<Resource> }
data Group { name: Text, users: List<Text> = [], subgroups: List<Text> = [] }
data Resource { name: Text, granted_to: List<Text> }

Export is Json

pub data BadExport { message: Text }

// Nodes and links are sorted, so that nothing depends on the order of the export.
pub fn read(source: [u8]) -> Directory {
  // A misspelled field would hide memberships, so unknown fields are refused.
  export = json.decode_strict<Export>(source) catch e { fail BadExport { message: "{e}" } }

  nodes = nodes_of(:user, export.users)
    + nodes_of(:group, export.groups.map(group => group.name))
    + nodes_of(:resource, export.resources.map(resource => resource.name))
  var ids = Map<Node, Size>()
  for id, node in nodes {
    if ids.has(node) {
      fail BadExport { message: "{node.label()} is declared twice" }
    }

    ids[node] = id
  }

  var links = List<Link>()
  for group in export.groups {
    holder = Node { kind: :group, name: group.name }
    links.append(links_into(holder, :user, group.users, ids))
    links.append(links_into(holder, :group, group.subgroups, ids))
  }

  for resource in export.resources {
    holder = Node { kind: :resource, name: resource.name }
    links.append(links_into(holder, :group, resource.granted_to, ids))
  }

  // A membership that's listed twice still takes only one removal.
  links.sort_by(link => (link.to, link.from))
  links.dedup()
  Directory(nodes, links)
}

fn nodes_of(kind: Kind, names: [Text]) -> List<Node> {
  names.sorted().map(name => Node { kind, name })
}

fn links_into(holder: Node, kind: Kind, names: [Text], ids: Map<Node, Size>) -> List<Link> {
  to = ids[holder]
  var links = List<Link>()
  for name in names {
    member = Node { kind, name }
    from = ids.get(member) else fail BadExport {
      message: "{holder.label()} lists {member.label()}, which isn't declared",
    }

    links.push(Link { from, to })
  }

  links
}
