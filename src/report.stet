// Explains a plan in words.
import graph
import ./cut { Request }
import ./directory { Directory, Kind, Link }
import ./loss { lost_by }

// `plan` has to be a shortest plan for the request.
pub fn describe(directory: Directory, request: Request, plan: [Bool]) -> Text {
  person = directory.nodes[request.person].label()
  resource = directory.nodes[request.resource].label()
  var removals = List<Link>(), remaining = List<(Int, Int)>()
  for id, link in directory.links {
    if plan[id] { removals.push(link) } else { remaining.push((link.from, link.to)) }
  }

  if removals.is_empty() {
    return "Nothing to remove: {person} has no access to {resource}.\n"
  }

  count = removals.size.with_noun("removal", "removals")
  var text = "To end the access of {person} to {resource}, make {count}:\n\n"
  after = graph.Graph.from_edges(directory.nodes.size, remaining) else panic("over 2^30 links")
  for index, link in removals {
    member = directory.nodes[link.from].label()
    text.add("{index + 1}. Remove {member} from {directory.nodes[link.to].label()}\n")
    chain = route(after, request.person, link.from) + route(after, link.to, request.resource)
    names = chain.map(node => directory.nodes[node].quoted_name())
    text.add("   Cuts {names.join(" > ")}\n")
  }

  resources =
    lost_by(directory, plan, request.person, :resource).filter(node => node != request.resource)
  groups = lost_by(directory, plan, request.person, :group)
  text.add(section(directory, "Other resources that {person} loses", resources))
  text.add(section(directory, "Groups that {person} is no longer in", groups))
  text + "\nEveryone else keeps exactly the access they have.\n"
}

// Each removal of a shortest plan cuts a chain that none of the others does, so what's left of that
// chain on either side of it is still there afterward.
fn route(after: graph.Graph, from: Size, to: Size) -> List<Int> {
  if from == to { return [from] }
  after.shortest_path(from, node => node == to) else panic("a shortest plan needs every removal")
}

fn section(directory: Directory, title: Str, nodes: [Size]) -> Text {
  if nodes.is_empty() { return "\n{title}: none\n" }
  var text = "\n{title}:\n"
  for node in nodes { text.add("   {directory.nodes[node].quoted_name()}\n") }
  text
}
