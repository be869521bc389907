// Puts a plan into words.
import ./cut { Request }
import ./directory { Directory }
import ./explain { explain }
import ./rules { is_shortest }

pub fn describe(directory: Directory, request: Request, plan: [Bool]) -> Text {
  proved require request.is_in(directory)
  proved require is_shortest(directory, request.person, request.resource, plan)

  explanation = explain(directory, request, plan)
  person = directory.nodes[request.person].label()
  resource = directory.nodes[request.resource].label()
  if explanation.removals.is_empty() {
    return "Nothing to remove: {person} has no access to {resource}.\n"
  }

  count = explanation.removals.size.with_noun("removal", "removals")
  var text = "To end the access of {person} to {resource}, make {count}:\n\n"
  for index, removal in explanation.removals {
    link = directory.links[removal.link]
    member = directory.nodes[link.from].label()
    text.add("{index + 1}. Remove {member} from {directory.nodes[link.to].label()}\n")
    names = (removal.before + removal.after).map(node => directory.nodes[node].quoted_name())
    text.add("   Cuts {names.join(" > ")}\n")
  }

  text.add(section(directory, "Other resources that {person} loses", explanation.resources))
  text.add(section(directory, "Groups that {person} is no longer in", explanation.groups))
  text + "\nEveryone else keeps exactly the access they have.\n"
}

fn section(directory: Directory, title: Str, nodes: [Size]) -> Text {
  if nodes.is_empty() { return "\n{title}: none\n" }
  var text = "\n{title}:\n"
  for node in nodes { text.add("   {directory.nodes[node].quoted_name()}\n") }
  text
}
