// Puts a plan into words.
import ./cut { Request }
import ./directory { Directory }
import ./dropouts { Dropouts }
import ./explain { Explanation, Removal, explain, explains }
import ./plan { Plan }
import ./wording

// Whether the text gives just this plan's removals and their effects, and says so if the plan may
// not be shortest.
pub spec fn reports(directory: Directory, request: Request, plan: Plan, text: [u8]) -> Bool {
  any explanation: Explanation {
    explains(directory, request, plan.removed, explanation)
      and text == wording.whole(directory, request, explanation) + wording.caveat(plan.is_shortest)
  }
}

pub fn describe(directory: Directory, request: Request, plan: Plan) -> Text {
  proved require request.is_in(directory), plan.is_right(directory, request)
  claim terminates
  claim reports(directory, request, plan, result)

  text = in_words(directory, request, explain(directory, request, plan.removed))
  if plan.is_shortest { return text }
  text + "The time limit ran out, so a shorter plan may exist.\n"
}

fn in_words(directory: Directory, request: Request, explanation: Explanation) -> Text {
  proved require request.is_in(directory)
  proved require every removal in explanation.removals { is_known(directory, removal) }
  proved require are_known(directory, explanation.resources),
    are_known(directory, explanation.groups)
  proved require every each in explanation.dropouts { is_known_group(directory, each) }
  claim result == wording.whole(directory, request, explanation)

  person = directory.nodes[request.person].label()
  resource = directory.nodes[request.resource].label()
  if explanation.removals.is_empty() {
    return "Nothing to remove: {person} has no access to {resource}.\n"
  }

  count = explanation.removals.size.with_noun("removal", "removals")
  var text = "To end the access of {person} to {resource}, make {count}:\n\n"
  text.add(steps(directory, explanation.removals))
  text.add(section(directory, "Other resources that {person} loses", explanation.resources))
  text.add(section(directory, "Groups that {person} is no longer in", explanation.groups))
  text.add(dropout_section(directory, explanation.dropouts))
  text + "\nEveryone else keeps exactly the access they have.\n"
}

fn steps(directory: Directory, removals: [Removal]) -> Text {
  proved require every removal in removals { is_known(directory, removal) }
  claim result == wording.steps(directory, removals)

  var text = ""
  for index, removal in removals { text.add(step(directory, index + 1, removal)) }

  text
}

fn step(directory: Directory, number: Int, removal: Removal) -> Text {
  proved require is_known(directory, removal)
  claim result == wording.step(directory, number, removal)

  link = directory.links[removal.link]
  before = names(directory, removal.before, " > ")
  after = names(directory, removal.after, " > ")
  "{number}. Remove {directory.nodes[link.from].label()} from {directory.nodes[link.to].label()}\n"
    + "   Cuts {before} > {after}\n"
}

fn names(directory: Directory, nodes: [Size], between: Str) -> Text {
  proved require are_known(directory, nodes)
  claim result == wording.names(directory, nodes, between)

  var text = ""
  for at, node in nodes {
    if at > 0 { text.add(between) }
    text.add(directory.nodes[node].quoted_name())
  }

  text
}

fn section(directory: Directory, title: Str, nodes: [Size]) -> Text {
  proved require are_known(directory, nodes)
  claim result == wording.section(directory, title, nodes)

  if nodes.is_empty() { return "\n{title}: none\n" }
  var text = "\n{title}:\n"
  for node in nodes { text.add("   {directory.nodes[node].quoted_name()}\n") }
  text
}

fn dropout_section(directory: Directory, dropouts: [Dropouts]) -> Text {
  proved require every each in dropouts { is_known_group(directory, each) }
  claim result == wording.dropout_section(directory, dropouts)

  if dropouts.is_empty() { return "" }
  var text = "\nGroups that other users are no longer in:\n"
  for each in dropouts { text.add(dropout_line(directory, each)) }
  text
}

fn dropout_line(directory: Directory, dropouts: Dropouts) -> Text {
  proved require is_known_group(directory, dropouts)
  claim result == wording.dropout_line(directory, dropouts)

  "   {directory.nodes[dropouts.group].quoted_name()}: {names(directory, dropouts.users, ", ")}\n"
}

spec fn is_known_group(directory: Directory, dropouts: Dropouts) -> Bool {
  dropouts.group < directory.nodes.size and are_known(directory, dropouts.users)
}

spec fn are_known(directory: Directory, nodes: [Size]) -> Bool {
  every node in nodes { node < directory.nodes.size }
}

spec fn is_known(directory: Directory, removal: Removal) -> Bool {
  removal.link < directory.links.size
    and are_known(directory, removal.before)
    and are_known(directory, removal.after)
}
