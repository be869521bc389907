// Puts a plan into words.
import ./cut { Request }
import ./directory { Directory }
import ./dropouts { Dropouts }
import ./explain { Addition, Explanation, Removal, Stranded, explain, explains }
import ./give_back { GiveBack }
import ./plan { Plan }
import ./wording

// Whether the text gives just these removals and additions and their effects, and says so if either
// may not be the fewest.
pub spec fn reports(
  directory: Directory,
  request: Request,
  plan: Plan,
  given: GiveBack,
  text: [u8],
) -> Bool {
  any explanation: Explanation {
    explains(directory, request, plan.removed, given, explanation)
      and text
        == wording.whole(directory, request, explanation)
          + wording.caveat(plan.is_shortest and given.is_fewest)
  }
}

pub fn describe(directory: Directory, request: Request, plan: Plan, given: GiveBack) -> Text {
  proved require request.is_in(directory), plan.is_right(directory, request), given.is_in(directory)
  claim terminates
  claim reports(directory, request, plan, given, result)

  text = in_words(directory, request, explain(directory, request, plan.removed, given))
  if plan.is_shortest and given.is_fewest { return text }
  text + "The time limit ran out, so a shorter plan may exist.\n"
}

fn in_words(directory: Directory, request: Request, explanation: Explanation) -> Text {
  proved require request.is_in(directory)
  proved require every removal in explanation.removals { is_known(directory, removal) }
  proved require every each in explanation.additions { is_known_addition(directory, each) }
  proved require every each in explanation.stranded { is_known_resource(directory, each) }
  proved require are_known(directory, explanation.resources),
    are_known(directory, explanation.groups),
    are_known(directory, explanation.barred)
  proved require every each in explanation.dropouts { is_known_group(directory, each) }
  claim result == wording.whole(directory, request, explanation)

  person = directory.nodes[request.person].label()
  resource = directory.nodes[request.resource].label()
  if explanation.removals.is_empty() {
    return "Nothing to remove: {person} has no access to {resource}.\n"
  }

  count = explanation.removals.size.with_noun("removal", "removals")
  var text = "To end the access of {person} to {resource}, make {count}:\n\n"
  text.add(steps(directory, explanation.removals))
  text.add(addition_section(directory, person, explanation.removals.size, explanation.additions))
  text.add(barred_section(directory, person, resource, explanation.barred))
  text.add(stranded_section(directory, explanation.stranded))
  text.add(section(directory, "Other resources that {person} loses", explanation.resources))
  text.add(section(directory, "Groups that {person} is no longer in", explanation.groups))
  text.add(dropout_section(directory, explanation.dropouts))
  text + "\nEveryone else keeps exactly the access they have.\n"
}

fn steps(directory: Directory, removals: [Removal]) -> Text {
  proved require every removal in removals { is_known(directory, removal) }
  claim result == wording.steps(directory, removals)

  var text = ""
  for index, removal in removals { text.add(step(directory, index + 1, removal)) }

  text
}

fn step(directory: Directory, number: Int, removal: Removal) -> Text {
  proved require is_known(directory, removal)
  claim result == wording.step(directory, number, removal)

  link = directory.links[removal.link]
  before = names(directory, removal.before, " > ")
  after = names(directory, removal.after, " > ")
  "{number}. Remove {directory.nodes[link.from].label()} from {directory.nodes[link.to].label()}\n"
    + "   Cuts {before} > {after}\n"
}

fn addition_section(
  directory: Directory,
  person: Str,
  removal_count: Size,
  additions: [Addition],
) -> Text {
  proved require every each in additions { is_known_addition(directory, each) }
  claim result == wording.addition_section(directory, person, removal_count, additions)

  if additions.is_empty() { return "" }
  var lines = ""
  for index, addition in additions {
    lines.add(addition_step(directory, person, removal_count + index + 1, addition))
  }

  count = additions.size.with_noun("addition", "additions")
  "\nThen, to give back other access, make {count}:\n\n{lines}"
}

fn addition_step(directory: Directory, person: Str, number: Int, addition: Addition) -> Text {
  proved require is_known_addition(directory, addition)
  claim result == wording.addition_step(directory, person, number, addition)

  var text = "{number}. Add {person} to {directory.nodes[addition.group].label()}\n"
  if addition.is_kept { text.add("   Keeps them in it, as asked\n") }
  if addition.resources.is_empty() { return text }
  text + "   Gives back {names(directory, addition.resources, ", ")}\n"
}

fn barred_section(directory: Directory, person: Str, resource: Str, barred: [Size]) -> Text {
  proved require are_known(directory, barred)
  claim result == wording.barred_section(directory, person, resource, barred)

  if barred.is_empty() { return "" }
  section(directory, "Groups that {person} can't be kept in, as they lead to {resource}", barred)
}

fn stranded_section(directory: Directory, stranded: [Stranded]) -> Text {
  proved require every each in stranded { is_known_resource(directory, each) }
  claim result == wording.stranded_section(directory, stranded)

  if stranded.is_empty() { return "" }
  var text = "\nResources that can't be given back, and the groups that gave them:\n"
  for each in stranded { text.add(list_line(directory, each.resource, each.groups)) }
  text
}

fn names(directory: Directory, nodes: [Size], between: Str) -> Text {
  proved require are_known(directory, nodes)
  claim result == wording.names(directory, nodes, between)

  var text = ""
  for at, node in nodes {
    if at > 0 { text.add(between) }
    text.add(directory.nodes[node].quoted_name())
  }

  text
}

fn section(directory: Directory, title: Str, nodes: [Size]) -> Text {
  proved require are_known(directory, nodes)
  claim result == wording.section(directory, title, nodes)

  if nodes.is_empty() { return "\n{title}: none\n" }
  var text = "\n{title}:\n"
  for node in nodes { text.add("   {directory.nodes[node].quoted_name()}\n") }
  text
}

fn dropout_section(directory: Directory, dropouts: [Dropouts]) -> Text {
  proved require every each in dropouts { is_known_group(directory, each) }
  claim result == wording.dropout_section(directory, dropouts)

  if dropouts.is_empty() { return "" }
  var text = "\nGroups that other users are no longer in:\n"
  for each in dropouts { text.add(list_line(directory, each.group, each.users)) }
  text
}

fn list_line(directory: Directory, head: Size, nodes: [Size]) -> Text {
  proved require head < directory.nodes.size, are_known(directory, nodes)
  claim result == wording.list_line(directory, head, nodes)

  "   {directory.nodes[head].quoted_name()}: {names(directory, nodes, ", ")}\n"
}

spec fn is_known_addition(directory: Directory, addition: Addition) -> Bool {
  addition.group < directory.nodes.size and are_known(directory, addition.resources)
}

spec fn is_known_resource(directory: Directory, stranded: Stranded) -> Bool {
  stranded.resource < directory.nodes.size and are_known(directory, stranded.groups)
}

spec fn is_known_group(directory: Directory, dropouts: Dropouts) -> Bool {
  dropouts.group < directory.nodes.size and are_known(directory, dropouts.users)
}

spec fn are_known(directory: Directory, nodes: [Size]) -> Bool {
  every node in nodes { node < directory.nodes.size }
}

spec fn is_known(directory: Directory, removal: Removal) -> Bool {
  removal.link < directory.links.size
    and are_known(directory, removal.before)
    and are_known(directory, removal.after)
}
