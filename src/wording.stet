// Exactly what's printed for a plan. None of this is in the built program.
import unicode
import ./cut { Request }
import ./directory { Directory, Node }
import ./dropouts { Dropouts }
import ./explain { Addition, Explanation, Removal, Stranded }

pub spec fn whole(directory: Directory, request: Request, explanation: Explanation) -> [u8] {
  person = label_at(directory, request.person)
  resource = label_at(directory, request.resource)
  count = explanation.removals.size
  if count == 0 {
    return "Nothing to remove: " + person + " has no access to " + resource + ".\n"
  }

  "To end the access of "
    + person
    + " to "
    + resource
    + ", make "
    + decimal_with_commas(count)
    + (if count == 1 { " removal:\n\n" } else { " removals:\n\n" })
    + steps(directory, explanation.removals)
    + addition_section(directory, person, count, explanation.additions)
    + barred_section(directory, person, resource, explanation.barred)
    + stranded_section(directory, explanation.stranded)
    + section(directory, "Other resources that " + person + " loses", explanation.resources)
    + section(directory, "Groups that " + person + " is no longer in", explanation.groups)
    + dropout_section(directory, explanation.dropouts)
    + "\nEveryone else keeps exactly the access they have.\n"
}

// What follows all of that.
pub spec fn caveat(is_shortest: Bool) -> [u8] {
  if is_shortest { return [] }
  "The time limit ran out, so a shorter plan may exist.\n"
}

pub spec fn steps(directory: Directory, removals: [Removal]) -> [u8] {
  last = removals.last() else return []
  steps(directory, removals[..removals.size - 1]) + step(directory, removals.size, last)
}

pub spec fn step(directory: Directory, number: Int, removal: Removal) -> [u8] {
  link = directory.links.get(removal.link) else return []
  signed_decimal(number)
    + ". Remove "
    + label_at(directory, link.from)
    + " from "
    + label_at(directory, link.to)
    + "\n   Cuts "
    + names(directory, removal.before, " > ")
    + " > "
    + names(directory, removal.after, " > ")
    + "\n"
}

pub spec fn addition_section(
  directory: Directory,
  person: [u8],
  removal_count: Int,
  additions: [Addition],
) -> [u8] {
  if additions.is_empty() { return [] }
  "\nThen, to give back other access, make "
    + decimal_with_commas(additions.size)
    + (if additions.size == 1 { " addition:\n\n" } else { " additions:\n\n" })
    + addition_steps(directory, person, removal_count, additions)
}

pub spec fn addition_steps(
  directory: Directory,
  person: [u8],
  removal_count: Int,
  additions: [Addition],
) -> [u8] {
  last = additions.last() else return []
  addition_steps(directory, person, removal_count, additions[..additions.size - 1])
    + addition_step(directory, person, removal_count + additions.size, last)
}

pub spec fn addition_step(
  directory: Directory,
  person: [u8],
  number: Int,
  addition: Addition,
) -> [u8] {
  signed_decimal(number)
    + ". Add "
    + person
    + " to "
    + label_at(directory, addition.group)
    + "\n"
    + kept_line(addition.is_kept)
    + gives_back_line(directory, addition.resources)
}

spec fn kept_line(is_kept: Bool) -> [u8] {
  if not is_kept { return [] }
  "   Keeps them in it, as asked\n"
}

spec fn gives_back_line(directory: Directory, resources: [Size]) -> [u8] {
  if resources.is_empty() { return [] }
  "   Gives back " + names(directory, resources, ", ") + "\n"
}

pub spec fn barred_section(
  directory: Directory,
  person: [u8],
  resource: [u8],
  barred: [Size],
) -> [u8] {
  if barred.is_empty() { return [] }
  title = "Groups that " + person + " can't be kept in, as they lead to " + resource
  section(directory, title, barred)
}

pub spec fn stranded_section(directory: Directory, stranded: [Stranded]) -> [u8] {
  if stranded.is_empty() { return [] }
  "\nResources that can't be given back, and the groups that gave them:\n"
    + stranded.flat_map(each => list_line(directory, each.resource, each.groups))
}

pub spec fn names(directory: Directory, nodes: [Size], between: [u8]) -> [u8] {
  last = nodes.last() else return []
  if nodes.size == 1 { return name_at(directory, last) }
  names(directory, nodes[..nodes.size - 1], between) + between + name_at(directory, last)
}

pub spec fn section(directory: Directory, title: [u8], nodes: [Size]) -> [u8] {
  if nodes.is_empty() { return "\n" + title + ": none\n" }
  "\n" + title + ":\n" + nodes.flat_map(node => "   " + name_at(directory, node) + "\n")
}

pub spec fn dropout_section(directory: Directory, dropouts: [Dropouts]) -> [u8] {
  if dropouts.is_empty() { return [] }
  "\nGroups that other users are no longer in:\n"
    + dropouts.flat_map(each => list_line(directory, each.group, each.users))
}

pub spec fn list_line(directory: Directory, head: Int, nodes: [Size]) -> [u8] {
  "   " + name_at(directory, head) + ": " + names(directory, nodes, ", ") + "\n"
}

spec fn label_at(directory: Directory, id: Int) -> [u8] {
  node = directory.nodes.get(id) else return []
  label(node)
}

spec fn name_at(directory: Directory, id: Int) -> [u8] {
  node = directory.nodes.get(id) else return []
  quoted(node.name)
}

pub spec fn label(node: Node) -> [u8] {
  opaque
  node.kind.name + " " + quoted(node.name)
}

pub spec fn quoted(name: Str) -> [u8] {
  opaque
  "\"" + name.char_list().flat_map(char => escaped(char)) + "\""
}

pub spec fn escaped(char: Char) -> [u8] {
  opaque
  if char is '"' | '\\' { return "\\{char}" }
  shows = unicode.is_printable(char) and not unicode.is_default_ignorable(char)
  if shows and not char.is_unsafe_to_print() { return "{char}" }
  code = Int(char)
  if code < 0x10000 { return "\\u" + code.hex(4) }
  "\\u" + (0xd7c0 + code / 0x400).hex(4) + "\\u" + (0xdc00 + code % 0x400).hex(4)
}
