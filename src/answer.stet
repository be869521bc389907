// All that the command works out, from the bytes of an export to the text of a plan.
import ./cut { Request }
import ./deadline { Countdown, Deadline }
import ./directory { Directory, Kind, Node }
import ./export { BadExport, Export, spells }
import ./give_back { GiveBack, Wanted, give_back }
import ./outcome { allowed_additions_are_safe, is_safe }
import ./plan { Plan, best_plan }
import ./reach { walk }
import ./report { reports }
import ./rules { is_a, leads_now }

part proofs/answer

pub data NotInExport { node: Node }

// The user doesn't reach a resource that was to be given back, or a group that was to be kept.
pub data NotReached { user: Node, node: Node }

// `has_stranded` says that a wanted resource can't be given back, and `has_barred` that the user
// can't be kept in a named group.
pub data Answer { text: Text, is_shortest: Bool, has_stranded: Bool, has_barred: Bool }

// Whether it reports a right plan for these names, in the directory that `source` has.
pub spec fn is_answer(
  source: [u8],
  user: Str,
  resource: Str,
  wanted: Wanted,
  given: Answer,
) -> Bool {
  any parsed: Export {
    spells(source, parsed) and parsed.is_valid() and any directory: Directory {
      parsed.describes(directory) and any request: Request {
        request.is_in(directory)
          and directory.nodes[request.person].name == user
          and directory.nodes[request.resource].name == resource
          and has_all_named(directory, request.person, wanted)
          and reports_right_plan(directory, request, wanted, given)
      }
    }
  }
}

spec fn has_all_named(directory: Directory, person: Int, wanted: Wanted) -> Bool {
  has_each(directory, person, :resource, wanted.resources.names())
    and has_each(directory, person, :group, wanted.groups)
}

// Whether the person now reaches a node of this kind with each of these names.
spec fn has_each(directory: Directory, person: Int, kind: Kind, names: [Text]) -> Bool {
  every name in names {
    any id, node in directory.nodes {
      node.kind == kind and node.name == name and leads_now(directory, person, id)
    }
  }
}

// Whether the export's directory has this user, who doesn't reach something that's named.
spec fn lacks_access(parsed: Export, user: Str, wanted: Wanted) -> Bool {
  any directory: Directory {
    parsed.describes(directory) and any person in 0..directory.nodes.size {
      is_a(directory, person, :user)
        and directory.nodes[person].name == user
        and not has_all_named(directory, person, wanted)
    }
  }
}

spec fn reports_right_plan(
  directory: Directory,
  request: Request,
  wanted: Wanted,
  given: Answer,
) -> Bool {
  any plan: Plan {
    plan.is_right(directory, request) and any back: GiveBack {
      back.is_right(directory, request, plan.removed, wanted)
        and is_safe(directory, request, plan.removed, back.added)
        and given.is_shortest == (plan.is_shortest and back.is_fewest)
        and given.has_stranded == (back.stranded.size > 0)
        and given.has_barred == (back.barred.size > 0)
        and reports(directory, request, plan, back, given.text)
    }
  }
}

pub fn answer(take source: List<u8>, user: Str, resource: Str, wanted: Wanted) -> Answer {
  claim if succeeds { is_answer(old source, user, resource, wanted, result) }
  claim if succeeds { result.is_shortest or Deadline.check failed _ }

  // Nothing is refused but an invalid export, a name that isn't in it, or a named resource or group
  // that the user doesn't reach.
  claim (fails BadExport)
    == not any parsed: Export { spells(old source, parsed) and parsed.is_valid() }
  claim every parsed: Export {
    if spells(old source, parsed) and parsed.is_valid() {
      if parsed.users.has(user) and any each in parsed.resources { each.name == resource } {
        succeeds or lacks_access(parsed, user, wanted)
      } else {
        fails
      }
    }
  }

  directory = export.read(source)
  drop(source)
  request = Request {
    person: look_up(directory, Node { kind: :user, name: user }),
    resource: look_up(directory, Node { kind: :resource, name: resource }),
  }

  check_access(directory, request.person, :resource, wanted.resources.names())
  check_access(directory, request.person, :group, wanted.groups)
  plan = best_plan(directory, request)
  back = give_back(directory, request, plan.removed, wanted)
  proof allowed_additions_are_safe(directory, request, plan.removed, back.added)
  Answer {
    text: report.describe(directory, request, plan, back),
    is_shortest: plan.is_shortest and back.is_fewest,
    has_stranded: not back.stranded.is_empty(),
    has_barred: not back.barred.is_empty(),
  }
}

fn check_access(directory: Directory, person: Size, kind: Kind, names: [Text]) {
  proved require person < directory.nodes.size, directory.nodes.all_distinct(node => node)
  claim succeeds == has_each(directory, person, kind, names)

  is_reached = walk(directory, directory.no_links(), person, :forward).has
  for name in names {
    node = Node { kind, name }
    if not is_reached[look_up(directory, node)] {
      fail NotReached { user: directory.nodes[person], node }
    }
  }
}

fn look_up(directory: Directory, node: Node) -> Size {
  claim succeeds == directory.nodes.has(node)
  claim if succeeds { directory.nodes.get(result) == node }

  directory.find(node.kind, node.name) else fail NotInExport { node }
}
