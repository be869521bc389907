// All that the command works out, from the bytes of an export to the text of a plan.
import ./cut { Request }
import ./deadline { Countdown, Deadline }
import ./directory { Directory, Node }
import ./export { BadExport, Export, spells }
import ./give_back { GiveBack, Wanted, give_back }
import ./outcome { allowed_additions_are_safe, is_safe }
import ./plan { Plan, best_plan }
import ./reach { walk }
import ./report { reports }
import ./rules { is_a, leads_now }

part proofs/answer

pub data NotInExport { node: Node }

// The user has no access to a resource that was to be given back.
pub data NoAccess { user: Node, resource: Node }

// `has_stranded` says that a wanted resource can't be given back.
pub data Answer { text: Text, is_shortest: Bool, has_stranded: Bool }

// Whether it reports a right plan for these names, in the directory that `source` has.
pub spec fn is_answer(
  source: [u8],
  user: Str,
  resource: Str,
  wanted: Wanted,
  given: Answer,
) -> Bool {
  any parsed: Export {
    spells(source, parsed) and parsed.is_valid() and any directory: Directory {
      parsed.describes(directory) and any request: Request {
        request.is_in(directory)
          and directory.nodes[request.person].name == user
          and directory.nodes[request.resource].name == resource
          and has_each(directory, request.person, wanted.resources.names())
          and reports_right_plan(directory, request, wanted, given)
      }
    }
  }
}

// Whether the person now has access to a resource of each of these names.
spec fn has_each(directory: Directory, person: Int, names: [Text]) -> Bool {
  every name in names {
    any id, node in directory.nodes {
      node.kind == :resource and node.name == name and leads_now(directory, person, id)
    }
  }
}

// Whether the export's directory has this user, without access to one of these resources.
spec fn lacks_access(parsed: Export, user: Str, names: [Text]) -> Bool {
  any directory: Directory {
    parsed.describes(directory) and any person in 0..directory.nodes.size {
      is_a(directory, person, :user)
        and directory.nodes[person].name == user
        and not has_each(directory, person, names)
    }
  }
}

spec fn reports_right_plan(
  directory: Directory,
  request: Request,
  wanted: Wanted,
  given: Answer,
) -> Bool {
  any plan: Plan {
    plan.is_right(directory, request) and any back: GiveBack {
      back.is_right(directory, request, plan.removed, wanted)
        and is_safe(directory, request, plan.removed, back.added)
        and given.is_shortest == (plan.is_shortest and back.is_fewest)
        and given.has_stranded == (back.stranded.size > 0)
        and reports(directory, request, plan, back, given.text)
    }
  }
}

pub fn answer(take source: List<u8>, user: Str, resource: Str, wanted: Wanted) -> Answer {
  claim if succeeds { is_answer(old source, user, resource, wanted, result) }
  claim if succeeds { result.is_shortest or Deadline.check failed _ }

  // Nothing is refused but an invalid export, a name that isn't in it, or a resource to give back
  // that the user doesn't have.
  claim (fails BadExport)
    == not any parsed: Export { spells(old source, parsed) and parsed.is_valid() }
  claim every parsed: Export {
    if spells(old source, parsed) and parsed.is_valid() {
      if parsed.users.has(user) and any each in parsed.resources { each.name == resource } {
        succeeds or lacks_access(parsed, user, wanted.resources.names())
      } else {
        fails
      }
    }
  }

  directory = export.read(source)
  drop(source)
  request = Request {
    person: look_up(directory, Node { kind: :user, name: user }),
    resource: look_up(directory, Node { kind: :resource, name: resource }),
  }

  check_access(directory, request.person, wanted.resources.names())
  plan = best_plan(directory, request)
  back = give_back(directory, request, plan.removed, wanted)
  proof allowed_additions_are_safe(directory, request, plan.removed, back.added)
  Answer {
    text: report.describe(directory, request, plan, back),
    is_shortest: plan.is_shortest and back.is_fewest,
    has_stranded: not back.stranded.is_empty(),
  }
}

fn check_access(directory: Directory, person: Size, names: [Text]) {
  proved require person < directory.nodes.size, directory.nodes.all_distinct(node => node)
  claim succeeds == has_each(directory, person, names)

  is_reached = walk(directory, directory.no_links(), person, :forward).has
  for name in names {
    resource = Node { kind: :resource, name }
    if not is_reached[look_up(directory, resource)] {
      fail NoAccess { user: directory.nodes[person], resource }
    }
  }
}

fn look_up(directory: Directory, node: Node) -> Size {
  claim succeeds == directory.nodes.has(node)
  claim if succeeds { directory.nodes.get(result) == node }

  directory.find(node.kind, node.name) else fail NotInExport { node }
}
