// All that the command works out, from the bytes of an export to the text of a plan.
import ./cut { Request }
import ./deadline { Countdown, Deadline }
import ./directory { Directory, Node }
import ./export { BadExport, Export, spells }
import ./give_back { GiveBack, Wanted, give_back }
import ./plan { Plan, best_plan }
import ./report { reports }

part proofs/answer

pub data NotInExport { node: Node }

// `has_stranded` says that a wanted resource can't be given back.
pub data Answer { text: Text, is_shortest: Bool, has_stranded: Bool }

// Whether it reports a right plan for these names, in the directory that `source` has.
pub spec fn is_answer(
  source: [u8],
  user: Str,
  resource: Str,
  wanted: Wanted,
  given: Answer,
) -> Bool {
  any parsed: Export {
    spells(source, parsed) and parsed.is_valid() and any directory: Directory {
      parsed.describes(directory) and any request: Request {
        request.is_in(directory)
          and directory.nodes[request.person].name == user
          and directory.nodes[request.resource].name == resource
          and reports_right_plan(directory, request, wanted, given)
      }
    }
  }
}

spec fn reports_right_plan(
  directory: Directory,
  request: Request,
  wanted: Wanted,
  given: Answer,
) -> Bool {
  any plan: Plan {
    plan.is_right(directory, request) and any back: GiveBack {
      back.is_right(directory, request, plan.removed, wanted)
        and given.is_shortest == (plan.is_shortest and back.is_fewest)
        and given.has_stranded == (back.stranded.size > 0)
        and reports(directory, request, plan, back, given.text)
    }
  }
}

pub fn answer(take source: List<u8>, user: Str, resource: Str, wanted: Wanted) -> Answer {
  claim if succeeds { is_answer(old source, user, resource, wanted, result) }
  claim if succeeds { result.is_shortest or Deadline.check failed _ }

  // Nothing is refused but an invalid export, or a name that isn't in it.
  claim (fails BadExport)
    == not any parsed: Export { spells(old source, parsed) and parsed.is_valid() }
  claim every parsed: Export {
    if spells(old source, parsed) and parsed.is_valid() {
      succeeds
        == (parsed.users.has(user) and any each in parsed.resources { each.name == resource })
    }
  }

  directory = export.read(source)
  drop(source)
  request = Request {
    person: look_up(directory, Node { kind: :user, name: user }),
    resource: look_up(directory, Node { kind: :resource, name: resource }),
  }

  plan = best_plan(directory, request)
  back = give_back(directory, request, plan.removed, wanted)
  Answer {
    text: report.describe(directory, request, plan, back),
    is_shortest: plan.is_shortest and back.is_fewest,
    has_stranded: not back.stranded.is_empty(),
  }
}

fn look_up(directory: Directory, node: Node) -> Size {
  claim succeeds == directory.nodes.has(node)
  claim if succeeds { directory.nodes.get(result) == node }

  directory.find(node.kind, node.name) else fail NotInExport { node }
}
