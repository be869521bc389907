// All that the command works out, from the bytes of an export to the text of a plan.
import ./cut { Request }
import ./deadline { Countdown, Deadline }
import ./directory { Directory, Node }
import ./export { BadExport, Export, spells }
import ./plan { Plan, best_plan }
import ./report { reports }

part proofs/answer

pub data NotInExport { node: Node }

pub data Answer { text: Text, is_shortest: Bool }

// Whether it reports a right plan for these two names, in the directory that `source` has.
pub spec fn is_answer(source: [u8], user: Str, resource: Str, given: Answer) -> Bool {
  any parsed: Export {
    spells(source, parsed) and parsed.is_valid() and any directory: Directory {
      parsed.describes(directory) and any request: Request {
        request.is_in(directory)
          and directory.nodes[request.person].name == user
          and directory.nodes[request.resource].name == resource
          and reports_right_plan(directory, request, given)
      }
    }
  }
}

spec fn reports_right_plan(directory: Directory, request: Request, given: Answer) -> Bool {
  any plan: Plan {
    plan.is_right(directory, request)
      and plan.is_shortest == given.is_shortest
      and reports(directory, request, plan, given.text)
  }
}

pub fn answer(take source: List<u8>, user: Str, resource: Str) -> Answer {
  claim if succeeds { is_answer(old source, user, resource, result) }
  claim if succeeds { result.is_shortest or Deadline.check failed _ }

  // Nothing is refused but an invalid export, or a name that isn't in it.
  claim (fails BadExport)
    == not any parsed: Export { spells(old source, parsed) and parsed.is_valid() }
  claim every parsed: Export {
    if spells(old source, parsed) and parsed.is_valid() {
      succeeds
        == (parsed.users.has(user) and any each in parsed.resources { each.name == resource })
    }
  }

  directory = export.read(source)
  drop(source)
  request = Request {
    person: look_up(directory, Node { kind: :user, name: user }),
    resource: look_up(directory, Node { kind: :resource, name: resource }),
  }

  plan = best_plan(directory, request)
  Answer { text: report.describe(directory, request, plan), is_shortest: plan.is_shortest }
}

fn look_up(directory: Directory, node: Node) -> Size {
  claim succeeds == directory.nodes.has(node)
  claim if succeeds { directory.nodes.get(result) == node }

  directory.find(node.kind, node.name) else fail NotInExport { node }
}
