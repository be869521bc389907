// All that the command works out, from the bytes of an export to the text of a plan.
import ./cut { Request }
import ./directory { Directory, Node }
import ./export { BadExport, Export, spells }
import ./plan { shortest_plan }
import ./report { reports }
import ./rules { is_shortest, prefers_own }

pub data NotInExport { node: Node }

// Whether the text reports a shortest plan for these two names, in the directory that `source` has.
pub spec fn is_answer(source: [u8], user: Str, resource: Str, text: [u8]) -> Bool {
  any parsed: Export {
    spells(source, parsed) and parsed.is_valid() and any directory: Directory {
      parsed.describes(directory) and any request: Request {
        request.is_in(directory)
          and directory.nodes[request.person].name == user
          and directory.nodes[request.resource].name == resource
          and reports_shortest(directory, request, text)
      }
    }
  }
}

spec fn reports_shortest(directory: Directory, request: Request, text: [u8]) -> Bool {
  any plan: List<Bool> {
    is_shortest(directory, request.person, request.resource, plan)
      and prefers_own(directory, request.person, request.resource, plan)
      and reports(directory, request, plan, text)
  }
}

pub fn answer(take source: List<u8>, user: Str, resource: Str) -> Text {
  claim terminates
  claim if succeeds { is_answer(old source, user, resource, result) }

  // Nothing is refused but an invalid export, or a name that isn't in it.
  claim (fails BadExport)
    == not any parsed: Export { spells(old source, parsed) and parsed.is_valid() }
  claim every parsed: Export {
    if spells(old source, parsed) and parsed.is_valid() {
      succeeds
        == (parsed.users.has(user) and any each in parsed.resources { each.name == resource })
    }
  }

  directory = export.read(source)
  drop(source)
  request = Request {
    person: look_up(directory, Node { kind: :user, name: user }),
    resource: look_up(directory, Node { kind: :resource, name: resource }),
  }

  report.describe(directory, request, shortest_plan(directory, request))
}

fn look_up(directory: Directory, node: Node) -> Size {
  claim succeeds == directory.nodes.has(node)
  claim if succeeds { directory.nodes.get(result) == node }

  directory.find(node.kind, node.name) else fail NotInExport { node }
}
