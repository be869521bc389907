// revplan EXPORT USER RESOURCE
//
// Prints a plan, and changes nothing.
import cli
import io
import system
import ./cut { Request }
import ./directory { Directory, Node }
import ./export { BadExport }
import ./plan { shortest_plan }
import ./report

// Prints the fewest membership removals that end a user's access to a resource, and leave everyone
// else's access as it is.
data Options {
  export: cli.FileOrDash,  // the directory export, in JSON, or - for standard input
  user: Text,              // whose access is to end
  resource: Text,          // what they're to lose
}

Options is cli.Cli { export as "EXPORT", user as "USER", resource as "RESOURCE" }

data NotInExport { node: Node }

fn look_up(directory: Directory, node: Node) -> Size {
  directory.find(node.kind, node.name) else fail NotInExport { node }
}

fn run(options: Options) -> Text {
  input = io.reader_or_stdin(options.export.path())
  directory = export.read(input.read_all())
  request = Request {
    person: look_up(directory, Node { kind: :user, name: options.user }),
    resource: look_up(directory, Node { kind: :resource, name: options.resource }),
  }

  report.describe(directory, request, shortest_plan(directory, request))
}

fn report_error(exit_code: u8, message: Str) -> u8 {
  io.report(exit_code, "revplan: {system.unquoted_line(message)}")
}

fn main() -> u8 {
  options = cli.read<Options>("revplan") catch e { return cli.report(e) }
  text = run(options) catch e {
    return match e {
      NotInExport(missing) => report_error(1, "the export has no {missing.node.label()}")
      BadExport(bad) => report_error(2, "invalid export: {bad.message}")
      io.Error(reason) => report_error(2, "{reason}")
    }
  }

  io.write_stdout(text) catch e {
    return report_error(3, "the plan wasn't printed in full: {e}")
  }

  0
}
