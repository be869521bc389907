// revplan EXPORT USER RESOURCE
//
// Prints a plan, and changes nothing.
must be proved
must not panic

import cli
import io
import system
import ./answer { Answer, NotInExport, answer, is_answer }
import ./export { BadExport }

// Prints the fewest membership removals that end a user's access to a resource, and leave everyone
// else's access as it is.
data Options {
  export: cli.FileOrDash,  // the directory export, in JSON, or - for standard input
  user: Text,              // whose access is to end
  resource: Text,          // what they're to lose
}

Options is cli.Cli { export as "EXPORT", user as "USER", resource as "RESOURCE" }

fn run(options: Options) -> Answer {
  claim if succeeds {
    any io.Reader.read_all(_, _) returned source {
      is_answer(source, options.user, options.resource, result)
    }
  }

  // It only fails if the export can't be read, or `answer` refuses it.
  claim fails == (io.reader_or_stdin failed _ or io.Reader.read_all failed _ or answer failed _)
  claim before answer(source, user, resource) {
    io.Reader.read_all returned source and user == options.user and resource == options.resource
  }

  input = io.reader_or_stdin(options.export.path())
  answer(input.read_all(), options.user, options.resource)
}

fn report_error(exit_code: u8, message: Str) -> u8 {
  io.report(exit_code, "revplan: {system.unquoted_line(message)}")
}

fn main() -> u8 {
  // All that's printed is the answer to the command line, for the export that was read.
  claim before io.write_stdout(text) {
    any cli.read<Options>(_, _, _, _, _) returned options {
      any io.Reader.read_all(_, _) returned source {
        any run(_) returned given {
          text == given.text and is_answer(source, options.user, options.resource, given)
        }
      }
    }
  }

  claim io.Reader.read_all.calls.size <= 1, io.write_stdout.calls.size <= 1
  claim never uses Stdout except [cli.read, cli.report, io.write_stdout]

  // No request is skipped, an answer is always printed, and a script can tell by the exit code
  // whether it all was.
  claim cli.read called
  claim after cli.read<Options>(_, _, _, _, _) returned options { run(options) called }
  claim after run(_) returned _ { io.write_stdout called }
  claim if cli.read returned _ { (result == 0) == (io.write_stdout returned _) }

  options = cli.read<Options>("revplan") catch e { return cli.report(e) }
  given = run(options) catch e {
    return match e {
      NotInExport(missing) => report_error(1, "the export has no {missing.node.label()}")
      BadExport(bad) => report_error(2, "invalid export: {bad.message}")
      io.Error(reason) => report_error(2, "{reason}")
    }
  }

  io.write_stdout(given.text) catch e {
    return report_error(3, "the plan wasn't printed in full: {e}")
  }

  0
}
