// revplan [--time-limit SECONDS] [--give-back-all | --give-back NAME...] [--keep-in GROUP...]
//   EXPORT USER RESOURCE
//
// Prints a plan, and changes nothing.
must be proved
must not panic

import cli
import io
import system
import ./answer { Answer, NotInExport, NotReached, answer, is_answer }
import ./deadline { Deadline }
import ./export { BadExport }
import ./give_back { Wanted }
import ./stopwatch { Stopwatch }

// Prints the fewest membership removals that end a user's access to a resource, and leave everyone
// else's access as it is.
data Options {
  export: cli.FileOrDash,  // the directory export, in JSON, or - for standard input
  user: Text,              // whose access is to end
  resource: Text,          // what they're to lose
  time_limit: Seconds?,    // stop searching after this long, and print the best safe plan so far
  give_back_all: Bool,     // add the user to groups that give back all else that they'd lose
  give_back: List<Text>,   // give back just this resource
  keep_in: List<Text>,     // keep the user in this group, unless it leads to RESOURCE
}
  where not give_back_all or give_back.is_empty(), "use --give-back or --give-back-all, not both",
    not give_back.has(resource), "--give-back can't name RESOURCE itself"

Options is cli.Cli {
  export as "EXPORT",
  user as "USER",
  resource as "RESOURCE",
  time_limit as "--time-limit SECONDS",
  give_back as "--give-back NAME",
  keep_in as "--keep-in GROUP"
}

fn Options.wanted(self) -> Wanted {
  Wanted { resources: if @give_back_all { :all } else { :named(@give_back) }, groups: @keep_in }
}

// A whole number, however large. One that a Duration can't hold is as good as forever.
type Seconds { count: Int }

Seconds is Shown {
  fn text(self) -> Text { "{@count}" }
}

Seconds is FromText {
  misfit = "must be a whole number, 0 or more"

  fn read(text: Str) -> Seconds? {
    if text.is_empty() or not text.bytes.all(byte => byte.is_digit()) { return none }
    Seconds { count: text.to_int() else Int.max_value() }
  }
}

fn run(options: Options) -> Answer {
  claim if succeeds {
    any io.Reader.read_all(_, _) returned source {
      is_answer(source, options.user, options.resource, options.wanted(), result)
    }
  }

  // The search has the time limit that was asked for, or none.
  claim before Stopwatch.new(limit) {
    limit == options.time_limit.map(seconds => Duration.from_seconds(seconds.count))
  }

  // It only fails if the export can't be read, or `answer` refuses it.
  claim fails == (io.reader_or_stdin failed _ or io.Reader.read_all failed _ or answer failed _)
  claim before answer(source, user, resource, wanted) {
    io.Reader.read_all returned source
      and user == options.user
      and resource == options.resource
      and wanted == options.wanted()
  }

  input = io.reader_or_stdin(options.export.path())
  source = input.read_all()
  limit = options.time_limit.map(seconds => Duration.from_seconds(seconds.count))
  with Deadline = Stopwatch(limit) {
    answer(source, options.user, options.resource, options.wanted())
  }
}

fn report_error(exit_code: u8, message: Str) -> u8 {
  io.report(exit_code, "revplan: {system.unquoted_line(message)}")
}

fn main() -> u8 {
  // All that's printed is the answer to the command line, for the export that was read.
  claim before io.write_stdout(text) {
    any cli.read<Options>(_, _, _, _, _) returned options {
      any io.Reader.read_all(_, _) returned source {
        any run(_) returned given {
          text == given.text
            and is_answer(source, options.user, options.resource, options.wanted(), given)
        }
      }
    }
  }

  claim io.Reader.read_all.calls.size <= 1, io.write_stdout.calls.size <= 1
  claim never uses Stdout except [cli.read, cli.report, io.write_stdout]

  // No request is skipped, an answer is always printed, and a script can tell by the exit code
  // whether it all was, whether a named resource or group can't be given back, and whether the plan
  // is a shortest one.
  claim cli.read called
  claim after cli.read<Options>(_, _, _, _, _) returned options { run(options) called }
  claim after run(_) returned _ { io.write_stdout called }
  claim if cli.read returned _ { (result is 0 | 4 | 5) == (io.write_stdout returned _) }
  claim every run(options) returned given {
    result
      == if io.write_stdout failed _ {
        3
      } else if given.has_barred or (given.has_stranded and not options.give_back_all) {
        5
      } else if given.is_shortest {
        0
      } else {
        4
      }
  }

  options = cli.read<Options>("revplan") catch e { return cli.report(e) }
  given = run(options) catch e {
    return match e {
      NotInExport(missing) => report_error(1, "the export has no {missing.node.label()}")
      NotReached(named) if named.node.kind == :group => report_error(
        1,
        "can't keep {named.user.label()} in {named.node.label()}: they aren't in it now",
      )
      NotReached(named) => report_error(
        1,
        "can't give back {named.node.label()}: {named.user.label()} has no access to it",
      )
      BadExport(bad) => report_error(2, "invalid export: {bad.message}")
      io.Error(reason) => report_error(2, "{reason}")
    }
  }

  io.write_stdout(given.text) catch e {
    return report_error(3, "the plan wasn't printed in full: {e}")
  }

  if given.has_barred or (given.has_stranded and not options.give_back_all) { return 5 }
  if given.is_shortest { 0 } else { 4 }
}
