// Lets the search be stopped. Each of its loops that walks the directory asks whether to go on, so
// only a few walks pass between one check and the next, whatever the export.
pub data OutOfTime {}

pub port Deadline {
  check() fails OutOfTime
}

type NoDeadline {}

NoDeadline is Deadline {
  fn check(self) {}
}

default Deadline = NoDeadline {}
