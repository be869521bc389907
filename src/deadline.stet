// Lets the search be stopped. Each of its loops that walks the directory asks whether to go on, so
// only a few walks pass between one check and the next, whatever the export.
pub data OutOfTime {}

pub port Deadline {
  check() fails OutOfTime
}

// For tests and proofs, a deadline that lets this many checks pass, or all of them.
pub data Countdown { left: Size? }

pub Countdown is Deadline {
  fn check(edit self) {
    left = @left else return
    if left == 0 { fail OutOfTime {} }
    @left = left - 1
  }
}

default Deadline = Countdown { left: none }
