// The deadline that goes by the real clock.
import ./deadline { Deadline, OutOfTime }

const notice_after = 5s

// Time counts from the first check, which comes once the export has been read.
pub type Stopwatch {
  pub readonly limit: Duration?,
  started: MonotonicTime?,
  has_given_notice: Bool,
}

pub fn Stopwatch.new(limit: Duration?) -> Stopwatch {
  claim result.limit == limit

  Stopwatch { limit, started: none, has_given_notice: false }
}

pub Stopwatch is Deadline {
  fn check(edit self) {
    // With no limit, it never stops the search.
    claim @limit == old @limit
    claim if @limit is none { succeeds }

    now = Clock.monotonic()
    started = @started else now
    @started = started
    if @limit is some(limit) {
      if now - started >= limit { fail OutOfTime {} }
    } else if now - started >= notice_after and not @has_given_notice {
      Log.line("revplan: still searching; --time-limit SECONDS gives a safe plan sooner")
      @has_given_notice = true
    }
  }
}
