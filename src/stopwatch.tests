import tasks

test "the limit counts from the first check" {
  var watch = Stopwatch(3s)
  _ = tasks.sleep(1m)
  with Deadline = edit watch {
    Deadline.check()
    _ = tasks.sleep(2999ms)
    Deadline.check()
    _ = tasks.sleep(1ms)
    expect Deadline.check() fails OutOfTime {}
  }
}

test "a limit of 0 stops the first check" {
  with Deadline = Stopwatch(0s) { expect Deadline.check() fails OutOfTime {} }
}

test "there's one notice after five seconds, unless there's a limit" {
  limit: Duration? = each(none, some(1h))
  with Deadline = Stopwatch(limit) {
    for seconds in 0..20 {
      Deadline.check()
      expect Log.line.calls.size == Int(limit is none and seconds >= 5)
      _ = tasks.sleep(1s)
    }
  }
}
