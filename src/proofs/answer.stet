part of answer

// Working out the answer always ends, whether it's stopped at any check or never. The program
// doesn't call this. The claim can't go on `answer` itself, whose real deadline calls the host.
pub fn answer_ends(
  take source: List<u8>,
  user: Str,
  resource: Str,
  wanted: Wanted,
  checks: Size?,
) -> Answer {
  claim terminates

  with Deadline = Countdown { left: checks } { answer(source, user, resource, wanted) }
}
