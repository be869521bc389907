import ./cover_model { drawn_needs, model_cover }
import ./deadline { Countdown }

test "the group that meets the most needs isn't always chosen" {
  expect smallest_cover([[0, 1], [0, 1], [1], [0, 2], [0, 2], [2]]).sorted() == [1, 2]
}

test "no needs take no groups, and an empty need can't be met" {
  expect smallest_cover([]).is_empty()
  expect cover_within([[1], []], 9) is none
}

test "a smallest cover is as small as the model's" {
  needs = drawn_needs(each(0..300))
  groups = smallest_cover(needs)
  expect needs.all(need => need.any(group => groups.has(group)))
  expect groups.size == model_cover(needs).size
}

test "a ring of needs takes one guess, however its groups are numbered" {
  ring: List<Need> = List.filled_by(101, i => [i * 37 % 101, (i * 37 + 10) % 101])
  with Deadline = Countdown { left: 1_000 } { expect smallest_cover(ring).size == 51 }
}
