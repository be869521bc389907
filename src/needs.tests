import ./cover_model { drawn_needs, model_cover }
import ./deadline { Countdown }

test "a need is dropped if another implies it, and one of two that are equal stays" {
  expect without_implied([[1, 2, 3], [3, 2], [1, 4], [2, 3]]) == [[3, 2], [1, 4]]
}

test "covering in parts gives the model's cover" {
  needs = drawn_needs(each(0..300))
  expect cover_in_parts(needs, 9).sorted() == model_cover(needs)
}

test "unrelated needs don't multiply the search, even if one group that's needed touches them all" {
  var needs: List<Need> = [[0]]
  for triangle in 1..=60 {
    (a, b, c) = (triangle, triangle + 60, triangle + 120)
    needs.extend([[a, b], [b, c], [c, a], [0, a]])
  }

  with Deadline = Countdown { left: 1_000 } {
    expect cover_in_parts(needs, 181).sorted() == List.filled_by(121, group => Size(group))
  }
}
