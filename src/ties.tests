import ./cover_model { drawn_needs, model_cover }

test "an earlier group wins a tie, even if a later one meets more" {
  expect first_smallest_cover([[0, 1], [1, 2], [2]]) == [0, 2]
}

test "covers are compared by their first groups, and not by their last" {
  expect first_smallest_cover([[0, 1], [1, 9], [9, 2], [2, 0]]) == [0, 9]
}

test "ties are broken as the model breaks them" {
  needs = drawn_needs(each(0..300))
  expect first_smallest_cover(needs) == model_cover(needs)
}
