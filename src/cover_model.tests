// Finds covers by trying every choice of the groups 0 to 8, and calls none of the program's code.
import random

const group_count = 9

// The fewest groups that meet every need, and the first of equally few.
pub fn model_cover(needs: [List<Size>]) -> List<Size> {
  var choices: List<List<Size>> = [[]]
  for group in 0..group_count { choices += choices.map(choice => choice + [group]) }
  choices.retain(choice => needs.all(need => need.any(group => choice.has(group))))
  choices.min_by(choice => (choice.size, choice[..])) else panic("no need is empty")
}

pub fn drawn_needs(seed: Int) -> List<List<Size>> {
  var rng = random.new(seed), needs = List<List<Size>>()
  for _ in 0..rng.below(16) {
    size = 2 + rng.below(2)
    needs.push(List.filled_by(size, _ => Size(rng.below(group_count))))
  }

  needs
}

expect model_cover([[3, 1], [2, 3], [4, 0]]) == [0, 3]
