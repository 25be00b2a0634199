// Stages 1 to 3 make a circle, and 4 and 5 branch off it. Stage 7 grows from 6, which has no join.
fn first_back(stage: Int, wanted: [Int]) -> Int? {
  joins = Joins { grows_from: Map.of_pairs([(1, 3), (2, 1), (3, 2), (4, 3), (5, 4), (7, 6)]) }
  joins.first_back(stage, Set.of(wanted))
}

test "the nearest wanted stage is found, past any others" {
  expect first_back(5, [1, 4]) == 4 and first_back(5, [1, 2, 5]) == 2 and first_back(1, [1, 2]) == 2
}

test "there's none at the end of a line, or once the joins have gone round a circle" {
  stage = each(1..=7)
  expect first_back(stage, [stage, 5]) is none
}
