// Compares a pupil's prediction with what was lost.
import ./losses { has_no_repeats, is_listed }

pub data Comparison { right: List<Int>, wrong: List<Int>, missed: List<Int> }

pub fn compare(prediction: [Int], waves: [List<Int>]) -> Comparison {
  claim every stage: Int {
    result.right.has(stage) == (prediction.has(stage) and is_listed(waves, stage))
  }

  claim every stage: Int {
    result.wrong.has(stage) == (prediction.has(stage) and not is_listed(waves, stage))
  }

  claim every stage: Int {
    result.missed.has(stage) == (is_listed(waves, stage) and not prediction.has(stage))
  }

  // No guess is dropped, or counted twice.
  claim result.right.size + result.wrong.size == prediction.size
  claim if prediction.all_distinct(stage => stage) {
    result.right.all_distinct(stage => stage) and result.wrong.all_distinct(stage => stage)
  }

  claim if has_no_repeats(waves) { result.missed.all_distinct(stage => stage) }

  lost = flatten(waves)
  Comparison {
    right: prediction.filter(stage => lost.has(stage)),
    wrong: prediction.filter(stage => not lost.has(stage)),
    missed: lost.filter(stage => not prediction.has(stage)),
  }
}

fn flatten(waves: [List<Int>]) -> List<Int> {
  claim every stage: Int { result.has(stage) == is_listed(waves, stage) }
  claim if has_no_repeats(waves) { result.all_distinct(stage => stage) }

  var stages = List<Int>()
  for wave in waves { stages.extend(wave) }
  stages
}

expect compare([3, 9], [[1], [2, 3]]) == Comparison { right: [3], wrong: [9], missed: [1, 2] }
expect compare([], []) == Comparison { right: [], wrong: [], missed: [] }
