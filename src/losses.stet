// What happens to a web when some of its stages are removed.
import ./dependence { depends_on }
import ./food_web { Web }

// A stage is lost if it was fed, is still in the pond, and now has no chain.
pub spec fn is_lost(web: Web, removed: [Int], stage: Int) -> Bool {
  web.is_fed(stage, []) and not removed.has(stage) and not web.is_fed(stage, removed)
}

// A stage outlasts another if its food comes by way of that one, and they aren't in a loop.
pub spec fn outlasts(web: Web, removed: [Int], stage: Int, other: Int) -> Bool {
  depends_on(web, removed, stage, other) and not depends_on(web, removed, other, stage)
}

// Returns the lost stages, wave by wave. A stage falls in the wave after the last of its food has
// gone. Those that feed one another in a loop fall together, once nothing outside it feeds them.
pub fn waves(web: Web, removed: [Int]) -> List<List<Int>> {
  claim every stage in 0..web.stages.size {
    if is_lost(web, removed, stage) { is_listed(result, stage) }
  }

  claim every wave in result {
    every stage in wave { is_lost(web, removed, stage) }
  }

  claim has_no_repeats(result)

  claim every wave in result { wave.size > 0 }

  // No stage falls too soon.
  claim every number, wave in result {
    every stage in wave {
      every other in 0..web.stages.size {
        if is_lost(web, removed, other) and outlasts(web, removed, stage, other) {
          is_listed(result[..number], other)
        }
      }
    }
  }

  // And none falls too late.
  claim every number in 1..result.size {
    every stage in result[number] {
      any other in result[number - 1] { outlasts(web, removed, stage, other) }
    }
  }

  // Nobody starves while they still have something to eat, unless it's starving with them in a
  // loop.
  claim every number, wave in result {
    every stage in wave {
      every food in web.stages[stage].foods {
        removed.has(food)
          or not web.is_fed(food, [])
          or is_listed(result[..number], food)
          or (wave.has(food) and depends_on(web, removed, food, stage))
      }
    }
  }

  (before, after, is_removed) = (web.all_fed([]), web.all_fed(removed), web.flags_of(removed))
  lost = List.filled_by(web.stages.size, stage => {
    before[stage] and not is_removed[stage] and not after[stage]
  })

  numbers = wave_numbers(web, removed, lost)
  found = in_waves(lost, numbers)
  prove every stage in 0..lost.size {
    if lost[stage] { found[numbers[stage]].has(stage) }
  }

  // The last wave has someone in it, and they outlast someone in the wave before, and so on.
  prove every number in 0..found.size { is_used(lost, numbers, number) } by {
    has_no_gap(web, removed, lost, numbers, found.size - 1, number)
  }

  // A stage outlasts each of its foods that isn't in a loop with it.
  prove every stage in 0..lost.size {
    every food in web.stages[stage].foods {
      if lost[stage] and lost[food] {
        numbers[food] < numbers[stage]
          or (numbers[food] == numbers[stage] and depends_on(web, removed, food, stage))
      }
    }
  } by {
    dependence.on_its_food(web, removed, stage, food)
    falls_no_sooner(web, removed, lost, numbers, stage, food)
  }

  found
}

pub spec fn is_listed(waves: [List<Int>], stage: Int) -> Bool {
  any wave in waves { wave.has(stage) }
}

// No stage is in two waves, or twice in one.
pub spec fn has_no_repeats(waves: [List<Int>]) -> Bool {
  every number, wave in waves {
    every at, stage in wave {
      not wave[..at].has(stage) and every earlier in waves[..number] { not earlier.has(stage) }
    }
  }
}

fn in_waves(lost: [Bool], numbers: [Size]) -> List<List<Int>> {
  require lost.size == numbers.size
  claim every stage in 0..lost.size {
    if lost[stage] {
      numbers[stage] < result.size and result[numbers[stage]].has(stage)
    }
  }

  claim every number, wave in result {
    every stage in wave {
      0 <= stage < lost.size and lost[stage] and numbers[stage] == number
    }
  }

  claim result.size == 0 or is_used(lost, numbers, result.size - 1)
  claim has_no_repeats(result)

  var count = 0
  for stage, number in numbers {
    invariant every done in 0..stage {
      if lost[done] { numbers[done] < count }
    }

    if lost[stage] { count = max(count, number + 1) }
  }

  List.filled_by(count, number => wave_of(lost, numbers, number))
}

fn wave_of(lost: [Bool], numbers: [Size], number: Int) -> List<Int> {
  require lost.size == numbers.size
  claim every stage in result {
    0 <= stage < lost.size and lost[stage] and numbers[stage] == number
  }

  claim every stage in 0..lost.size {
    if lost[stage] and numbers[stage] == number { result.has(stage) }
  }

  claim every at, stage in result { not result[..at].has(stage) }

  var wave = List<Int>()
  for stage in 0..lost.size {
    if lost[stage] and numbers[stage] == number { wave.push(stage) }
  }

  wave
}

// Whether some lost stage is in the wave with this number.
spec fn is_used(lost: [Bool], numbers: [Size], number: Int) -> Bool {
  lost.size == numbers.size
    and any stage in 0..lost.size { lost[stage] and numbers[stage] == number }
}

// Whether each of `stages` comes one wave after the last of those that it outlasts.
spec fn are_in_turn(web: Web, removed: [Int], stages: [Bool], numbers: [Size]) -> Bool {
  stages.size == numbers.size and every stage in 0..stages.size {
    if stages[stage] {
      (every other in 0..stages.size {
        if stages[other] and outlasts(web, removed, stage, other) {
          numbers[other] < numbers[stage]
        }
      })
        and (numbers[stage] == 0 or any other in 0..stages.size {
          stages[other]
            and outlasts(web, removed, stage, other)
            and numbers[other] == numbers[stage] - 1
        })
    }
  }
}

// Returns the wave of each lost stage, counting from 0.
fn wave_numbers(web: Web, removed: [Int], lost: [Bool]) -> List<Size> {
  require lost.size == web.stages.size
  proved require every stage in removed { not (0 <= stage < lost.size and lost[stage]) }
  claim are_in_turn(web, removed, lost, result)

  below = List.filled_by(lost.size, stage => {
    if lost[stage] { dependence.all_below(web, removed, stage) } else { List<Bool>() }
  })

  // A stage depends on more than any that it outlasts, so in this order those are numbered first.
  counts = below.map(flags => flags.count(is_below => is_below))

  prove every stage in 0..lost.size {
    every other in 0..lost.size {
      if lost[stage] and lost[other] and outlasts(web, removed, stage, other) {
        counts[other] < counts[stage]
      }
    }
  } by {
    depends_on_more(web, removed, stage, other, below[stage], below[other])
  }

  var numbers = List<Size>.filled(lost.size, 0), is_done = List.filled(lost.size, false)
  for count in 0..(counts.max() else 0) + 1 {
    for stage in 0..lost.size {
      invariant is_done.size == lost.size and are_in_turn(web, removed, is_done, numbers)
      invariant every other in 0..lost.size {
        is_done[other]
          == (lost[other] and (counts[other] < count or (counts[other] == count and other < stage)))
      }

      if not lost[stage] or counts[stage] != count { continue }
      var number: Size = 0
      for other in 0..lost.size {
        invariant every seen in 0..other {
          if is_done[seen] and outlasts(web, removed, stage, seen) { numbers[seen] < number }
        }

        invariant number == 0 or any seen in 0..other {
          is_done[seen] and outlasts(web, removed, stage, seen) and numbers[seen] == number - 1
        }

        if is_done[other] and below[stage][other] and not below[other][stage] {
          number = max(number, numbers[other] + 1)
        }
      }

      numbers[stage] = number
      is_done[stage] = true
    }
  }

  numbers
}

// ## Lemmas

spec fn is_row(web: Web, removed: [Int], stage: Int, flags: [Bool]) -> Bool {
  flags.size == web.stages.size
    and every other, flag in flags { flag == depends_on(web, removed, stage, other) }
}

proof fn depends_on_more(
  web: Web,
  removed: [Int],
  stage: Int,
  other: Int,
  upper: [Bool],
  lower: [Bool],
) {
  require 0 <= stage < web.stages.size, not removed.has(stage), outlasts(web, removed, stage, other)
  require is_row(web, removed, stage, upper), is_row(web, removed, other, lower)
  claim lower.count(flag => flag) < upper.count(flag => flag)

  dependence.on_itself(web, removed, stage)
  prove every at in 0..lower.size {
    if lower[at] { upper[at] }
  } by {
    dependence.passes_down(web, removed, stage, other, at)
  }
}

proof fn has_no_gap(
  web: Web,
  removed: [Int],
  lost: [Bool],
  numbers: [Size],
  top: Int,
  number: Int,
) {
  require are_in_turn(web, removed, lost, numbers), is_used(lost, numbers, top), 0 <= number <= top
  decreases top
  claim is_used(lost, numbers, number)

  if number < top { has_no_gap(web, removed, lost, numbers, top - 1, number) }
}

proof fn falls_no_sooner(
  web: Web,
  removed: [Int],
  lost: [Bool],
  numbers: [Size],
  stage: Int,
  food: Int,
) {
  require are_in_turn(web, removed, lost, numbers), depends_on(web, removed, stage, food)
  require 0 <= stage < lost.size, 0 <= food < lost.size, lost[stage], lost[food]
  claim numbers[food] <= numbers[stage]

  prove every other in 0..lost.size {
    if outlasts(web, removed, food, other) { outlasts(web, removed, stage, other) }
  } by {
    dependence.passes_down(web, removed, stage, food, other)
  }
}
