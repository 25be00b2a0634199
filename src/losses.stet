// What happens to a web when some of its stages are removed.
import graph
import ./food_web { Web }

// A stage is lost if it was fed, is still in the pond, and now has no chain.
pub spec fn is_lost(web: Web, removed: [Int], stage: Int) -> Bool {
  web.is_fed(stage, []) and not removed.has(stage) and not web.is_fed(stage, removed)
}

// Returns the lost stages, wave by wave. A stage falls in the wave after the last of its food has
// gone. Those that feed one another in a loop fall together, once nothing outside it feeds them.
pub fn waves(web: Web, removed: [Int]) -> List<List<Int>> {
  claim every stage in 0..web.stages.size {
    if is_lost(web, removed, stage) { is_listed(result, stage) }
  }

  claim every wave in result {
    every stage in wave { is_lost(web, removed, stage) }
  }

  claim has_no_repeats(result)

  (before, after) = (web.trace([]), web.trace(removed))
  lost = List.filled_by(web.stages.size, stage => {
    before[stage] is not none and not removed.has(stage) and after[stage] is none
  })

  in_waves(lost, wave_numbers(web, lost))
}

pub spec fn is_listed(waves: [List<Int>], stage: Int) -> Bool {
  any wave in waves { wave.has(stage) }
}

// No stage is in two waves, or twice in one.
pub spec fn has_no_repeats(waves: [List<Int>]) -> Bool {
  every number, wave in waves {
    every at, stage in wave {
      not wave[..at].has(stage) and every earlier in waves[..number] { not earlier.has(stage) }
    }
  }
}

fn in_waves(lost: [Bool], numbers: [Size]) -> List<List<Int>> {
  require lost.size == numbers.size
  claim every stage in 0..lost.size {
    if lost[stage] { is_listed(result, stage) }
  }

  claim every wave in result {
    every stage in wave { 0 <= stage < lost.size and lost[stage] }
  }

  claim has_no_repeats(result)

  var count = 0
  for stage, number in numbers {
    invariant every done in 0..stage {
      if lost[done] { numbers[done] < count }
    }

    if lost[stage] { count = max(count, number + 1) }
  }

  found = List.filled_by(count, number => wave_of(lost, numbers, number))
  prove every stage in 0..lost.size {
    if lost[stage] { found[numbers[stage]].has(stage) }
  }

  found
}

fn wave_of(lost: [Bool], numbers: [Size], number: Int) -> List<Int> {
  require lost.size == numbers.size
  claim every stage in result {
    0 <= stage < lost.size and lost[stage] and numbers[stage] == number
  }

  claim every stage in 0..lost.size {
    if lost[stage] and numbers[stage] == number { result.has(stage) }
  }

  claim every at, stage in result { not result[..at].has(stage) }

  var wave = List<Int>()
  for stage in 0..lost.size {
    if lost[stage] and numbers[stage] == number { wave.push(stage) }
  }

  wave
}

// Returns the wave of each lost stage, counting from 0.
fn wave_numbers(web: Web, lost: [Bool]) -> List<Size> {
  claim result.size == web.stages.size

  lost_foods = graph.Graph.filled_by(web.stages.size, (edges, stage) => {
    if lost[stage] {
      edges.add_all(web.stages[stage].foods.filter(food => lost[food]))
    }
  })

  // A group is a loop, or a stage that's in none. Each comes after the groups that feed it.
  groups = lost_foods.strongly_connected_components()
  var group_waves = List<Size>.filled(groups.count, 0)
  for group in 0..groups.count {
    for stage in groups.members(group) {
      for food in lost_foods.successors(stage) {
        feeder = groups.labels[food]
        if feeder != group {
          group_waves[group] = max(group_waves[group], group_waves[feeder] + 1)
        }
      }
    }
  }

  groups.labels.map(group => group_waves[group])
}
