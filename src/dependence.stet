// Which stages' food comes by way of which others, once some have been removed.
import ./food_web { Web }

// Whether each stage on `path` eats the next, and none has been removed.
pub spec fn is_path(web: Web, removed: [Int], path: [Int]) -> Bool {
  path.size > 0
    and (every stage in path { 0 <= stage < web.stages.size and not removed.has(stage) })
    and every at in 1..path.size { web.stages[path[at - 1]].foods.has(path[at]) }
}

// A proof can join two of these, since their size has no limit.
pub spec data Path { stages: List<Int> }

// Whether `stage` is `other`, eats it, eats something that eats it, and so on. Two stages are in a
// loop if each depends on the other.
pub spec fn depends_on(web: Web, removed: [Int], stage: Int, other: Int) -> Bool {
  any path: Path { leads(web, removed, path.stages, stage, other) }
}

pub spec fn leads(web: Web, removed: [Int], path: [Int], from: Int, to: Int) -> Bool {
  is_path(web, removed, path) and path[0] == from and path[path.size - 1] == to
}

// Returns a flag for each stage, which is set if `stage` depends on it.
pub fn all_below(web: Web, removed: [Int], stage: Int) -> List<Bool> {
  require 0 <= stage < web.stages.size, not removed.has(stage)
  claim result.size == web.stages.size
  claim every other, is_below in result { is_below == depends_on(web, removed, stage, other) }

  var is_met = List.filled(web.stages.size, false), is_below = List.filled(web.stages.size, false)
  var waiting: List<Int> = [stage]
  is_met[stage] = true
  proof on_itself(web, removed, stage)
  while waiting.pop() is some(eater) {
    invariant is_met.size == web.stages.size and is_below.size == web.stages.size and is_met[stage]
    invariant every other in waiting {
      0 <= other < web.stages.size
        and (removed.has(other) or depends_on(web, removed, stage, other))
    }

    invariant every other in 0..web.stages.size {
      if is_met[other] { is_below[other] or removed.has(other) or waiting.has(other) }
    }

    invariant every other in 0..web.stages.size {
      if is_below[other] {
        depends_on(web, removed, stage, other)
          and every food in web.stages[other].foods { is_met[food] }
      }
    }

    if removed.has(eater) { continue }
    prove every food in web.stages[eater].foods {
      if not removed.has(food) { depends_on(web, removed, stage, food) }
    } by {
      on_its_food(web, removed, eater, food)
      passes_down(web, removed, stage, eater, food)
    }

    spec met_before = is_met
    for at, food in web.stages[eater].foods {
      invariant every other in 0..web.stages.size {
        is_met[other] == (met_before[other] or web.stages[eater].foods[..at].has(other))
      }

      if not is_met[food] {
        is_met[food] = true
        waiting.push(food)
      }
    }

    is_below[eater] = true
  }

  prove every path: Path {
    if is_path(web, removed, path.stages) and path.stages[0] == stage {
      is_below[path.stages[path.stages.size - 1]]
    }
  } by {
    stays_inside(web, removed, is_below, path.stages, path.stages.size - 1)
  }

  is_below
}

// ## Lemmas

// A path can't leave a set of stages that has all of its members' foods.
proof fn stays_inside(web: Web, removed: [Int], is_inside: [Bool], path: [Int], at: Int) {
  require is_inside.size == web.stages.size, is_path(web, removed, path), 0 <= at < path.size
  require is_inside[path[0]]
  require every stage, eater in web.stages {
    every food in eater.foods {
      if is_inside[stage] and not removed.has(food) { is_inside[food] }
    }
  }

  claim is_inside[path[at]]

  if at > 0 { stays_inside(web, removed, is_inside, path, at - 1) }
}

proof fn by_path(web: Web, removed: [Int], path: Path, stage: Int, other: Int) {
  require leads(web, removed, path.stages, stage, other)
  claim depends_on(web, removed, stage, other)
}

pub proof fn on_itself(web: Web, removed: [Int], stage: Int) {
  require 0 <= stage < web.stages.size, not removed.has(stage)
  claim depends_on(web, removed, stage, stage)

  by_path(web, removed, Path { stages: [stage] }, stage, stage)
}

pub proof fn on_its_food(web: Web, removed: [Int], eater: Int, food: Int) {
  require 0 <= eater < web.stages.size, web.stages[eater].foods.has(food)
  require not removed.has(eater), not removed.has(food)
  claim depends_on(web, removed, eater, food)

  by_path(web, removed, Path { stages: [eater, food] }, eater, food)
}

pub proof fn passes_down(web: Web, removed: [Int], top: Int, middle: Int, bottom: Int) {
  require depends_on(web, removed, top, middle), depends_on(web, removed, middle, bottom)
  claim depends_on(web, removed, top, bottom)

  prove every upper: Path {
    every lower: Path {
      if leads(web, removed, upper.stages, top, middle)
          and leads(web, removed, lower.stages, middle, bottom) {
        depends_on(web, removed, top, bottom)
      }
    }
  } by {
    by_path(web, removed, Path { stages: upper.stages + lower.stages[1..] }, top, bottom)
  }
}
