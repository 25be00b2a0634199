// Looks further ahead than hunger: a stage also dies out once it has no young to grow into it.
import json { Json }
import sql { Row }
import ./dependence { depends_on }
import ./food_web { Web }
import ./losses { is_lost }

pub type Span = now | generations
pub Span is Json
pub Span is Row

pub type Cause = hunger | no_young

pub data Wave { cause: Cause, lost: List<Int> }

// The stages that were removed, and then those of each wave.
pub spec fn gone_after(removed: [Int], waves: [Wave]) -> [Int] {
  claim every stage: Int {
    result.has(stage) == (removed.has(stage) or any wave in waves { wave.lost.has(stage) })
  }

  last = waves.last() else return removed
  gone_after(removed, waves[..waves.size - 1]) + last.lost
}

pub spec fn survives(web: Web, gone: [Int], stage: Int) -> Bool {
  web.is_fed(stage, []) and not gone.has(stage)
}

pub spec fn has_no_young(earlier: [Int?], gone: [Int], stage: Int) -> Bool {
  0 <= stage < earlier.size and earlier[stage] is some(young) and gone.has(young)
}

// Whether every survivor has a chain of survivors.
pub spec fn is_settled(web: Web, gone: [Int]) -> Bool {
  every stage in 0..web.stages.size { survives(web, gone, stage) == web.is_fed(stage, gone) }
}

// Whether `wave` may come next, once `gone` have gone.
pub spec fn is_due(web: Web, earlier: [Int?], gone: [Int], wave: Wave) -> Bool {
  wave.lost.size > 0 and wave.lost.all_distinct(stage => stage) and match wave.cause {
    :hunger => are_starving(web, gone, wave.lost)
    :no_young => is_settled(web, gone) and every stage: Int {
      wave.lost.has(stage) == (survives(web, gone, stage) and has_no_young(earlier, gone, stage))
    }
  }
}

// Whether each of `stages` has lost its last chain, and has nothing left to eat but those that are
// starving with it in a loop.
pub spec fn are_starving(web: Web, gone: [Int], stages: [Int]) -> Bool {
  every stage in stages {
    is_lost(web, gone, stage) and every food in web.stages[stage].foods {
      if survives(web, gone, food) { stages.has(food) and depends_on(web, [], food, stage) }
    }
  }
}

// Whether the run of `hunger` waves that begins at `start` is exactly `hunger`.
pub spec fn is_hunger_at(waves: [Wave], start: Int, hunger: [List<Int>]) -> Bool {
  end = start + hunger.size
  0 <= start
    and end <= waves.size
    and (every at in start..end {
      waves[at].cause is :hunger and waves[at].lost == hunger[at - start]
    })
    and (end == waves.size or waves[end].cause is :no_young)
}

// Returns what's lost within `span`, wave by wave. `earlier` has each stage's earlier stage.
pub fn waves(web: Web, earlier: [Int?], removed: [Int], span: Span) -> List<Wave> {
  require earlier.size == web.stages.size

  // Both spans begin with the same waves, and `now` has no others.
  claim is_hunger_at(result, 0, losses.waves(web, removed))
  claim if span is :now { result.size == losses.waves(web, removed).size }

  // After a `no_young` wave, hunger follows as if all that's lost so far had been removed.
  claim every at, wave in result {
    every gone: List<Int> {
      if wave.cause is :no_young and gone == gone_after(removed, result[..at + 1]) {
        is_hunger_at(result, at + 1, losses.waves(web, gone))
      }
    }
  }

  // Nobody is lost twice, or without cause.
  claim every at, wave in result {
    is_due(web, earlier, gone_after(removed, result[..at]), wave)
  }

  // And nobody is spared who has no chain left, or over generations no young.
  claim is_settled(web, gone_after(removed, result))
  claim if span is :generations {
    gone = gone_after(removed, result)
    every stage: Int {
      not (survives(web, gone, stage) and has_no_young(earlier, gone, stage))
    }
  }

  var gone = copy removed
  var found = starve(web, edit gone)
  if span is :now { return found }

  loop {
    invariant gone == gone_after(removed, found) and is_settled(web, gone)
    invariant every at, wave in found {
      is_due(web, earlier, gone_after(removed, found[..at]), wave)
    }

    invariant every at, wave in found {
      every so_far: List<Int> {
        if wave.cause is :no_young and so_far == gone_after(removed, found[..at + 1]) {
          is_hunger_at(found, at + 1, losses.waves(web, so_far))
        }
      }
    }

    lost = without_young(web, earlier, gone)
    if lost.is_empty() { return found }

    gone.extend(lost)
    found.push(Wave { cause: :no_young, lost })
    hunger = starve(web, edit gone)
    proof carries_on(web, earlier, removed, found, hunger)
    found.append(hunger)
  }
}

// Returns the `hunger` waves that follow once `gone` have gone, and adds their stages to it.
fn starve(web: Web, edit gone: List<Int>) -> List<Wave> {
  claim is_hunger_at(result, 0, losses.waves(web, old gone))
  claim result.size == losses.waves(web, old gone).size
  claim gone == gone_after(old gone, result) and is_settled(web, gone)
  claim every at, wave in result {
    wave.cause is :hunger and is_due(web, [], gone_after(old gone, result[..at]), wave)
  }

  hunger = losses.waves(web, gone)
  var found = List<Wave>()
  for done, lost in hunger {
    invariant found.size == done and gone == gone_after(old gone, found)
    invariant every at, wave in found { wave.cause is :hunger and wave.lost == hunger[at] }

    gone.extend(lost)
    found.push(Wave { cause: :hunger, lost })
  }

  // losses.waves speaks of what had gone before its first wave. These steps carry that on to each
  // later one.
  prove every at in 0..found.size + 1 {
    every stage: Int {
      gone_after(old gone, found[..at]).has(stage)
        == ((old gone).has(stage) or losses.is_listed(hunger[..at], stage))
    }
  }

  prove every wave in found { wave.lost.all_distinct(stage => stage) }
  prove every at, wave in found {
    every stage in wave.lost { is_lost(web, gone_after(old gone, found[..at]), stage) }
  } by {
    stays_unfed(web, old gone, gone_after(old gone, found[..at]), stage)
  }

  prove every stage: Int {
    every food: Int {
      if depends_on(web, old gone, food, stage) { depends_on(web, [], food, stage) }
    }
  }

  proof settles(web, old gone, gone)
  found
}

// Returns the survivors whose earlier stage has gone.
fn without_young(web: Web, earlier: [Int?], gone: [Int]) -> List<Int> {
  require earlier.size == web.stages.size
  claim result.all_distinct(stage => stage)
  claim every stage: Int {
    result.has(stage) == (survives(web, gone, stage) and has_no_young(earlier, gone, stage))
  }

  is_gone = web.flags_of(gone)
  var stages = List<Int>()
  for stage, was_fed in web.all_fed([]) {
    young = earlier[stage] else continue
    if was_fed and not is_gone[stage] and is_gone[young] { stages.push(stage) }
  }

  stages
}

// ## Lemmas

// Each lost stage was fed, wasn't removed, and is in just one wave, once.
pub proof fn are_lost_once(
  web: Web,
  earlier: [Int?],
  removed: [Int],
  waves: [Wave],
  lost: [List<Int>],
) {
  require every at, wave in waves { is_due(web, earlier, gone_after(removed, waves[..at]), wave) }
  require lost.size == waves.size, every at, wave in waves { lost[at] == wave.lost }
  claim losses.has_no_repeats(lost)
  claim every wave in lost {
    every stage in wave { survives(web, removed, stage) }
  }

  claim every stage: Int {
    gone_after(removed, waves).has(stage) == (removed.has(stage) or losses.is_listed(lost, stage))
  }
}

proof fn stays_unfed(web: Web, gone: [Int], more: [Int], stage: Int) {
  require not web.is_fed(stage, gone), every other in gone { more.has(other) }
  claim not web.is_fed(stage, more)
}

// No chain that's left passes through a stage that has starved.
proof fn settles(web: Web, gone: [Int], more: [Int]) {
  require every stage in 0..web.stages.size {
    more.has(stage) == (gone.has(stage) or is_lost(web, gone, stage))
  }

  claim is_settled(web, more)

  prove every chain: List<Int> {
    every at in 0..chain.size {
      if web.is_chain(chain, gone) { web.is_fed(chain[at], gone) }
    }
  } by {
    web.by_chain(copy chain[..at + 1], chain[at], gone)
  }

  prove every chain: List<Int> {
    if web.is_chain(chain, gone) { web.is_chain(chain, more) }
  }
}

proof fn carries_on(web: Web, earlier: [Int?], removed: [Int], first: [Wave], second: [Wave]) {
  require every at, wave in first { is_due(web, earlier, gone_after(removed, first[..at]), wave) }
  require every at, wave in second {
    is_due(web, earlier, gone_after(gone_after(removed, first), second[..at]), wave)
  }

  claim every at, wave in first + second {
    is_due(web, earlier, gone_after(removed, (first + second)[..at]), wave)
  }

  claim gone_after(removed, first + second) == gone_after(gone_after(removed, first), second)
}
