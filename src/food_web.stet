// One season's food web, and who is fed in it. Here a life stage is known by its position in the
// web. A chain lists stages from a basic food upward, each eaten by the next.

// A stage that doesn't feed has the one that it lives on as its only food, since that step counts
// like a link in every chain, loop and wave.
pub data Stage { is_basic: Bool, foods: List<Int> }

// `eaters` has the same links the other way round, so that they can be followed upward.
pub type Web { pub readonly stages: List<Stage>, eaters: List<List<Int>> }
  where stages.all(stage => stage.foods.all(food => 0 <= food < stages.size))
  claim are_eaters_of(@eaters, @stages)

spec fn are_eaters_of(eaters: [List<Int>], stages: [Stage]) -> Bool {
  eaters.size == stages.size and every food, listed in eaters {
    every eater: Int {
      listed.has(eater) == (0 <= eater < stages.size and stages[eater].foods.has(food))
    }
  }
}

pub fn Web.new(take stages: List<Stage>) -> Web {
  claim result.stages == stages

  var eaters = List.filled(stages.size, List<Int>())
  for eater, stage in stages {
    invariant eaters.size == stages.size and every food, listed in eaters {
      every other: Int {
        listed.has(other) == (0 <= other < eater and stages[other].foods.has(food))
      }
    }

    spec before = eaters
    for done, food in stage.foods {
      invariant eaters.size == stages.size and every at, listed in eaters {
        every other: Int {
          listed.has(other)
            == (before[at].has(other) or (other == eater and stage.foods[..done].has(at)))
        }
      }

      eaters[food].push(eater)
    }
  }

  Web { stages, eaters }
}

// Whether a chain starts at a basic food, follows the web's links, and has nothing that's removed.
pub spec fn Web.is_chain(self, chain: [Int], removed: [Int]) -> Bool {
  chain.size > 0
    and (every stage in chain { 0 <= stage < @stages.size and not removed.has(stage) })
    and @stages[chain[0]].is_basic
    and every at in 1..chain.size { @stages[chain[at]].foods.has(chain[at - 1]) }
}

// The spec's rule: a stage is fed only while some chain leads from it to a basic food.
pub spec fn Web.is_fed(self, stage: Int, removed: [Int]) -> Bool {
  any chain: List<Int> { @is_chain(chain, removed) and chain[chain.size - 1] == stage }
}

// Returns a flag for each stage, which is set if it's fed once `removed` have gone. Unlike `trace`,
// it follows each link only once, since an experiment over generations may call it 1,500 times.
pub fn Web.all_fed(self, removed: [Int]) -> List<Bool> {
  claim result.size == @stages.size
  claim every stage, is_fed in result { is_fed == @is_fed(stage, removed) }

  // Nobody goes hungry beside something that they eat.
  claim every at, stage in @stages {
    every food in stage.foods {
      if result[food] and not removed.has(at) { result[at] }
    }
  }

  is_removed = @flags_of(removed)
  var is_fed = List.filled(@stages.size, false), fed = List<Int>()
  for at, stage in @stages {
    if stage.is_basic and not is_removed[at] {
      proof @starts_a_chain(at, removed, fed.size + 1)
      is_fed[at] = true
      fed.push(at)
    }
  }

  var done = 0
  while done < fed.size {
    invariant 0 <= done <= fed.size
      and @are_flags_of(is_fed, fed)
      and @are_fed_in_turn(fed, removed)

    invariant every at in 0..done {
      every eater in @eaters[fed[at]] { is_fed[eater] or removed.has(eater) }
    }

    food = fed[done]
    spec before = fed
    for eater in @eaters[food] {
      invariant before.is_prefix_of(fed)
        and @are_flags_of(is_fed, fed)
        and @are_fed_in_turn(fed, removed)

      if not is_fed[eater] and not is_removed[eater] {
        proof @extends_a_chain(food, eater, removed, done + 1, fed.size + 1)
        is_fed[eater] = true
        fed.push(eater)
      }
    }

    done += 1
  }

  // So by induction along any chain, all of its stages are flagged.
  prove every at, stage in @stages {
    every food in stage.foods {
      if is_fed[food] and not removed.has(at) { is_fed[at] }
    }
  }

  is_fed
}

spec fn Web.are_flags_of(self, flags: [Bool], chosen: [Int]) -> Bool {
  flags.size == @stages.size
    and (every stage in chosen { 0 <= stage < flags.size })
    and every stage, flag in flags { flag == chosen.has(stage) }
}

// Whether each of `fed` has a chain that's no longer than the list up to there. So a proof can add
// a stage to that chain, and it still fits in a list.
spec fn Web.are_fed_in_turn(self, fed: [Int], removed: [Int]) -> Bool {
  every at, stage in fed { @is_fed_within(stage, removed, at + 1) }
}

spec data Chain { stages: List<Int> }

spec fn Web.is_fed_within(self, stage: Int, removed: [Int], size: Int) -> Bool {
  any chain: Chain {
    @is_chain(chain.stages, removed)
      and chain.stages[chain.stages.size - 1] == stage
      and chain.stages.size <= size
  }
}

// Returns a flag for each stage, which is set if it's one of `chosen`.
pub fn Web.flags_of(self, chosen: [Int]) -> List<Bool> {
  claim result.size == @stages.size
  claim every stage, is_chosen in result { is_chosen == chosen.has(stage) }

  var flags = List.filled(@stages.size, false)
  for stage in chosen { flags[stage] = true }
  flags
}

// Whether each chain in `known` is real, and ends at the stage that it's listed for.
pub spec fn Web.are_chains(self, known: [List<Int>?], removed: [Int]) -> Bool {
  every stage, found in known {
    if found is some(chain) { @is_chain(chain, removed) and chain[chain.size - 1] == stage }
  }
}

// Returns a shortest chain that feeds each stage once `removed` have gone, or none if it's unfed.
pub fn Web.trace(self, removed: [Int]) -> List<List<Int>?> {
  claim result.size == @stages.size
  claim every stage, found in result { (found is not none) == @is_fed(stage, removed) }
  claim @are_chains(result, removed)

  // No chain is shorter than the one that's given for its last stage.
  claim every other: List<Int> {
    if @is_chain(other, removed) {
      result[other[other.size - 1]] is some(chain) and chain.size <= other.size
    }
  }

  // Nobody goes hungry beside something that they eat.
  claim every stage, found in result {
    if @can_eat(result, stage, removed) { found is not none }
  }

  var chains = List<List<Int>?>.filled(@stages.size, none)
  spec var rounds = 0
  loop {
    invariant chains.size == @stages.size and @are_chains(chains, removed)
    invariant rounds >= 0 and @has_shortest(chains, removed, rounds)
    invariant every found in chains {
      if found is some(chain) { chain.size <= rounds }
    }

    // Each round only builds on earlier rounds, which is what keeps the chains shortest.
    longer = List.filled_by(@stages.size, stage => @chain_from(chains, stage, removed))
    if longer == chains { return chains }

    chains = longer
    spec rounds += 1
  }
}

// Returns the chain that `stage` has in `known`, or else one that's a step on from those.
fn Web.chain_from(self, known: [List<Int>?], stage: Int, removed: [Int]) -> List<Int>? {
  require known.size == @stages.size, 0 <= stage < known.size
  proved require @are_chains(known, removed)
  claim if result is none { not @can_eat(known, stage, removed) }
  claim if result is some(chain) { @is_chain(chain, removed) and chain[chain.size - 1] == stage }
  claim if known[stage] is not none { result == known[stage] }
  claim if known[stage] is none and result is some(chain) {
    chain.size == 1
      or any found in known { found is some(shorter) and chain.size == shorter.size + 1 }
  }

  if known[stage] is some(chain) { return chain }
  if removed.has(stage) { return none }
  if @stages[stage].is_basic { return [stage] }
  for food in @stages[stage].foods {
    if known[food] is some(chain) { return chain + [stage] }
  }

  none
}

// Whether `stage` could be added to `known`. Once none can, induction along any chain shows that
// `known` has all of its stages.
pub spec fn Web.can_eat(self, known: [List<Int>?], stage: Int, removed: [Int]) -> Bool {
  require known.size == @stages.size, 0 <= stage < known.size

  not removed.has(stage)
    and (@stages[stage].is_basic or any food in @stages[stage].foods { known[food] is not none })
}

// Whether each chain of up to `size` stages is matched by one in `known` that's no longer.
spec fn Web.has_shortest(self, known: [List<Int>?], removed: [Int], size: Int) -> Bool {
  require known.size == @stages.size

  every other: List<Int> {
    every at in 0..min(other.size, size) {
      if @is_chain(other, removed) { known[other[at]] is some(chain) and chain.size <= at + 1 }
    }
  }
}

// ## Lemmas

// Removing stages never feeds anyone.
pub proof fn Web.was_fed_before(self, stage: Int, removed: [Int]) {
  require @is_fed(stage, removed)
  claim @is_fed(stage, []) and not removed.has(stage)
}

// A list in the running program has room for this many items, but one in a proof has no limit.
const max_list_size = 1 << 48

// A chain shows that its last stage is fed. `is_fed` only speaks of lists that the program could
// hold, so the chain has to fit in one. That puts no limit of ours on a web.
pub proof fn Web.by_chain(self, chain: List<Int>, stage: Int, removed: [Int]) {
  require @is_chain(chain, removed), chain[chain.size - 1] == stage, chain.size <= max_list_size
  claim @is_fed(stage, removed)
}

proof fn Web.by_short_chain(self, chain: Chain, stage: Int, removed: [Int], size: Int) {
  require @is_chain(chain.stages, removed),
    chain.stages[chain.stages.size - 1] == stage,
    chain.stages.size <= size
  claim @is_fed_within(stage, removed, size)
}

proof fn Web.starts_a_chain(self, stage: Int, removed: [Int], size: Int) {
  require 0 <= stage < @stages.size, @stages[stage].is_basic, not removed.has(stage), size >= 1
  claim @is_fed_within(stage, removed, size)

  @by_short_chain(Chain { stages: [stage] }, stage, removed, size)
}

proof fn Web.extends_a_chain(self, food: Int, eater: Int, removed: [Int], size: Int, longer: Int) {
  require @is_fed_within(food, removed, size), size < longer
  require 0 <= eater < @stages.size, @stages[eater].foods.has(food), not removed.has(eater)
  claim @is_fed_within(eater, removed, longer)

  prove every chain: Chain {
    if @is_chain(chain.stages, removed)
        and chain.stages[chain.stages.size - 1] == food
        and chain.stages.size <= size {
      @is_fed_within(eater, removed, longer)
    }
  } by {
    @by_short_chain(Chain { stages: chain.stages + [eater] }, eater, removed, longer)
  }
}
