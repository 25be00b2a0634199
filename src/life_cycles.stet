// Which stage grows from which. Here a stage is known by its id, since the way back along the joins
// may pass through stages that aren't in a season's web.

pub data Joins { grows_from: Map<Int, Int> }

// The stage that's this many joins back from `stage`, if they go back that far.
pub spec fn Joins.back(self, stage: Int, steps: Int) -> Int? {
  if steps <= 0 { return stage }
  @grows_from.get(try @back(stage, steps - 1))
}

// Whether `found` is the first other stage, going back from `stage`, that's one of `wanted`.
pub spec fn Joins.is_first_back(self, stage: Int, wanted: Set<Int>, found: Int) -> Bool {
  found != stage and wanted.has(found) and any steps: Int {
    @back(stage, steps) == some(found) and every fewer in 0..steps {
      @back(stage, fewer) is some(passed) and (passed == stage or not wanted.has(passed))
    }
  }
}

pub fn Joins.first_back(self, stage: Int, wanted: Set<Int>) -> Int? {
  claim every found: Int {
    (result == some(found)) == @is_first_back(stage, wanted, found)
  }

  // The joins may lead into a circle that `stage` itself isn't on.
  var passed = Set<Int>(), current = stage
  passed.add(stage)
  spec var steps = 0
  while @grows_from.get(current) is some(earlier) and not passed.has(earlier) {
    invariant passed.size == steps + 1 and steps >= 0 and @back(stage, steps) == some(current)
    invariant passed.has(stage) and passed.has(current)
    invariant every fewer in 0..steps + 1 {
      @back(stage, fewer) is some(other) and passed.has(other)
    }

    invariant every other in passed { other == stage or not wanted.has(other) }
    invariant every other in passed {
      other == current or (@grows_from.get(other) is some(next) and passed.has(next))
    }

    prove @back(stage, steps + 1) == some(earlier)
    if wanted.has(earlier) { return earlier }

    passed.add(earlier)
    current = earlier
    spec steps += 1
  }

  prove every more: Int {
    if @back(stage, more) is some(other) { passed.has(other) }
  } by {
    @stays_inside(passed, stage, more)
  }

  none
}

// The way back can't leave a set that has all that its members grow from.
proof fn Joins.stays_inside(self, inside: Set<Int>, stage: Int, steps: Int) {
  require inside.has(stage),
    every other in inside {
      if @grows_from.get(other) is some(earlier) { inside.has(earlier) }
    }

  claim if @back(stage, steps) is some(other) { inside.has(other) }

  if steps > 0 { @stays_inside(inside, stage, steps - 1) }
}
