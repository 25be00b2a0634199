// Which stage grows from which. Here a stage is known by its id, since the way back along the joins
// may pass through stages that aren't in a season's web.

pub data Joins { grows_from: Map<Int, Int> }

// The stage that's this many joins back from `stage`, if they go back that far.
pub spec fn Joins.back(self, stage: Int, steps: Int) -> Int? {
  if steps <= 0 { return stage }
  @grows_from.get(try @back(stage, steps - 1))
}

// Whether `found` is the first other stage, going back from `stage`, that's one of `wanted`.
pub spec fn Joins.is_first_back(self, stage: Int, wanted: Set<Int>, found: Int) -> Bool {
  found != stage and wanted.has(found) and any steps: Int {
    @back(stage, steps) == some(found) and every fewer in 0..steps {
      @back(stage, fewer) is some(passed) and (passed == stage or not wanted.has(passed))
    }
  }
}

pub fn Joins.first_back(self, stage: Int, wanted: Set<Int>) -> Int? {
  claim every found: Int {
    (result == some(found)) == @is_first_back(stage, wanted, found)
  }

  // The joins may lead into a circle that `stage` itself isn't on.
  var passed = Set<Int>(), current = stage
  loop {
    earlier = try @grows_from.get(current)
    passed.add(current)
    if passed.has(earlier) { return none }
    if wanted.has(earlier) { return earlier }

    current = earlier
  }
}
