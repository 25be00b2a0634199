import ./sample_webs { Position, Sketch, slow_generations, web_of }

fn named_waves(web: Web, earlier: [Int?], removed: [Int]) -> List<(Text, List<Int>)> {
  waves(web, earlier, removed, :generations).map(wave => (copy wave.cause.name, copy wave.lost))
}

test "a producer is lost with its young, one stage of its circle in each wave" {
  web = web_of(4, [0, 2, 3], [(1, 0)])
  expect named_waves(web, [none, 2, 3, 1], [0])
    == [("hunger", [1]), ("no_young", [3]), ("no_young", [2])]
}

test "branches fall in one wave, and hunger runs its course before the next" {
  web = web_of(7, [0, 2, 3, 4], [(1, 0), (5, 3), (6, 5)])
  expect named_waves(web, [none, none, 1, 1, 2, none, none], [0])
    == [("hunger", [1]), ("no_young", [2, 3]), ("hunger", [5]), ("hunger", [6]), ("no_young", [4])]
}

test "a stage that has starved, or never had a chain, isn't lost again with its young" {
  web = web_of(4, [0], [(1, 0), (2, 1)])
  expect named_waves(web, [none, none, 1, 1], [0]) == [("hunger", [1]), ("hunger", [2])]
}

test "the waves match the model" (sketch: Sketch, joins: [Position?; 7], gone: Position) {
  (web, earlier, removed) = (sketch.web(), joins.map(join => join.map(at => Int(at))), [Int(gone)])
  expect named_waves(web, earlier, removed) == slow_generations(web, earlier, removed)

  now = waves(web, earlier, removed, :now)
  expect now == losses.waves(web, removed).map(lost => Wave { cause: :hunger, lost })
  expect waves(web, earlier, removed, :generations).first_items(now.size) == now
}
