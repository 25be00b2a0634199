import ./sample_webs { Position, Sketch, all_paths, web_of }

test "losses climb a chain, one wave at a time" {
  expect waves(web_of(4, [0], [(1, 0), (2, 1), (3, 2)]), [0]) == [[1], [2], [3]]
}

test "a stage lasts until the last of its food has gone" {
  expect waves(web_of(3, [0], [(1, 0), (2, 0), (2, 1)]), [0]) == [[1], [2]]
}

test "another chain keeps a stage fed" {
  expect waves(web_of(3, [0, 1], [(2, 0), (2, 1)]), [0]).is_empty()
}

test "a loop falls together, after its food and before what eats it" {
  web = web_of(5, [0], [(1, 0), (2, 1), (2, 3), (3, 2), (4, 3)])
  expect waves(web, [0]) == [[1], [2, 3], [4]]
}

test "a stage that never had a chain isn't lost, and doesn't put off another's loss" {
  expect waves(web_of(4, [0], [(1, 0), (1, 2), (2, 3), (3, 2)]), [0]) == [[1]]
}

// ## A slow model, written from the rules in NOTES.md

// The stages among `left` that `stage` depends on, directly or not.
fn below(web: Web, left: [Int], stage: Int) -> List<Int> {
  var found: List<Int> = [stage]
  for _ in left {
    found = left.filter(food => {
      found.has(food) or found.any(eater => web.stages[eater].foods.has(food))
    })
  }

  found
}

fn slow_waves(web: Web, removed: [Int]) -> List<List<Int>> {
  (before, after) = (all_paths(web, []), all_paths(web, removed))
  var left = List.filled_by(web.stages.size, stage => stage).filter(stage => {
    before.any(path => path.has(stage))
      and not after.any(path => path.has(stage))
      and not removed.has(stage)
  })

  var found = List<List<Int>>()
  while not left.is_empty() {
    // These have nothing left to eat but what depends on them in turn.
    wave =
      left.filter(stage => below(web, left, stage).all(food => below(web, left, food).has(stage)))
    left.retain(stage => not wave.has(stage))
    found.push(wave)
  }

  found
}

test "the waves match the model" (sketch: Sketch, gone: Position, also_gone: Position) {
  removed = [Int(gone), Int(also_gone)]
  expect waves(sketch.web(), removed) == slow_waves(sketch.web(), removed)
}

test "the waves match the model in every web of one producer and four other stages" {
  set_time_limit(120s)

  // Stages 1 to 4 may each eat the producer and any of the other three.
  var possible = List<(Int, Int)>()
  for eater in 1..=4 {
    for food in 0..=4 {
      if eater != food { possible.push((eater, food)) }
    }
  }

  for chosen in 0..(1 << possible.size) {
    var links = List<(Int, Int)>()
    for at, link in possible {
      if ((chosen >> at) & 1) == 1 { links.push(link) }
    }

    web = web_of(5, [0], links)
    expect waves(web, [0]) == slow_waves(web, [0])
  }
}
