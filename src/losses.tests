import ./sample_webs { Position, Sketch, slow_waves, web_of }

test "losses climb a chain, one wave at a time" {
  expect waves(web_of(4, [0], [(1, 0), (2, 1), (3, 2)]), [0]) == [[1], [2], [3]]
}

test "a stage lasts until the last of its food has gone" {
  expect waves(web_of(3, [0], [(1, 0), (2, 0), (2, 1)]), [0]) == [[1], [2]]
}

test "another chain keeps a stage fed" {
  expect waves(web_of(3, [0, 1], [(2, 0), (2, 1)]), [0]).is_empty()
}

test "a loop falls together, after its food and before what eats it" {
  web = web_of(5, [0], [(1, 0), (2, 1), (2, 3), (3, 2), (4, 3)])
  expect waves(web, [0]) == [[1], [2, 3], [4]]
}

test "a stage that never had a chain isn't lost, and doesn't put off another's loss" {
  expect waves(web_of(4, [0], [(1, 0), (1, 2), (2, 3), (3, 2)]), [0]) == [[1]]
}

// ## Against a slow model

test "the waves match the model" (sketch: Sketch, gone: Position, also_gone: Position) {
  removed = [Int(gone), Int(also_gone)]
  expect waves(sketch.web(), removed) == slow_waves(sketch.web(), removed)
}

test "the waves match the model in every web of one producer and four other stages" {
  set_time_limit(120s)

  // Stages 1 to 4 may each eat the producer and any of the other three.
  var possible = List<(Int, Int)>()
  for eater in 1..=4 {
    for food in 0..=4 {
      if eater != food { possible.push((eater, food)) }
    }
  }

  for chosen in 0..(1 << possible.size) {
    var links = List<(Int, Int)>()
    for at, link in possible {
      if ((chosen >> at) & 1) == 1 { links.push(link) }
    }

    web = web_of(5, [0], links)
    expect waves(web, [0]) == slow_waves(web, [0])
  }
}
