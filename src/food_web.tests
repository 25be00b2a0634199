import ./sample_webs { Position, Sketch, all_paths, web_of }

test "a loop can't feed itself, and nor can a cannibal" {
  web = web_of(4, [0], [(1, 0), (1, 2), (2, 1), (3, 3)])
  expect web.trace([]) == [some([0]), some([0, 1]), some([0, 1, 2]), none]
  expect web.trace([0]) == [none, none, none, none]
}

test "a producer that also eats needs no prey" {
  expect web_of(2, [0, 1], [(1, 0)]).trace([0]) == [none, some([1])]
}

expect web_of(0, [], []).trace([]).is_empty()

test "each stage gets a shortest chain, if it has any" (sketch: Sketch, gone: Position) {
  (web, removed) = (sketch.web(), [Int(gone)])
  paths = all_paths(web, removed)
  for stage, found in web.trace(removed) {
    sizes = paths.filter(path => path.last() == stage).map(path => path.size)
    expect found?.size == sizes.min()
    expect web.all_fed(removed)[stage] == not sizes.is_empty()
    if found is some(chain) { expect paths.has(chain) and chain.last() == stage }
  }
}
