import ./sample_webs { web_of }

test "a stage depends on all that's below it, round a loop but not through what was removed" {
  web = web_of(6, [0], [(1, 0), (2, 1), (2, 3), (3, 2), (4, 3), (4, 5)])
  expect all_below(web, [], 3) == [true, true, true, true, false, false]
  expect all_below(web, [1], 4) == [false, false, true, true, true, true]
  expect all_below(web, [1], 5) == [false, false, false, false, false, true]
}
