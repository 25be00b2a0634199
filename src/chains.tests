import ./sample_webs { Sketch, web_of, whole_chains }

fn all_chains(web: Web) -> List<List<Int>> {
  var found = List<List<Int>>(), previous = List<Int>()
  while next_chain(web, previous) is some(chain) {
    found.push(chain)
    previous = chain
  }

  found
}

test "a chain goes once round a loop, and a loop by itself makes none" {
  web = web_of(5, [0], [(1, 0), (2, 1), (1, 2), (2, 0), (3, 4), (4, 3)])
  expect all_chains(web) == [[0, 1, 2], [0, 2, 1]]
}

test "a basic food that nothing eats is a chain by itself" {
  expect all_chains(web_of(2, [1], [])) == [[1]]
}

test "a list can go on from a chain that has since grown" {
  expect next_chain(web_of(3, [0], [(1, 0), (2, 1)]), [0, 1]) == some([0, 1, 2])
}

expect not is_start_of_chain(web_of(2, [0], [(1, 0), (0, 1)]), each([1], [0, 0], [0, 1, 0], [0, 2]))

test "each path that can't be made longer is listed once, in order" (sketch: Sketch) {
  expect all_chains(sketch.web()) == whole_chains(sketch.web())
}

test "a page of long chains ends once it has 1,000 stages" {
  // Each of 4 stages eats the top of one chain of 499.
  links = List.filled_by(502, at => (at + 1, min(at, 498)))
  web = web_of(503, [0], links)
  first = page_after(web, [], 100)
  expect first.chains.map(chain => chain.last()) == [some(499), some(500)] and first.has_more

  second = page_after(web, first.chains[1], 100)
  expect second.chains.map(chain => chain.last()) == [some(501), some(502)] and not second.has_more
}
