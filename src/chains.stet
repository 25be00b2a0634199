// Lists a web's whole food chains. One starts at a basic food, has no stage twice, and goes on
// until nothing else eats its last stage. A small web can have billions, so they're found one at a
// time, in dictionary order.
import ./food_web { Web }

// Whether `stage` can come next on `path`.
fn can_follow(web: Web, path: [Int], stage: Int) -> Bool {
  if not (0 <= stage < web.stages.size) { return false }
  last = path.last() else return web.stages[stage].is_basic
  web.stages[stage].foods.has(last) and not path.has(stage)
}

// Whether `path` is the start of a chain. An empty one is.
pub fn is_start_of_chain(web: Web, path: [Int]) -> Bool {
  for at, stage in path {
    if not can_follow(web, path[..at], stage) { return false }
  }

  true
}

fn first_follower(web: Web, path: [Int], from: Int) -> Int? {
  for stage in from..web.stages.size {
    if can_follow(web, path, stage) { return stage }
  }

  none
}

// Returns the first whole chain that comes after `previous`, which is empty to get the very first.
pub fn next_chain(web: Web, previous: [Int]) -> List<Int>? {
  require is_start_of_chain(web, previous)

  // Back up to the last place where there was another way to go.
  var path = copy previous, next = first_follower(web, path, 0)
  while next is none {
    tried = try path.pop()
    next = first_follower(web, path, tried + 1)
  }

  while next is some(stage) {
    path.push(stage)
    next = first_follower(web, path, 0)
  }

  path
}
