// Lists a web's whole food chains. A small web can have billions, so they're found one at a time,
// in dictionary order.
import ./food_web { Web }

// Whether `path` is a real chain with no stage twice, or is empty.
pub spec fn is_start(web: Web, path: [Int]) -> Bool {
  path.size == 0
    or (web.is_chain(path, []) and every at in 0..path.size { not path[..at].has(path[at]) })
}

// A whole chain goes on until nothing else eats its last stage.
pub spec fn is_whole(web: Web, chain: [Int]) -> Bool {
  chain.size > 0 and is_start(web, chain) and every stage, eater in web.stages {
    if eater.foods.has(chain[chain.size - 1]) { chain.has(stage) }
  }
}

// Dictionary order.
pub spec fn comes_before(first: [Int], second: [Int]) -> Bool {
  any at in 0..second.size { turns_off_at(first, second, at) }
}

// Whether the two agree up to `at`, where `first` ends or has the lower stage.
spec fn turns_off_at(first: [Int], second: [Int], at: Int) -> Bool {
  0 <= at <= first.size
    and at < second.size
    and (every earlier in 0..at { first[earlier] == second[earlier] })
    and (at == first.size or first[at] < second[at])
}

// Whether `stage` can come next on `path`.
fn can_follow(web: Web, path: [Int], stage: Int) -> Bool {
  if not (0 <= stage < web.stages.size) { return false }
  last = path.last() else return web.stages[stage].is_basic
  web.stages[stage].foods.has(last) and not path.has(stage)
}

pub fn is_start_of_chain(web: Web, path: [Int]) -> Bool {
  claim result == is_start(web, path)

  for at, stage in path {
    if not can_follow(web, path[..at], stage) { return false }
  }

  true
}

fn first_follower(web: Web, path: [Int], from: Int) -> Int? {
  claim if result is some(stage) { stage >= from and can_follow(web, path, stage) }
  claim every other in from..web.stages.size {
    if can_follow(web, path, other) { result is some(stage) and stage <= other }
  }

  for stage in from..web.stages.size {
    if can_follow(web, path, stage) { return stage }
  }

  none
}

// Returns the first whole chain that comes after `previous`, which is empty to get the very first.
pub fn next_chain(web: Web, previous: [Int]) -> List<Int>? {
  require is_start_of_chain(web, previous)
  claim if result is some(chain) { is_whole(web, chain) and comes_before(previous, chain) }

  // None is skipped.
  claim every other: List<Int> {
    if is_whole(web, other) and comes_before(previous, other) {
      result is some(chain) and (chain == other or comes_before(chain, other))
    }
  }

  first_chain_from(web, try next_start(web, previous))
}

// Returns the first start of a chain that comes after `previous`. It backs up to the last place
// where there was another way to go.
fn next_start(web: Web, previous: [Int]) -> List<Int>? {
  proved require is_start(web, previous)
  claim if result is some(path) { is_start(web, path) and comes_before(previous, path) }
  claim every other: List<Int> {
    if is_start(web, other) and comes_before(previous, other) {
      result is some(path) and (path == other or comes_before(path, other))
    }
  }

  for kept in reverse 0..previous.size + 1 {
    invariant every other: List<Int> {
      every at in kept..previous.size + 1 {
        not (is_start(web, other) and turns_off_at(previous, other, at))
      }
    }

    from = if kept == previous.size { 0 } else { previous[kept] + 1 }
    next = first_follower(web, previous[..kept], from)
    prove every other: List<Int> {
      if is_start(web, other) and turns_off_at(previous, other, kept) {
        next is some(stage) and stage <= other[kept]
      }
    } by {
      follows(web, other, previous[..kept])
    }

    if next is some(stage) {
      path = previous[..kept] + [stage]
      prove every other: List<Int> {
        every at in 0..kept + 1 {
          if is_start(web, other) and turns_off_at(previous, other, at) {
            path == other or turns_off_at(path, other, at) or turns_off_at(path, other, kept + 1)
          }
        }
      }

      return path
    }
  }

  none
}

// Returns the first whole chain that begins with `start`.
fn first_chain_from(web: Web, start: [Int]) -> List<Int> {
  proved require start.size > 0 and is_start(web, start)
  claim is_whole(web, result) and start.is_prefix_of(result)
  claim every other: List<Int> {
    if is_whole(web, other) and (start == other or comes_before(start, other)) {
      result == other or comes_before(result, other)
    }
  }

  var path = copy start
  while first_follower(web, path, 0) is some(stage) {
    invariant is_start(web, path) and start.is_prefix_of(path)
    invariant every other: List<Int> {
      if is_whole(web, other) and (start == other or comes_before(start, other)) {
        path == other or comes_before(path, other)
      }
    }

    proof extends(web, path, stage)
    prove every other: List<Int> {
      every at in 0..other.size {
        if is_start(web, other) and turns_off_at(path, other, at) {
          path + [stage] == other
            or turns_off_at(path + [stage], other, at)
            or turns_off_at(path + [stage], other, at + 1)
        }
      }
    }

    path.push(stage)
  }

  path
}

pub data Page { chains: List<List<Int>>, has_more: Bool }

// A page of very long chains ends early, once it has this many stages.
const stages_per_page = 1_000

// Returns the first few whole chains that come after `previous`.
pub fn page_after(web: Web, previous: [Int], limit: Int) -> Page {
  require is_start_of_chain(web, previous), limit >= 1
  claim every chain in result.chains { is_whole(web, chain) and comes_before(previous, chain) }
  claim every at, chain in result.chains {
    every earlier in result.chains[..at] { comes_before(earlier, chain) and earlier != chain }
  }

  // A chain that isn't on this page is on a later one.
  claim every other: List<Int> {
    if is_whole(web, other) and comes_before(previous, other) and not result.chains.has(other) {
      result.has_more and result.chains.last() is some(last) and comes_before(last, other)
    }
  }

  // And a later page is only promised if there's a chain to go on it.
  claim if result.has_more {
    result.chains.last() is some(last)
      and any other: List<Int> { is_whole(web, other) and comes_before(last, other) }
  }

  claim result.chains.size <= limit
  claim if result.has_more {
    result.chains.size == limit or result.chains.sum(chain => chain.size) >= 1_000
  }

  var chains = List<List<Int>>(), last = copy previous, shown = 0
  while next_chain(web, last) is some(chain) {
    invariant shown == chains.sum(listed => listed.size)
    invariant every listed in chains {
      is_whole(web, listed)
        and comes_before(previous, listed)
        and (listed == last or comes_before(listed, last))
    }

    invariant every other: List<Int> {
      if is_whole(web, other) and comes_before(previous, other) and not chains.has(other) {
        comes_before(last, other)
      }
    }

    if chains.size == limit or shown >= stages_per_page { return Page { chains, has_more: true } }

    proof stays_in_order(previous, last, chain)

    chains.push(chain)
    shown += chain.size
    last = chain
  }

  Page { chains, has_more: false }
}

// ## Lemmas

proof fn stays_in_order(first: [Int], second: [Int], third: [Int]) {
  require first == second or comes_before(first, second), comes_before(second, third)
  claim comes_before(first, third) and first != third
}

proof fn follows(web: Web, longer: [Int], path: List<Int>) {
  require is_start(web, longer), path.size < longer.size
  require every at in 0..path.size { path[at] == longer[at] }
  claim can_follow(web, path, longer[path.size])
}

proof fn extends(web: Web, path: [Int], stage: Int) {
  require is_start(web, path), can_follow(web, path, stage)
  claim is_start(web, path + [stage])
}
