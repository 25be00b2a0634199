// Webs for the tests of the rules, and slow models that are written from NOTES.md and README.md.
import ./food_web { Stage, Web }

// Each link is an eater and its food.
pub fn web_of(size: Size, basic: [Int], links: [(Int, Int)]) -> Web {
  Web(List.filled_by(size, stage => Stage {
    is_basic: basic.has(stage),
    foods: links.filter(link => link.0 == stage).map(link => link.1),
  }))
}

// There are so few positions that generated links often make loops.
pub type Position = Int where 0 <= it <= 6

pub data Sketch { basic: List<Position>, links: List<(Position, Position)> }

pub fn Sketch.web(self) -> Web {
  web_of(7, @basic.map(at => Int(at)), @links.map(link => (Int(link.0), Int(link.1))))
}

// Every path from a basic food that has no stage twice, and none of `removed`, by brute force.
pub fn all_paths(web: Web, removed: [Int]) -> List<List<Int>> {
  var paths = List<List<Int>>(), done = 0
  for at, stage in web.stages {
    if stage.is_basic and not removed.has(at) { paths.push([at]) }
  }

  while done < paths.size {
    path = copy paths[done]
    for at, stage in web.stages {
      if stage.foods.has(path[path.size - 1]) and not path.has(at) and not removed.has(at) {
        paths.push(path + [at])
      }
    }

    done += 1
  }

  paths
}

// The paths that can't be made longer, in dictionary order.
pub fn whole_chains(web: Web) -> List<List<Int>> {
  paths = all_paths(web, [])
  extended = Set.of(paths.map(path => copy path[..path.size - 1]))
  paths.filter(path => not extended.has(path)).sorted()
}

// The stages among `left` that `stage` depends on, directly or not.
fn below(web: Web, left: [Int], stage: Int) -> List<Int> {
  var found: List<Int> = [stage]
  for _ in left {
    found = left.filter(food => {
      found.has(food) or found.any(eater => web.stages[eater].foods.has(food))
    })
  }

  found
}

pub fn slow_waves(web: Web, removed: [Int]) -> List<List<Int>> {
  (before, after) = (all_paths(web, []), all_paths(web, removed))
  var left = List.filled_by(web.stages.size, stage => stage).filter(stage => {
    before.any(path => path.has(stage))
      and not after.any(path => path.has(stage))
      and not removed.has(stage)
  })

  var found = List<List<Int>>()
  while not left.is_empty() {
    // These have nothing left to eat but what depends on them in turn.
    wave =
      left.filter(stage => below(web, left, stage).all(food => below(web, left, food).has(stage)))
    left.retain(stage => not wave.has(stage))
    found.push(wave)
  }

  found
}

// Each wave has its cause. `earlier` has each stage's earlier stage.
pub fn slow_generations(web: Web, earlier: [Int?], removed: [Int]) -> List<(Text, List<Int>)> {
  paths = all_paths(web, [])
  fed = List
    .filled_by(web.stages.size, stage => stage)
    .filter(stage => paths.any(path => path.has(stage)))

  var found = List<(Text, List<Int>)>()
  for wave in slow_waves(web, removed) { found.push(("hunger", wave)) }
  for _ in fed {
    gone = removed + found.flat_map(wave => copy wave.1)
    childless =
      fed.filter(stage => not gone.has(stage) and gone.any(lost => earlier[stage] == lost))
    if childless.is_empty() { break }

    found.push(("no_young", childless))
    for wave in slow_waves(web, gone + childless) { found.push(("hunger", wave)) }
  }

  found
}
