// Webs for the tests of the rules.
import ./food_web { Stage, Web }

// Each link is an eater and its food.
pub fn web_of(size: Size, basic: [Int], links: [(Int, Int)]) -> Web {
  Web {
    stages: List.filled_by(size, stage => Stage {
      is_basic: basic.has(stage),
      foods: links.filter(link => link.0 == stage).map(link => link.1),
    }),
  }
}

// There are so few positions that generated links often make loops.
pub type Position = Int where 0 <= it <= 6

pub data Sketch { basic: List<Position>, links: List<(Position, Position)> }

pub fn Sketch.web(self) -> Web {
  web_of(7, @basic.map(at => Int(at)), @links.map(link => (Int(link.0), Int(link.1))))
}

// Every path from a basic food that has no stage twice, and none of `removed`, by brute force.
pub fn all_paths(web: Web, removed: [Int]) -> List<List<Int>> {
  var paths = List<List<Int>>(), done = 0
  for at, stage in web.stages {
    if stage.is_basic and not removed.has(at) { paths.push([at]) }
  }

  while done < paths.size {
    path = copy paths[done]
    for at, stage in web.stages {
      if stage.foods.has(path[path.size - 1]) and not path.has(at) and not removed.has(at) {
        paths.push(path + [at])
      }
    }

    done += 1
  }

  paths
}
