// A class's records as plain lists, and the replies that they should give. It's written from
// NOTES.md and README.md, and calls none of the server's code.
import json { Json }
import server/scenarios { Reply, TestClient }
import ./food_web { Web }
import ./sample_webs { all_paths, slow_generations, slow_waves, web_of, whole_chains }

pub data Label is Json { id: Int, species_name: Text, name: Text }
pub data Stage { label: Label, species: Int, kind: Text = "consumer", grows_from: Int? = none }
pub data Sighting { id: Int, observer: Int, season: Text, stage: Int, eating: Int? }
pub data Link is Json { id: Int, season: Text, eater: Int, food: Int, status: Text = "pending" }

pub fn Sighting.is_of(self, link: Link) -> Bool {
  @season == link.season and @stage == link.eater and @eating == link.food
}

// Each list is in the order of its ids.
pub data Records {
  stages: List<Stage> = [],
  sightings: List<Sighting> = [],
  links: List<Link> = [],
}

pub fn Records.approve_season(edit self, season: Str, seen_by: Int) {
  for edit link in @links {
    if link.season != season or link.status != "pending" { continue }
    if @stages.any(one => one.label.id == link.eater and one.kind == "non_feeding") { continue }

    observers = @sightings.filter(seen => seen.is_of(link)).map(seen => seen.observer)
    if Set.of(observers).size >= seen_by { link.status = "approved" }
  }
}

// The other stages that are met going back along the joins, nearest first.
fn Records.stages_before(self, stage: Stage) -> List<Stage> {
  var met: List<Stage> = [stage]
  for _ in @stages {
    id = met[met.size - 1].grows_from
    met.extend(@stages.filter(other => other.label.id == id))
  }

  met.filter(other => other != stage)
}

// `stages` has the stage at each of the web's positions, and `earlier` has its earlier stage's.
pub data Season { name: Text, stages: List<Stage>, web: Web, earlier: List<Int?> }

pub fn Records.season(self, name: Str) -> Season {
  links = @links.filter(link => link.season == name and link.status == "approved")
  stages = @stages.filter(stage => {
    @sightings.any(seen => seen.season == name and seen.stage == stage.label.id)
      or links.any(link => link.food == stage.label.id)
  })

  var basic = List<Int>(), pairs = List<(Int, Int)>()
  for at, eater in stages {
    if eater.kind is "producer" | "basic_food" { basic.push(at) }
    feeders = @stages_before(eater).filter(other => other.kind != "non_feeding")
    for food_at, food in stages {
      if eater.kind == "non_feeding" and feeders.first() == food { pairs.push((at, food_at)) }
      if links.any(link => link.eater == eater.label.id and link.food == food.label.id) {
        pairs.push((at, food_at))
      }
    }
  }

  web = web_of(stages.size, basic, pairs)
  paths = all_paths(web, [])
  earlier = stages.map(stage => {
    present = @stages_before(stage).filter_map(other => stages.find(other))
    present.first_where(at => paths.any(path => path.has(at)))
  })

  Season { name, stages, web, earlier }
}

fn Season.labels(self, positions: [Int]) -> List<Label> {
  positions.map(at => copy @stages[at].label)
}

fn Season.ids(self, positions: [Int]) -> List<Int> { positions.map(at => @stages[at].label.id) }

fn Season.positions(self) -> List<Int> { List.filled_by(@stages.size, at => at) }

data ShownStage is Json {
  id: Int,
  species: Int,
  species_name: Text,
  name: Text,
  kind: Text,
  foods: List<Int>,
  lives_on: Int?,
  is_fed: Bool,
  shortest_chain: List<Int>?,
}

pub fn Season.expect_web(self, by: TestClient) {
  shown = json.decode<List<ShownStage>>(by.get("/seasons/{@name}/web").json_at("stages"))
  expect shown.map(one => Stage {
    label: Label { id: one.id, species_name: one.species_name, name: one.name },
    species: one.species,
    kind: one.kind,
  }) == @stages.map(stage => Stage { ..stage, grows_from: none })

  paths = all_paths(@web, [])
  for at, one in shown {
    chains = paths.filter(path => path.last() == at).map(path => @ids(path))
    sources = @ids(@web.stages[at].foods)
    if one.kind == "non_feeding" {
      expect one.foods.is_empty() and one.lives_on == sources.first()
      expect one.is_fed == shown.any(other => other.id == one.lives_on and other.is_fed)
    } else {
      expect one.foods == sources and one.lives_on is none
    }

    expect one.is_fed == not chains.is_empty()
    expect one.shortest_chain?.size == chains.map(chain => chain.size).min()
    if one.shortest_chain is some(chain) { expect chains.has(chain) }
  }
}

data Entry is Json { id: Int, species_name: Text, name: Text, grown: Bool? }
data ChainPage is Json { items: List<List<Entry>>, next: Text? }

fn Stage.entry(self) -> Entry {
  grown = if @kind == "non_feeding" { some(true) } else { none }
  Entry { id: @label.id, species_name: @label.species_name, name: @label.name, grown }
}

pub fn Season.expect_chains(self, by: TestClient, limit: Int) {
  expected = whole_chains(@web).map(chain => chain.map(at => @stages[at].entry()))
  var done = 0, after = ""
  loop {
    reply = by.get("/seasons/{@name}/chains?limit={limit}&after={after}")
    page = json.decode<ChainPage>(reply.body)
    expect page.items == expected[done..].first_items(limit)
    done += page.items.size
    expect (page.next is none) == (done == expected.size)
    after = page.next else return
  }
}

data Wave is Json { wave: Int, cause: Text, lost: List<Label> }
data Marks is Json { right: List<Label>, wrong: List<Label>, missed: List<Label> }

data Outcome is Json {
  removed: List<Label>,
  waves: List<Wave>,
  already_unfed: List<Label>,
  prediction: Marks,
}

// Checks the reply to an experiment, whose prediction has stages' ids.
pub fn Season.expect_outcome(self, reply: Reply, species: Int, prediction: [Int], span: Str) {
  removed = @positions().filter(at => @stages[at].species == species)
  others = @positions().filter(at => not removed.has(at))
  if removed.is_empty() or not prediction.all(id => @ids(others).has(id)) {
    expect reply.status() == 400
    expect reply.text_at("field") == if removed.is_empty() { "species" } else { "prediction" }
    return
  }

  guesses = Set.of(prediction).keys().flat_map(id => others.filter(at => @ids([at]) == [id]))
  var waves = slow_generations(@web, @earlier, removed)
  if span == "now" { waves.truncate(slow_waves(@web, removed).size) }
  (lost, paths) = (waves.flat_map(wave => copy wave.1), all_paths(@web, []))
  expect reply.text_at("span") == span
  expect json.decode<Outcome>(reply.json_at("outcome")) == Outcome {
    removed: @labels(removed),
    waves: List.filled_by(waves.size, at => Wave {
      wave: at + 1,
      cause: waves[at].0,
      lost: @labels(waves[at].1),
    }),
    already_unfed: @labels(others.filter(at => not paths.any(path => path.has(at)))),
    prediction: Marks {
      right: @labels(guesses.filter(at => lost.has(at))),
      wrong: @labels(guesses.filter(at => not lost.has(at))),
      missed: @labels(lost.filter(at => not guesses.has(at))),
    },
  }
}
