// Reads one season's food web from the class's records.
import json { Json }
import sql { Row }
import server/db { Tx }
import ./access { Member }
import ./catalog { Kind }
import ./food_web { Web }
import ./life_cycles { Joins }
import ./links { Meal }
import ./seasons { Season }

// A life stage, as a reply names it.
pub data Label is Json, Row { id: Int, species_name: Text, name: Text }

pub data Resident is Row { label: Label, species_id: Int, kind: Kind }

// `residents` has the stage at each of the web's positions, in the order of their ids.
pub data Pond { residents: List<Resident>, web: Web, joins: Joins }
  where residents.size == web.stages.size, are_in_order(residents)

pub fn are_in_order(residents: [Resident]) -> Bool {
  every at in 0..residents.size {
    every earlier in 0..at { residents[earlier].label.id < residents[at].label.id }
  }
}

data Listed is Row { id: Int, kind: Kind, grows_from: Int? }

// A stage is in the pond if it was observed in that season, or an approved link has it as food.
// Every link's eater was observed, by the database's rule link_was_observed.
pub fn load(member: Member, edit tx: Tx, season: Season) -> Pond {
  approved = access.links(member).where("season = {season} and status = 'approved'")
  links = tx.all<Meal>("select eater_id, food_id from {approved} order by food_id")
  residents = tx.all<Resident>("""
    select stage.id, species.name as species_name, stage.name, stage.species_id, stage.kind
    from {access.stages(member)} join {access.species(member)} on species.id = stage.species_id
    where stage.id in (select food_id from {approved})
      or exists (
        select 1 from {access.observations(member)} seen
        where seen.stage_id = stage.id and seen.season = {season})
    order by stage.id
    """)

  // Joins hold in every season, so these are all of the class's stages.
  stages = tx.all<Listed>("select id, kind, grows_from from {access.stages(member)}")
  joined = stages.filter_map(stage => stage.grows_from.map(earlier => (stage.id, earlier)))
  feeding = stages.filter(stage => stage.kind is not :non_feeding).map(stage => stage.id)
  pond_of(residents, links, Joins { grows_from: Map.of_pairs(joined) }, Set.of(feeding))
}

fn pond_of(
  take residents: List<Resident>,
  links: [Meal],
  take joins: Joins,
  feeding: Set<Int>,
) -> Pond {
  require are_in_order(residents)
  claim result.residents == residents and result.joins == joins
  claim every at, resident in residents {
    result.web.stages[at].is_basic == (resident.kind is :producer | :basic_food)
  }

  // The web has these links, the right way round, and no others. A stage that doesn't feed has no
  // link, and lives on the first one back that does feed.
  claim every at, eater in residents {
    every food_at, food in residents {
      is_in_web = result.web.stages[at].foods.has(food_at)
      is_link = links.has(Meal { eater_id: eater.label.id, food_id: food.label.id })
      if eater.kind is :non_feeding {
        not is_link and is_in_web == joins.is_first_back(eater.label.id, feeding, food.label.id)
      } else {
        is_in_web == is_link
      }
    }
  }

  var positions = Map<Int, Int>(), stages = List<food_web.Stage>()
  for at, resident in residents {
    invariant every id, place in positions { 0 <= place < at and residents[place].label.id == id }
    invariant every done, stage in stages {
      stage.foods.is_empty() and stage.is_basic == residents[done].kind.is_basic
    }

    positions[resident.label.id] = at
    stages.push(food_web.Stage { is_basic: resident.kind.is_basic, foods: [] })
  }

  for done, link in links {
    invariant every at, eater in residents {
      every food_at, food in residents {
        stages[at].foods.has(food_at)
          == links[..done].has(Meal { eater_id: eater.label.id, food_id: food.label.id })
      }
    }

    eater = positions.get(link.eater_id) else panic("a link's eater has been observed")
    food = positions.get(link.food_id) else panic("an approved link's food is a resident")
    if residents[eater].kind is :non_feeding { panic("an approved link's eater feeds") }
    stages[eater].foods.push(food)
  }

  spec linked = stages
  for at, resident in residents {
    invariant every other_at, other in residents {
      every food_at, food in residents {
        stages[other_at].foods.has(food_at)
          == if other_at < at and other.kind is :non_feeding {
            joins.is_first_back(other.label.id, feeding, food.label.id)
          } else {
            linked[other_at].foods.has(food_at)
          }
      }
    }

    if resident.kind is not :non_feeding { continue }
    source_id = joins.first_back(resident.label.id, feeding) else continue
    if positions.get(source_id) is some(source) { stages[at].foods.push(source) }
  }

  Pond { residents, web: Web(stages), joins }
}

pub fn Pond.ids(self, positions: [Int]) -> List<Int> {
  claim result.size == positions.size
  claim every index, at in positions {
    0 <= at < @residents.size and result[index] == @residents[at].label.id
  }

  positions.map(at => @residents[at].label.id)
}

// Whether each of `labels` is a resident's, and none is there twice.
pub spec fn Pond.names_once(self, labels: [Label]) -> Bool {
  labels.all_distinct(label => label.id) and every label in labels {
    any resident in @residents { resident.label == label }
  }
}

pub spec fn Pond.are_names_of(self, labels: [Label], positions: [Int]) -> Bool {
  labels.size == positions.size and every index, at in positions {
    0 <= at < @residents.size and labels[index] == @residents[at].label
  }
}

pub fn Pond.labels(self, positions: [Int]) -> List<Label> {
  claim @are_names_of(result, positions)
  claim every at, resident in @residents { result.has(resident.label) == positions.has(at) }
  claim if positions.all_distinct(stage => stage) { @names_once(result) }

  positions.map(at => copy @residents[at].label)
}

pub fn Pond.position_of(self, id: Int) -> Int? {
  claim if result is some(at) { 0 <= at < @residents.size }
  claim every at, resident in @residents { (result == some(at)) == (resident.label.id == id) }

  @residents.find_where(resident => resident.label.id == id)
}

// Returns the positions of all of a species' stages.
pub fn Pond.stages_of(self, species: Int) -> List<Int> {
  claim result.all_distinct(stage => stage)
  claim every at: Int {
    result.has(at) == (0 <= at < @residents.size and @residents[at].species_id == species)
  }

  var stages = List<Int>()
  for at, resident in @residents {
    if resident.species_id == species { stages.push(at) }
  }

  stages
}

// The ids of the stages that are fed before any experiment.
pub fn Pond.fed_ids(self) -> Set<Int> {
  claim every id: Int {
    result.has(id)
      == any at, resident in @residents { resident.label.id == id and @web.is_fed(at, []) }
  }

  var ids = Set<Int>()
  for at, is_fed in @web.all_fed([]) {
    if is_fed { ids.add(@residents[at].label.id) }
  }

  ids
}

// Returns the position of each stage's earlier stage: the first other one, going back along the
// joins, that's fed in this season.
pub fn Pond.earlier_stages(self) -> List<Int?> {
  claim result.size == @residents.size
  claim every at, resident in @residents {
    every other_at, other in @residents {
      (result[at] == some(other_at))
        == @joins.is_first_back(resident.label.id, @fed_ids(), other.label.id)
    }
  }

  fed = @fed_ids()
  @residents.map(resident => @position_of(try @joins.first_back(resident.label.id, fed)))
}
