// Reads one season's food web from the class's records.
import json { Json }
import sql { Row }
import server/db { Tx }
import ./access { Member }
import ./catalog { Kind }
import ./food_web { Web }
import ./seasons { Season }

// A life stage, as a reply names it.
pub data Label is Json, Row { id: Int, species_name: Text, name: Text }

pub data Resident is Row { label: Label, species_id: Int, kind: Kind }

// `residents` has the stage at each of the web's positions, in the order of their ids.
pub data Pond { residents: List<Resident>, web: Web } where residents.size == web.stages.size

data Link is Row { eater_id: Int, food_id: Int }

// A stage is in the pond if it was observed in that season, or an approved link has it as food.
// Every link's eater was observed, by the database's rule link_was_observed.
pub fn load(member: Member, edit tx: Tx, season: Season) -> Pond {
  approved = access.links(member).where("season = {season} and status = 'approved'")
  links = tx.all<Link>("select eater_id, food_id from {approved} order by food_id")
  residents = tx.all<Resident>("""
    select stage.id, species.name as species_name, stage.name, stage.species_id, stage.kind
    from {access.stages(member)} join {access.species(member)} on species.id = stage.species_id
    where stage.id in (select food_id from {approved})
      or stage.id in (select stage_id from {access.observations(member)} where season = {season})
    order by stage.id
    """)

  var positions = Map<Int, Int>(), stages = List<food_web.Stage>()
  for at, resident in residents {
    positions[resident.label.id] = at
    stages.push(food_web.Stage { is_basic: resident.kind.is_basic, foods: [] })
  }

  for link in links {
    eater = positions.get(link.eater_id) else panic("a link's eater has been observed")
    food = positions.get(link.food_id) else panic("an approved link's food is a resident")
    stages[eater].foods.push(food)
  }

  Pond { residents, web: Web { stages } }
}

pub fn Pond.ids(self, positions: [Int]) -> List<Int> {
  positions.map(at => @residents[at].label.id)
}

pub fn Pond.labels(self, positions: [Int]) -> List<Label> {
  positions.map(at => copy @residents[at].label)
}

pub fn Pond.position_of(self, id: Int) -> Int? {
  @residents.find_where(resident => resident.label.id == id)
}
