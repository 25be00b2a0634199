// Shows each season's web.
import json { Json }
import server/db { Tx }
import server/http
import server/verbs { Verbs }
import ./access { Member }
import ./catalog { Kind }
import ./ponds
import ./seasons { Season }

pub fn add_routes(edit router: http.Router<Text>) {
  router.query("GET /seasons/:season/web", show_web)
}

data StageView is Json {
  id: Int,
  species: Int,
  species_name: Text,
  name: Text,
  kind: Kind,
  foods: List<Int>,
  is_fed: Bool,
  shortest_chain: List<Int>?,
}

data WebView is Json { season: Season, stages: List<StageView> }

fn show_web(member: Member, edit tx: Tx, season: Season) -> WebView {
  pond = ponds.load(member, edit tx, season)
  var stages = List<StageView>()
  for at, found in pond.web.trace([]) {
    resident = pond.residents[at]
    stages.push(StageView {
      id: resident.label.id,
      species: resident.species_id,
      species_name: resident.label.species_name,
      name: resident.label.name,
      kind: resident.kind,
      foods: pond.ids(pond.web.stages[at].foods),
      is_fed: found is not none,
      shortest_chain: found.map(chain => pond.ids(chain)),
    })
  }

  WebView { season, stages }
}
