// A pupil predicts what removing a species would do, and is shown what would happen. The class's
// records are only read here. package.stet keeps this module from the functions that write them.
import error
import json { Json }
import sql { Row }
import server/db { Page, Tx }
import server/http { Created }
import server/owned
import server/row
import server/row_ids { Id }
import server/verbs { Verbs }
import ./access { Experiments, Member, Teacher }
import ./losses
import ./ponds { Label, Pond }
import ./predictions
import ./quotas { Quota }
import ./seasons { Season }

pub fn add_routes(edit router: http.Router<Text>) {
  router.change("POST /experiments", add_experiment)
  router.query("GET /experiments", list_experiments)
  router.query("GET /experiments/:id", show_experiment)
  router.change("DELETE /experiments/:id", delete_experiment)
}

// ## Running one

data Wave { wave: Int, lost: List<Label> }
data Comparison { right: List<Label>, wrong: List<Label>, missed: List<Label> }

// This is saved with its names, so it still reads the same after the web has changed.
data Outcome {
  removed: List<Label>,
  waves: List<Wave>,
  already_unfed: List<Label>,
  prediction: Comparison,
}

Outcome is Json { is_saved = true }

fn run(pond: Pond, species: Int, predicted_ids: [Int]) -> Outcome {
  positions = List.filled_by(pond.residents.size, at => at)
  removed = positions.filter(at => pond.residents[at].species_id == species)
  _ = error.check_field("species", removed.first(), "hasn't been seen in that season")
  guesses = read_prediction(pond, removed, predicted_ids)

  waves = losses.waves(pond.web, removed)
  compared = predictions.compare(guesses, waves)
  before = pond.web.trace([])
  Outcome {
    removed: pond.labels(removed),
    waves: List.filled_by(waves.size, at => Wave { wave: at + 1, lost: pond.labels(waves[at]) }),
    already_unfed: pond.labels(positions.filter(at => before[at] is none and not removed.has(at))),
    prediction: Comparison {
      right: pond.labels(compared.right),
      wrong: pond.labels(compared.wrong),
      missed: pond.labels(compared.missed),
    },
  }
}

// Returns the positions of the stages that were named, each once.
fn read_prediction(pond: Pond, removed: [Int], ids: [Int]) -> List<Int> {
  var guesses = List<Int>()
  for id in ids {
    at = error.check_field(
      "prediction",
      pond.position_of(id),
      "has a stage that isn't in that season's web",
    )
    if removed.has(at) {
      fail error.with_field(error.bad_request("has a stage of the removed species"), "prediction")
    }

    guesses.push_unique(at)
  }

  guesses
}

// ## Keeping them

// The prediction has to be sent, even if it's that nothing will be lost.
data NewExperiment is Json { season: Season, species: Int, prediction: List<Int> }

data Experiment is Json, Row {
  id: Id<Experiments>,
  author: Int,
  season: Season,
  run_at: Moment,
  outcome: json.AsText<Outcome>,
}

// The names in an outcome are part of the experiment's own row.
Experiment is row_ids.Searchable { skip outcome }

const experiment_columns: Sql = "id, author_id as author, season, run_at, outcome"

fn add_experiment(member: Member, edit tx: Tx, new: NewExperiment) -> Created<Experiment> {
  own = access.own_experiments(member)
  Quota.experiments.check(edit tx, "select count(*) from {own}")
  outcome = run(ponds.load(member, edit tx, new.season), new.species, new.prediction)
  Created(row.required(tx.execute_one<Experiment>("""
    insert into {own} (season, outcome) values ({new.season}, {json.AsText(outcome)})
    returning {experiment_columns}
    """)))
}

fn show_experiment(member: Member, edit tx: Tx, id: Int) -> Experiment {
  visible = access.visible_experiments(member)
  error.found(tx.one<Experiment>("select {experiment_columns} from {visible} where id = {id}"))
}

data Summary is Json {
  id: Id<Experiments>,
  author: Int,
  season: Season,
  run_at: Moment,
  species_name: Text,
  right: Int,
  wrong: Int,
  missed: Int,
}

fn Experiment.summary(self) -> Summary {
  outcome = @outcome.value
  Summary {
    id: @id,
    author: @author,
    season: @season,
    run_at: @run_at,
    species_name: outcome.removed[0].species_name,
    right: outcome.prediction.right.size,
    wrong: outcome.prediction.wrong.size,
    missed: outcome.prediction.missed.size,
  }
}

fn list_experiments(member: Member, edit tx: Tx, paging: owned.Wanted<30>) -> Page<Summary> {
  rows: sql.Rows<Experiment> =
    "select {experiment_columns} from {access.visible_experiments(member)}"
  page = tx.page<Experiment>(rows, "id", paging.page())
  Page { items: page.items.map(experiment => experiment.summary()), next: page.next }
}

fn delete_experiment(teacher: Teacher, edit tx: Tx, id: Int) {
  tx.must_change("delete from {access.deletable_experiments(teacher)} where id = {id}")
}
