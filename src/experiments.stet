// A pupil predicts what removing a species would do, and is shown what would happen. The class's
// records are only read here. package.stet keeps this module from the functions that write them.
import error
import json { Json }
import sql { Row }
import server/db { Page, Tx }
import server/http { Created }
import server/owned
import server/row
import server/row_ids { Id }
import server/verbs { Verbs }
import ./access { Bearer, Experiments, Member, Teacher }
import ./generations { Span }
import ./outcomes { Outcome }
import ./ponds
import ./quotas { Quota }
import ./seasons { Season }

pub fn add_routes(edit router: http.Router<Bearer>) {
  router.change("POST /experiments", add_experiment)
  router.query("GET /experiments", list_experiments)
  router.query("GET /experiments/:id", show_experiment)
  router.change("DELETE /experiments/:id", delete_experiment)
}

// The prediction has to be sent, even if it's that nothing will be lost.
data NewExperiment is Json {
  season: Season,
  span: Span = :now,
  species: Int,
  prediction: List<Int>,
}

data Experiment is Json, Row {
  id: Id<Experiments>,
  author: Int,
  season: Season,
  span: Span,
  run_at: Moment,
  outcome: json.AsText<Outcome>,
}

// The names in an outcome are part of the experiment's own row.
Experiment is row_ids.Searchable { skip outcome }

const experiment_columns: Sql = "id, author_id as author, season, span, run_at, outcome"

fn add_experiment(member: Member, edit tx: Tx, new: NewExperiment) -> Created<Experiment> {
  // It's the experiment that was asked for, on that season's web.
  claim before ponds.load(_, _, season) { season == new.season }
  claim before outcomes.run(pond, species, prediction, span) {
    species == new.species
      and prediction == new.prediction
      and span == new.span
      and last ponds.load(_, _, _) returned loaded
      and loaded == pond
  }

  own = access.own_experiments(member)
  Quota.experiments.check(edit tx, "select count(*) from {own}")
  pond = ponds.load(member, edit tx, new.season)
  outcome = outcomes.run(pond, new.species, new.prediction, new.span)
  Created(row.required(tx.execute_one<Experiment>("""
    insert into {own} (season, span, outcome)
    values ({new.season}, {new.span}, {json.AsText(outcome)}) returning {experiment_columns}
    """)))
}

fn show_experiment(member: Member, edit tx: Tx, id: Int) -> Experiment {
  visible = access.visible_experiments(member)
  error.found(tx.one<Experiment>("select {experiment_columns} from {visible} where id = {id}"))
}

data Summary is Json {
  id: Id<Experiments>,
  author: Int,
  season: Season,
  span: Span,
  run_at: Moment,
  species_name: Text,
  right: Int,
  wrong: Int,
  missed: Int,
}

fn Experiment.summary(self) -> Summary {
  outcome = @outcome.value
  Summary {
    id: @id,
    author: @author,
    season: @season,
    span: @span,
    run_at: @run_at,
    species_name: outcome.removed[0].species_name,
    right: outcome.prediction.right.size,
    wrong: outcome.prediction.wrong.size,
    missed: outcome.prediction.missed.size,
  }
}

fn list_experiments(member: Member, edit tx: Tx, paging: owned.Wanted<30>) -> Page<Summary> {
  rows: sql.Rows<Experiment> =
    "select {experiment_columns} from {access.visible_experiments(member)}"
  page = tx.page<Experiment>(rows, "id", paging.page())
  Page { items: page.items.map(experiment => experiment.summary()), next: page.next }
}

fn delete_experiment(teacher: Teacher, edit tx: Tx, id: Int) {
  tx.must_change("delete from {access.deletable_experiments(teacher)} where id = {id}")
}
