// What the class has seen. An observation of one stage eating another also proposes a link.
import error
import json { Json }
import sql { Row }
import server/db { Page, Tx }
import server/http { Created }
import server/owned
import server/row
import server/row_ids { Id }
import server/verbs { Verbs }
import ./access { Bearer, Member, Observations, Teacher }
import ./links
import ./quotas { Quota }
import ./seasons { Season }

pub fn add_routes(edit router: http.Router<Bearer>) {
  router.query("GET /observations", list_observations)
  router.change("POST /observations", observe)
  router.change("DELETE /observations/:id", delete_observation)
}

// Postgres can't store a NUL.
type Note = Text
  where it.char_count() <= 1_000, not it.contains("\u{0}"), "can't have a NUL character"

data NewObservation is Json { season: Season, stage: Int, eating: Int? = none, note: Note = "" }

data Observation is Json, Row {
  id: Id<Observations>,
  observer: Int,
  season: Season,
  stage: Int,
  eating: Int?,
  note: Text,
  recorded_at: Moment,
}

const observation_columns: Sql =
  "id, observer_id as observer, season, stage_id as stage, food_id as eating, note, recorded_at"

data ObservationFilter is http.Query { season: Season? = none, stage: Int? = none }

fn list_observations(
  member: Member,
  edit tx: Tx,
  filter: ObservationFilter,
  paging: owned.Wanted<100>,
) -> Page<Observation> {
  var rows: sql.Rows<Observation> =
    "select {observation_columns} from {access.observations(member)}"
  if filter.season is some(season) { rows = rows.where("season = {season}") }
  if filter.stage is some(stage) { rows = rows.where("(stage = {stage} or eating = {stage})") }
  tx.page<Observation>(rows, "id", paging.page())
}

fn observe(member: Member, edit tx: Tx, new: NewObservation) -> Created<Observation> {
  check_stage(member, edit tx, "stage", new.stage)
  if new.eating is some(food) {
    check_stage(member, edit tx, "eating", food)
    links.propose(member, edit tx, new.season, new.stage, food)
  }

  own = access.own_observations(member)
  Quota.observations.check(edit tx, "select count(*) from {own}")
  Created(row.required(tx.execute_one<Observation>("""
    insert into {own} (season, stage_id, food_id, note)
    values ({new.season}, {new.stage}, {new.eating}, {new.note}) returning {observation_columns}
    """)))
}

fn check_stage(member: Member, edit tx: Tx, field: Str, id: Int) {
  found = tx.one<Int>("select id from {access.stages(member)} where id = {id}")
  _ = error.check_field(field, found, "isn't one of this class's life stages")
}

fn delete_observation(teacher: Teacher, edit tx: Tx, id: Int) {
  observations = access.observations(teacher.member)
  seen = error.found(
    tx.one<Observation>("select {observation_columns} from {observations} where id = {id}")
  )
  tx.must_change("delete from {access.deletable_observations(teacher)} where id = {id}")
  if seen.eating is some(food) {
    links.delete_if_unobserved(teacher, edit tx, seen.season, seen.stage, food)
  }
}
