// What the class has seen. An observation of one stage eating another proposes a link for that
// season, which feeds nobody until a teacher approves it.
import error
import json { Json }
import sql { Row }
import server/db { Page, Tx }
import server/http { Created }
import server/owned
import server/row
import server/row_ids { Id }
import server/verbs { Verbs }
import ./access { Bearer, Member, Observations, Teacher }
import ./quotas { Quota }
import ./seasons { Season }

pub fn add_routes(edit router: http.Router<Bearer>) {
  router.query("GET /observations", list_observations)
  router.change("POST /observations", observe)
  router.change("DELETE /observations/:id", delete_observation)
  router.query("GET /links", list_links)
  router.change("PUT /links/:id/status", review_link)
  router.change("POST /seasons/:season/approvals", approve_season)
}

// ## Observations

// Postgres can't store a NUL.
type Note = Text
  where it.char_count() <= 1_000, not it.contains("\u{0}"), "can't have a NUL character"

data NewObservation is Json { season: Season, stage: Int, eating: Int? = none, note: Note = "" }

data Observation is Json, Row {
  id: Id<Observations>,
  observer: Int,
  season: Season,
  stage: Int,
  eating: Int?,
  note: Text,
  recorded_at: Moment,
}

const observation_columns: Sql =
  "id, observer_id as observer, season, stage_id as stage, food_id as eating, note, recorded_at"

data ObservationFilter is http.Query { season: Season? = none, stage: Int? = none }

fn list_observations(
  member: Member,
  edit tx: Tx,
  filter: ObservationFilter,
  paging: owned.Wanted<100>,
) -> Page<Observation> {
  var rows: sql.Rows<Observation> =
    "select {observation_columns} from {access.observations(member)}"
  if filter.season is some(season) { rows = rows.where("season = {season}") }
  if filter.stage is some(stage) { rows = rows.where("(stage = {stage} or eating = {stage})") }
  tx.page<Observation>(rows, "id", paging.page())
}

fn observe(member: Member, edit tx: Tx, new: NewObservation) -> Created<Observation> {
  check_stage(member, edit tx, "stage", new.stage)
  if new.eating is some(food) {
    check_stage(member, edit tx, "eating", food)
    propose_link(member, edit tx, new.season, new.stage, food)
  }

  own = access.own_observations(member)
  Quota.observations.check(edit tx, "select count(*) from {own}")
  Created(row.required(tx.execute_one<Observation>("""
    insert into {own} (season, stage_id, food_id, note)
    values ({new.season}, {new.stage}, {new.eating}, {new.note}) returning {observation_columns}
    """)))
}

fn check_stage(member: Member, edit tx: Tx, field: Str, id: Int) {
  found = tx.one<Int>("select id from {access.stages(member)} where id = {id}")
  _ = error.check_field(field, found, "isn't one of this class's life stages")
}

// A link goes with the last observation of it, so that the web has nothing that nobody saw.
fn delete_observation(teacher: Teacher, edit tx: Tx, id: Int) {
  observations = access.observations(teacher.member)
  seen = error.found(
    tx.one<Observation>("select {observation_columns} from {observations} where id = {id}")
  )
  tx.must_change("delete from {access.deletable_observations(teacher)} where id = {id}")

  food = seen.eating else return
  tx.execute("""
    delete from {access.editable_links(teacher)}
    where season = {seen.season} and eater_id = {seen.stage} and food_id = {food}
      and not exists (
        select 1 from {observations} other
        where other.season = link.season
          and other.stage_id = link.eater_id and other.food_id = link.food_id)
    """)
}

// ## Links

type Status = pending | approved | rejected
Status is Json
Status is Row

data Link is Json, Row {
  id: Int,
  season: Season,
  eater: Int,
  food: Int,
  status: Status,
  observations: Int,
}

// Seeing it again doesn't undo a teacher's decision.
fn propose_link(member: Member, edit tx: Tx, season: Season, eater: Int, food: Int) {
  links = access.links(member)
  known = tx.one<Int>(
    "select id from {links} where season = {season} and eater_id = {eater} and food_id = {food}"
  )
  if known is not none { return }

  Quota.links.check(edit tx, "select count(*) from {links}")
  tx.execute("""
    insert into {access.pending_links(member)} (season, eater_id, food_id, status)
    values ({season}, {eater}, {food}, 'pending')
    """)
}

data LinkFilter is http.Query { season: Season? = none, status: Status? = none }

fn list_links(
  member: Member,
  edit tx: Tx,
  filter: LinkFilter,
  paging: owned.Wanted<100>,
) -> Page<Link> {
  var rows: sql.Rows<Link> = """
    select id, season, eater_id as eater, food_id as food, status,
      (select count(*) from {access.observations(member)} seen
       where seen.season = link.season
         and seen.stage_id = link.eater_id and seen.food_id = link.food_id) as observations
    from {access.links(member)}
    """
  if filter.season is some(season) { rows = rows.where("season = {season}") }
  if filter.status is some(status) { rows = rows.where("status = {status}") }
  tx.page<Link>(rows, "id", paging.page())
}

data Review is Json { status: Status }

fn review_link(teacher: Teacher, edit tx: Tx, id: Int, review: Review) {
  links = access.editable_links(teacher)
  if review.status is :approved {
    non_feeding_eater = tx.one<Int>("""
      select stage.id from {links} join {access.stages(teacher.member)} on stage.id = link.eater_id
      where link.id = {id} and stage.kind = 'non_feeding'
      """)
    if non_feeding_eater is not none {
      fail error.conflict("its eater is a stage that doesn't feed", code: "does_not_feed")
    }
  }

  tx.must_change("update {links} set status = {review.status} where id = {id}")
}

// ## Approving in one go

type Headcount = Int where it >= 1

data Threshold is Json { seen_by: Headcount = 1 }
data Approvals is Json { approved: List<Int>, pending: List<Int> }

data Meal is Row { eater: Int, food: Int }
data PendingLink is Row { id: Int, meal: Meal }

// Each table is read by itself, under the class's lock. If a class or a season is too new for
// Postgres to have statistics on it, a join can go through all of its observations for each link.
fn approve_season(teacher: Teacher, edit tx: Tx, season: Season, wanted: Threshold) -> Approvals {
  pending = access.editable_links(teacher).where("season = {season} and status = 'pending'")
  links =
    tx.all<PendingLink>("select id, eater_id as eater, food_id as food from {pending} order by id")
  seen_enough = tx.all<Meal>("""
    select stage_id as eater, food_id as food from {access.observations(teacher.member)}
    where season = {season} and food_id is not null
    group by stage_id, food_id having count(distinct observer_id) >= {wanted.seen_by}
    """)
  non_feeding =
    tx.all<Int>("select id from {access.stages(teacher.member)} where kind = 'non_feeding'")

  approvals = sort_out(links, Set.of(seen_enough), Set.of(non_feeding))
  tx.execute("update {pending} set status = 'approved' where id = any({approvals.approved})")
  approvals
}

// A link whose eater doesn't feed can't be approved, so it's left for the teacher to look at.
fn sort_out(links: [PendingLink], seen_enough: Set<Meal>, non_feeding: Set<Int>) -> Approvals {
  claim every id: Int {
    result.approved.has(id) == links.any(link => {
      link.id == id and seen_enough.has(link.meal) and not non_feeding.has(link.meal.eater)
    })
  }

  // The teacher loses sight of no link, and isn't told of one twice.
  claim every id: Int {
    result.approved.count(one => one == id) + result.pending.count(one => one == id)
      == links.count(link => link.id == id)
  }

  var approved = List<Int>(), pending = List<Int>()
  for link in links {
    if seen_enough.has(link.meal) and not non_feeding.has(link.meal.eater) {
      approved.push(link.id)
    } else {
      pending.push(link.id)
    }
  }

  Approvals { approved, pending }
}
