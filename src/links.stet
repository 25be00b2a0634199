// A link says that one stage eats another in a season. An observation proposes it, and it feeds
// nobody until a teacher approves it.
import error
import json { Json }
import sql { Row }
import server/db { Page, Tx }
import server/http
import server/owned
import server/verbs { Verbs }
import ./access { Bearer, Member, Stages, Teacher }
import ./quotas { Quota }
import ./seasons { Season }

pub fn add_routes(edit router: http.Router<Bearer>) {
  router.query("GET /links", list_links)
  router.change("PUT /links/:id/status", review_link)
}

// Who eats whom, as two stages' ids.
pub data Meal is Row { eater_id: Int, food_id: Int }

type Status = pending | approved | rejected
Status is Json
Status is Row

data Link is Json, Row {
  id: Int,
  season: Season,
  eater: Int,
  food: Int,
  status: Status,
  observations: Int,
}

// Seeing it again doesn't undo a teacher's decision.
pub fn propose(member: Member, edit tx: Tx, season: Season, eater: Int, food: Int) {
  links = access.links(member)
  known = tx.one<Int>(
    "select id from {links} where season = {season} and eater_id = {eater} and food_id = {food}"
  )
  if known is not none { return }

  Quota.links.check(edit tx, "select count(*) from {links}")
  tx.execute("""
    insert into {access.pending_links(member)} (season, eater_id, food_id, status)
    values ({season}, {eater}, {food}, 'pending')
    """)
}

// A link goes with the last observation of it, so that the web has nothing that nobody saw.
pub fn delete_if_unobserved(teacher: Teacher, edit tx: Tx, season: Season, eater: Int, food: Int) {
  tx.execute("""
    delete from {access.editable_links(teacher)}
    where season = {season} and eater_id = {eater} and food_id = {food}
      and not exists (
        select 1 from {access.observations(teacher.member)} other
        where other.season = link.season
          and other.stage_id = link.eater_id and other.food_id = link.food_id)
    """)
}

data LinkFilter is http.Query { season: Season? = none, status: Status? = none }

fn list_links(
  member: Member,
  edit tx: Tx,
  filter: LinkFilter,
  paging: owned.Wanted<100>,
) -> Page<Link> {
  var rows: sql.Rows<Link> = """
    select id, season, eater_id as eater, food_id as food, status,
      (select count(*) from {access.observations(member)} seen
       where seen.season = link.season
         and seen.stage_id = link.eater_id and seen.food_id = link.food_id) as observations
    from {access.links(member)}
    """
  if filter.season is some(season) { rows = rows.where("season = {season}") }
  if filter.status is some(status) { rows = rows.where("status = {status}") }
  tx.page<Link>(rows, "id", paging.page())
}

// A link can't be approved, by itself or in one go, if its eater is one of these.
pub fn non_feeding_stages(member: Member) -> sql.Rows<Stages> {
  access.stages(member).where("kind = 'non_feeding'")
}

data Review is Json { status: Status }

fn review_link(teacher: Teacher, edit tx: Tx, id: Int, review: Review) {
  links = access.editable_links(teacher)
  if review.status is :approved {
    non_feeding = non_feeding_stages(teacher.member)
    barred = tx.one<Int>(
      "select id from {links} where id = {id} and eater_id in (select id from {non_feeding})"
    )
    if barred is not none {
      fail error.conflict("its eater is a stage that doesn't feed", code: "does_not_feed")
    }
  }

  tx.must_change("update {links} set status = {review.status} where id = {id}")
}
