// A teacher approves in one go a season's pending links that enough people have seen.
import json { Json }
import sql { Row }
import server/db { Tx }
import server/http
import server/verbs { Verbs }
import ./access { Bearer, Teacher }
import ./links { Meal, non_feeding_stages }
import ./seasons { Season }

pub fn add_routes(edit router: http.Router<Bearer>) {
  router.change("POST /seasons/:season/approvals", approve_season)
}

type Headcount = Int where it >= 1

data Threshold is Json { seen_by: Headcount = 1 }
data Approvals is Json { approved: List<Int>, pending: List<Int> }
data PendingLink is Row { id: Int, meal: Meal }

// Each table is read by itself, under the class's lock. If a class or a season is too new for
// Postgres to have statistics on it, a join can go through all of its observations for each link.
fn approve_season(teacher: Teacher, edit tx: Tx, season: Season, wanted: Threshold) -> Approvals {
  pending = access.editable_links(teacher).where("season = {season} and status = 'pending'")
  links = tx.all<PendingLink>("select id, eater_id, food_id from {pending} order by id")
  seen_enough = tx.all<Meal>("""
    select stage_id as eater_id, food_id from {access.observations(teacher.member)}
    where season = {season} and food_id is not null
    group by stage_id, food_id having count(distinct observer_id) >= {wanted.seen_by}
    """)
  non_feeding = tx.all<Int>("select id from {non_feeding_stages(teacher.member)}")

  approvals = choose_links_to_approve(links, Set.of(seen_enough), Set.of(non_feeding))
  tx.execute("update {pending} set status = 'approved' where id = any({approvals.approved})")
  approvals
}

// A link is approved if enough people saw it and its eater feeds. The rest stay pending, for the
// teacher to look at.
fn choose_links_to_approve(
  links: [PendingLink],
  seen_enough: Set<Meal>,
  non_feeding: Set<Int>,
) -> Approvals {
  claim every id: Int {
    result.approved.has(id) == links.any(link => {
      link.id == id and seen_enough.has(link.meal) and not non_feeding.has(link.meal.eater_id)
    })
  }

  // The teacher loses sight of no link, and isn't told of one twice.
  claim every id: Int {
    result.approved.count(one => one == id) + result.pending.count(one => one == id)
      == links.count(link => link.id == id)
  }

  var approved = List<Int>(), pending = List<Int>()
  for link in links {
    if seen_enough.has(link.meal) and not non_feeding.has(link.meal.eater_id) {
      approved.push(link.id)
    } else {
      pending.push(link.id)
    }
  }

  Approvals { approved, pending }
}
