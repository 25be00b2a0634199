// Generated lessons, whose steps are taken both on the server and in src/class_model.tests.
import random { Rng }
import server/scenarios { TestClient }
import ../class_model { Records }
import ./helpers {
  Class, add_class, add_link, add_species, delete_join, expect_approvals, is_refused, link_statuses,
  listed_links, pick, post_approvals, post_experiment, post_stage, put_join, put_kind, put_status,
  see, see_eating, stage_of_new_species, with_distinct_ids,
}

with scenarios

const lesson_seasons: List<Text> = ["spring", "spring", "spring", "winter"]

// Some stages are added after other species, so that a species' ids aren't next to one another.
fn add_species_in_both(class: Class) -> Records {
  var records = Records {}
  for species_name in ["Algae", "Frog", "Snail", "Newt", "Beetle"] {
    added = add_species(class.ann, species_name, ["young"])
    label = class_model.Label { id: added.stages[0], species_name, name: "young" }
    records.stages.push(class_model.Stage { label, species: added.id })
  }

  for (at, name) in [(1, "adult"), (2, "adult"), (3, "adult"), (1, "spawn"), (1, "froglet")] {
    young = records.stages[at]
    id = post_stage(class.bo, young.species, name).int_at("id")
    label = class_model.Label { ..young.label, id, name }
    records.stages.push(class_model.Stage { label, species: young.species })
  }

  records
}

fn mark_in_both(class: Class, edit records: Records, at: Int, kind: Str) {
  id = records.stages[at].label.id
  reply = put_kind(class.teacher, id, kind)
  if kind == "non_feeding"
      and records.links.any(link => link.eater == id and link.status == "approved") {
    expect is_refused(reply, "does_not_feed")
    return
  }

  expect reply.status() == 204
  records.stages[at].kind = kind
}

fn review_in_both(class: Class, edit records: Records, at: Int, status: Str) {
  link = records.links[at]
  reply = put_status(class.teacher, link.id, status)
  if status == "approved"
      and records.stages.any(
        stage => stage.label.id == link.eater and stage.kind == "non_feeding"
      ) {
    expect is_refused(reply, "does_not_feed")
    return
  }

  expect reply.status() == 204
  records.links[at].status = status
}

// Returns whether it proposed a new link.
fn see_eating_in_both(
  by: TestClient,
  edit records: Records,
  stage: Int,
  food: Int,
  season: Str,
) -> Bool {
  reply = see_eating(by, stage, food, season)
  (id, observer) = (reply.int_at("id"), reply.int_at("observer"))
  seen = class_model.Sighting { id, observer, season, stage, eating: food }
  records.sightings.push(seen)
  if records.links.any(link => seen.is_of(link)) { return false }

  link_id = by.get("/links").int_at("items.{records.links.size}.id")
  records.links.push(class_model.Link { id: link_id, season, eater: stage, food })
  true
}

// Joins a random stage to one of its species, or clears its join if it draws itself. Some are also
// marked as not feeding.
fn edit_life_cycle(class: Class, edit records: Records, edit rng: Rng) {
  at = 1 + rng.below(records.stages.size - 1)  // The first is the lesson's producer.
  if rng.below(4) == 0 { mark_in_both(class, edit records, at, "non_feeding") }

  (id, species) = (records.stages[at].label.id, records.stages[at].species)
  earlier = pick(edit rng, records.stages.filter(other => other.species == species)).label.id
  if earlier == id {
    expect delete_join(class.teacher, id).status() == 204
    records.stages[at].grows_from = none
  } else {
    expect put_join(class.teacher, id, earlier).status() == 204
    records.stages[at].grows_from = earlier
  }
}

// Takes one random step, on the server and in the model. Most steps add an approved link, so that
// the webs grow long chains and loops.
fn take_step(class: Class, edit records: Records, edit rng: Rng) {
  (season, stage) = (pick(edit rng, lesson_seasons), pick(edit rng, records.stages).label.id)
  match rng.below(12) {
    0 => {
      reply = see(class.bo, stage, season)
      (id, observer) = (reply.int_at("id"), reply.int_at("observer"))
      records.sightings.push(class_model.Sighting { id, observer, season, stage, eating: none })
    }
    1 => {
      kind = pick(edit rng, ["consumer", "consumer", "producer", "basic_food"])
      mark_in_both(class, edit records, rng.below(records.stages.size), kind)
    }
    2 => if not records.links.is_empty() {
      status = pick(edit rng, ["pending", "approved", "rejected"])
      review_in_both(class, edit records, rng.below(records.links.size), status)
    }
    3 => if not records.sightings.is_empty() {
      gone = records.sightings.remove(rng.below(records.sightings.size))
      expect class.teacher.delete("/observations/{gone.id}").status() == 204
      records.links.retain(link => records.sightings.any(seen => seen.is_of(link)))
    }
    else => {
      food = pick(edit rng, records.stages).label.id
      is_new = see_eating_in_both(class.ann, edit records, stage, food, season)
      if is_new and rng.below(5) > 0 {
        review_in_both(class, edit records, records.links.size - 1, "approved")
      }
    }
  }
}

fn expect_replies(class: Class, records: Records, season_name: Str, edit rng: Rng) {
  season = records.season(season_name)
  season.expect_web(class.bo)
  season.expect_chains(class.bo, limit: 1 + rng.below(9))
  for young in records.stages[..5] {
    prediction = List.filled_by(rng.below(4), _ => pick(edit rng, records.stages).label.id)
    for span in ["now", "generations"] {
      reply = post_experiment(class.bo, young.species, prediction, span, season_name)
      season.expect_outcome(reply, young.species, prediction, span)
    }
  }
}

test "webs, chains and experiments match a model of the class's records" (seed: u64) {
  set_time_limit(10m)
  with_distinct_ids(() => {
    // Another class has a web of its own in the same season.
    neighbor = add_class("Year 6")
    add_link(
      neighbor,
      stage_of_new_species(neighbor, "Leech"),
      stage_of_new_species(neighbor, "Worm"),
    )

    class = add_class()
    var rng = random.new(seed), records = add_species_in_both(class)
    mark_in_both(class, edit records, 0, "producer")
    life_cycle_edits = pick(edit rng, [0, 6, 12, 12])  // Some classes never use life cycles.
    for _ in 0..3 {
      for _ in 0..life_cycle_edits { edit_life_cycle(class, edit records, edit rng) }
      for _ in 0..20 { take_step(class, edit records, edit rng) }
      for season in ["spring", "winter"] { expect_replies(class, records, season, edit rng) }
    }
  })
}

fn approve_in_both(class: Class, edit records: Records, season: Str, seen_by: Int) {
  before = listed_links(class)
  reply = post_approvals(class.teacher, seen_by, season)
  now = listed_links(class)
  records.approve_season(season, seen_by)
  expect now == records.links

  // These have to hold whatever the model says.
  untouchable = before.filter(link => link.status == "rejected" or link.season != season)
  expect untouchable.all(link => now.has(link))
  changed = now.filter(link => not before.has(link))
  left = now.filter(link => link.season == season and link.status == "pending")
  expect_approvals(reply, changed.map(link => link.id), left.map(link => link.id))
}

test "approving in one go matches a model, and lists just what it changed" (seed: u64) {
  set_time_limit(10m)
  with_distinct_ids(() => {
    neighbor = add_class("Year 6")
    _ = see_eating(
      neighbor.ann,
      stage_of_new_species(neighbor, "Leech"),
      stage_of_new_species(neighbor, "Worm"),
    )

    class = add_class()
    var rng = random.new(seed), records = add_species_in_both(class)

    // With so few stages, the same link is often seen again.
    common = records.stages[..3].map(stage => stage.label.id)
    for _ in 0..8 {
      for _ in 0..6 {
        by = pick(edit rng, [class.ann, class.bo, class.teacher])
        (eater, food) = (pick(edit rng, common), pick(edit rng, common))
        _ = see_eating_in_both(by, edit records, eater, food, pick(edit rng, lesson_seasons))
      }

      for status in ["rejected", "pending"] {
        review_in_both(class, edit records, rng.below(records.links.size), status)
      }

      kind = pick(edit rng, ["consumer", "producer", "basic_food", "non_feeding"])
      mark_in_both(class, edit records, rng.below(common.size), kind)
      take_step(class, edit records, edit rng)
      approve_in_both(class, edit records, pick(edit rng, lesson_seasons), 1 + rng.below(3))
    }

    expect link_statuses(neighbor) == ["pending"]
  })
}
