// These tests run the real server beside an empty database, on a simulated network and clock.
import random { Rng }
import sql
import tasks
import server/access_test { Customer }
import server/db
import server/scenarios { Reply, TestClient, anonymous, kill, served_routes, set_peer, start, wait }
import server/test_db
import server/two_worlds
import ./class_model { Records }
import ./quotas { Quota }
import ./scenes/helpers {
  Class, Person, Species, Table, add_class, add_link, add_species, add_teacher, admin, after,
  caused_waves, class_routes, delete_join, enrol, enrol_class, expect_approvals, is_bad_field,
  is_refused, link_statuses, listed_links, named, pick, post_approvals, post_experiment,
  post_species, post_stage, put_join, put_kind, put_status, rename_species, rename_stage,
  saved_rows, see, see_eating, see_with_note, spring_chains, stage_of_new_species, stock_small_pond,
  unfed_names, with_distinct_ids, with_living_pond, with_observations_held_up, with_server,
  with_token, with_upgraded,
}

with scenarios

// ## Each season's web

// test/any_spread.py times what depends on this, but only on a new database.
test "an older database is planned for the most stages as soon as the server has started" {
  rows: Sql = `
    insert into class (name) values ('Year 5');
    insert into person (class_id, name, role, token_hash) values (1, 'Cy', 'pupil', 'hash');
    with added as (insert into species (class_id, name, name_key) values (1, 'Algae', 'algae'))
    insert into stage (class_id, species_id, name, name_key, kind)
    values (1, 1, 'Algae', 'algae', 'producer');
    insert into observation (class_id, observer_id, season, stage_id, note)
    values (1, 1, 'spring', 1, '')
    `
  with_upgraded(:before_expected_stages, rows, () => {
    planned = test_db.rows("""
      select n_distinct::bigint from pg_stats
      where tablename = 'observation' and attname = 'stage_id'
      """)
    expect planned == [["{Quota.stages.most}"]]
  })
}

// ## Looking further ahead

test "a database from before life cycles reads as it did, with the span `now` and cause `hunger`" {
  rows: Sql = `
    insert into class (name) values ('Year 5');
    insert into person (class_id, name, role, token_hash) values (1, 'Cy', 'pupil', 'hash');
    with added as (
      insert into species (class_id, name, name_key)
      values (1, 'Algae', 'algae'), (1, 'Frog', 'frog'))
    insert into stage (class_id, species_id, name, name_key, kind)
    values (1, 1, 'Algae', 'algae', 'producer'), (1, 2, 'tadpole', 'tadpole', 'consumer'),
      (1, 2, 'spawn', 'spawn', 'consumer');
    with added as (
      insert into link (class_id, season, eater_id, food_id, status)
      values (1, 'spring', 2, 1, 'approved'))
    insert into observation (class_id, observer_id, season, stage_id, food_id, note)
    values (1, 1, 'spring', 2, 1, ''), (1, 1, 'spring', 3, null, '');
    insert into experiment (class_id, author_id, season, outcome) values (1, 1, 'spring', '{
      "removed": [{"id": 1, "species_name": "Algae", "name": "Algae"}],
      "waves": [{"wave": 1, "lost": [{"id": 2, "species_name": "Frog", "name": "tadpole"}]}],
      "already_unfed": [{"id": 3, "species_name": "Frog", "name": "spawn"}],
      "prediction": {
        "right": [{"id": 2, "species_name": "Frog", "name": "tadpole"}],
        "wrong": [], "missed": []}}')
    `
  with_upgraded(:before_life_cycles, rows, () => {
    class = enrol_class(1, "Year 5")
    expect not class.ann.get("/species").contains("grows_from")
    expect spring_chains(class) == ["Algae, tadpole"] and unfed_names(class) == "spawn"
    expect not class.ann.get("/seasons/spring/web").contains("lives_on")

    saved = class.teacher.get("/experiments/1")
    expect saved.text_at("span") == "now" and caused_waves(saved) == ["hunger: tadpole"]
    expect class.teacher.get("/experiments").text_at("items.0.span") == "now"
    for span in ["now", "generations"] {
      ran = post_experiment(class.ann, 1, [2], span)
      expect ran.json_at("outcome") == saved.json_at("outcome")
    }
  })
}

// ## Generated lessons, against a model

const lesson_seasons: List<Text> = ["spring", "spring", "spring", "winter"]

// Some stages are added after other species, so that a species' ids aren't next to one another.
fn add_species_in_both(class: Class) -> Records {
  var records = Records {}
  for species_name in ["Algae", "Frog", "Snail", "Newt", "Beetle"] {
    added = add_species(class.ann, species_name, ["young"])
    label = class_model.Label { id: added.stages[0], species_name, name: "young" }
    records.stages.push(class_model.Stage { label, species: added.id })
  }

  for (at, name) in [(1, "adult"), (2, "adult"), (3, "adult"), (1, "spawn"), (1, "froglet")] {
    young = records.stages[at]
    id = post_stage(class.bo, young.species, name).int_at("id")
    label = class_model.Label { ..young.label, id, name }
    records.stages.push(class_model.Stage { label, species: young.species })
  }

  records
}

fn mark_in_both(class: Class, edit records: Records, at: Int, kind: Str) {
  id = records.stages[at].label.id
  reply = put_kind(class.teacher, id, kind)
  if kind == "non_feeding"
      and records.links.any(link => link.eater == id and link.status == "approved") {
    expect is_refused(reply, "does_not_feed")
    return
  }

  expect reply.status() == 204
  records.stages[at].kind = kind
}

fn review_in_both(class: Class, edit records: Records, at: Int, status: Str) {
  link = records.links[at]
  reply = put_status(class.teacher, link.id, status)
  if status == "approved"
      and records.stages.any(
        stage => stage.label.id == link.eater and stage.kind == "non_feeding"
      ) {
    expect is_refused(reply, "does_not_feed")
    return
  }

  expect reply.status() == 204
  records.links[at].status = status
}

// Returns whether it proposed a new link.
fn see_eating_in_both(
  by: TestClient,
  edit records: Records,
  stage: Int,
  food: Int,
  season: Str,
) -> Bool {
  reply = see_eating(by, stage, food, season)
  (id, observer) = (reply.int_at("id"), reply.int_at("observer"))
  seen = class_model.Sighting { id, observer, season, stage, eating: food }
  records.sightings.push(seen)
  if records.links.any(link => seen.is_of(link)) { return false }

  link_id = by.get("/links").int_at("items.{records.links.size}.id")
  records.links.push(class_model.Link { id: link_id, season, eater: stage, food })
  true
}

// Joins a random stage to one of its species, or clears its join if it draws itself. Some are also
// marked as not feeding.
fn edit_life_cycle(class: Class, edit records: Records, edit rng: Rng) {
  at = 1 + rng.below(records.stages.size - 1)  // The first is the lesson's producer.
  if rng.below(4) == 0 { mark_in_both(class, edit records, at, "non_feeding") }

  (id, species) = (records.stages[at].label.id, records.stages[at].species)
  earlier = pick(edit rng, records.stages.filter(other => other.species == species)).label.id
  if earlier == id {
    expect delete_join(class.teacher, id).status() == 204
    records.stages[at].grows_from = none
  } else {
    expect put_join(class.teacher, id, earlier).status() == 204
    records.stages[at].grows_from = earlier
  }
}

// Takes one random step, on the server and in the model. Most steps add an approved link, so that
// the webs grow long chains and loops.
fn take_step(class: Class, edit records: Records, edit rng: Rng) {
  (season, stage) = (pick(edit rng, lesson_seasons), pick(edit rng, records.stages).label.id)
  match rng.below(12) {
    0 => {
      reply = see(class.bo, stage, season)
      (id, observer) = (reply.int_at("id"), reply.int_at("observer"))
      records.sightings.push(class_model.Sighting { id, observer, season, stage, eating: none })
    }
    1 => {
      kind = pick(edit rng, ["consumer", "consumer", "producer", "basic_food"])
      mark_in_both(class, edit records, rng.below(records.stages.size), kind)
    }
    2 => if not records.links.is_empty() {
      status = pick(edit rng, ["pending", "approved", "rejected"])
      review_in_both(class, edit records, rng.below(records.links.size), status)
    }
    3 => if not records.sightings.is_empty() {
      gone = records.sightings.remove(rng.below(records.sightings.size))
      expect class.teacher.delete("/observations/{gone.id}").status() == 204
      records.links.retain(link => records.sightings.any(seen => seen.is_of(link)))
    }
    else => {
      food = pick(edit rng, records.stages).label.id
      is_new = see_eating_in_both(class.ann, edit records, stage, food, season)
      if is_new and rng.below(5) > 0 {
        review_in_both(class, edit records, records.links.size - 1, "approved")
      }
    }
  }
}

fn expect_replies(class: Class, records: Records, season_name: Str, edit rng: Rng) {
  season = records.season(season_name)
  season.expect_web(class.bo)
  season.expect_chains(class.bo, limit: 1 + rng.below(9))
  for young in records.stages[..5] {
    prediction = List.filled_by(rng.below(4), _ => pick(edit rng, records.stages).label.id)
    for span in ["now", "generations"] {
      reply = post_experiment(class.bo, young.species, prediction, span, season_name)
      season.expect_outcome(reply, young.species, prediction, span)
    }
  }
}

test "webs, chains and experiments match a model of the class's records" (seed: u64) {
  set_time_limit(10m)
  with_distinct_ids(() => {
    // Another class has a web of its own in the same season.
    neighbor = add_class("Year 6")
    add_link(
      neighbor,
      stage_of_new_species(neighbor, "Leech"),
      stage_of_new_species(neighbor, "Worm"),
    )

    class = add_class()
    var rng = random.new(seed), records = add_species_in_both(class)
    mark_in_both(class, edit records, 0, "producer")
    life_cycle_edits = pick(edit rng, [0, 6, 12, 12])  // Some classes never use life cycles.
    for _ in 0..3 {
      for _ in 0..life_cycle_edits { edit_life_cycle(class, edit records, edit rng) }
      for _ in 0..20 { take_step(class, edit records, edit rng) }
      for season in ["spring", "winter"] { expect_replies(class, records, season, edit rng) }
    }
  })
}

fn approve_in_both(class: Class, edit records: Records, season: Str, seen_by: Int) {
  before = listed_links(class)
  reply = post_approvals(class.teacher, seen_by, season)
  now = listed_links(class)
  records.approve_season(season, seen_by)
  expect now == records.links

  // These have to hold whatever the model says.
  untouchable = before.filter(link => link.status == "rejected" or link.season != season)
  expect untouchable.all(link => now.has(link))
  changed = now.filter(link => not before.has(link))
  left = now.filter(link => link.season == season and link.status == "pending")
  expect_approvals(reply, changed.map(link => link.id), left.map(link => link.id))
}

test "approving in one go matches a model, and lists just what it changed" (seed: u64) {
  set_time_limit(10m)
  with_distinct_ids(() => {
    neighbor = add_class("Year 6")
    _ = see_eating(
      neighbor.ann,
      stage_of_new_species(neighbor, "Leech"),
      stage_of_new_species(neighbor, "Worm"),
    )

    class = add_class()
    var rng = random.new(seed), records = add_species_in_both(class)

    // With so few stages, the same link is often seen again.
    common = records.stages[..3].map(stage => stage.label.id)
    for _ in 0..8 {
      for _ in 0..6 {
        by = pick(edit rng, [class.ann, class.bo, class.teacher])
        (eater, food) = (pick(edit rng, common), pick(edit rng, common))
        _ = see_eating_in_both(by, edit records, eater, food, pick(edit rng, lesson_seasons))
      }

      for status in ["rejected", "pending"] {
        review_in_both(class, edit records, rng.below(records.links.size), status)
      }

      kind = pick(edit rng, ["consumer", "producer", "basic_food", "non_feeding"])
      mark_in_both(class, edit records, rng.below(common.size), kind)
      take_step(class, edit records, edit rng)
      approve_in_both(class, edit records, pick(edit rng, lesson_seasons), 1 + rng.below(3))
    }

    expect link_statuses(neighbor) == ["pending"]
  })
}

// ## Rules about the saved data

// Sends a statement straight to the database, as a faulty route might, and says what came of it.
fn try_to_commit(statement: sql.Statement) -> Text {
  with db.Pool = db.new_pool(), db.Db = test_db.of_scene() {
    db.transaction(tx => tx.execute(statement)) catch e { return "{e}" }
  }

  "saved"
}

test "the database refuses a link that nobody observed" {
  with_server(() => {
    class = add_class()
    (snail, algae) = (stage_of_new_species(class, "Snail"), stage_of_new_species(class, "Algae"))
    for by in [class.ann, class.bo] { _ = see_eating(by, snail, algae) }

    // None of these is an observation of the first link.
    _ = see_eating(class.ann, snail, algae, "winter")
    _ = see_eating(class.ann, snail, snail)
    _ = see_eating(class.ann, algae, algae)
    _ = see(class.ann, snail)

    expect try_to_commit("delete from observation where id = 1") == "saved"
    for refused in [
      try_to_commit("delete from observation where id = 2"),
      try_to_commit("update observation set food_id = null where id = 2"),
      try_to_commit("""
        insert into link (class_id, season, eater_id, food_id, status)
        values ({class.id}, 'summer', {snail}, {algae}, 'approved')
        """),
    ] {
      expect refused == "it broke the rule link_was_observed"
    }
  })
}

test "the database refuses a species with no stage, and a change to an experiment" {
  with_server(() => {
    class = add_class()
    frog = add_species(class.ann, "Frog", ["tadpole", "adult"])
    expect try_to_commit("delete from stage where id = {frog.stages[0]}") == "saved"
    expect try_to_commit("delete from stage") == "it broke the rule species_has_a_stage"

    _ = see(class.ann, frog.stages[1])
    expect post_experiment(class.ann, frog.id).status() == 201
    expect try_to_commit("update experiment set season = 'winter'")
      == "it broke the rule experiment_is_final"
  })
}

test "the database refuses a join to anything but another stage of the species" {
  with_living_pond((_, pond) => {
    for earlier in [pond.tadpole, pond.larva, 99, pond.adult_frog] {
      answer = try_to_commit("update stage set grows_from = {earlier} where id = {pond.tadpole}")
      expect (answer == "saved") == (earlier == pond.adult_frog)
    }
  })
}

test "the database refuses an approved link whose eater doesn't feed" {
  with_living_pond((class, pond) => {
    _ = see_eating(class.bo, pond.adult_midge, pond.algae.stages[0], "winter")
    for refused in [
      try_to_commit("update link set status = 'approved' where season = 'winter'"),
      try_to_commit("update stage set kind = 'non_feeding' where id = {pond.tadpole}"),
    ] {
      expect refused == "it broke the rule non_feeding_never_eats"
    }
  })
}

// ## Every route

fn set_up_class(name: Str) -> Customer {
  class = add_class(name)
  algae = add_species(class.ann, "{name} algae")
  frog = add_species(class.ann, "{name} frog", ["{name} tadpole", "{name} adult", "{name} spawn"])
  _ = add_species(class.bo, "{name} newt")
  expect put_kind(class.teacher, algae.stages[0], "producer").status() == 204
  _ = put_join(class.teacher, frog.stages[2], frog.stages[1])
  for eater in frog.stages[..2] { add_link(class, eater, algae.stages[0]) }
  for by in [class.ann, class.teacher] { _ = post_experiment(by, algae.id, frog.stages[..1]) }
  for season in ["summer", "autumn", "winter"] {
    _ = see(class.bo, algae.stages[0], season)
    _ = post_experiment(class.bo, algae.id, season: season)
  }

  toad = add_species(class.bo, "{name} toad", ["{name} spawn", "{name} adult"])
  _ = class.teacher.delete("/stages/{toad.stages[0]}")
  _ = class.teacher.delete("/species/{toad.id}")
  for list in ["/observations", "/links", "/experiments", "/seasons/spring/chains"] {
    _ = class.teacher.get("{list}?after={class.teacher.get("{list}?limit=1").text_at("next")}")
  }

  Customer {
    people: [class.teacher, class.ann, class.bo],
    staff: [admin()],
    staff_only: ["/classes/*", "/teachers/*"],
    never_changes: [
      ([class.ann, class.bo], "select * from link where status <> 'pending'"),
      ([class.ann, class.bo], "select * from stage where kind <> 'consumer'"),
      ([class.ann, class.bo], "select * from stage where grows_from is not null"),
      ([class.ann, class.bo], "select id, name, role, token_hash::text from person"),
    ],
    refused: [(class.ann, "PUT DELETE /*"), (class.ann, "POST /seasons/*")],
  }
}

// This finds each route by itself, including any that's added later.
test "each route keeps classes apart, and a pupil can't do a teacher's job" {
  set_time_limit(10m)
  access_test.run(with_distinct_ids, set_up_class, read_rows: test_db.rows)
}

// Sends `text` in each field that saves what someone typed, and returns the fields and the replies.
fn send_in_each_field(class: Class, snail: Species, text: Str) -> List<(Text, Reply)> {
  stage = snail.stages[0]
  [
    ("name", admin().post("/classes", named(text))),
    ("name", admin().post("/classes/{class.id}/teachers", named(text))),
    ("name", class.teacher.post("/pupils", named(text))),
    ("name", post_species(class.ann, text)),
    ("stages[0]", post_species(class.ann, "Newt", [text])),
    ("name", post_stage(class.ann, snail.id, text)),
    ("name", rename_species(class, snail.id, "2{text}")),
    ("name", rename_stage(class, stage, "2{text}")),
    ("note", see_with_note(class.ann, stage, stage, text)),
  ]
}

table Piece    | text: Str {
  letter       | "a"
  nul          | "\u{0}"
  control      | "\u{1}"
  line_break   | "\n"
  escape       | `\u0000`
  noncharacter | "\u{ffff}"
  emoji        | "🐸"
}

test "any text is saved, or else refused by its field's name" (pieces: List<Piece>) {
  text = pieces.map(piece => piece.text).join("")
  with_server(() => {
    class = add_class()
    for (field, reply) in send_in_each_field(class, add_species(class.ann, "Snail"), text) {
      if reply.status() is 201 | 204 { continue }
      expect is_bad_field(reply, field)
    }
  })
}

// ## Writes that have a query

// Algae is stage 1 and Newt is stage 2. Their link is pending.
fn with_one_meal_seen(scene: fn(Class)) {
  with_server(() => {
    class = add_class()
    (algae, newt) = (stage_of_new_species(class, "Algae"), stage_of_new_species(class, "Newt"))
    expect see_eating(class.ann, newt, algae).status() == 201
    scene(class)
  })
}

test "a threshold in the query is refused, approves nothing and doesn't use up its key" {
  with_one_meal_seen(class => {
    (keyed, path) = (class.teacher.with_header("idempotency-key", "k"), "/seasons/spring/approvals")
    expect is_bad_field(keyed.post("{path}?seen_by=2", `{}`), "seen_by")
    expect link_statuses(class) == ["pending"]
    expect anonymous().post("{path}?seen_by=2", `{}`).status() == 401

    expect_approvals(post_approvals(keyed, seen_by: 2), [], pending: [1])
    expect is_bad_field(keyed.post("{path}?seen_by=3", `{"seen_by":2}`), "seen_by")
    expect_approvals(class.teacher.post("{path}?", `{}`), [1], pending: [])
  })
}

test "a valid write is refused if it has a query, but a read isn't" {
  with_one_meal_seen(class => {
    Class { teacher, ann, .. } = class
    expect_approvals(post_approvals(teacher), [1], pending: [])
    (experiment, before) = (`{"season":"spring","species":1,"prediction":[]}`, saved_rows())
    for (refused, field) in [
      (ann.post("/experiments?span=generations", experiment), "span"),
      (ann.post("/observations?eating=1&note=x", `{"season":"spring","stage":2}`), "eating"),
      (teacher.put("/links/1/status?status=pending", `{"status":"rejected"}`), "status"),
      (teacher.delete("/observations/1?dry_run=1"), "dry_run"),
      (admin().post("/classes?name=x", named("Year 6")), "name"),
    ] {
      expect is_bad_field(refused, field)
    }

    expect saved_rows() == before
    expect ann.get("/seasons/spring/web?x=1").status() == 200
    expect ann.get("/links?season=summer").int_at("items.size") == 0
  })
}

table Parameter | sent: Str      | field: Str {
  setting       | "seen_by=2"    | "seen_by"
  empty         | "name="        | "name"
  flag          | "dry_run"      | "dry_run"
  escaped       | "t%C3%BCr+1=a" | "tür 1"
  bad_escape    | "%zz=%ff"      | "%zz"
  question      | "?span=a?b"    | "?span"
  after_nothing | "&eating=1"    | "eating"
}

// This finds each route by itself, including any that's added later.
test "every write refuses any query by its first parameter, and saves nothing" (
  first: Parameter,
  others: List<Parameter>,
) {
  set_time_limit(10m)
  query = first.sent + others.map(other => "&{other.sent}").join("")
  with_one_meal_seen(class => {
    (writes, before) = (served_routes().filter(route => route.0 != "GET"), saved_rows())
    expect not writes.is_empty()
    for (method, pattern) in writes {
      is_admins = pattern.starts_with("/classes") or pattern.starts_with("/teachers")
      by = if is_admins { admin() } else { class.teacher }
      path = pattern.replace(":season", "spring").replace(":class", "1").replace(":id", "1")
      (target, body) = ("{path}?{query}", named("Toad"))
      expect is_bad_field(by.call(method, target, body), first.field)
      for stranger in [anonymous(), with_token("guess", "not the token")] {
        expect stranger.call(method, target, body).status() == 401
      }
    }

    expect saved_rows() == before
  })
}

// ## Requests that are under way

fn add_pupils(class: Class, count: Size) -> List<Person> {
  List.filled_by(count, at => enrol(class.teacher, "/pupils", "Pupil {at}"))
}

test "thirty pupils who are waiting to write don't keep their teacher or another class waiting" {
  with_server(() => {
    (busy, other) = (add_class(), add_class("Year 6"))
    (pupils, snail) = (add_pupils(busy, 30), stage_of_new_species(busy, "Snail"))
    (_, statuses) = tasks.all(
      () => with_observations_held_up(() => {
        for by in [other.ann, busy.teacher] {
          expect after(1s, () => by.with_timeout(1s).get("/people")).end is :status(200)
        }
      }),
      () => tasks.map(pupils, pupil => after(200ms, () => see(pupil.client, snail)).status()),
    )
    expect statuses.all(status => status == 201)
  })
}

test "pupils whose requests arrive slowly don't keep a classmate waiting" {
  with_server(() => {
    class = add_class()
    (pupils, snail) = (add_pupils(class, 30), stage_of_new_species(class, "Snail"))
    (quick, statuses) = tasks.all(
      () => after(1s, () => see(class.ann.with_timeout(1s), snail)),
      () => tasks.map(pupils, pupil => see(pupil.client.with_slow_body(5s), snail).status()),
    )
    expect quick.end is :status(201) and statuses.all(status => status == 201)
  })
}

test "a pupil who floods the class has only four requests ahead of a classmate" {
  with_server(() => {
    class = add_class()
    snail = stage_of_new_species(class, "Snail")
    (_, statuses, late) = tasks.all(
      () => with_observations_held_up(() => wait(600ms)),
      () => tasks.map_index(30, _ => after(200ms, () => see(class.ann, snail)).status()),
      () => after(400ms, () => see(class.bo, snail)),
    )
    expect statuses.all(status => status == 201) and late.int_at("id") == 5
  })
}

fn is_busy(reply: Reply) -> Bool {
  reply.status() == 503 and reply.text_at("code") == "busy" and reply.header("retry-after") == "5"
}

test "an observation whose turn hasn't come in 30 seconds gets `busy`, and can be sent again" {
  with_server(() => {
    class = add_class()
    (pupils, snail) = (add_pupils(class, 4), stage_of_new_species(class, "Snail"))
    newt = stage_of_new_species(class, "Newt")
    (_, ahead, fifth) = tasks.all(
      () => with_observations_held_up(() => wait(35s)),
      () => tasks.map(
        pupils,
        pupil => after(200ms, () => see(pupil.client.with_timeout(2m), snail)),
      ),
      () => after(2s, () => see(class.ann.with_timeout(2m), newt)),
    )
    expect is_busy(fifth)
    expect ahead.all(reply => reply.status() == 201)
    expect class.bo.get("/observations?stage={newt}").int_at("items.size") == 0

    expect see(class.ann, newt).status() == 201
    expect class.bo.get("/observations?stage={newt}").int_at("items.size") == 1
  })
}

// One person sends these a second apart, so the later ones wait in their own queue first.
test "on every route, a pupil or a teacher waits 30 seconds in all, and then nothing is saved" {
  (is_teacher, is_behind_own) = (each(false, true), each(false, true))
  with_server(() => {
    class = add_class()
    snail = stock_small_pond(class).1.stages[0]
    colleague = add_teacher(class).client
    (waiter, other) = if is_teacher { (class.teacher, colleague) } else { (class.ann, class.bo) }
    holder = if is_behind_own { waiter } else { other }
    routes = class_routes()
    (before, seen_before) = (saved_rows(except: [:observations]), Table.observations.rows())
    _ = tasks.all(
      () => with_observations_held_up(() => tasks.each_index(routes.size, at => {
        _ = tasks.sleep(1s * (at + 1))
        (method, path) = routes[at]
        sent_at = Clock.monotonic()
        expect is_busy(waiter.with_timeout(2m).call(method, path, named("Too late")))
        expect 30s <= Clock.monotonic() - sent_at < 30.5s
      })),
      () => tasks.map_index(4, _ => after(200ms, () => see(holder.with_timeout(2m), snail))),
    )

    // Only the four observations that were ahead have been added.
    var seen = Table.observations.rows()
    expect seen.split_off(seen_before.size).size == 4 and seen == seen_before
    expect saved_rows(except: [:observations]) == before
  })
}

test "a request whose turn comes just within 30 seconds is served" {
  with_server(() => {
    class = add_class()
    snail = stage_of_new_species(class, "Snail")
    (_, _, fifth) = tasks.all(
      () => with_observations_held_up(() => wait(31.5s)),
      () => tasks.map_index(4, _ => after(200ms, () => see(class.bo.with_timeout(2m), snail))),
      () => after(2s, () => see(class.ann.with_timeout(2m), snail)),
    )
    expect fifth.status() == 201
  })
}

test "while the database is down, calls are refused and nobody is signed out" {
  with_server(() => {
    class = add_class()
    snail = stage_of_new_species(class, "Snail")
    set_peer("sql", :down)
    expect see(class.ann, snail).status() == 503 and class.ann.get("/species").status() == 503

    set_peer("sql", :ok)
    wait(10s)
    expect see(class.ann, snail).status() == 201
    kill()
    start([])
    expect class.bo.get("/observations").int_at("items.size") == 1
  })
}

// ## What's private

// Ids are counted across the whole service, so a gap in them shows that a row was added somewhere.
// In these two tests, both worlds therefore add the same number of rows.
test "nothing that a classmate is sent depends on what's in my experiment" {
  set_time_limit(10m)
  two_worlds.run(with_distinct_ids, worlds => {
    class = add_class()
    (algae, snail) = stock_small_pond(class)
    _ = post_experiment(class.bo, snail.id)
    _ = worlds.secretly_either(
      owner: class.ann,
      outsiders: [class.bo, anonymous()],
      () => post_experiment(class.ann, algae.id, snail.stages),
      () => post_experiment(class.ann, snail.id),
    )
  })
}

fn record_a_find(class: Class, name: Str, season: Str, status: Str) -> Reply {
  (algae, find) = (add_species(class.ann, "Algae"), add_species(class.ann, name))
  kind = if status == "approved" { "producer" } else { "consumer" }
  expect put_kind(class.teacher, algae.stages[0], kind).status() == 204
  _ = see_eating(class.ann, find.stages[0], algae.stages[0], season)
  link = class.teacher.get("/links").int_at("items.0.id")
  expect put_status(class.teacher, link, status).status() == 204
  post_experiment(class.ann, find.id, season: season)
}

test "nothing that another class or the admin is sent depends on what's in our work" {
  set_time_limit(10m)
  two_worlds.run(with_distinct_ids, worlds => {
    (ours, theirs) = (add_class(), add_class("Year 6"))
    _ = post_experiment(theirs.ann, stock_small_pond(theirs).0.id)
    _ = worlds.secretly_either(
      owner: ours.teacher,
      outsiders: [theirs.teacher, theirs.ann, admin(), anonymous()],
      () => record_a_find(ours, "Newt", "spring", "approved"),
      () => record_a_find(ours, "Leech", "winter", "rejected"),
    )

    // A name that we've taken is still free for them.
    expect theirs.ann.post("/species", named("Newt")).status() == 201
    worlds.also_get(["/seasons/spring/web", "/seasons/spring/chains", "/seasons/winter/web"])
  })
}
