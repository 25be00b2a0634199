// These tests run the real server beside an empty database, on a simulated network and clock.
import tasks
import server/access_test { Customer }
import server/scenarios { Reply, anonymous, served_routes, wait }
import server/test_db
import server/two_worlds
import ./scenes/helpers {
  Class, Person, Species, Table, add_class, add_link, add_species, add_teacher, admin, after,
  class_routes, enrol, expect_approvals, is_bad_field, link_statuses, named, post_approvals,
  post_experiment, post_species, post_stage, put_join, put_kind, put_status, rename_species,
  rename_stage, saved_rows, see, see_eating, see_with_note, stage_of_new_species, stock_small_pond,
  with_distinct_ids, with_observations_held_up, with_server, with_token,
}

with scenarios

// ## Every route

fn set_up_class(name: Str) -> Customer {
  class = add_class(name)
  algae = add_species(class.ann, "{name} algae")
  frog = add_species(class.ann, "{name} frog", ["{name} tadpole", "{name} adult", "{name} spawn"])
  _ = add_species(class.bo, "{name} newt")
  expect put_kind(class.teacher, algae.stages[0], "producer").status() == 204
  _ = put_join(class.teacher, frog.stages[2], frog.stages[1])
  for eater in frog.stages[..2] { add_link(class, eater, algae.stages[0]) }
  for by in [class.ann, class.teacher] { _ = post_experiment(by, algae.id, frog.stages[..1]) }
  for season in ["summer", "autumn", "winter"] {
    _ = see(class.bo, algae.stages[0], season)
    _ = post_experiment(class.bo, algae.id, season: season)
  }

  toad = add_species(class.bo, "{name} toad", ["{name} spawn", "{name} adult"])
  _ = class.teacher.delete("/stages/{toad.stages[0]}")
  _ = class.teacher.delete("/species/{toad.id}")
  for list in ["/observations", "/links", "/experiments", "/seasons/spring/chains"] {
    _ = class.teacher.get("{list}?after={class.teacher.get("{list}?limit=1").text_at("next")}")
  }

  Customer {
    people: [class.teacher, class.ann, class.bo],
    staff: [admin()],
    staff_only: ["/classes/*", "/teachers/*"],
    never_changes: [
      ([class.ann, class.bo], "select * from link where status <> 'pending'"),
      ([class.ann, class.bo], "select * from stage where kind <> 'consumer'"),
      ([class.ann, class.bo], "select * from stage where grows_from is not null"),
      ([class.ann, class.bo], "select id, name, role, token_hash::text from person"),
    ],
    refused: [(class.ann, "PUT DELETE /*"), (class.ann, "POST /seasons/*")],
  }
}

// This finds each route by itself, including any that's added later.
test "each route keeps classes apart, and a pupil can't do a teacher's job" {
  set_time_limit(10m)
  access_test.run(with_distinct_ids, set_up_class, read_rows: test_db.rows)
}

// Sends `text` in each field that saves what someone typed, and returns the fields and the replies.
fn send_in_each_field(class: Class, snail: Species, text: Str) -> List<(Text, Reply)> {
  stage = snail.stages[0]
  [
    ("name", admin().post("/classes", named(text))),
    ("name", admin().post("/classes/{class.id}/teachers", named(text))),
    ("name", class.teacher.post("/pupils", named(text))),
    ("name", post_species(class.ann, text)),
    ("stages[0]", post_species(class.ann, "Newt", [text])),
    ("name", post_stage(class.ann, snail.id, text)),
    ("name", rename_species(class, snail.id, "2{text}")),
    ("name", rename_stage(class, stage, "2{text}")),
    ("note", see_with_note(class.ann, stage, stage, text)),
  ]
}

table Piece    | text: Str {
  letter       | "a"
  nul          | "\u{0}"
  control      | "\u{1}"
  line_break   | "\n"
  escape       | `\u0000`
  noncharacter | "\u{ffff}"
  emoji        | "🐸"
}

test "any text is saved, or else refused by its field's name" (pieces: List<Piece>) {
  text = pieces.map(piece => piece.text).join("")
  with_server(() => {
    class = add_class()
    for (field, reply) in send_in_each_field(class, add_species(class.ann, "Snail"), text) {
      if reply.status() is 201 | 204 { continue }
      expect is_bad_field(reply, field)
    }
  })
}

// ## Writes that have a query

// Algae is stage 1 and Newt is stage 2. Their link is pending.
fn with_one_meal_seen(scene: fn(Class)) {
  with_server(() => {
    class = add_class()
    (algae, newt) = (stage_of_new_species(class, "Algae"), stage_of_new_species(class, "Newt"))
    expect see_eating(class.ann, newt, algae).status() == 201
    scene(class)
  })
}

test "a threshold in the query is refused, approves nothing and doesn't use up its key" {
  with_one_meal_seen(class => {
    (keyed, path) = (class.teacher.with_header("idempotency-key", "k"), "/seasons/spring/approvals")
    expect is_bad_field(keyed.post("{path}?seen_by=2", `{}`), "seen_by")
    expect link_statuses(class) == ["pending"]
    expect anonymous().post("{path}?seen_by=2", `{}`).status() == 401

    expect_approvals(post_approvals(keyed, seen_by: 2), [], pending: [1])
    expect is_bad_field(keyed.post("{path}?seen_by=3", `{"seen_by":2}`), "seen_by")
    expect_approvals(class.teacher.post("{path}?", `{}`), [1], pending: [])
  })
}

test "a valid write is refused if it has a query, but a read isn't" {
  with_one_meal_seen(class => {
    Class { teacher, ann, .. } = class
    expect_approvals(post_approvals(teacher), [1], pending: [])
    (experiment, before) = (`{"season":"spring","species":1,"prediction":[]}`, saved_rows())
    for (refused, field) in [
      (ann.post("/experiments?span=generations", experiment), "span"),
      (ann.post("/observations?eating=1&note=x", `{"season":"spring","stage":2}`), "eating"),
      (teacher.put("/links/1/status?status=pending", `{"status":"rejected"}`), "status"),
      (teacher.delete("/observations/1?dry_run=1"), "dry_run"),
      (admin().post("/classes?name=x", named("Year 6")), "name"),
    ] {
      expect is_bad_field(refused, field)
    }

    expect saved_rows() == before
    expect ann.get("/seasons/spring/web?x=1").status() == 200
    expect ann.get("/links?season=summer").int_at("items.size") == 0
  })
}

table Parameter | sent: Str      | field: Str {
  setting       | "seen_by=2"    | "seen_by"
  empty         | "name="        | "name"
  flag          | "dry_run"      | "dry_run"
  escaped       | "t%C3%BCr+1=a" | "tür 1"
  bad_escape    | "%zz=%ff"      | "%zz"
  question      | "?span=a?b"    | "?span"
  after_nothing | "&eating=1"    | "eating"
}

// This finds each route by itself, including any that's added later.
test "every write refuses any query by its first parameter, and saves nothing" (
  first: Parameter,
  others: List<Parameter>,
) {
  set_time_limit(10m)
  query = first.sent + others.map(other => "&{other.sent}").join("")
  with_one_meal_seen(class => {
    (writes, before) = (served_routes().filter(route => route.0 != "GET"), saved_rows())
    expect not writes.is_empty()
    for (method, pattern) in writes {
      is_admins = pattern.starts_with("/classes") or pattern.starts_with("/teachers")
      by = if is_admins { admin() } else { class.teacher }
      path = pattern.replace(":season", "spring").replace(":class", "1").replace(":id", "1")
      (target, body) = ("{path}?{query}", named("Toad"))
      expect is_bad_field(by.call(method, target, body), first.field)
      for stranger in [anonymous(), with_token("guess", "not the token")] {
        expect stranger.call(method, target, body).status() == 401
      }
    }

    expect saved_rows() == before
  })
}

// ## Requests that are under way

fn add_pupils(class: Class, count: Size) -> List<Person> {
  List.filled_by(count, at => enrol(class.teacher, "/pupils", "Pupil {at}"))
}

test "thirty pupils who are waiting to write don't keep their teacher or another class waiting" {
  with_server(() => {
    (busy, other) = (add_class(), add_class("Year 6"))
    (pupils, snail) = (add_pupils(busy, 30), stage_of_new_species(busy, "Snail"))
    (_, statuses) = tasks.all(
      () => with_observations_held_up(() => {
        for by in [other.ann, busy.teacher] {
          expect after(1s, () => by.with_timeout(1s).get("/people")).end is :status(200)
        }
      }),
      () => tasks.map(pupils, pupil => after(200ms, () => see(pupil.client, snail)).status()),
    )
    expect statuses.all(status => status == 201)
  })
}

test "pupils whose requests arrive slowly don't keep a classmate waiting" {
  with_server(() => {
    class = add_class()
    (pupils, snail) = (add_pupils(class, 30), stage_of_new_species(class, "Snail"))
    (quick, statuses) = tasks.all(
      () => after(1s, () => see(class.ann.with_timeout(1s), snail)),
      () => tasks.map(pupils, pupil => see(pupil.client.with_slow_body(5s), snail).status()),
    )
    expect quick.end is :status(201) and statuses.all(status => status == 201)
  })
}

test "a pupil who floods the class has only four requests ahead of a classmate" {
  with_server(() => {
    class = add_class()
    snail = stage_of_new_species(class, "Snail")
    (_, statuses, late) = tasks.all(
      () => with_observations_held_up(() => wait(600ms)),
      () => tasks.map_index(30, _ => after(200ms, () => see(class.ann, snail)).status()),
      () => after(400ms, () => see(class.bo, snail)),
    )
    expect statuses.all(status => status == 201) and late.int_at("id") == 5
  })
}

fn is_busy(reply: Reply) -> Bool {
  reply.status() == 503 and reply.text_at("code") == "busy" and reply.header("retry-after") == "5"
}

test "an observation whose turn hasn't come in 30 seconds gets `busy`, and can be sent again" {
  with_server(() => {
    class = add_class()
    (pupils, snail) = (add_pupils(class, 4), stage_of_new_species(class, "Snail"))
    newt = stage_of_new_species(class, "Newt")
    (_, ahead, fifth) = tasks.all(
      () => with_observations_held_up(() => wait(35s)),
      () => tasks.map(
        pupils,
        pupil => after(200ms, () => see(pupil.client.with_timeout(2m), snail)),
      ),
      () => after(2s, () => see(class.ann.with_timeout(2m), newt)),
    )
    expect is_busy(fifth)
    expect ahead.all(reply => reply.status() == 201)
    expect class.bo.get("/observations?stage={newt}").int_at("items.size") == 0

    expect see(class.ann, newt).status() == 201
    expect class.bo.get("/observations?stage={newt}").int_at("items.size") == 1
  })
}

// One person sends these a second apart, so the later ones wait in their own queue first.
test "on every route, a pupil or a teacher waits 30 seconds in all, and then nothing is saved" {
  (is_teacher, is_behind_own) = (each(false, true), each(false, true))
  with_server(() => {
    class = add_class()
    snail = stock_small_pond(class).1.stages[0]
    colleague = add_teacher(class).client
    (waiter, other) = if is_teacher { (class.teacher, colleague) } else { (class.ann, class.bo) }
    holder = if is_behind_own { waiter } else { other }
    routes = class_routes()
    (before, seen_before) = (saved_rows(except: [:observations]), Table.observations.rows())
    _ = tasks.all(
      () => with_observations_held_up(() => tasks.each_index(routes.size, at => {
        _ = tasks.sleep(1s * (at + 1))
        (method, path) = routes[at]
        sent_at = Clock.monotonic()
        expect is_busy(waiter.with_timeout(2m).call(method, path, named("Too late")))
        expect 30s <= Clock.monotonic() - sent_at < 30.5s
      })),
      () => tasks.map_index(4, _ => after(200ms, () => see(holder.with_timeout(2m), snail))),
    )

    // Only the four observations that were ahead have been added.
    var seen = Table.observations.rows()
    expect seen.split_off(seen_before.size).size == 4 and seen == seen_before
    expect saved_rows(except: [:observations]) == before
  })
}

test "a request whose turn comes just within 30 seconds is served" {
  with_server(() => {
    class = add_class()
    snail = stage_of_new_species(class, "Snail")
    (_, _, fifth) = tasks.all(
      () => with_observations_held_up(() => wait(31.5s)),
      () => tasks.map_index(4, _ => after(200ms, () => see(class.bo.with_timeout(2m), snail))),
      () => after(2s, () => see(class.ann.with_timeout(2m), snail)),
    )
    expect fifth.status() == 201
  })
}

// ## What's private

// Ids are counted across the whole service, so a gap in them shows that a row was added somewhere.
// In these two tests, both worlds therefore add the same number of rows.
test "nothing that a classmate is sent depends on what's in my experiment" {
  set_time_limit(10m)
  two_worlds.run(with_distinct_ids, worlds => {
    class = add_class()
    (algae, snail) = stock_small_pond(class)
    _ = post_experiment(class.bo, snail.id)
    _ = worlds.secretly_either(
      owner: class.ann,
      outsiders: [class.bo, anonymous()],
      () => post_experiment(class.ann, algae.id, snail.stages),
      () => post_experiment(class.ann, snail.id),
    )
  })
}

fn record_a_find(class: Class, name: Str, season: Str, status: Str) -> Reply {
  (algae, find) = (add_species(class.ann, "Algae"), add_species(class.ann, name))
  kind = if status == "approved" { "producer" } else { "consumer" }
  expect put_kind(class.teacher, algae.stages[0], kind).status() == 204
  _ = see_eating(class.ann, find.stages[0], algae.stages[0], season)
  link = class.teacher.get("/links").int_at("items.0.id")
  expect put_status(class.teacher, link, status).status() == 204
  post_experiment(class.ann, find.id, season: season)
}

test "nothing that another class or the admin is sent depends on what's in our work" {
  set_time_limit(10m)
  two_worlds.run(with_distinct_ids, worlds => {
    (ours, theirs) = (add_class(), add_class("Year 6"))
    _ = post_experiment(theirs.ann, stock_small_pond(theirs).0.id)
    _ = worlds.secretly_either(
      owner: ours.teacher,
      outsiders: [theirs.teacher, theirs.ann, admin(), anonymous()],
      () => record_a_find(ours, "Newt", "spring", "approved"),
      () => record_a_find(ours, "Leech", "winter", "rejected"),
    )

    // A name that we've taken is still free for them.
    expect theirs.ann.post("/species", named("Newt")).status() == 201
    worlds.also_get(["/seasons/spring/web", "/seasons/spring/chains", "/seasons/winter/web"])
  })
}
