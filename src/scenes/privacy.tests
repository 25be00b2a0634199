// Who may do what on each route, and that no reply gives away someone else's work.
import server/access_test { Customer }
import server/scenarios { Reply, anonymous }
import server/test_db
import server/two_worlds
import ./helpers {
  Class, add_class, add_link, add_species, admin, named, post_experiment, put_join, put_kind,
  put_status, see, see_eating, stock_small_pond, with_distinct_ids,
}

with scenarios

fn set_up_class(name: Str) -> Customer {
  class = add_class(name)
  algae = add_species(class.ann, "{name} algae")
  frog = add_species(class.ann, "{name} frog", ["{name} tadpole", "{name} adult", "{name} spawn"])
  _ = add_species(class.bo, "{name} newt")
  expect put_kind(class.teacher, algae.stages[0], "producer").status() == 204
  _ = put_join(class.teacher, frog.stages[2], frog.stages[1])
  for eater in frog.stages[..2] { add_link(class, eater, algae.stages[0]) }
  for by in [class.ann, class.teacher] { _ = post_experiment(by, algae.id, frog.stages[..1]) }
  for season in ["summer", "autumn", "winter"] {
    _ = see(class.bo, algae.stages[0], season)
    _ = post_experiment(class.bo, algae.id, season: season)
  }

  toad = add_species(class.bo, "{name} toad", ["{name} spawn", "{name} adult"])
  _ = class.teacher.delete("/stages/{toad.stages[0]}")
  _ = class.teacher.delete("/species/{toad.id}")
  for list in ["/observations", "/links", "/experiments", "/seasons/spring/chains"] {
    _ = class.teacher.get("{list}?after={class.teacher.get("{list}?limit=1").text_at("next")}")
  }

  Customer {
    people: [class.teacher, class.ann, class.bo],
    staff: [admin()],
    staff_only: ["/classes/*", "/teachers/*"],
    never_changes: [
      ([class.ann, class.bo], "select * from link where status <> 'pending'"),
      ([class.ann, class.bo], "select * from stage where kind <> 'consumer'"),
      ([class.ann, class.bo], "select * from stage where grows_from is not null"),
      ([class.ann, class.bo], "select id, name, role, token_hash::text from person"),
    ],
    refused: [(class.ann, "PUT DELETE /*"), (class.ann, "POST /seasons/*")],
  }
}

// This finds each route by itself, including any that's added later.
test "each route keeps classes apart, and a pupil can't do a teacher's job" {
  set_time_limit(10m)
  access_test.run(with_distinct_ids, set_up_class, read_rows: test_db.rows)
}

// Ids are counted across the whole service, so a gap in them shows that a row was added somewhere.
// In these two tests, both worlds therefore add the same number of rows.
test "nothing that a classmate is sent depends on what's in my experiment" {
  set_time_limit(10m)
  two_worlds.run(with_distinct_ids, worlds => {
    class = add_class()
    (algae, snail) = stock_small_pond(class)
    _ = post_experiment(class.bo, snail.id)
    _ = worlds.secretly_either(
      owner: class.ann,
      outsiders: [class.bo, anonymous()],
      () => post_experiment(class.ann, algae.id, snail.stages),
      () => post_experiment(class.ann, snail.id),
    )
  })
}

fn record_a_find(class: Class, name: Str, season: Str, status: Str) -> Reply {
  (algae, find) = (add_species(class.ann, "Algae"), add_species(class.ann, name))
  kind = if status == "approved" { "producer" } else { "consumer" }
  expect put_kind(class.teacher, algae.stages[0], kind).status() == 204
  _ = see_eating(class.ann, find.stages[0], algae.stages[0], season)
  link = class.teacher.get("/links").int_at("items.0.id")
  expect put_status(class.teacher, link, status).status() == 204
  post_experiment(class.ann, find.id, season: season)
}

test "nothing that another class or the admin is sent depends on what's in our work" {
  set_time_limit(10m)
  two_worlds.run(with_distinct_ids, worlds => {
    (ours, theirs) = (add_class(), add_class("Year 6"))
    _ = post_experiment(theirs.ann, stock_small_pond(theirs).0.id)
    _ = worlds.secretly_either(
      owner: ours.teacher,
      outsiders: [theirs.teacher, theirs.ann, admin(), anonymous()],
      () => record_a_find(ours, "Newt", "spring", "approved"),
      () => record_a_find(ours, "Leech", "winter", "rejected"),
    )

    // A name that we've taken is still free for them.
    expect theirs.ann.post("/species", named("Newt")).status() == 201
    worlds.also_get(["/seasons/spring/web", "/seasons/spring/chains", "/seasons/winter/web"])
  })
}
