// Joining stages into life cycles, and stages that don't feed.
import tasks
import server/scenarios
import ./helpers {
  Class, WebStage, add_class, add_link, add_species, add_teacher, catalog_of, close_the_circle,
  delete_join, is_bad_field, is_refused, put_join, put_kind, put_status, saved_rows, see,
  see_eating, spring_chains, stage_of_new_species, unfed_names, web_stages, with_living_pond,
  with_server,
}

with scenarios

// Each is a stage and the one that it grows from.
fn listed_joins(class: Class) -> List<(Int, Int)> {
  catalog_of(class).flat_map(one => {
    one.stages.filter_map(stage => stage.grows_from.map(earlier => (stage.id, earlier)))
  })
}

test "a teacher sets, replaces and clears the one stage that another grows from" {
  with_server(() => {
    class = add_class()
    _ = add_species(class.ann, "Newt", ["egg", "eft", "adult"])
    for stage in [2, 3] { expect put_join(class.teacher, stage, 1).status() == 204 }
    expect listed_joins(class) == [(2, 1), (3, 1)]
    expect put_join(class.teacher, 3, 2).status() == 204
    for _ in 0..2 { expect delete_join(class.teacher, 2).status() == 204 }

    expect class.bo.get("/species").json_at("species.0.stages")
      == `[{"id":1,"species":1,"name":"egg","kind":"consumer"},`
        + `{"id":2,"species":1,"name":"eft","kind":"consumer"},`
        + `{"id":3,"species":1,"name":"adult","kind":"consumer","grows_from":2}]`
  })
}

test "a stage only grows from another of its species, and only its own teacher says so" {
  with_living_pond((class, pond) => {
    other = add_class("Year 6")
    (stranger, before) = (stage_of_new_species(other, "Frog"), saved_rows())
    for earlier in [
      "{pond.tadpole}",
      "{pond.larva}",
      "{stranger}",
      "99",
      "1.5",
      "null",
      `"spawn"`,
    ] {
      refused = class.teacher.put("/stages/{pond.tadpole}/grows_from", `{"stage":` + earlier + "}")
      expect is_bad_field(refused, "stage")
    }

    expect is_bad_field(class.teacher.put("/stages/{pond.tadpole}/grows_from", `{}`), "stage")
    for (by, status) in [(class.ann, 403), (other.teacher, 404)] {
      expect put_join(by, pond.tadpole, pond.adult_frog).status() == status
      expect delete_join(by, pond.tadpole).status() == status
    }

    expect saved_rows() == before
  })
}

test "a stage that another grows from can't be deleted, but its whole species can" {
  with_living_pond((class, pond) => {
    before = saved_rows()
    expect is_refused(class.teacher.delete("/stages/{pond.pupa}"), "in_life_cycle")
    for seen in [pond.larva, pond.spawn] {
      expect is_refused(class.teacher.delete("/stages/{seen}"), "observed")
    }

    expect saved_rows() == before
    expect put_join(class.teacher, pond.adult_midge, pond.larva).status() == 204
    expect class.teacher.delete("/stages/{pond.pupa}").status() == 204

    toad = add_species(class.ann, "Toad", ["spawn", "adult"])
    for at, stage in toad.stages {
      expect put_join(class.teacher, stage, toad.stages[1 - at]).status() == 204
    }

    expect class.teacher.delete("/species/{toad.id}").status() == 204
  })
}

test "a stage that's joined to as it's deleted ends up joined or gone" {
  with_server(() => {
    class = add_class()
    _ = add_species(class.ann, "Newt", ["eft", "adult"])
    statuses = simulate(
      only: [],
      () => tasks.all(
        () => put_join(class.teacher, 2, 1).status(),
        () => class.teacher.delete("/stages/1").status(),
      ),
    )

    expect statuses == if listed_joins(class).is_empty() { (400, 204) } else { (204, 409) }
  })
}

test "a stage that doesn't feed may be seen eating, but that link can't be approved" {
  with_living_pond((class, pond) => {
    expect see_eating(class.bo, pond.adult_midge, pond.algae.stages[0]).status() == 201
    link = class.bo.get("/links?status=pending").int_at("items.0.id")
    (other, before) = (add_class("Year 6"), saved_rows())
    expect is_refused(put_status(class.teacher, link, "approved"), "does_not_feed")
    expect put_status(other.teacher, link, "approved").status() == 404
    expect saved_rows() == before
    for status in ["rejected", "pending"] {
      expect put_status(class.teacher, link, status).status() == 204
    }

    expect put_kind(class.teacher, pond.adult_midge, "consumer").status() == 204
    expect put_status(class.teacher, link, "approved").status() == 204
  })
}

test "the eater of an approved link, in any season, can't be marked as not feeding" {
  with_living_pond((class, pond) => {
    leech = stage_of_new_species(class, "Leech")
    add_link(class, leech, pond.tadpole, "winter")
    (other, before) = (add_class("Year 6"), saved_rows())
    for eater in [pond.tadpole, leech] {
      expect is_refused(put_kind(class.teacher, eater, "non_feeding"), "does_not_feed")
      expect put_kind(other.teacher, eater, "non_feeding").status() == 404
    }

    expect saved_rows() == before
    link = class.bo.get("/links?season=winter").int_at("items.0.id")
    expect put_status(class.teacher, link, each("pending", "rejected")).status() == 204
    expect put_kind(class.teacher, leech, "non_feeding").status() == 204
  })
}

test "if a link is approved as its eater is marked as not feeding, just one of the two is done" {
  with_server(() => {
    class = add_class()
    colleague = add_teacher(class).client
    midge = stage_of_new_species(class, "Midge")
    _ = see_eating(class.ann, midge, stage_of_new_species(class, "Algae"))
    replies = simulate(only: [], () => tasks.map_index(2, at => match at {
      0 => put_status(class.teacher, 1, "approved")
      else => put_kind(colleague, midge, "non_feeding")
    }))

    expect replies.count(reply => reply.status() == 204) == 1
    expect replies.count(reply => is_refused(reply, "does_not_feed")) == 1
  })
}

test "a stage that doesn't feed lives on the first one back that does" {
  with_living_pond((class, pond) => {
    web = class.bo.get("/seasons/spring/web")
    expect web.int_at("stages.size") == 9 and unfed_names(class) == "" and not web.contains("pupa")
    expect web.json_at("stages.3")
      == `{"id":5,"species":3,"species_name":"Midge","name":"adult midge","kind":"non_feeding",`
        + `"foods":[],"lives_on":3,"is_fed":true,"shortest_chain":[2,3,5]}`
    expect web.int_at("stages.4.id") == pond.spawn
      and web.int_at("stages.4.lives_on") == pond.adult_frog

    expect spring_chains(class) == [
      "Algae, tadpole",
      "Dead leaves, larva, adult midge (grown), adult frog, spawn (grown), Newt",
      "Dead leaves, larva, adult midge (grown), adult frog, Snake",
    ]
    chains = class.bo.get("/seasons/spring/chains")
    expect chains.json_at("items.1.1") == `{"id":3,"species_name":"Midge","name":"larva"}`
    expect chains.json_at("items.1.2")
      == `{"id":5,"species_name":"Midge","name":"adult midge","grown":true}`
  })
}

test "a larva that's only fed in spring doesn't support a summer adult" {
  with_living_pond((class, pond) => {
    add_link(class, pond.adult_frog, pond.adult_midge, "summer")
    expect web_stages(class, "summer") == [
      WebStage { name: "adult midge", lives_on: none, is_fed: false },
      WebStage { name: "adult frog", lives_on: none, is_fed: false },
    ]

    _ = see(class.ann, pond.larva, "summer")
    expect web_stages(class, "summer")[1].lives_on == pond.larva
    expect unfed_names(class, "summer") == "larva, adult midge, adult frog"
  })
}

test "a circle of eating and growing doesn't feed itself" {
  with_living_pond((class, pond) => {
    close_the_circle(class, pond)
    expect unfed_names(class) == "larva, adult midge, spawn, adult frog, Newt, Snake"
  })
}

test "a stage that doesn't feed is unfed if none before it does" {
  is_circle = each(false, true)
  with_living_pond((class, pond) => {
    expect delete_join(class.teacher, pond.pupa).status() == 204
    if is_circle {
      expect put_join(class.teacher, pond.pupa, pond.adult_midge).status() == 204
    }

    _ = see(class.ann, pond.pupa)
    expect unfed_names(class) == "pupa, adult midge, spawn, adult frog, Newt, Snake"
    expect web_stages(class).filter_map(stage => stage.lives_on) == [pond.adult_frog]
  })
}
