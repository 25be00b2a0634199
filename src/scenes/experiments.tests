// Running, marking and keeping experiments.
import tasks
import server/scenarios
import ./helpers {
  add_class, add_link, add_species, is_bad_field, marks_in, names_at, post_experiment, saved_rows,
  see, stage_of_new_species, stock_pond, stock_small_pond, waves_in, web_stages, with_server,
}

with scenarios

test "an experiment answers with waves, and compares them with the prediction" {
  with_server(() => {
    class = add_class()
    pond = stock_pond(class)
    _ = see(class.bo, stage_of_new_species(class, "Leech"))
    (tadpole, snail) = (pond.frog.stages[0], pond.snail.stages[0])

    // The adult frogs still have snails, which still have dead leaves.
    ran = post_experiment(class.ann, pond.algae.id, [tadpole, snail, tadpole])
    expect names_at(ran, "outcome.removed") == "Algae"
    expect waves_in(ran) == ["tadpole", "Beetle"]
    expect names_at(ran, "outcome.already_unfed") == "Leech"
    expect names_at(ran, "outcome.prediction.right") == "tadpole"
    expect names_at(ran, "outcome.prediction.wrong") == "Snail"
    expect names_at(ran, "outcome.prediction.missed") == "Beetle"

    expect waves_in(post_experiment(class.ann, pond.heron.id)).is_empty()
  })
}

test "removing a species removes all of its stages" {
  with_server(() => {
    class = add_class()
    ran = post_experiment(class.ann, stock_pond(class).frog.id)
    expect names_at(ran, "outcome.removed") == "tadpole, adult"
    expect waves_in(ran) == ["Beetle, Heron"]
  })
}

test "a loop that's cut off falls in one wave" {
  with_server(() => {
    class = add_class()
    pond = stock_pond(class)
    nymph = stage_of_new_species(class, "Nymph")
    add_link(class, nymph, pond.beetle.stages[0])
    add_link(class, pond.beetle.stages[0], nymph)
    add_link(class, nymph, nymph)
    expect waves_in(post_experiment(class.ann, pond.algae.id)) == ["tadpole", "Beetle, Nymph"]
  })
}

test "an experiment has to be about that season's web" {
  with_server(() => {
    class = add_class()
    pond = stock_pond(class)
    unseen = add_species(class.ann, "Otter")
    for (refused, field) in [
      (post_experiment(class.ann, pond.algae.id, season: "winter"), "species"),
      (post_experiment(class.ann, unseen.id), "species"),
      (post_experiment(class.ann, pond.algae.id, unseen.stages), "prediction"),
      (post_experiment(class.ann, pond.algae.id, pond.algae.stages), "prediction"),
      (class.ann.post("/experiments", `{"season":"spring","species":1}`), "prediction"),
    ] {
      expect is_bad_field(refused, field)
    }

    expect class.teacher.get("/experiments").int_at("items.size") == 0
  })
}

test "experiments alter no records, and don't affect one another" {
  with_server(() => {
    class = add_class()
    pond = stock_pond(class)
    before = saved_rows(except: [:experiments])
    alone = post_experiment(class.ann, pond.algae.id).json_at("outcome")

    tried = [pond.frog, pond.algae, pond.snail, pond.beetle]
    outcomes = tasks.map_index(4, at => post_experiment(class.bo, tried[at].id).json_at("outcome"))
    expect outcomes[1] == alone
    expect saved_rows(except: [:experiments]) == before
  })
}

test "an experiment is kept as it was run, for its author and the teacher" {
  with_server(() => {
    class = add_class()
    pond = stock_pond(class)
    ran = post_experiment(class.ann, pond.algae.id, pond.beetle.stages)
    path = "/experiments/{ran.int_at("id")}"
    add_link(class, pond.beetle.stages[0], pond.snail.stages[0])
    expect waves_in(post_experiment(class.bo, pond.algae.id)) == ["tadpole"]

    expect class.ann.get(path).body == ran.body and class.teacher.get(path).body == ran.body
    expect class.bo.get(path).status() == 404
    expect class.teacher.get("/experiments").int_at("items.size") == 2

    own = class.ann.get("/experiments")
    expect own.int_at("items.size") == 1 and own.text_at("items.0.species_name") == "Algae"
    expect ["right", "wrong", "missed"].map(field => own.int_at("items.0.{field}")) == [1, 0, 1]

    expect class.ann.delete(path).status() == 403 and class.teacher.delete(path).status() == 204
    expect class.ann.get(path).status() == 404
  })
}

test "guessing a stage that was already unfed is wrong, and the experiment outlasts its whole web" {
  with_server(() => {
    class = add_class()
    (algae, snail) = stock_small_pond(class)
    leech = add_species(class.ann, "Leech")
    expect see(class.ann, leech.stages[0]).status() == 201
    ran = post_experiment(class.ann, algae.id, leech.stages)
    expect waves_in(ran) == ["Snail"] and names_at(ran, "outcome.already_unfed") == "Leech"
    expect marks_in(ran) == ["", "Leech", "Snail"]

    for id in [1, 2] {
      expect class.teacher.delete("/observations/{id}").status() == 204
    }

    for species in [algae, snail, leech] {
      expect class.teacher.delete("/species/{species.id}").status() == 204
    }

    expect web_stages(class).is_empty()
    expect class.ann.get("/experiments/{ran.int_at("id")}").body == ran.body
    listed = class.ann.get("/experiments")
    expect listed.text_at("items.0.species_name") == "Algae"
    expect ["right", "wrong", "missed"].map(field => listed.int_at("items.0.{field}")) == [0, 1, 1]
  })
}
