// The rules that the database checks by itself, upgrading an older one, and an outage.
import sql
import server/db
import server/scenarios { kill, set_peer, start, wait }
import server/test_db
import ../quotas { Quota }
import ./helpers {
  add_class, add_species, caused_waves, enrol_class, post_experiment, see, see_eating,
  spring_chains, stage_of_new_species, unfed_names, with_living_pond, with_server, with_upgraded,
}

with scenarios

// ## Upgrading an older database

// test/most_observations_*.py time what depends on this, but only on a new database.
test "an older database is planned for the most stages as soon as the server has started" {
  rows: Sql = `
    insert into class (name) values ('Year 5');
    insert into person (class_id, name, role, token_hash) values (1, 'Cy', 'pupil', 'hash');
    with added as (insert into species (class_id, name, name_key) values (1, 'Algae', 'algae'))
    insert into stage (class_id, species_id, name, name_key, kind)
    values (1, 1, 'Algae', 'algae', 'producer');
    insert into observation (class_id, observer_id, season, stage_id, note)
    values (1, 1, 'spring', 1, '')
    `
  with_upgraded(:before_expected_stages, rows, () => {
    planned = test_db.rows("""
      select n_distinct::bigint from pg_stats
      where tablename = 'observation' and attname = 'stage_id'
      """)
    expect planned == [["{Quota.stages.most}"]]
  })
}

test "a database from before life cycles reads as it did, with the span `now` and cause `hunger`" {
  rows: Sql = `
    insert into class (name) values ('Year 5');
    insert into person (class_id, name, role, token_hash) values (1, 'Cy', 'pupil', 'hash');
    with added as (
      insert into species (class_id, name, name_key)
      values (1, 'Algae', 'algae'), (1, 'Frog', 'frog'))
    insert into stage (class_id, species_id, name, name_key, kind)
    values (1, 1, 'Algae', 'algae', 'producer'), (1, 2, 'tadpole', 'tadpole', 'consumer'),
      (1, 2, 'spawn', 'spawn', 'consumer');
    with added as (
      insert into link (class_id, season, eater_id, food_id, status)
      values (1, 'spring', 2, 1, 'approved'))
    insert into observation (class_id, observer_id, season, stage_id, food_id, note)
    values (1, 1, 'spring', 2, 1, ''), (1, 1, 'spring', 3, null, '');
    insert into experiment (class_id, author_id, season, outcome) values (1, 1, 'spring', '{
      "removed": [{"id": 1, "species_name": "Algae", "name": "Algae"}],
      "waves": [{"wave": 1, "lost": [{"id": 2, "species_name": "Frog", "name": "tadpole"}]}],
      "already_unfed": [{"id": 3, "species_name": "Frog", "name": "spawn"}],
      "prediction": {
        "right": [{"id": 2, "species_name": "Frog", "name": "tadpole"}],
        "wrong": [], "missed": []}}')
    `
  with_upgraded(:before_life_cycles, rows, () => {
    class = enrol_class(1, "Year 5")
    expect not class.ann.get("/species").contains("grows_from")
    expect spring_chains(class) == ["Algae, tadpole"] and unfed_names(class) == "spawn"
    expect not class.ann.get("/seasons/spring/web").contains("lives_on")

    saved = class.teacher.get("/experiments/1")
    expect saved.text_at("span") == "now" and caused_waves(saved) == ["hunger: tadpole"]
    expect class.teacher.get("/experiments").text_at("items.0.span") == "now"
    for span in ["now", "generations"] {
      ran = post_experiment(class.ann, 1, [2], span)
      expect ran.json_at("outcome") == saved.json_at("outcome")
    }
  })
}

// ## Rules about the saved data

// Sends a statement straight to the database, as a faulty route might, and says what came of it.
fn try_to_commit(statement: sql.Statement) -> Text {
  with db.Pool = db.new_pool(), db.Db = test_db.of_scene() {
    db.transaction(tx => tx.execute(statement)) catch e { return "{e}" }
  }

  "saved"
}

test "the database refuses a link that nobody observed" {
  with_server(() => {
    class = add_class()
    (snail, algae) = (stage_of_new_species(class, "Snail"), stage_of_new_species(class, "Algae"))
    for by in [class.ann, class.bo] { _ = see_eating(by, snail, algae) }

    // None of these is an observation of the first link.
    _ = see_eating(class.ann, snail, algae, "winter")
    _ = see_eating(class.ann, snail, snail)
    _ = see_eating(class.ann, algae, algae)
    _ = see(class.ann, snail)

    expect try_to_commit("delete from observation where id = 1") == "saved"
    for refused in [
      try_to_commit("delete from observation where id = 2"),
      try_to_commit("update observation set food_id = null where id = 2"),
      try_to_commit("""
        insert into link (class_id, season, eater_id, food_id, status)
        values ({class.id}, 'summer', {snail}, {algae}, 'approved')
        """),
    ] {
      expect refused == "it broke the rule link_was_observed"
    }
  })
}

test "the database refuses a species with no stage, and a change to an experiment" {
  with_server(() => {
    class = add_class()
    frog = add_species(class.ann, "Frog", ["tadpole", "adult"])
    expect try_to_commit("delete from stage where id = {frog.stages[0]}") == "saved"
    expect try_to_commit("delete from stage") == "it broke the rule species_has_a_stage"

    _ = see(class.ann, frog.stages[1])
    expect post_experiment(class.ann, frog.id).status() == 201
    expect try_to_commit("update experiment set season = 'winter'")
      == "it broke the rule experiment_is_final"
  })
}

test "the database refuses a name_key twice among a class's species, or among a species' stages" {
  with_server(() => {
    class = add_class()
    for name in ["Frog", "Toad"] { _ = add_species(class.ann, name, ["spawn", "adult"]) }
    for key in ["frog", "newt"] {
      answer = try_to_commit("update species set name_key = {key} where name = 'Toad'")
      expect (answer == "saved") == (key == "newt")
    }

    for key in ["spawn", "tadpole"] {
      answer = try_to_commit("update stage set name_key = {key} where name = 'adult'")
      expect (answer == "saved") == (key == "tadpole")
    }
  })
}

test "the database refuses a join to anything but another stage of the species" {
  with_living_pond((_, pond) => {
    for earlier in [pond.tadpole, pond.larva, 99, pond.adult_frog] {
      answer = try_to_commit("update stage set grows_from = {earlier} where id = {pond.tadpole}")
      expect (answer == "saved") == (earlier == pond.adult_frog)
    }
  })
}

test "the database refuses an approved link whose eater doesn't feed" {
  with_living_pond((class, pond) => {
    _ = see_eating(class.bo, pond.adult_midge, pond.algae.stages[0], "winter")
    for refused in [
      try_to_commit("update link set status = 'approved' where season = 'winter'"),
      try_to_commit("update stage set kind = 'non_feeding' where id = {pond.tadpole}"),
    ] {
      expect refused == "it broke the rule non_feeding_never_eats"
    }
  })
}

// ## An outage

test "while the database is down, calls are refused and nobody is signed out" {
  with_server(() => {
    class = add_class()
    snail = stage_of_new_species(class, "Snail")
    set_peer("sql", :down)
    expect see(class.ann, snail).status() == 503 and class.ann.get("/species").status() == 503

    set_peer("sql", :ok)
    wait(10s)
    expect see(class.ann, snail).status() == 201
    kill()
    start([])
    expect class.bo.get("/observations").int_at("items.size") == 1
  })
}
