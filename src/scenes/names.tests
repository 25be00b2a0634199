// Twin names, and correcting a name. src/names.tests tries the comparison itself on all of Unicode.
import random { Rng }
import sql
import tasks
import server/scenarios { Reply }
import ./helpers {
  Class, ListedSpecies, ListedStage, add_class, add_link, add_species, catalog_of, enrol_class,
  is_refused, named, pick, post_experiment, post_species, post_stage, put_kind, rename_species,
  rename_stage, saved_rows, see, stage_of_new_species, stock_small_pond, with_distinct_ids,
  with_server, with_upgraded,
}

with scenarios

// Each is like "Frog: tadpole, adult".
fn listed_names(class: Class) -> List<Text> {
  catalog_of(class).map(one => "{one.name}: {one.stages.map(stage => copy stage.name).join(", ")}")
}

// ## Correcting a name

test "correcting a species' name corrects the stage that's named after it, but no experiment" {
  with_server(() => {
    class = add_class()
    algae = add_species(class.ann, "Algea")
    expect put_kind(class.teacher, algae.stages[0], "producer").status() == 204
    add_link(class, stage_of_new_species(class, "Snail"), algae.stages[0])
    ran = post_experiment(class.ann, algae.id)
    expect rename_species(class, algae.id, "Algae").status() == 204

    expect class.bo.get("/species").json_at("species.0")
      == `{"id":1,"name":"Algae","stages":[{"id":1,"species":1,"name":"Algae","kind":"producer"}]}`
    expect class.bo.get("/seasons/spring/web").json_at("stages.0")
      == `{"id":1,"species":1,"species_name":"Algae","name":"Algae",`
        + `"kind":"producer","foods":[],"is_fed":true,"shortest_chain":[1]}`
    expect class.bo.get("/seasons/spring/chains").json_at("items.0.0")
      == `{"id":1,"species_name":"Algae","name":"Algae"}`

    saved = class.ann.get("/experiments/{ran.int_at("id")}")
    expect saved.body == ran.body
    expect saved.json_at("outcome.removed") == `[{"id":1,"species_name":"Algea","name":"Algea"}]`
  })
}

test "no other stage is renamed with its species, and no species with its stage" {
  with_server(() => {
    class = add_class()
    frog = add_species(class.ann, "Tadpole")
    expect post_stage(class.ann, frog.id, "adult").status() == 201
    (midge, newt) =
      (add_species(class.ann, "Mige", ["larva"]), add_species(class.ann, "Eft", ["eft"]))
    for renamed in [
      rename_species(class, frog.id, "Frog"),
      rename_species(class, midge.id, "Midge"),
      rename_species(class, newt.id, "Newt"),
      rename_stage(class, stage_of_new_species(class, "Snail"), "adult"),
    ] {
      expect renamed.status() == 204
    }

    expect listed_names(class)
      == ["Frog: Tadpole, adult", "Midge: larva", "Newt: eft", "Snail: adult"]
  })
}

test "a species and its stage are renamed together or not at all" {
  with_server(() => {
    class = add_class()
    (_, leech) = (add_species(class.ann, "Algae"), add_species(class.ann, "Leech"))
    expect is_refused(rename_species(class, leech.id, "algae"), "name_taken")
    expect listed_names(class) == ["Algae: Algae", "Leech: Leech"]
    expect rename_species(class, leech.id, "LEECH").status() == 204
    expect listed_names(class) == ["Algae: Algae", "LEECH: LEECH"]
  })
}

// ## Twins

test "a name is used once, whatever its case" {
  with_server(() => {
    class = add_class()
    (frog, newt) =
      (add_species(class.ann, "Frog", ["tadpole", "adult"]), add_species(class.bo, "Newt"))
    for refused in [
      class.bo.post("/species", named(" FROG ")),
      class.bo.post("/species", `{"name":"Toad","stages":["egg","Egg"]}`),
      post_stage(class.bo, frog.id, "Tadpole"),
      class.teacher.put("/species/{newt.id}/name", named("frog")),
      class.teacher.put("/stages/{frog.stages[1]}/name", named("tadpole")),
    ] {
      expect is_refused(refused, "name_taken")
    }

    expect class.ann.get("/species").int_at("species.size") == 2
    expect add_class("Year 6").ann.post("/species", named("Frog")).status() == 201
  })
}

test "a name is used once, whatever its spacing or invisible characters" {
  with_server(() => {
    class = add_class()
    for name in ["Pond snail", "Frog"] { _ = add_species(class.ann, name) }
    for twin in [
      "Pond  snail",
      "Pond\u{a0}snail",
      "Pond \u{200b} snail",
      "Frog\u{200b}",
      "Fr\u{ad}og",
      "\u{feff}Frog",
    ] {
      expect is_refused(post_species(class.bo, twin), "name_taken")
    }

    expect post_species(class.bo, "Pondsnail").status() == 201
    expect is_refused(post_species(class.bo, "Newt", ["young adult", "young  adult"]), "name_taken")
    expect catalog_of(class).map(one => copy one.name) == ["Pond snail", "Frog", "Pondsnail"]
  })
}

test "a name is used once, in Turkish capitals too" {
  with_server(() => {
    class = add_class()
    species = ["Balık", "İribaş", "Iris"].map(name => add_species(class.ann, name))
    for twin in [
      "BALIK",
      "balik",
      "iribaş",
      "İRİBAŞ",
      "I\u{307}ribaş",
      "i\u{307}ribaş",
      "iris",
      "İRİS",
    ] {
      expect is_refused(post_species(class.bo, twin), "name_taken")
    }

    expect is_refused(rename_species(class, species[2].id, "BALIK"), "name_taken")
    expect is_refused(post_species(class.bo, "Kurbağa", ["iribaş", "İribaş"]), "name_taken")
    expect rename_species(class, species[0].id, "BALIK").status() == 204
    expect listed_names(class) == ["BALIK: BALIK", "İribaş: İribaş", "Iris: Iris"]
  })
}

test "a missing space, punctuation or an accent makes a different name" {
  with_server(() => {
    class = add_class()
    for pair in [
      ["Water flea", "Waterflea"],
      ["Pond skater", "Pond-skater"],
      ["Rio", "Río"],
      ["Νερόφιδο", "ΝΕΡΟΦΙΔΟ"],
    ] {
      for name in pair { expect post_species(class.ann, name).status() == 201 }
    }
  })
}

test "when several people ask for twin names at once, only one gets theirs" {
  with_server(() => {
    class = add_class()
    newt = add_species(class.ann, "Newt", ["eft"])
    replies = simulate(only: [], () => tasks.map_index(6, at => match at {
      0 => post_species(class.ann, "Pond snail")
      1 => post_species(class.bo, "Pond  snail")
      2 => rename_species(class, newt.id, "Pond\u{a0}snail")
      3 => post_stage(class.ann, newt.id, "adult")
      4 => post_stage(class.bo, newt.id, "adult\u{200b}")
      else => rename_stage(class, newt.stages[0], "ad\u{ad}ult")
    }))

    for rivals in replies.chunks(3) {
      expect rivals.count(reply => reply.status() is 201 | 204) == 1
      expect rivals.count(reply => is_refused(reply, "name_taken")) == 2
    }
  })
}

// ## Twins that are already stored

// Starts on a database from before spacing and invisible characters were ignored, whose keys still
// have them. Back then a name could also have a control character.
fn with_stored_twins(scene: fn(Class)) {
  rows: Sql = `
    insert into class (name) values ('Year 5');
    with added as (
      insert into species (class_id, name, name_key)
      select 1, name, lower(name)
      from unnest(array['Frog', U&'Frog\200b', 'Pond  snail', U&'Newt\007f']) name returning *)
    insert into stage (class_id, species_id, name, name_key, kind)
    select 1, id, name, name_key, 'consumer' from added order by id;
    insert into stage (class_id, species_id, name, name_key, kind)
    select 1, 4, name, name, 'consumer' from unnest(array['young  eft', U&'young\00a0eft']) name
    `
  with_upgraded(:before_life_cycles, rows, () => scene(enrol_class(1, "Year 5")))
}

test "twins that are already stored keep working, and block a new one" {
  with_stored_twins(class => {
    listed = catalog_of(class)
    expect listed.map(one => copy one.name) == ["Frog", "Frog\u{200b}", "Pond  snail", "Newt\u{7f}"]
    for stage in 1..=6 { expect see(class.ann, stage).status() == 201 }

    // Sending the name that it has already makes no new twin.
    expect rename_species(class, 2, "Frog\u{200b}").status() == 204
    expect rename_stage(class, 5, "young  eft").status() == 204

    for refused in [
      post_species(class.ann, "Pond snail"),
      post_species(class.ann, "Newt"),
      post_stage(class.ann, 4, "young eft"),
      rename_species(class, 1, "Pond snail"),
      rename_species(class, 1, "FROG"),
      rename_stage(class, 4, "young eft"),
      rename_stage(class, 5, "young eft"),
    ] {
      expect is_refused(refused, "name_taken")
    }

    expect catalog_of(class) == listed
    expect post_stage(class.ann, 4, "adult").status() == 201
    expect rename_species(class, 2, "Toad").status() == 204
    expect listed_names(class)[..2] == ["Frog: Frog", "Toad: Toad"]
  })
}

test "a name isn't free until the last of its stored twins has gone" {
  (first, second) = each((1, 2), (2, 1))
  with_stored_twins(class => {
    expect class.teacher.delete("/species/{first}").status() == 204
    expect is_refused(post_species(class.ann, "Fr\u{ad}og"), "name_taken")
    expect rename_species(class, second, "Toad").status() == 204
    expect post_species(class.ann, "Fr\u{ad}og").text_at("name") == "Fr\u{ad}og"
  })
}

test "Turkish twins that are already stored keep working, and block a new one" {
  // These are the keys from before I, i, İ and ı were one letter.
  rows: Sql = `
    insert into class (name) values ('Year 5');
    with added as (
      insert into species (class_id, name, name_key)
      values (1, 'Balık', 'balık'), (1, 'BALIK', 'balik'), (1, 'İribaş', U&'i\0307riba\015f')
      returning *)
    insert into stage (class_id, species_id, name, name_key, kind)
    select 1, id, name, name_key, 'consumer' from added order by id
    `
  with_upgraded(:before_expected_stages, rows, () => {
    class = enrol_class(1, "Year 5")
    expect listed_names(class) == ["Balık: Balık", "BALIK: BALIK", "İribaş: İribaş"]
    for stage in 1..=3 { expect see(class.ann, stage).status() == 201 }

    expect is_refused(post_species(class.ann, "iribaş"), "name_taken")
    expect is_refused(rename_species(class, 2, "balık"), "name_taken")
    expect rename_species(class, 1, "Balık").status() == 204
    expect rename_species(class, 2, "Sazan").status() == 204
  })
}

// ## Generated edits, against a model

// The names in a row are twins of one another, and of no other row's.
const spellings: List<List<Text>> = [
  ["Algae", "algae", "Al\u{ad}gae"],
  ["Snail", " SNAIL ", "\u{feff} Snail\u{200b}"],
  ["Pond snail", "pond Snail", "Pond  snail", "Pond\u{a0}snail", "Pond \u{200b}\u{3000}snail"],
  ["Pondsnail", "Pond\u{200b}snail"],
  ["Éphémère", "e\u{301}phe\u{301}me\u{300}re", "E\u{34f}\u{301}phémère"],
  ["Ephemere"],
  ["İnci balığı", "inci balığı", "İNCİ BALIĞI", "INCI BALIĞI", "i\u{307}nci baliği"],
]

fn draw_name(edit rng: Rng) -> Text { pick(edit rng, pick(edit rng, spellings)) }

fn has_twins(names: [Text]) -> Bool { spellings.any(row => names.count(name => row.has(name)) > 1) }

fn lists_twins(listed: [ListedSpecies]) -> Bool {
  has_twins(listed.map(one => copy one.name))
    or listed.any(one => has_twins(one.stages.map(stage => copy stage.name)))
}

// A row that was refused has no id, and is never compared with the server's.
fn added_id(reply: Reply, path: Str) -> Int {
  if reply.status() == 201 { reply.int_at(path) } else { 0 }
}

fn ListedSpecies.add_stage(edit self, id: Int, name: Str) {
  @stages.push(ListedStage { id, species: @id, name, kind: "consumer" })
}

// Asks the server for a random edit, and makes it in `listed` whether or not it's allowed.
fn edit_catalog(class: Class, edit listed: List<ListedSpecies>, edit rng: Rng) -> Reply {
  name = draw_name(edit rng)
  if rng.below(6) == 0 {
    stages = List.filled_by(rng.below(4), _ => draw_name(edit rng))
    reply = post_species(class.ann, name, stages)
    var added = ListedSpecies { id: added_id(reply, "id"), name, stages: [] }
    for at, stage in stages { added.add_stage(added_id(reply, "stages.{at}.id"), stage) }
    if stages.is_empty() { added.add_stage(added_id(reply, "stages.0.id"), name) }
    listed.push(added)
    return reply
  }

  edit species = listed[rng.below(listed.size)]
  match rng.below(4) {
    0 => {
      reply = post_stage(class.ann, species.id, name)
      species.add_stage(added_id(reply, "id"), name)
      reply
    }
    1 => {
      edit stage = species.stages[rng.below(species.stages.size)]
      stage.name = name
      rename_stage(class, stage.id, name)
    }
    else => {
      if species.stages is [only] and only.name == species.name { species.stages[0].name = name }
      species.name = name
      rename_species(class, species.id, name)
    }
  }
}

test "each edit of the list of species does what a model does, or is refused and saves nothing" (
  seed: u64,
) {
  set_time_limit(10m)
  with_distinct_ids(() => {
    class = add_class()
    _ = post_experiment(class.ann, stock_small_pond(class).0.id)
    before = saved_rows(except: [:species, :stages])
    var rng = random.new(seed), listed = catalog_of(class)
    for _ in 0..30 {
      var wanted = copy listed
      reply = edit_catalog(class, edit wanted, edit rng)
      if lists_twins(wanted) {
        expect is_refused(reply, "name_taken")
      } else {
        expect reply.status() is 201 | 204
        listed = wanted
      }

      expect catalog_of(class) == listed
    }

    expect saved_rows(except: [:species, :stages]) == before
  })
}
