// The tests in this folder run the real server beside a database of its own, on a simulated network
// and clock. Each file has one subject, and this one has the helpers that they share.
import json { Json }
import random { Rng }
import sql
import tasks
import server/db { Schema }
import server/scenarios { Reply, TestClient, as_user, served_routes }
import server/test_db
import ../class_model
import ../database { Migrations }
import ../main

// ## Starting the server

const admin_token: Str = "the admin's token for tests"

fn run_scene(steps: [db.Step], inserts: [Sql], scene: fn()) {
  test_db.run(main.main, steps, settings: ["ADMIN_TOKEN={admin_token}"], inserts: inserts, scene)
}

pub fn with_server(scene: fn()) { run_scene(Migrations.steps, [], scene) }

// The access test knows a row by its number alone. If tables share numbers, it can take one class's
// species 9 for the other's stage 9.
pub fn with_distinct_ids(scene: fn()) {
  offsets: Sql = """
    select setval('class_id_seq', 1000), setval('person_id_seq', 2000),
      setval('species_id_seq', 3000), setval('stage_id_seq', 4000), setval('link_id_seq', 5000),
      setval('observation_id_seq', 6000), setval('experiment_id_seq', 7000)
    """
  run_scene(Migrations.steps, [offsets], scene)
}

// Migrations are only ever added at the end, so each of these stays the same number of them.
pub table OlderDatabase  | step_count: Size {
  before_life_cycles     | 10  // The next is add_stage_grows_from.
  before_expected_stages | 14  // The next is expect_many_observed_stages.
}

// The server starts on an older database that has `rows`, and runs the remaining migrations.
pub fn with_upgraded(older: OlderDatabase, rows: Sql, scene: fn()) {
  run_scene(Migrations.steps[..older.step_count], [rows], scene)
}

// ## Classes and people

pub fn with_token(name: Str, token: Str) -> TestClient {
  as_user(name).with_header("authorization", "Bearer {token}")
}

pub fn admin() -> TestClient { with_token("admin", admin_token) }

pub fn named(name: Str) -> Text { json.object().put("name", name).finish() }

pub data Person { id: Int, client: TestClient }

pub fn enrol(by: TestClient, path: Str, name: Str) -> Person {
  added = by.post(path, named(name))
  Person { id: added.int_at("id"), client: with_token(name, added.text_at("token")) }
}

pub data Class { id: Int, teacher: TestClient, ann: TestClient, bo: TestClient }

pub fn add_class(name: Str = "Year 5") -> Class {
  enrol_class(admin().post("/classes", named(name)).int_at("id"), name)
}

pub fn enrol_class(id: Int, name: Str) -> Class {
  teacher = enrol(admin(), "/classes/{id}/teachers", "{name} teacher").client
  ann = enrol(teacher, "/pupils", "{name} Ann").client
  bo = enrol(teacher, "/pupils", "{name} Bo").client
  Class { id, teacher, ann, bo }
}

// The class's first teacher is `class.teacher`, and this adds another.
pub fn add_teacher(class: Class) -> Person {
  enrol(admin(), "/classes/{class.id}/teachers", "Mr Reed")
}

// ## Sending a request

pub fn post_species(by: TestClient, name: Str, stages: [Str] = []) -> Reply {
  by.post("/species", json.object().put("name", name).put("stages", stages).finish())
}

pub fn post_stage(by: TestClient, species: Int, name: Str) -> Reply {
  by.post("/species/{species}/stages", named(name))
}

pub fn rename_species(class: Class, id: Int, name: Str) -> Reply {
  class.teacher.put("/species/{id}/name", named(name))
}

pub fn rename_stage(class: Class, id: Int, name: Str) -> Reply {
  class.teacher.put("/stages/{id}/name", named(name))
}

pub fn put_kind(by: TestClient, stage: Int, kind: Str) -> Reply {
  by.put("/stages/{stage}/kind", json.object().put("kind", kind).finish())
}

pub fn put_join(by: TestClient, stage: Int, earlier: Int) -> Reply {
  by.put("/stages/{stage}/grows_from", json.object().put("stage", earlier).finish())
}

pub fn delete_join(by: TestClient, stage: Int) -> Reply { by.delete("/stages/{stage}/grows_from") }

pub fn see(by: TestClient, stage: Int, season: Str = "spring") -> Reply {
  by.post("/observations", json.object().put("season", season).put("stage", stage).finish())
}

pub fn see_eating(by: TestClient, eater: Int, food: Int, season: Str = "spring") -> Reply {
  seen = json.object().put("season", season).put("stage", eater).put("eating", food)
  by.post("/observations", seen.finish())
}

pub fn see_with_note(by: TestClient, eater: Int, food: Int, note: Str) -> Reply {
  seen = json.object().put("season", "spring").put("stage", eater).put("eating", food)
  by.post("/observations", seen.put("note", note).finish())
}

pub fn put_status(by: TestClient, link: Int, status: Str) -> Reply {
  by.put("/links/{link}/status", json.object().put("status", status).finish())
}

pub fn post_approvals(by: TestClient, seen_by: Int? = none, season: Str = "spring") -> Reply {
  body = seen_by.map(people => json.object().put("seen_by", people).finish()) else `{}`
  by.post("/seasons/{season}/approvals", body)
}

// The request leaves `span` out unless it's given.
pub fn post_experiment(
  by: TestClient,
  species: Int,
  prediction: [Int] = [],
  span: Str? = none,
  season: Str = "spring",
) -> Reply {
  var body = json.object().put("season", season).put("species", species)
  if span is some(given) { body = body.put("span", given) }
  by.post("/experiments", body.put("prediction", prediction).finish())
}

// ## Reading a reply

pub fn is_refused(reply: Reply, code: Str) -> Bool {
  reply.status() == 409 and reply.text_at("code") == code
}

pub fn is_bad_field(reply: Reply, field: Str) -> Bool {
  reply.status() == 400 and reply.text_at("field") == field
}

pub fn expect_approvals(reply: Reply, approved: [Int], pending: [Int]) {
  expect reply.status() == 200
  expect reply.body == json.object().put("approved", approved).put("pending", pending).finish()
}

// The names in a list of stages.
pub fn names_at(reply: Reply, path: Str) -> Text {
  List.filled_by(reply.int_at("{path}.size"), at => reply.text_at("{path}.{at}.name")).join(", ")
}

pub fn waves_in(reply: Reply) -> List<Text> {
  List.filled_by(reply.int_at("outcome.waves.size"), at => {
    expect reply.int_at("outcome.waves.{at}.wave") == at + 1
    names_at(reply, "outcome.waves.{at}.lost")
  })
}

// Each is like "hunger: spawn, Snake".
pub fn caused_waves(reply: Reply) -> List<Text> {
  waves = waves_in(reply)
  List.filled_by(waves.size, at => "{reply.text_at("outcome.waves.{at}.cause")}: {waves[at]}")
}

// The names in a prediction's three lists.
pub fn marks_in(reply: Reply) -> List<Text> {
  ["right", "wrong", "missed"].map(list => names_at(reply, "outcome.prediction.{list}"))
}

// ## Reading a class's work

pub data ListedStage is Json {
  id: Int,
  species: Int,
  name: Text,
  kind: Text,
  grows_from: Int? = none,
}

pub data ListedSpecies is Json { id: Int, name: Text, stages: List<ListedStage> }

pub fn catalog_of(class: Class) -> List<ListedSpecies> {
  json.decode<List<ListedSpecies>>(class.bo.get("/species").json_at("species"))
}

pub fn listed_links(class: Class) -> List<class_model.Link> {
  json.decode<List<class_model.Link>>(class.bo.get("/links").json_at("items"))
}

pub fn link_statuses(class: Class) -> List<Text> {
  listed_links(class).map(link => copy link.status)
}

pub data WebStage is Json { name: Text, lives_on: Int?, is_fed: Bool }

pub fn web_stages(class: Class, season: Str = "spring") -> List<WebStage> {
  json.decode<List<WebStage>>(class.bo.get("/seasons/{season}/web").json_at("stages"))
}

pub fn unfed_names(class: Class, season: Str = "spring") -> Text {
  web_stages(class, season)
    .filter(stage => not stage.is_fed)
    .map(stage => copy stage.name)
    .join(", ")
}

data ChainEntry is Json { name: Text, grown: Bool = false }

pub fn spring_chains(class: Class) -> List<Text> {
  items = class.bo.get("/seasons/spring/chains").json_at("items")
  json.decode<List<List<ChainEntry>>>(items).map(chain => {
    chain.map(entry => entry.name + if entry.grown { " (grown)" } else { "" }).join(", ")
  })
}

pub table Table | query: Sql {
  classes       | "select * from class order by id"
  people        | "select id, class_id, name, role, token_hash::text from person order by id"
  species       | "select * from species order by id"
  stages        | "select * from stage order by id"
  links         | "select * from link order by id"
  observations  | "select * from observation order by id"
  experiments   | "select * from experiment order by id"
}

pub fn Table.rows(self) -> List<List<Text?>> { test_db.rows(@query) }

// Each table's rows, to compare before and after something that shouldn't change them.
pub fn saved_rows(except: [Table] = []) -> List<List<List<Text?>>> {
  Table.all.filter(one => not except.has(one)).map(one => one.rows())
}

// ## Stocking a pond

pub data Species { id: Int, stages: List<Int> }

pub fn add_species(by: TestClient, name: Str, stages: [Str] = []) -> Species {
  added = post_species(by, name, stages)
  Species {
    id: added.int_at("id"),
    stages: List.filled_by(max(stages.size, 1), at => added.int_at("stages.{at}.id")),
  }
}

// Ann adds a species that has just one stage.
pub fn stage_of_new_species(class: Class, name: Str) -> Int {
  add_species(class.ann, name).stages[0]
}

pub fn add_link(class: Class, eater: Int, food: Int, season: Str = "spring") {
  expect see_eating(class.ann, eater, food, season).status() == 201
  link = class.teacher.get("/links?status=pending").int_at("items.0.id")
  expect put_status(class.teacher, link, "approved").status() == 204
}

// A snail that eats algae, which is a producer.
pub fn stock_small_pond(class: Class) -> (Species, Species) {
  (algae, snail) = (add_species(class.ann, "Algae"), add_species(class.ann, "Snail"))
  expect put_kind(class.teacher, algae.stages[0], "producer").status() == 204
  add_link(class, snail.stages[0], algae.stages[0])
  (algae, snail)
}

pub data Pond { algae: Species, frog: Species, snail: Species, beetle: Species, heron: Species }

// Tadpoles and snails eat algae. Beetles eat tadpoles, adult frogs eat beetles and snails, and
// herons eat adult frogs. Snails also eat dead leaves.
pub fn stock_pond(class: Class) -> Pond {
  pond = Pond {
    algae: add_species(class.ann, "Algae"),
    frog: add_species(class.ann, "Frog", ["tadpole", "adult"]),
    snail: add_species(class.ann, "Snail"),
    beetle: add_species(class.bo, "Beetle"),
    heron: add_species(class.bo, "Heron"),
  }

  leaves = stage_of_new_species(class, "Dead leaves")
  (algae, snail, beetle) = (pond.algae.stages[0], pond.snail.stages[0], pond.beetle.stages[0])
  (tadpole, frog) = (pond.frog.stages[0], pond.frog.stages[1])
  expect put_kind(class.teacher, algae, "producer").status() == 204
  expect put_kind(class.teacher, leaves, "basic_food").status() == 204
  for (eater, food) in [
    (tadpole, algae),
    (snail, algae),
    (snail, leaves),
    (beetle, tadpole),
    (frog, beetle),
    (frog, snail),
    (pond.heron.stages[0], frog),
  ] {
    add_link(class, eater, food)
  }

  pond
}

pub data LivingPond {
  algae: Species,
  midge: Species,
  frog: Species,
  newt: Species,
  larva: Int,
  pupa: Int,
  adult_midge: Int,
  spawn: Int,
  tadpole: Int,
  adult_frog: Int,
}

// Midges grow in a line, and frogs in a circle. Nobody has seen a pupa.
fn stock_living_pond(class: Class) -> LivingPond {
  (algae, leaves) = (add_species(class.ann, "Algae"), stage_of_new_species(class, "Dead leaves"))
  midge = add_species(class.ann, "Midge", ["larva", "pupa", "adult midge"])
  frog = add_species(class.ann, "Frog", ["spawn", "tadpole", "adult frog"])
  (newt, snake) = (add_species(class.ann, "Newt"), stage_of_new_species(class, "Snake"))
  [larva, pupa, adult_midge] = midge.stages else panic("it has three stages")
  [spawn, tadpole, adult_frog] = frog.stages else panic("it has three stages")
  expect put_kind(class.teacher, algae.stages[0], "producer").status() == 204
  expect put_kind(class.teacher, leaves, "basic_food").status() == 204
  for (eater, food) in [
    (larva, leaves),
    (tadpole, algae.stages[0]),
    (adult_frog, adult_midge),
    (newt.stages[0], spawn),
    (snake, adult_frog),
  ] {
    add_link(class, eater, food)
  }

  for (stage, earlier) in [
    (pupa, larva),
    (adult_midge, pupa),
    (tadpole, spawn),
    (adult_frog, tadpole),
    (spawn, adult_frog),
  ] {
    expect put_join(class.teacher, stage, earlier).status() == 204
  }

  for stage in [pupa, adult_midge, spawn] {
    expect put_kind(class.teacher, stage, "non_feeding").status() == 204
  }

  LivingPond { algae, midge, frog, newt, larva, pupa, adult_midge, spawn, tadpole, adult_frog }
}

pub fn with_living_pond(scene: fn(Class, LivingPond)) {
  with_server(() => {
    class = add_class()
    scene(class, stock_living_pond(class))
  })
}

// The larva eats spawn in place of dead leaves.
pub fn close_the_circle(class: Class, pond: LivingPond) {
  expect put_status(class.teacher, 1, "rejected").status() == 204
  add_link(class, pond.larva, pond.spawn)
}

// ## Requests that are under way

pub fn after(delay: Duration, send: fn() -> Reply) -> Reply {
  _ = tasks.sleep(delay)
  send()
}

// The method and a path of each route that takes a teacher's or a pupil's token.
pub fn class_routes() -> List<(Text, Text)> {
  routes = served_routes().filter(((_, pattern)) => {
    not ["/classes", "/teachers", "/healthz"].any(prefix => pattern.starts_with(prefix))
  })

  expect not routes.is_empty()
  routes.map(((method, pattern)) => {
    (copy method, pattern.replace(":season", "spring").replace(":id", "2"))
  })
}

// Until `scene` ends, a request that saves an observation has to wait, with its class's lock held.
pub fn with_observations_held_up(scene: fn()) {
  var patient = test_db.of_scene()
  patient.idle_transaction_timeout = none
  with db.Pool = db.new_pool(), db.Db = patient {
    db.transaction_no_retry(tx => {
      _ = tx.execute_and_count("lock table observation in exclusive mode")
      scene()
    })
  }
}

// ## Generated tests

pub fn pick<T: Copy + Owned>(edit rng: Rng, choices: [T]) -> T {
  copy choices[rng.below(choices.size)]
}
