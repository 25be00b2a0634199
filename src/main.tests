// These tests run the real server beside an empty database, on a simulated network and clock.
import json
import keys { FakeKeys }
import server/db { Schema }
import server/scenarios { TestClient, anonymous, as_user }
import server/test_db

with scenarios

const admin_token: Str = "the admin's token for tests"

// The test database accepts any client, so its password is empty.
with Keys, KeyChecks =
  FakeKeys.with_keys([("DATABASE_URL", "".bytes), ("ADMIN_TOKEN", admin_token.bytes)])

fn with_server(scene: fn()) { test_db.run(main, database.Migrations.steps, scene) }

fn with_token(name: Str, token: Str) -> TestClient {
  as_user(name).with_header("authorization", "Bearer {token}")
}

fn admin() -> TestClient { with_token("admin", admin_token) }

fn named(name: Str) -> Text { json.object().put("name", name).finish() }

// ## Classes and people

test "only the admin adds a class" {
  with_server(() => {
    expect admin().post("/classes", named("Year 5")).text_at("name") == "Year 5"
    expect admin().post("/classes", named(" ")).status() == 400
    expect anonymous().post("/classes", named("Year 6")).status() == 401
    expect with_token("guess", "not the token").post("/classes", named("Year 6")).status() == 401
  })
}

data Person { id: Int, client: TestClient }

fn enrol(by: TestClient, path: Str, name: Str) -> Person {
  added = by.post(path, named(name))
  Person { id: added.int_at("id"), client: with_token(name, added.text_at("token")) }
}

data Class { id: Int, teacher: TestClient, ann: TestClient, bo: TestClient }

fn add_class(name: Str = "Year 5") -> Class {
  id = admin().post("/classes", named(name)).int_at("id")
  teacher = enrol(admin(), "/classes/{id}/teachers", "{name} teacher").client
  ann = enrol(teacher, "/pupils", "{name} Ann").client
  bo = enrol(teacher, "/pupils", "{name} Bo").client
  Class { id, teacher, ann, bo }
}

test "the admin adds teachers, and a teacher adds pupils" {
  with_server(() => {
    (class, _) = (add_class(), add_class("Year 6"))
    people = class.ann.get("/people")
    expect people.int_at("people.size") == 3
    expect people.json_at("people.1") == `{"id":2,"name":"Year 5 Ann","role":"pupil"}`
    expect admin().get("/classes").int_at("items.size") == 2
    expect admin().get("/classes/{class.id}/teachers").int_at("people.size") == 1

    expect class.ann.post("/pupils", named("Cy")).status() == 403
    expect class.teacher.post("/classes/{class.id}/teachers", named("Cy")).status() == 403
    expect admin().post("/classes/99/teachers", named("Cy")).status() == 404
    expect admin().get("/people").status() == 403
  })
}

test "a new token ends the last one" {
  with_server(() => {
    class = add_class()
    token = class.teacher.post("/pupils/2/token", "").text_at("token")
    expect class.ann.get("/people").status() == 401
    expect with_token("ann", token).get("/people").status() == 200

    // A teacher can't take over a colleague's place.
    colleague = enrol(admin(), "/classes/{class.id}/teachers", "Mr Reed")
    expect class.teacher.post("/pupils/{colleague.id}/token", "").status() == 404
    expect admin().post("/teachers/{colleague.id}/token", "").status() == 201
    expect colleague.client.get("/people").status() == 401
  })
}

// ## Species

data Species { id: Int, stages: List<Int> }

fn add_species(by: TestClient, name: Str, stages: [Str] = []) -> Species {
  added = by.post("/species", json.object().put("name", name).put("stages", stages).finish())
  Species {
    id: added.int_at("id"),
    stages: List.filled_by(max(stages.size, 1), at => added.int_at("stages.{at}.id")),
  }
}

fn mark(by: TestClient, stage: Int, kind: Str) -> Int {
  by.put("/stages/{stage}/kind", json.object().put("kind", kind).finish()).status()
}

test "a species has separate life stages, or one with its own name" {
  with_server(() => {
    class = add_class()
    frog = add_species(class.ann, "Frog", ["tadpole"])
    _ = add_species(class.bo, "Algae")
    expect class.bo.post("/species/{frog.id}/stages", named("adult")).status() == 201

    listed = class.ann.get("/species")
    expect listed.text_at("species.0.stages.0.name") == "tadpole"
    expect listed.text_at("species.0.stages.1.name") == "adult"
    expect listed.json_at("species.1.stages")
      == `[{"id":2,"species":2,"name":"Algae","kind":"consumer"}]`
  })
}

test "a name is used once, whatever its case" {
  with_server(() => {
    class = add_class()
    (frog, newt) =
      (add_species(class.ann, "Frog", ["tadpole", "adult"]), add_species(class.bo, "Newt"))
    for refused in [
      class.bo.post("/species", named(" FROG ")),
      class.bo.post("/species", `{"name":"Toad","stages":["egg","Egg"]}`),
      class.bo.post("/species/{frog.id}/stages", named("Tadpole")),
      class.teacher.put("/species/{newt.id}/name", named("frog")),
      class.teacher.put("/stages/{frog.stages[1]}/name", named("tadpole")),
    ] {
      expect refused.status() == 409 and refused.text_at("code") == "name_taken"
    }

    expect class.ann.get("/species").int_at("species.size") == 2
    expect add_class("Year 6").ann.post("/species", named("Frog")).status() == 201
  })
}

test "only a teacher marks a basic food, renames or deletes" {
  with_server(() => {
    class = add_class()
    algae = add_species(class.ann, "Algea", ["spore", "mat"])
    [spore, mat] = algae.stages else panic("it has two stages")
    expect class.ann.post("/species", `{"name":"Moss","kind":"producer"}`).status() == 400

    for (by, status) in [(class.ann, 403), (class.teacher, 204)] {
      expect mark(by, mat, "producer") == status
      expect by.put("/species/{algae.id}/name", named("Algae")).status() == status
      expect by.put("/stages/{mat}/name", named("film")).status() == status
      expect by.delete("/stages/{spore}").status() == status
    }

    expect class.bo.get("/species").json_at("species.0")
      == `{"id":1,"name":"Algae","stages":[{"id":2,"species":1,"name":"film","kind":"producer"}]}`
    expect class.teacher.delete("/stages/{mat}").text_at("code") == "last_stage"
    expect class.ann.delete("/species/{algae.id}").status() == 403
    expect class.teacher.delete("/species/{algae.id}").status() == 204
    expect mark(class.teacher, mat, "producer") == 404
  })
}
