// Adding, marking and deleting species and their stages, and the quota on stages.
import json
import tasks
import server/scenarios
import ./helpers {
  Class, add_class, add_species, is_refused, named, post_species, post_stage, put_kind, with_server,
}

with scenarios

test "a species has separate life stages, or one with its own name" {
  with_server(() => {
    class = add_class()
    frog = add_species(class.ann, "Frog", ["tadpole"])
    _ = add_species(class.bo, "Algae")
    expect post_stage(class.bo, frog.id, "adult").status() == 201

    listed = class.ann.get("/species")
    expect listed.text_at("species.0.stages.0.name") == "tadpole"
    expect listed.text_at("species.0.stages.1.name") == "adult"
    expect listed.json_at("species.1.stages")
      == `[{"id":2,"species":2,"name":"Algae","kind":"consumer"}]`
  })
}

test "only a teacher marks a basic food, renames or deletes" {
  with_server(() => {
    class = add_class()
    algae = add_species(class.ann, "Algea", ["spore", "mat"])
    [spore, mat] = algae.stages else panic("it has two stages")
    expect class.ann.post("/species", `{"name":"Moss","kind":"producer"}`).status() == 400

    for (by, status) in [(class.ann, 403), (class.teacher, 204)] {
      expect put_kind(by, mat, "producer").status() == status
      expect by.put("/species/{algae.id}/name", named("Algae")).status() == status
      expect by.put("/stages/{mat}/name", named("film")).status() == status
      expect by.delete("/stages/{spore}").status() == status
    }

    expect class.bo.get("/species").json_at("species.0")
      == `{"id":1,"name":"Algae","stages":[{"id":2,"species":1,"name":"film","kind":"producer"}]}`
    expect class.teacher.delete("/stages/{mat}").text_at("code") == "last_stage"
    expect class.ann.delete("/species/{algae.id}").status() == 403
    expect class.teacher.delete("/species/{algae.id}").status() == 204
    expect put_kind(class.teacher, mat, "producer").status() == 404
  })
}

// Adds Mayfly, with the stages "instar 1" to "instar 499", and returns its id.
fn fill_all_but_one_place(class: Class) -> Int {
  stages = List.filled_by(499, at => "instar {at + 1}")
  added =
    class.ann.post("/species", json.object().put("name", "Mayfly").put("stages", stages).finish())
  expect added.status() == 201
  added.int_at("id")
}

test "when two pupils want the last place for a stage, only one gets it" {
  with_server(() => {
    class = add_class()
    _ = fill_all_but_one_place(class)
    expect class.ann.post("/species", `{"name":"Frog","stages":["a","b"]}`).text_at("code")
      == "quota"

    pupils = [class.ann, class.bo]
    statuses = tasks.map_index(2, at => pupils[at].post("/species", named("Snail {at}")).status())
    expect statuses.sorted() == [201, 409]
    expect class.ann.get("/species").int_at("species.size") == 2
  })
}

test "a species' name is checked before the quota on stages, and a stage's name after it" {
  with_server(() => {
    class = add_class()
    mayfly = fill_all_but_one_place(class)
    expect is_refused(post_species(class.ann, "Toad", ["egg", "EGG"]), "quota")
    expect is_refused(post_stage(class.ann, mayfly, "INSTAR 1"), "name_taken")

    expect post_species(class.ann, "Toad").status() == 201
    expect is_refused(post_species(class.ann, "TOAD"), "name_taken")
    for name in ["INSTAR 1", "adult"] {
      expect is_refused(post_stage(class.ann, mayfly, name), "quota")
    }
  })
}
