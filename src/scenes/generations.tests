// Experiments that look further ahead, over generations.
import server/scenarios { Reply }
import ./helpers {
  caused_waves, close_the_circle, delete_join, is_bad_field, marks_in, names_at, post_experiment,
  post_stage, put_join, put_kind, saved_rows, see, with_living_pond,
}

with scenarios

test "losing midges starves the frogs now, and leaves no tadpoles later" {
  with_living_pond((class, pond) => {
    (guesses, before) = ([pond.adult_frog, pond.tadpole], saved_rows(except: [:experiments]))
    now = post_experiment(class.ann, pond.midge.id, guesses)
    expect caused_waves(now) == ["hunger: adult frog", "hunger: spawn, Snake", "hunger: Newt"]
    expect marks_in(now) == ["adult frog", "tadpole", "spawn, Snake, Newt"]

    later = post_experiment(class.ann, pond.midge.id, guesses, span: "generations")
    expect caused_waves(later) == caused_waves(now) + ["no_young: tadpole"]
    expect marks_in(later) == ["adult frog, tadpole", "", "spawn, Snake, Newt"]
    expect saved_rows(except: [:experiments]) == before

    for at, (ran, span) in [(now, "now"), (later, "generations")] {
      expect ran.text_at("span") == span
      expect class.ann.get("/experiments/{ran.int_at("id")}").body == ran.body
      expect class.ann.get("/experiments").text_at("items.{at}.span") == span
    }
  })
}

const waves_without_algae: List<Text> = [
  "hunger: tadpole",
  "no_young: adult frog",
  "hunger: spawn, Snake",
  "hunger: Newt",
]

test "frogs don't outlive their tadpoles, and a later join or kind alters no saved experiment" {
  with_living_pond((class, pond) => {
    expect caused_waves(post_experiment(class.ann, pond.algae.id, span: "now"))
      == ["hunger: tadpole"]
    ran = post_experiment(class.ann, pond.algae.id, span: "generations")
    expect caused_waves(ran) == waves_without_algae

    expect delete_join(class.teacher, pond.adult_frog).status() == 204
    expect caused_waves(post_experiment(class.ann, pond.algae.id, span: "generations"))
      == ["hunger: tadpole"]
    expect put_kind(class.teacher, pond.spawn, "consumer").status() == 204
    expect class.ann.get("/experiments/{ran.int_at("id")}").body == ran.body
  })
}

test "a stage whose young were all unfed to begin with isn't lost for want of them" {
  with_living_pond((class, pond) => {
    close_the_circle(class, pond)
    expect caused_waves(post_experiment(class.ann, pond.newt.id, span: "generations")).is_empty()

    ran = post_experiment(class.ann, pond.algae.id, span: "generations")
    expect caused_waves(ran) == ["hunger: tadpole"]
    expect names_at(ran, "outcome.already_unfed")
      == "larva, adult midge, spawn, adult frog, Newt, Snake"
  })
}

test "an absent or unfed stage is passed over, and even a basic food needs its earlier stage" {
  with_living_pond((class, pond) => {
    froglet = post_stage(class.ann, pond.frog.id, "froglet").int_at("id")
    expect put_join(class.teacher, froglet, pond.tadpole).status() == 204
    expect put_join(class.teacher, pond.adult_frog, froglet).status() == 204
    expect caused_waves(post_experiment(class.ann, pond.algae.id, span: "generations"))
      == waves_without_algae

    _ = see(class.ann, froglet)
    ran = post_experiment(class.ann, pond.algae.id, span: "generations")
    expect caused_waves(ran) == waves_without_algae
    expect names_at(ran, "outcome.already_unfed") == "froglet"

    expect put_kind(class.teacher, pond.spawn, "basic_food").status() == 204
    expect caused_waves(post_experiment(class.ann, pond.algae.id, span: "generations")) == [
      "hunger: tadpole",
      "no_young: adult frog",
      "hunger: Snake",
      "no_young: spawn",
      "hunger: Newt",
    ]
  })
}

test "any other span is refused by name" {
  with_living_pond((class, _) => {
    for span in [`"year"`, `"Now"`, `""`, "1", "null", "[]", `{"year":1}`] {
      refused = class.ann.post(
        "/experiments",
        `{"season":"spring","species":1,"prediction":[],"span":` + span + "}",
      )
      expect is_bad_field(refused, "span")
    }

    expect class.teacher.get("/experiments").int_at("items.size") == 0
  })
}
