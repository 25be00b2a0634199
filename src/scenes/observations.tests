// Recording and listing observations.
import server/scenarios
import ./helpers {
  add_class, is_bad_field, see, see_eating, see_with_note, stage_of_new_species, with_server,
}

with scenarios

test "pupils record what they find, and only of their own class's stages" {
  with_server(() => {
    class = add_class()
    (snail, algae) = (stage_of_new_species(class, "Snail"), stage_of_new_species(class, "Algae"))
    stranger = stage_of_new_species(add_class("Year 6"), "Newt")
    seen = class.ann.post("/observations", `{"season":"winter","stage":1,"note":"Under a leaf"}`)
    expect seen.int_at("observer") == 2 and seen.text_at("note") == "Under a leaf"
    expect see_eating(class.bo, snail, algae).status() == 201

    expect class.bo.get("/observations").int_at("items.size") == 2
    expect class.bo.get("/observations?season=winter").int_at("items.size") == 1
    expect class.bo.get("/observations?stage={algae}").int_at("items.size") == 1
    expect class.bo.get("/observations?season=winter&stage={algae}").int_at("items.size") == 0

    expect is_bad_field(see(class.ann, stranger), "stage")
    expect is_bad_field(see_eating(class.ann, snail, stranger), "eating")
    expect see(class.ann, snail, "monsoon").status() == 400
  })
}

test "a note that has a NUL or is too long is refused by name, and nothing is added" {
  with_server(() => {
    class = add_class()
    (snail, algae) = (stage_of_new_species(class, "Snail"), stage_of_new_species(class, "Algae"))
    for (note, why) in [
      ("a".repeat(1_001), "note: must have at most 1000 characters"),
      ("a\u{0}b", "note: can't have a NUL character"),
    ] {
      refused = see_with_note(class.ann, snail, algae, note)
      expect is_bad_field(refused, "note") and refused.text_at("error") == why
    }

    for list in ["/observations", "/links"] { expect class.ann.get(list).int_at("items.size") == 0 }
  })
}

test "a retry doesn't record an observation twice, even if a reply is lost" {
  with_server(() => {
    class = add_class()
    (ann, snail) =
      (class.ann.with_header("idempotency-key", "k"), stage_of_new_species(class, "Snail"))
    _ = simulate(only: [:lost_reply], () => see(ann, snail))
    expect see(ann, snail).status() == 201
    expect class.bo.get("/observations").int_at("items.size") == 1
  })
}
