// Each season's web, and its chains.
import server/scenarios
import ./helpers {
  Class, add_class, add_link, add_species, names_at, put_kind, put_status, see, see_eating,
  spring_chains, stage_of_new_species, stock_pond, with_server,
}

with scenarios

fn is_first_stage_fed(class: Class, season: Str = "spring") -> Bool {
  class.bo.get("/seasons/{season}/web").json_at("stages.0.is_fed") == "true"
}

test "only approved links of that season feed anyone, and only from a marked food" {
  with_server(() => {
    class = add_class()
    (snail, algae) = (stage_of_new_species(class, "Snail"), stage_of_new_species(class, "Algae"))
    _ = see(class.ann, snail, "winter")
    add_link(class, snail, algae)
    _ = see(class.ann, algae)
    _ = see(class.ann, algae, "winter")

    for (kind, is_fed) in [("consumer", false), ("basic_food", true), ("producer", true)] {
      expect put_kind(class.teacher, algae, kind).status() == 204
      expect is_first_stage_fed(class) == is_fed and not is_first_stage_fed(class, "winter")
    }

    for (status, is_fed) in [("pending", false), ("rejected", false), ("approved", true)] {
      expect put_status(class.teacher, 1, status).status() == 204
      expect is_first_stage_fed(class) == is_fed
    }
  })
}

test "a season's web has what was seen in it, and the food of its approved links" {
  with_server(() => {
    class = add_class()
    shark = stage_of_new_species(class, "Shark")
    algae = stage_of_new_species(class, "Algae")
    tadpole = add_species(class.ann, "Frog", ["adult", "tadpole"]).stages[1]
    expect put_kind(class.teacher, algae, "producer").status() == 204
    add_link(class, tadpole, algae)
    _ = see_eating(class.bo, tadpole, shark)

    web = class.ann.get("/seasons/spring/web")
    expect web.int_at("stages.size") == 2 and web.int_at("stages.0.id") == algae
    expect web.json_at("stages.1")
      == `{"id":4,"species":3,"species_name":"Frog","name":"tadpole",`
        + `"kind":"consumer","foods":[2],"is_fed":true,"shortest_chain":[2,4]}`
    expect class.ann.get("/seasons/summer/web").body == `{"season":"summer","stages":[]}`
    expect class.ann.get("/seasons/monsoon/web").status() == 404
  })
}

test "a season's chains are listed a page at a time" {
  with_server(() => {
    class = add_class()
    _ = stock_pond(class)
    first = class.ann.get("/seasons/spring/chains?limit=2")
    expect first.int_at("items.size") == 2
    expect names_at(first, "items.0") == "Algae, tadpole, Beetle, adult, Heron"
    expect names_at(first, "items.1") == "Algae, Snail, adult, Heron"

    next_page = "/seasons/spring/chains?after={first.text_at("next")}"
    second = class.ann.get(next_page)
    expect second.int_at("items.size") == 1 and not second.contains(`"next"`)
    expect names_at(second, "items.0") == "Dead leaves, Snail, adult, Heron"
    expect class.ann.get("/seasons/winter/chains").int_at("items.size") == 0
    expect class.ann.get("/seasons/spring/chains?after=1-x").status() == 400

    // This is the link from snails to algae.
    expect put_status(class.teacher, 2, "rejected").status() == 204
    expect class.ann.get(next_page).text_at("code") == "web_changed"
  })
}

test "later pages miss a chain that's added before their place, until the list is started again" {
  with_server(() => {
    class = add_class()
    (algae, flea) =
      (stage_of_new_species(class, "Algae"), stage_of_new_species(class, "Water flea"))
    expect put_kind(class.teacher, algae, "producer").status() == 204
    for name in ["Snail", "Tadpole"] { add_link(class, stage_of_new_species(class, name), algae) }
    first = class.ann.get("/seasons/spring/chains?limit=1")
    expect first.int_at("items.size") == 1 and names_at(first, "items.0") == "Algae, Snail"

    add_link(class, flea, algae)
    rest = class.ann.get("/seasons/spring/chains?after={first.text_at("next")}")
    expect rest.int_at("items.size") == 1 and names_at(rest, "items.0") == "Algae, Tadpole"
    expect not rest.contains(`"next"`)
    expect spring_chains(class) == ["Algae, Water flea", "Algae, Snail", "Algae, Tadpole"]
  })
}
