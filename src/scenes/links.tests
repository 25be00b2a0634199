// The links that observations propose, and a teacher's decisions on them.
import tasks
import server/scenarios
import ./helpers {
  add_class, add_link, add_species, is_refused, listed_links, put_status, see_eating,
  stage_of_new_species, with_server,
}

with scenarios

test "only a teacher decides on a link, and seeing it again doesn't undo that" {
  with_server(() => {
    class = add_class()
    (snail, algae) = (stage_of_new_species(class, "Snail"), stage_of_new_species(class, "Algae"))
    _ = see_eating(class.ann, algae, snail)
    expect put_status(class.ann, 1, "approved").status() == 403
    expect put_status(class.teacher, 1, "rejected").status() == 204
    _ = see_eating(class.bo, algae, snail)
    _ = see_eating(class.bo, algae, snail, "summer")

    expect class.ann.get("/links?season=spring").json_at("items")
      == `[{"id":1,"season":"spring","eater":2,"food":1,"status":"rejected","observations":2}]`
    expect class.ann.get("/links?status=pending").text_at("items.0.season") == "summer"
  })
}

test "a link goes with its last observation, and an observed stage can't be deleted" {
  with_server(() => {
    class = add_class()
    (snail, algae) = (add_species(class.ann, "Snail"), add_species(class.ann, "Algae"))
    seen =
      [class.ann, class.bo].map(by => see_eating(by, snail.stages[0], algae.stages[0]).int_at("id"))
    expect class.ann.delete("/observations/{seen[0]}").status() == 403

    for at, id in seen {
      expect is_refused(class.teacher.delete("/species/{snail.id}"), "observed")
      expect is_refused(class.teacher.delete("/species/{algae.id}"), "observed")
      expect class.teacher.delete("/observations/{id}").status() == 204
      expect class.ann.get("/links").int_at("items.size") == 1 - at
    }

    expect class.teacher.delete("/species/{algae.id}").status() == 204
  })
}

test "a rejection goes with its link's last observation" {
  with_server(() => {
    class = add_class()
    (algae, snail) = (stage_of_new_species(class, "Algae"), stage_of_new_species(class, "Snail"))
    seen = see_eating(class.ann, algae, snail).int_at("id")
    expect put_status(class.teacher, 1, "rejected").status() == 204
    expect class.teacher.delete("/observations/{seen}").status() == 204
    expect listed_links(class).is_empty()

    expect see_eating(class.ann, algae, snail).status() == 201
    expect class.ann.get("/links").json_at("items")
      == `[{"id":2,"season":"spring","eater":1,"food":2,"status":"pending","observations":1}]`
  })
}

test "pupils who see the same thing at once propose one link" {
  with_server(() => {
    class = add_class()
    (snail, algae) = (stage_of_new_species(class, "Snail"), stage_of_new_species(class, "Algae"))
    people = [class.ann, class.bo, class.teacher]
    statuses = tasks.map_index(3, at => see_eating(people[at], snail, algae).status())
    expect statuses == [201, 201, 201]

    links = class.ann.get("/links")
    expect links.int_at("items.size") == 1 and links.int_at("items.0.observations") == 3
  })
}

test "a link that's seen again as its last observation is deleted still has an observation" {
  with_server(() => {
    class = add_class()
    (snail, algae) = (stage_of_new_species(class, "Snail"), stage_of_new_species(class, "Algae"))
    add_link(class, snail, algae)
    statuses = simulate(only: [], () => tasks.map_index(3, at => match at {
      0 => class.teacher.delete("/observations/1").status()
      1 => see_eating(class.bo, snail, algae).status()
      else => class.ann.get("/seasons/spring/web").status()
    }))

    expect statuses == [204, 201, 200]

    links = class.ann.get("/links")
    expect links.int_at("items.size") == 1 and links.int_at("items.0.observations") == 1
  })
}
