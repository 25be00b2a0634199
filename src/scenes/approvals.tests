// Approving a season's links in one go.
import json
import tasks
import server/scenarios
import ./helpers {
  Class, add_class, add_teacher, expect_approvals, is_bad_field, is_refused, link_statuses,
  post_approvals, post_experiment, put_kind, put_status, saved_rows, see, see_eating,
  stage_of_new_species, unfed_names, waves_in, web_stages, with_server,
}

with scenarios

data Dip { algae: Int, flea: Int, tadpole: Int, beetle: Int, newt: Int }

// Links 1 to 3 are pending, 4 is rejected and 5 is approved. Link 6 is pending in summer. Each
// species has the same id as its one stage.
fn with_pond_dip(scene: fn(Class, Dip)) {
  with_server(() => {
    class = add_class()
    Class { teacher, ann, bo, .. } = class
    dip = Dip {
      algae: stage_of_new_species(class, "Algae"),
      flea: stage_of_new_species(class, "Water flea"),
      tadpole: stage_of_new_species(class, "Tadpole"),
      beetle: stage_of_new_species(class, "Beetle"),
      newt: stage_of_new_species(class, "Newt"),
    }

    expect put_kind(teacher, dip.algae, "producer").status() == 204
    for by in [ann, bo] { _ = see_eating(by, dip.flea, dip.algae) }
    for _ in 0..3 { _ = see_eating(ann, dip.tadpole, dip.algae) }
    for by in [bo, teacher] { _ = see_eating(by, dip.beetle, dip.tadpole) }
    for by in [ann, bo] { _ = see_eating(by, dip.newt, dip.algae) }
    for by in [ann, bo] { _ = see_eating(by, dip.newt, dip.flea) }
    _ = see_eating(bo, dip.tadpole, dip.algae, "summer")
    _ = see(bo, dip.tadpole)
    expect put_status(teacher, 4, "rejected").status() == 204
    expect put_status(teacher, 5, "approved").status() == 204
    scene(class, dip)
  })
}

test "a teacher approves in one go the links that enough different people saw" {
  with_pond_dip((class, _) => {
    expect_approvals(post_approvals(class.teacher, seen_by: 2), [1, 3], pending: [2])
    expect link_statuses(class)
      == ["approved", "pending", "approved", "rejected", "approved", "pending"]
    expect web_stages(class).size == 5 and unfed_names(class) == "Tadpole, Beetle"
    expect_approvals(post_approvals(class.teacher, seen_by: 2), [], pending: [2])
  })
}

test "approving in one go alters no observation or saved experiment, and a new one sees it" {
  with_pond_dip((class, dip) => {
    ran = post_experiment(class.ann, dip.flea)
    before = class.ann.get("/observations").body
    expect_approvals(post_approvals(class.teacher), [1, 2, 3], pending: [])
    expect class.ann.get("/experiments/{ran.int_at("id")}").body == ran.body
    expect class.ann.get("/observations").body == before
    expect waves_in(post_experiment(class.ann, dip.algae))
      == ["Water flea, Tadpole", "Beetle, Newt"]
  })
}

test "approving in one go counts the observations as they stand, and sets no rule for later" {
  with_pond_dip((class, dip) => {
    for seen_by in [3, Int.max_value()] {
      expect_approvals(post_approvals(class.teacher, seen_by), [], pending: [1, 2, 3])
    }

    expect class.teacher.delete("/observations/2").status() == 204  // This is Bo's, of link 1.
    expect_approvals(post_approvals(class.teacher, seen_by: 2), [3], pending: [1, 2])

    expect see_eating(class.bo, dip.tadpole, dip.algae).status() == 201
    expect link_statuses(class)[1] == "pending"
    expect_approvals(post_approvals(class.teacher, seen_by: 2), [2], pending: [1])
  })
}

test "approving in one go touches no other season or class" {
  with_pond_dip((class, _) => {
    expect_approvals(post_approvals(class.teacher, season: "winter"), [], pending: [])
    expect_approvals(post_approvals(class.teacher, season: "summer"), [6], pending: [])
    expect_approvals(post_approvals(add_class("Year 6").teacher), [], pending: [])
    expect link_statuses(class)
      == ["pending", "pending", "pending", "rejected", "approved", "approved"]
  })
}

test "a retry of approving in one go gets the first reply, and approves nothing again" {
  with_pond_dip((class, _) => {
    teacher = class.teacher.with_header("idempotency-key", "k")
    _ = simulate(only: [:lost_reply], () => post_approvals(teacher))
    expect_approvals(post_approvals(teacher), [1, 2, 3], pending: [])

    expect put_status(class.teacher, 1, "pending").status() == 204
    expect_approvals(post_approvals(teacher), [1, 2, 3], pending: [])
    expect link_statuses(class)[..3] == ["pending", "approved", "approved"]
  })
}

test "approving in one go needs a teacher, a season and a whole number of people" {
  with_pond_dip((class, _) => {
    before = saved_rows()
    expect post_approvals(class.ann).status() == 403
    expect post_approvals(class.teacher, season: "fall").status() == 404
    for seen_by in ["0", "-1", "1.5", `"2"`, "null", "true", "[2]", `{}`] {
      refused = class.teacher.post("/seasons/spring/approvals", `{"seen_by":` + seen_by + "}")
      expect is_bad_field(refused, "seen_by")
    }

    // A misspelled field isn't taken for `{}`, which would approve everything.
    expect class.teacher.post("/seasons/spring/approvals", `{"seenby":2}`).status() == 400
    expect saved_rows() == before
  })
}

test "a number of people may be written as 2.0, but not with an exponent or beyond 64 bits" {
  with_server(() => {
    (class, path) = (add_class(), "/seasons/spring/approvals")
    (algae, snail) = (stage_of_new_species(class, "Algae"), stage_of_new_species(class, "Snail"))
    expect see_eating(class.ann, snail, algae).status() == 201
    for body in [`{"seen_by":1e0}`, `{"seen_by":9223372036854775808}`] {
      expect is_bad_field(class.teacher.post(path, body), "seen_by")
    }

    expect_approvals(class.teacher.post(path, `{"seen_by":2.0}`), [], pending: [1])
    expect see_eating(class.bo, snail, algae).status() == 201
    expect_approvals(class.teacher.post(path, `{"seen_by":2.0}`), [1], pending: [])
  })
}

test "approving in one go leaves a link pending if its eater doesn't feed" {
  with_pond_dip((class, dip) => {
    // It's the eater in link 2, and the food in link 3.
    expect put_kind(class.teacher, dip.tadpole, "non_feeding").status() == 204
    expect_approvals(post_approvals(class.teacher), [1, 3], pending: [2])

    expect put_kind(class.teacher, dip.tadpole, each("consumer", "producer", "basic_food")).status()
      == 204
    expect_approvals(post_approvals(class.teacher), [2], pending: [])
  })
}

test "when two teachers approve in one go at once, no link is listed twice and a rejection stands" {
  with_pond_dip((class, _) => {
    colleague = add_teacher(class).client
    replies = simulate(only: [], () => tasks.map_index(3, at => match at {
      0 => post_approvals(class.teacher)
      1 => post_approvals(colleague)
      else => put_status(colleague, 3, "rejected")
    }))

    // Link 3 is listed if it was approved before it was rejected.
    approved = replies[..2].flat_map(reply => json.decode<List<Int>>(reply.json_at("approved")))
    expect approved is [1, 2] | [1, 2, 3]
    expect link_statuses(class)[..4] == ["approved", "approved", "rejected", "rejected"]
  })
}

test "if an eater is marked as not feeding as links are approved in one go, one comes first" {
  with_pond_dip((class, dip) => {
    colleague = add_teacher(class).client
    replies = simulate(only: [], () => tasks.map_index(2, at => match at {
      0 => post_approvals(class.teacher)
      else => put_kind(colleague, dip.tadpole, "non_feeding")
    }))

    if replies[1].status() == 204 {
      expect_approvals(replies[0], [1, 3], pending: [2])
    } else {
      expect is_refused(replies[1], "does_not_feed")
      expect_approvals(replies[0], [1, 2, 3], pending: [])
    }
  })
}
