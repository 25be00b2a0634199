// What every route refuses: text that can't be saved, and a write that has a query.
import server/scenarios { Reply, anonymous, served_routes }
import ./helpers {
  Class, Species, add_class, add_species, admin, expect_approvals, is_bad_field, link_statuses,
  named, post_approvals, post_species, post_stage, rename_species, rename_stage, saved_rows,
  see_eating, see_with_note, stage_of_new_species, with_server, with_token,
}

with scenarios

// ## Text that someone typed

// Sends `text` in each field that saves what someone typed, and returns the fields and the replies.
fn send_in_each_field(class: Class, snail: Species, text: Str) -> List<(Text, Reply)> {
  stage = snail.stages[0]
  [
    ("name", admin().post("/classes", named(text))),
    ("name", admin().post("/classes/{class.id}/teachers", named(text))),
    ("name", class.teacher.post("/pupils", named(text))),
    ("name", post_species(class.ann, text)),
    ("stages[0]", post_species(class.ann, "Newt", [text])),
    ("name", post_stage(class.ann, snail.id, text)),
    ("name", rename_species(class, snail.id, "2{text}")),
    ("name", rename_stage(class, stage, "2{text}")),
    ("note", see_with_note(class.ann, stage, stage, text)),
  ]
}

table Piece    | text: Str {
  letter       | "a"
  nul          | "\u{0}"
  control      | "\u{1}"
  line_break   | "\n"
  escape       | `\u0000`
  noncharacter | "\u{ffff}"
  emoji        | "🐸"
}

test "any text is saved, or else refused by its field's name" (pieces: List<Piece>) {
  text = pieces.map(piece => piece.text).join("")
  with_server(() => {
    class = add_class()
    for (field, reply) in send_in_each_field(class, add_species(class.ann, "Snail"), text) {
      if reply.status() is 201 | 204 { continue }
      expect is_bad_field(reply, field)
    }
  })
}

// ## Writes that have a query

// Algae is stage 1 and Newt is stage 2. Their link is pending.
fn with_one_meal_seen(scene: fn(Class)) {
  with_server(() => {
    class = add_class()
    (algae, newt) = (stage_of_new_species(class, "Algae"), stage_of_new_species(class, "Newt"))
    expect see_eating(class.ann, newt, algae).status() == 201
    scene(class)
  })
}

test "a threshold in the query is refused, approves nothing and doesn't use up its key" {
  with_one_meal_seen(class => {
    (keyed, path) = (class.teacher.with_header("idempotency-key", "k"), "/seasons/spring/approvals")
    expect is_bad_field(keyed.post("{path}?seen_by=2", `{}`), "seen_by")
    expect link_statuses(class) == ["pending"]
    expect anonymous().post("{path}?seen_by=2", `{}`).status() == 401

    expect_approvals(post_approvals(keyed, seen_by: 2), [], pending: [1])
    expect is_bad_field(keyed.post("{path}?seen_by=3", `{"seen_by":2}`), "seen_by")
    expect_approvals(class.teacher.post("{path}?", `{}`), [1], pending: [])
  })
}

test "a valid write is refused if it has a query, but a read isn't" {
  with_one_meal_seen(class => {
    Class { teacher, ann, .. } = class
    expect_approvals(post_approvals(teacher), [1], pending: [])
    (experiment, before) = (`{"season":"spring","species":1,"prediction":[]}`, saved_rows())
    for (refused, field) in [
      (ann.post("/experiments?span=generations", experiment), "span"),
      (ann.post("/observations?eating=1&note=x", `{"season":"spring","stage":2}`), "eating"),
      (teacher.put("/links/1/status?status=pending", `{"status":"rejected"}`), "status"),
      (teacher.delete("/observations/1?dry_run=1"), "dry_run"),
      (admin().post("/classes?name=x", named("Year 6")), "name"),
    ] {
      expect is_bad_field(refused, field)
    }

    expect saved_rows() == before
    expect ann.get("/seasons/spring/web?x=1").status() == 200
    expect ann.get("/links?season=summer").int_at("items.size") == 0
  })
}

test "a parameter with no name is refused with no field, and a query of just & has no parameter" {
  with_server(() => {
    class = add_class()
    refused = class.ann.post("/species?=x", named("Newt"))
    expect refused.status() == 400 and not refused.body.contains(`"field"`)
    expect class.ann.post("/species?&", named("Newt")).status() == 201
  })
}

table Parameter | sent: Str      | field: Str {
  setting       | "seen_by=2"    | "seen_by"
  empty         | "name="        | "name"
  flag          | "dry_run"      | "dry_run"
  escaped       | "t%C3%BCr+1=a" | "tür 1"
  bad_escape    | "%zz=%ff"      | "%zz"
  question      | "?span=a?b"    | "?span"
  after_nothing | "&eating=1"    | "eating"
}

// This finds each route by itself, including any that's added later.
test "every write refuses any query by its first parameter, and saves nothing" (
  first: Parameter,
  others: List<Parameter>,
) {
  set_time_limit(10m)
  query = first.sent + others.map(other => "&{other.sent}").join("")
  with_one_meal_seen(class => {
    (writes, before) = (served_routes().filter(route => route.0 != "GET"), saved_rows())
    expect not writes.is_empty()
    for (method, pattern) in writes {
      is_admins = pattern.starts_with("/classes") or pattern.starts_with("/teachers")
      by = if is_admins { admin() } else { class.teacher }
      path = pattern.replace(":season", "spring").replace(":class", "1").replace(":id", "1")
      (target, body) = ("{path}?{query}", named("Toad"))
      expect is_bad_field(by.call(method, target, body), first.field)
      for stranger in [anonymous(), with_token("guess", "not the token")] {
        expect stranger.call(method, target, body).status() == 401
      }
    }

    expect saved_rows() == before
  })
}
