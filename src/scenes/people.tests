// Classes, the people in them, and their tokens.
import tasks
import server/scenarios { Reply, anonymous, wait }
import ./helpers {
  Person, add_class, add_teacher, admin, after, class_routes, is_refused, named, see,
  stage_of_new_species, with_observations_held_up, with_server, with_token,
}

with scenarios

test "only the admin adds a class" {
  with_server(() => {
    expect admin().post("/classes", named("Year 5")).text_at("name") == "Year 5"
    expect admin().post("/classes", named(" ")).status() == 400
    expect anonymous().post("/classes", named("Year 6")).status() == 401
    expect with_token("guess", "not the token").post("/classes", named("Year 6")).status() == 401
  })
}

test "the admin adds teachers, and a teacher adds pupils" {
  with_server(() => {
    (class, _) = (add_class(), add_class("Year 6"))
    people = class.ann.get("/people")
    expect people.int_at("people.size") == 3
    expect people.json_at("people.1") == `{"id":2,"name":"Year 5 Ann","role":"pupil"}`
    expect admin().get("/classes").int_at("items.size") == 2
    expect admin().get("/classes/{class.id}/teachers").int_at("people.size") == 1

    expect class.ann.post("/pupils", named("Cy")).status() == 403
    expect class.teacher.post("/classes/{class.id}/teachers", named("Cy")).status() == 403
    expect admin().post("/classes/99/teachers", named("Cy")).status() == 404
    expect admin().get("/people").status() == 403
  })
}

test "a new token ends the last one" {
  with_server(() => {
    class = add_class()
    token = class.teacher.post("/pupils/2/token", "").text_at("token")
    expect class.ann.get("/people").status() == 401
    expect with_token("ann", token).get("/people").status() == 200

    // A teacher can't take over a colleague's place.
    colleague = add_teacher(class)
    expect class.teacher.post("/pupils/{colleague.id}/token", "").status() == 404
    expect admin().post("/teachers/{colleague.id}/token", "").status() == 201
    expect colleague.client.get("/people").status() == 401
  })
}

test "a repeat doesn't add a pupil twice or show their token, but it does replace a token again" {
  with_server(() => {
    class = add_class()
    adding = class.teacher.with_header("idempotency-key", "add")
    (added, repeated) = (adding.post("/pupils", named("Cy")), adding.post("/pupils", named("Cy")))
    (id, first_token) = (added.int_at("id"), added.text_at("token"))
    expect added.status() == 201
    expect is_refused(repeated, "already_done") and not repeated.contains(first_token)
    expect with_token("Cy", first_token).get("/people").body.count(`"Cy"`) == 1

    replacing = class.teacher.with_header("idempotency-key", "replace")
    tokens = [first_token] + List.filled_by(2, _ => {
      replaced = replacing.post("/pupils/{id}/token", "")
      expect replaced.status() == 201
      replaced.text_at("token")
    })

    expect tokens.map(token => with_token("Cy", token).get("/people").status()) == [401, 401, 200]
  })
}

// ## Replacing a token while a request is under way

// Replaces a teacher's token while the body of their request is still on its way.
fn send_while_shut_out(teacher: Person, method: Str, path: Str, body: Str) -> Reply {
  (reply, _) = tasks.all(
    () => teacher.client.with_slow_body(1s).call(method, path, body),
    () => {
      _ = tasks.sleep(500ms)
      expect admin().post("/teachers/{teacher.id}/token", "").status() == 201
    },
  )

  reply
}

test "a teacher who has been shut out can't finish making themselves a pupil's token" {
  with_server(() => {
    class = add_class()
    leaver = add_teacher(class)
    expect send_while_shut_out(leaver, "POST", "/pupils", named("Back door")).status() == 401
    expect class.teacher.get("/people").int_at("people.size") == 4
  })
}

test "no route takes a token that was replaced while the request's body was arriving" {
  with_server(() => {
    class = add_class()
    for (method, path) in class_routes() {
      leaver = add_teacher(class)
      expect send_while_shut_out(leaver, method, path, named("Too late")).status() == 401
    }
  })
}

test "no write takes a token that was replaced while it waited its turn" {
  with_server(() => {
    class = add_class()
    snail = stage_of_new_species(class, "Snail")
    for (method, path) in class_routes().filter(route => route.0 != "GET") {
      leaver = add_teacher(class)
      (_, ahead, behind) = tasks.all(
        () => with_observations_held_up(() => {
          _ = tasks.sleep(600ms)
          expect admin().post("/teachers/{leaver.id}/token", "").status() == 201
        }),
        () => after(200ms, () => see(class.ann, snail)),
        () => after(400ms, () => leaver.client.call(method, path, named("Too late"))),
      )
      expect ahead.status() == 201 and behind.status() == 401
    }
  })
}

test "a token isn't replaced until a write that it was let in for has been saved" {
  with_server(() => {
    class = add_class()
    snail = stage_of_new_species(class, "Snail")
    leaver = add_teacher(class)
    (_, _, listed) = tasks.all(
      () => with_observations_held_up(() => wait(600ms)),
      () => after(200ms, () => see(leaver.client, snail)),
      () => after(400ms, () => {
        expect admin().post("/teachers/{leaver.id}/token", "").status() == 201
        class.ann.get("/observations")
      }),
    )
    expect listed.int_at("items.size") == 1
  })
}
