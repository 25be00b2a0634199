// Waiting for a turn in a busy class.
import tasks
import server/scenarios { Reply, wait }
import ./helpers {
  Class, Person, Table, add_class, add_teacher, after, class_routes, enrol, named, saved_rows, see,
  stage_of_new_species, stock_small_pond, with_observations_held_up, with_server,
}

with scenarios

fn add_pupils(class: Class, count: Size) -> List<Person> {
  List.filled_by(count, at => enrol(class.teacher, "/pupils", "Pupil {at}"))
}

test "thirty pupils who are waiting to write don't keep their teacher or another class waiting" {
  with_server(() => {
    (busy, other) = (add_class(), add_class("Year 6"))
    (pupils, snail) = (add_pupils(busy, 30), stage_of_new_species(busy, "Snail"))
    (_, statuses) = tasks.all(
      () => with_observations_held_up(() => {
        for by in [other.ann, busy.teacher] {
          expect after(1s, () => by.with_timeout(1s).get("/people")).end is :status(200)
        }
      }),
      () => tasks.map(pupils, pupil => after(200ms, () => see(pupil.client, snail)).status()),
    )
    expect statuses.all(status => status == 201)
  })
}

test "pupils whose requests arrive slowly don't keep a classmate waiting" {
  with_server(() => {
    class = add_class()
    (pupils, snail) = (add_pupils(class, 30), stage_of_new_species(class, "Snail"))
    (quick, statuses) = tasks.all(
      () => after(1s, () => see(class.ann.with_timeout(1s), snail)),
      () => tasks.map(pupils, pupil => see(pupil.client.with_slow_body(5s), snail).status()),
    )
    expect quick.end is :status(201) and statuses.all(status => status == 201)
  })
}

test "a pupil who floods the class has only four requests ahead of a classmate" {
  with_server(() => {
    class = add_class()
    snail = stage_of_new_species(class, "Snail")
    (_, statuses, late) = tasks.all(
      () => with_observations_held_up(() => wait(600ms)),
      () => tasks.map_index(30, _ => after(200ms, () => see(class.ann, snail)).status()),
      () => after(400ms, () => see(class.bo, snail)),
    )
    expect statuses.all(status => status == 201) and late.int_at("id") == 5
  })
}

fn is_busy(reply: Reply) -> Bool {
  reply.status() == 503 and reply.text_at("code") == "busy" and reply.header("retry-after") == "5"
}

test "an observation whose turn hasn't come in 30 seconds gets `busy`, and can be sent again" {
  with_server(() => {
    class = add_class()
    (pupils, snail) = (add_pupils(class, 4), stage_of_new_species(class, "Snail"))
    newt = stage_of_new_species(class, "Newt")
    (_, ahead, fifth) = tasks.all(
      () => with_observations_held_up(() => wait(35s)),
      () => tasks.map(
        pupils,
        pupil => after(200ms, () => see(pupil.client.with_timeout(2m), snail)),
      ),
      () => after(2s, () => see(class.ann.with_timeout(2m), newt)),
    )
    expect is_busy(fifth)
    expect ahead.all(reply => reply.status() == 201)
    expect class.bo.get("/observations?stage={newt}").int_at("items.size") == 0

    expect see(class.ann, newt).status() == 201
    expect class.bo.get("/observations?stage={newt}").int_at("items.size") == 1
  })
}

// One person sends these a second apart, so the later ones wait in their own queue first.
test "on every route, a pupil or a teacher waits 30 seconds in all, and then nothing is saved" {
  (is_teacher, is_behind_own) = (each(false, true), each(false, true))
  with_server(() => {
    class = add_class()
    snail = stock_small_pond(class).1.stages[0]
    colleague = add_teacher(class).client
    (waiter, other) = if is_teacher { (class.teacher, colleague) } else { (class.ann, class.bo) }
    holder = if is_behind_own { waiter } else { other }
    routes = class_routes()
    (before, seen_before) = (saved_rows(except: [:observations]), Table.observations.rows())
    _ = tasks.all(
      () => with_observations_held_up(() => tasks.each_index(routes.size, at => {
        _ = tasks.sleep(1s * (at + 1))
        (method, path) = routes[at]
        sent_at = Clock.monotonic()
        expect is_busy(waiter.with_timeout(2m).call(method, path, named("Too late")))
        expect 30s <= Clock.monotonic() - sent_at < 30.5s
      })),
      () => tasks.map_index(4, _ => after(200ms, () => see(holder.with_timeout(2m), snail))),
    )

    // Only the four observations that were ahead have been added.
    var seen = Table.observations.rows()
    expect seen.split_off(seen_before.size).size == 4 and seen == seen_before
    expect saved_rows(except: [:observations]) == before
  })
}

test "a request whose turn comes just within 30 seconds is served" {
  with_server(() => {
    class = add_class()
    snail = stage_of_new_species(class, "Snail")
    (_, _, fifth) = tasks.all(
      () => with_observations_held_up(() => wait(31.5s)),
      () => tasks.map_index(4, _ => after(200ms, () => see(class.bo.with_timeout(2m), snail))),
      () => after(2s, () => see(class.ann.with_timeout(2m), snail)),
    )
    expect fifth.status() == 201
  })
}
