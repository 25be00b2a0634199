// The admin adds a class's teachers, and they add its pupils. Each person signs in with a token.
import error
import json { Json }
import sql { Row }
import server/auth
import server/db { Tx }
import server/http { Staff }
import server/row
import server/verbs { Verbs }
import ./access { Bearer, Member, Role, Teacher }
import ./names { Name }
import ./quotas { Quota }

pub fn add_routes(edit router: http.Router<Bearer>) {
  router.query("GET /classes/:class/teachers", list_teachers)
  router.change("POST /classes/:class/teachers", add_teacher)
  router.query("GET /people", list_people)
  router.change("POST /pupils", add_pupil)

  // A token is never stored, so a retry can't be sent the same one. It gets a new one.
  router.change("POST /teachers/:id/token", replace_teacher_token, key: :ignored)
  router.change("POST /pupils/:id/token", replace_pupil_token, key: :ignored)
}

data NewPerson is Json { name: Name }
data Person is Json, Row { id: Int, name: Text, role: Role }
data PersonList is Json { people: List<Person> }

fn require_class(admin: Staff<Bearer>, edit tx: Tx, class: Int) {
  _ = error.found(tx.one<Int>("select id from {access.all_classes(admin)} where id = {class}"))
}

fn list_teachers(admin: Staff<Bearer>, edit tx: Tx, class: Int) -> PersonList {
  require_class(admin, edit tx, class)
  PersonList {
    people: tx.all<Person>("""
      select id, name, role from {access.all_teachers(admin)} where class_id = {class} order by id
      """),
  }
}

fn list_people(member: Member, edit tx: Tx) -> PersonList {
  PersonList {
    people: tx.all<Person>("select id, name, role from {access.people(member)} order by id"),
  }
}

fn add_teacher(admin: Staff<Bearer>, edit tx: Tx, class: Int, new: NewPerson) -> http.Response {
  require_class(admin, edit tx, class)
  token = auth.new_token()
  added = row.required(tx.execute_one<Person>("""
    insert into {access.all_teachers(admin)} (class_id, name, role, token_hash)
    values ({class}, {new.name}, 'teacher', {token.hash}) returning id, name, role
    """))
  http.json(201, json.encode(added)).with_token("token", token)
}

fn add_pupil(teacher: Teacher, edit tx: Tx, new: NewPerson) -> http.Response {
  pupils = access.editable_pupils(teacher)
  Quota.pupils.check(edit tx, "select count(*) from {pupils}")
  token = auth.new_token()
  added = row.required(tx.execute_one<Person>("""
    insert into {pupils} (name, role, token_hash)
    values ({new.name}, 'pupil', {token.hash}) returning id, name, role
    """))
  http.json(201, json.encode(added)).with_token("token", token)
}

fn replace_teacher_token(admin: Staff<Bearer>, edit tx: Tx, id: Int) -> http.Response {
  (teachers, token) = (access.all_teachers(admin), auth.new_token())
  tx.must_change("update {teachers} set token_hash = {token.hash} where id = {id}")
  http.json_with_token(201, "token", token)
}

fn replace_pupil_token(teacher: Teacher, edit tx: Tx, id: Int) -> http.Response {
  (pupils, token) = (access.editable_pupils(teacher), auth.new_token())
  tx.must_change("update {pupils} set token_hash = {token.hash} where id = {id}")
  http.json_with_token(201, "token", token)
}
