// The class's list of species and their life stages. Anyone in the class adds to it, and a teacher
// corrects it, marks each stage's kind and joins stages into life cycles.
import error
import json { Json }
import sql { Row }
import server/db { Tx }
import server/http { Created }
import server/row
import server/row_ids { Id }
import server/verbs { Verbs }
import ./access { Bearer, Member, SpeciesTable, Stages, Teacher }
import ./names { Name }
import ./quotas { Quota }

pub fn add_routes(edit router: http.Router<Bearer>) {
  router.query("GET /species", list_species)
  router.change("POST /species", add_species)
  router.change("PUT /species/:id/name", rename_species)
  router.change("DELETE /species/:id", delete_species)
  router.change("POST /species/:id/stages", add_stage)
  router.change("PUT /stages/:id/name", rename_stage)
  router.change("PUT /stages/:id/kind", mark_stage)
  router.change("PUT /stages/:id/grows_from", set_join)
  router.change("DELETE /stages/:id/grows_from", clear_join)
  router.change("DELETE /stages/:id", delete_stage)
}

// A producer makes its own food. A basic food is anything else that needs none, such as dead
// leaves. A stage that doesn't feed, such as spawn, lives on what an earlier stage ate.
pub table Kind | is_basic: Bool {
  consumer     | false
  producer     | true
  basic_food   | true
  non_feeding  | false
}

pub Kind is Json
pub Kind is Row

data Stage is Json, Row { id: Id<Stages>, species: Int, name: Text, kind: Kind, grows_from: Int? }
data Species is Json { id: Id<SpeciesTable>, name: Text, stages: List<Stage> }
data SpeciesRow is Row { id: Id<SpeciesTable>, name: Text }
data SpeciesList is Json { species: List<Species> }

const stage_columns: Sql = "id, species_id as species, name, kind, grows_from"

fn list_species(member: Member, edit tx: Tx) -> SpeciesList {
  found = tx.all<SpeciesRow>("select id, name from {access.species(member)} order by id")
  stages = tx.all<Stage>("select {stage_columns} from {access.stages(member)} order by id")
  SpeciesList {
    species: found.map(one => Species {
      id: one.id,
      name: one.name,
      stages: stages.filter(stage => stage.species == one.id.value),
    }),
  }
}

data NewSpecies is Json { name: Name, stages: List<Name> = [] }

// A species that lists no stages gets one, which has its own name.
fn add_species(member: Member, edit tx: Tx, new: NewSpecies) -> Created<Species> {
  refuse_twins([new.name], tx.all<Text>("select name from {access.species(member)}"))
  added = row.required(tx.execute_one<SpeciesRow>("""
    insert into {access.addable_species(member)} (name, name_key)
    values ({new.name}, {names.key(new.name)}) returning id, name
    """))

  stage_names: List<Name> = if new.stages.is_empty() { [new.name] } else { new.stages }
  check_room(member, edit tx, stage_names.size)
  refuse_twins(stage_names, listed: [])
  stages = stage_names.map(name => insert_stage(member, edit tx, added.id.value, name))
  Created(Species { id: added.id, name: added.name, stages })
}

data Naming is Json { name: Name }

fn add_stage(member: Member, edit tx: Tx, id: Int, new: Naming) -> Created<Stage> {
  _ = error.found(tx.one<Int>("select id from {access.species(member)} where id = {id}"))
  check_room(member, edit tx, 1)
  listed = tx.all<Text>("select name from {access.stages(member)} where species_id = {id}")
  refuse_twins([new.name], listed)
  Created(insert_stage(member, edit tx, id, new.name))
}

fn check_room(member: Member, edit tx: Tx, new_stages: Int) {
  Quota.stages.check(edit tx, "select count(*) from {access.stages(member)}", new_stages)
}

fn insert_stage(member: Member, edit tx: Tx, species: Int, name: Str) -> Stage {
  row.required(tx.execute_one<Stage>("""
    insert into {access.addable_stages(member)} (species_id, name, name_key, kind)
    values ({species}, {name}, {names.key(name)}, 'consumer') returning {stage_columns}
    """))
}

// The rule on twins, which every new name goes through. It fails if one of `new` is the twin of
// another, or of one of `listed`. The caller has to hold the class's lock.
//
// It goes by the names, and never by the stored name_key, since an old row's key may be from an
// earlier rule. That column is only written for the database's unique keys, which are a backstop
// in case some code skips this check.
fn refuse_twins(new: [Name], listed: [Text]) {
  keys = Set.of(new.map(name => names.key(name)))
  if keys.size < new.size or listed.any(name => keys.has(names.key(name))) {
    fail error.conflict("that name is taken", code: "name_taken")
  }
}

// If its only stage is named after it, that's renamed too.
fn rename_species(teacher: Teacher, edit tx: Tx, id: Int, new: Naming) {
  species = access.editable_species(teacher)
  old_name = error.found(tx.one<Text>("select name from {species} where id = {id}"))
  if new.name == old_name { return }  // A stored twin may keep its name.

  refuse_twins([new.name], tx.all<Text>("select name from {species} where id <> {id}"))
  tx.must_change(
    "update {species} set name = {new.name}, name_key = {names.key(new.name)} where id = {id}"
  )

  stages = access.stages(teacher.member)
  own = tx.all<Stage>("select {stage_columns} from {stages} where species_id = {id}")
  if own is [only] and only.name == old_name { rename_stage(teacher, edit tx, only.id.value, new) }
}

fn rename_stage(teacher: Teacher, edit tx: Tx, id: Int, new: Naming) {
  stages = access.editable_stages(teacher)
  stage = error.found(tx.one<Stage>("select {stage_columns} from {stages} where id = {id}"))
  if new.name == stage.name { return }  // A stored twin may keep its name.

  listed =
    tx.all<Text>("select name from {stages} where species_id = {stage.species} and id <> {id}")
  refuse_twins([new.name], listed)
  tx.must_change(
    "update {stages} set name = {new.name}, name_key = {names.key(new.name)} where id = {id}"
  )
}

data Marking is Json { kind: Kind }

fn mark_stage(teacher: Teacher, edit tx: Tx, id: Int, new: Marking) {
  if new.kind is :non_feeding {
    meals = access.links(teacher.member).where("eater_id = {id} and status = 'approved'")
    if tx.one<Int>("select id from {meals} limit 1") is not none {
      fail error.conflict("it's the eater in an approved link", code: "does_not_feed")
    }
  }

  tx.must_change("update {access.editable_stages(teacher)} set kind = {new.kind} where id = {id}")
}

data Joining is Json { stage: Int }

fn set_join(teacher: Teacher, edit tx: Tx, id: Int, new: Joining) {
  if not other_stages(teacher, edit tx, id).has(new.stage) {
    fail error.with_field(error.bad_request("isn't another stage of the same species"), "stage")
  }

  stages = access.editable_stages(teacher)
  tx.must_change("update {stages} set grows_from = {new.stage} where id = {id}")
}

fn clear_join(teacher: Teacher, edit tx: Tx, id: Int) {
  tx.must_change("update {access.editable_stages(teacher)} set grows_from = null where id = {id}")
}

// Returns the ids of the rest of a stage's species. Fails with 404 if there's no such stage.
fn other_stages(teacher: Teacher, edit tx: Tx, id: Int) -> List<Int> {
  stages = access.stages(teacher.member)
  species = error.found(tx.one<Int>("select species_id from {stages} where id = {id}"))
  tx.all<Int>("select id from {stages} where species_id = {species} and id <> {id}")
}

// Its stages go with it.
fn delete_species(teacher: Teacher, edit tx: Tx, id: Int) {
  delete_unobserved(edit tx, "delete from {access.editable_species(teacher)} where id = {id}")
}

fn delete_stage(teacher: Teacher, edit tx: Tx, id: Int) {
  if other_stages(teacher, edit tx, id).is_empty() {
    fail error.conflict("a species needs a life stage", code: "last_stage")
  }

  stages = access.editable_stages(teacher)
  delete_unobserved(edit tx, "delete from {stages} where id = {id}")

  // This comes second so that an observed stage is refused as `observed`. Failing undoes the
  // delete.
  if tx.one<Int>("select id from {stages} where grows_from = {id} limit 1") is not none {
    fail error.conflict("another stage grows from it", code: "in_life_cycle")
  }
}

// The foreign keys refuse to delete a stage that an observation or a link names.
fn delete_unobserved(edit tx: Tx, delete: sql.Statement) {
  deleted = tx.try_execute(delete) catch error.Error { cause: :foreign_key(_), .. } {
    fail error.conflict("it has been observed, so delete its observations first", code: "observed")
  }

  if deleted == 0 { fail error.not_found() }
}
