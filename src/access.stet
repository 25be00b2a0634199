// Who is calling, and which rows they may reach. A statement takes each table from one of these
// functions, and the library adds the class's condition, so a handler can't forget it.

import error
import json { Json }
import keys
import sql { Row }
import server/auth
import server/db { Tx }
import server/http { SignedIn, Staff }
import server/owned
import server/row_ids
import server/tables
import server/verbs

// ## Callers

// The admin runs the service. They set up classes, and belong to none.
pub const admin_rank = 1

pub data TokenOwner is Row { id: Int, class_id: Int, role: Role, token_hash: List<u8> }

// Whose token a request had when it arrived.
pub type Bearer = admin | person(TokenOwner)

fn Bearer.account(self) -> Text {
  match self {
    :admin => "admin"
    :person(owner) => "{owner.id}"
  }
}

// The admin's token is a setting. Every other is stored, as its hash.
pub fn sign_in(request: http.SignInRequest, admin_token: keys.Key) -> auth.SignIn<Bearer> {
  proof = auth.verify_key("ADMIN_TOKEN", request.bearer(), admin_token) catch e {
    return auth.key_unavailable(e)
  }

  if proof is not none {
    return auth.by_proof_lookup_with_id(
      proof,
      _ => :found(Bearer.admin, admin_rank),
      Bearer.account,
    )
  }

  auth.by_hash_with_id(request.bearer(), hash => find_bearer(hash), Bearer.account)
}

fn find_bearer(hash: [u8; 32]) -> auth.LookupResult<Bearer> {
  owner = People.whole().find_by_token<TokenOwner>("token_hash", hash) else return :unknown
  :found(:person(owner), 0)
}

pub type Role = teacher | pupil
pub Role is Json
pub Role is Row

data Membership is Row { role: Role, token_hash: List<u8> }

// A teacher or a pupil. Each is in one class, so their token says which class a request is about.
pub check Member { class: owned.TenantOf<ClassKind>, person: auth.Owner, role: Role }

pub check Teacher { pub readonly member: Member }

// In a change this locks the class, so what a handler reads stays true until it commits.
fn admit_member(by: SignedIn<Bearer>, edit tx: Tx) -> Member {
  :person(bearer) = by.id else fail error.forbidden("the admin isn't in a class")
  own_class = error.found(People.tenant_of_row(edit tx, by.owner(), "true"))
  (class, membership) = People.admit_in(edit tx, by.owner(), own_class.id)

  // The token may have been replaced while the request waited for its body or for that lock.
  if membership.token_hash != bearer.token_hash { fail error.new(401, code: "token_replaced") }
  Member { class, person: by.owner(), role: membership.role }
}

pub Member is verbs.Caller<Bearer> {
  checks = ["member"]
  fn admit(take by: SignedIn<Bearer>, _given: (), edit tx: Tx) -> Member {
    admit_member(by, edit tx)
  }
}

pub Teacher is verbs.Caller<Bearer> {
  checks = ["member", "teacher"]

  fn admit(take by: SignedIn<Bearer>, _given: (), edit tx: Tx) -> Teacher {
    member = admit_member(by, edit tx)
    if member.role is not :teacher { fail error.forbidden("only a teacher may do that") }
    Teacher { member }
  }
}

// ## Classes

pub type ClassKind {}
pub ClassKind is auth.TenantKind { name = "class" }

pub type Classes {}

Classes is tables.OfTenant {
  Tenant = ClassKind
  name = "class"
  tenant_column = "id"
}

pub Classes is row_ids.Table {
  Key = Int
  fn column() -> row_ids.Column { Classes.whole().ids_in("id") }
}

pub fn all_classes(admin: Staff<Bearer>) -> sql.Writable<Classes, sql.Everyone> {
  Classes.whole().for_staff(admin)
}

// ## People

pub type People {}

People is tables.OfTenant {
  Tenant = ClassKind
  name = "person"
  tenant_column = "class_id"
}

People is tables.Admits {
  Row = Membership
  member_column = "id"
}

pub fn people(member: Member) -> sql.Rows<People> { People.readable(member.class) }

pub fn editable_pupils(teacher: Teacher) -> sql.Writable<People> {
  People.writable(teacher.member.class).restrict_to("role = 'pupil'")
}

pub fn all_teachers(admin: Staff<Bearer>) -> sql.Writable<People, sql.Everyone> {
  People.whole().for_staff(admin).restrict_to("role = 'teacher'")
}

// ## Species and their life stages

pub type SpeciesTable {}

SpeciesTable is tables.OfTenant {
  Tenant = ClassKind
  name = "species"
  tenant_column = "class_id"
}

pub SpeciesTable is row_ids.Table {
  Key = Int
  fn column() -> row_ids.Column { SpeciesTable.whole().ids_in("id") }
}

pub type Stages {}

Stages is tables.OfTenant {
  Tenant = ClassKind
  name = "stage"
  tenant_column = "class_id"
  mentions = ["grows_from"]
}

pub Stages is row_ids.Table {
  Key = Int
  fn column() -> row_ids.Column { Stages.whole().ids_in("id") }
}

pub fn species(member: Member) -> sql.Rows<SpeciesTable> { SpeciesTable.readable(member.class) }

pub fn addable_species(member: Member) -> sql.Writable<SpeciesTable> {
  SpeciesTable.writable(member.class)
}

pub fn editable_species(teacher: Teacher) -> sql.Writable<SpeciesTable> {
  SpeciesTable.writable(teacher.member.class)
}

pub fn stages(member: Member) -> sql.Rows<Stages> { Stages.readable(member.class) }

// A pupil can't write a stage that's marked with another kind, or joined.
pub fn addable_stages(member: Member) -> sql.Writable<Stages> {
  Stages.writable(member.class).restrict_to("kind = 'consumer' and grows_from is null")
}

pub fn editable_stages(teacher: Teacher) -> sql.Writable<Stages> {
  Stages.writable(teacher.member.class)
}

// ## Observations and links

pub type Observations {}

Observations is tables.OfAuthor {
  Tenant = ClassKind
  name = "observation"
  tenant_column = "class_id"
  author_column = "observer_id"
  mentions = ["stage_id", "food_id"]
}

pub Observations is row_ids.Table {
  Key = Int
  fn column() -> row_ids.Column { Observations.whole().ids_in("id") }
}

pub type Links {}

Links is tables.OfTenant {
  Tenant = ClassKind
  name = "link"
  tenant_column = "class_id"
  mentions = ["eater_id", "food_id"]
}

pub fn observations(member: Member) -> sql.Rows<Observations> {
  Observations.readable(member.class)
}

pub fn own_observations(member: Member) -> sql.Writable<Observations> {
  Observations.mine(member.class, member.person)
}

pub fn deletable_observations(teacher: Teacher) -> tables.ByAnyone<Observations> {
  Observations.by_anyone(teacher.member.class)
}

pub fn links(member: Member) -> sql.Rows<Links> { Links.readable(member.class) }

// A pupil can't write a link that's approved or rejected.
pub fn pending_links(member: Member) -> sql.Writable<Links> {
  Links.writable(member.class).restrict_to("status = 'pending'")
}

pub fn editable_links(teacher: Teacher) -> sql.Writable<Links> {
  Links.writable(teacher.member.class)
}

// ## Experiments

pub type Experiments {}

Experiments is tables.OfAuthor {
  Tenant = ClassKind
  name = "experiment"
  tenant_column = "class_id"
  author_column = "author_id"
}

pub Experiments is row_ids.Table {
  Key = Int
  fn column() -> row_ids.Column { Experiments.whole().ids_in("id") }
}

pub fn own_experiments(member: Member) -> sql.Writable<Experiments> {
  Experiments.mine(member.class, member.person)
}

// A teacher sees everyone's. A pupil sees only their own, and so can't copy an answer.
pub fn visible_experiments(member: Member) -> sql.Rows<Experiments> {
  match member.role {
    :teacher => Experiments.readable(member.class)
    :pupil => own_experiments(member).read_only()
  }
}

pub fn deletable_experiments(teacher: Teacher) -> tables.ByAnyone<Experiments> {
  Experiments.by_anyone(teacher.member.class)
}
