// The tables.
import server/db
import server/idempotency_sql

pub type Migrations {}

// At startup the server runs any of these that it hasn't run before. To change a table, add a step
// at the end, and never edit one that has run.
pub Migrations is db.Schema {
  steps = [
    db.app_id("6de1d2c62e1a3f60"),
    idempotency_sql.create_table,
    db.step("create_class", "create table class (id bigserial primary key, name text not null)"),
    db.step(
      "create_person",
      """
        create table person (
          id bigserial primary key,
          class_id bigint not null references class,
          name text not null,
          role text not null check (role in ('teacher', 'pupil')),
          token_hash bytea not null unique,
          unique (class_id, id))
        """,
    ),
    db.step(
      "create_species",
      """
        create table species (
          id bigserial primary key,
          class_id bigint not null references class,
          name text not null,
          name_key text not null,
          unique (class_id, id),
          unique (class_id, name_key));
        create table stage (
          id bigserial primary key,
          class_id bigint not null,
          species_id bigint not null,
          name text not null,
          name_key text not null,
          kind text not null check (kind in ('consumer', 'producer', 'basic_food')),
          foreign key (class_id, species_id) references species (class_id, id) on delete cascade,
          unique (class_id, id),
          unique (class_id, species_id, name_key))
        """,
    ),
  ]
}
