// The tables.
import server/db
import server/db_rules
import server/idempotency_sql

pub type Migrations {}

// At startup the server runs any of these that it hasn't run before. To change a table, add a step
// at the end, and never edit one that has run.
pub Migrations is db.Schema {
  steps = [
    db.app_id("6de1d2c62e1a3f60"),
    idempotency_sql.create_table,
    db.step("create_class", "create table class (id bigserial primary key, name text not null)"),
    db.step(
      "create_person",
      """
        create table person (
          id bigserial primary key,
          class_id bigint not null references class,
          name text not null,
          role text not null check (role in ('teacher', 'pupil')),
          token_hash bytea not null unique,
          unique (class_id, id))
        """,
    ),
    db.step(
      "create_species",
      """
        create table species (
          id bigserial primary key,
          class_id bigint not null references class,
          name text not null,
          name_key text not null,
          unique (class_id, id),
          unique (class_id, name_key));
        create table stage (
          id bigserial primary key,
          class_id bigint not null,
          species_id bigint not null,
          name text not null,
          name_key text not null,
          kind text not null check (kind in ('consumer', 'producer', 'basic_food')),
          foreign key (class_id, species_id) references species (class_id, id) on delete cascade,
          unique (class_id, id),
          unique (class_id, species_id, name_key))
        """,
    ),
    db.step(
      "create_observation",
      """
        create table link (
          id bigserial primary key,
          class_id bigint not null,
          season text not null check (season in ('spring', 'summer', 'autumn', 'winter')),
          eater_id bigint not null,
          food_id bigint not null,
          status text not null check (status in ('pending', 'approved', 'rejected')),
          foreign key (class_id, eater_id) references stage (class_id, id),
          foreign key (class_id, food_id) references stage (class_id, id),
          unique (class_id, season, eater_id, food_id));
        create index link_by_class on link (class_id, id);
        create table observation (
          id bigserial primary key,
          class_id bigint not null,
          observer_id bigint not null,
          season text not null check (season in ('spring', 'summer', 'autumn', 'winter')),
          stage_id bigint not null,
          food_id bigint,
          note text not null,
          recorded_at timestamptz not null default now(),
          foreign key (class_id, observer_id) references person (class_id, id),
          foreign key (class_id, stage_id) references stage (class_id, id),
          foreign key (class_id, season, stage_id, food_id)
            references link (class_id, season, eater_id, food_id));
        create index observation_by_class on observation (class_id, id);
        create index observation_by_observer on observation (class_id, observer_id);
        create index observation_by_stage on observation (class_id, stage_id, season, food_id)
        """,
    ),
    db.step(
      "create_experiment",
      """
        create table experiment (
          id bigserial primary key,
          class_id bigint not null,
          author_id bigint not null,
          season text not null check (season in ('spring', 'summer', 'autumn', 'winter')),
          outcome jsonb not null,
          run_at timestamptz not null default now(),
          foreign key (class_id, author_id) references person (class_id, id));
        create index experiment_by_class on experiment (class_id, id);
        create index experiment_by_author on experiment (class_id, author_id, id)
        """,
    ),
    // Reading a season's web relies on this, to find each link's eater among the stages seen.
    db_rules.always(
      "link_was_observed",
      "link",
      """
        exists (
          select 1 from observation seen
          where seen.class_id = link.class_id and seen.season = link.season
            and seen.stage_id = link.eater_id and seen.food_id = link.food_id)
        """,
    ),
    db_rules.always(
      "species_has_a_stage",
      "species",
      """
        exists (
          select 1 from stage
        where stage.class_id = species.class_id and stage.species_id = species.id)
        """,
    ),
    db_rules.on_update("experiment_is_final", "experiment", "false"),
    // The key is only checked at the commit, so that deleting a stage can tell a join from an
    // observation.
    db.step(
      "add_stage_grows_from",
      """
        alter table stage
          add column grows_from bigint check (grows_from <> id),
          add unique (class_id, species_id, id),
          add foreign key (class_id, species_id, grows_from)
            references stage (class_id, species_id, id) deferrable initially deferred
        """,
    ),
    db.step(
      "add_non_feeding_kind",
      """
        alter table stage
          drop constraint stage_kind_check,
          add constraint stage_kind_check
            check (kind in ('consumer', 'producer', 'basic_food', 'non_feeding'))
        """,
    ),
    // Reading a season's web relies on this, to tell growing from eating.
    db_rules.always(
      "non_feeding_never_eats",
      "stage",
      """
        kind <> 'non_feeding' or not exists (
          select 1 from link
          where link.class_id = stage.class_id and link.eater_id = stage.id
            and link.status = 'approved')
        """,
    ),
    db.step(
      "add_experiment_span",
      """
        alter table experiment
          add column span text not null default 'now' check (span in ('now', 'generations'))
        """,
    ),
    // A web looks up observations for each stage, and a page of links for each link. If Postgres
    // finds that only a few stages were seen, it expects any stage to be common, and scans the
    // table for each of the others. So this has it plan as for a class's most stages, and use the
    // index. It takes effect when the table is analyzed, but Postgres plans better for an empty
    // table that never has been.
    db.step(
      "expect_many_observed_stages",
      """
        alter table observation alter column stage_id set (n_distinct = 500);
        do $$ begin
          if exists (select 1 from observation) then analyze observation; end if;
        end $$
        """,
    ).ignorable(),
  ]
}
