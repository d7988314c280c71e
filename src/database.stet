// The tables. `stet test` checks every statement in the program against them.
// Each foreign key between a variety's rules includes the variety, so no rule can name another's.
import server/db
import server/idempotency_sql

pub type Migrations {}

// At startup the server runs any of these that it hasn't run before. To change a table, add a step
// at the end, and never edit one that has run. For a rule that spans rows, such as a total, add a
// step from server/db_rules (`stet doc SQL-RULES.checked`).
pub Migrations is db.Schema {
  steps = [
    // Another app has another id, so neither starts on the other's database. Only change it if you
    // copy this project to begin a new app.
    db.app_id("2a526acd501e1ec8"),
    idempotency_sql.create_table,
    db.step(
      "create_account",
      """
        create table account (
          id bigserial primary key,
          name text not null,
          role text not null,
          token_hash bytea unique);
        insert into account (name, role) values ('admin', 'senior')
        """,
    ),
    db.step(
      "create_variety",
      "create table variety (name text primary key, description text not null)",
    ),
    db.step(
      "create_class",
      """
        create table class (
          variety text not null references variety,
          name text not null,
          may_end_word boolean not null,
          primary key (variety, name));
        create table link (
          variety text not null,
          class text not null,
          next_class text not null,
          primary key (variety, class, next_class),
          foreign key (variety, class) references class,
          foreign key (variety, next_class) references class)
        """,
    ),
    db.step(
      "create_piece",
      """
        create table piece (
          id bigserial primary key,
          variety text not null,
          kind text not null check (kind in ('root', 'suffix')),
          form text not null check (form <> ''),
          class text not null,
          explanation text not null,
          foreign key (variety, class) references class,
          unique (variety, id),
          constraint entered_once unique (form, variety, kind, class, explanation))
        """,
    ),
    db.step(
      "create_spelling_change",
      """
        create table spelling_change (
          variety text not null,
          piece_id bigint not null,
          position integer not null,
          written text not null check (written <> ''),
          after text[] not null,
          before_class text,
          is_optional boolean not null,
          explanation text not null,
          primary key (piece_id, position),
          foreign key (variety, piece_id) references piece (variety, id) on delete cascade,
          foreign key (variety, before_class) references class);
        create index spelling_change_by_letters on spelling_change (written)
        """,
    ),
    db.step(
      "create_distinction",
      """
        create table distinction (
          name text primary key,
          description text not null,
          is_important boolean not null);
        create table meaning (
          piece_id bigint not null references piece on delete cascade,
          distinction text not null references distinction,
          value text not null,
          primary key (piece_id, distinction))
        """,
    ),
    db.step(
      "create_confirmation",
      """
        create table confirmation (
          reading_id text primary key,
          word text not null,
          confirmed_by bigint not null references account,
          confirmed_at timestamptz not null default now());
        create index confirmation_by_word on confirmation (word, reading_id)
        """,
    ),
    db.step(
      "add_takes_names",
      "alter table class add column takes_names boolean not null default false",
    ),
    // The database does the counting, so that no correction goes uncounted, even one by an earlier
    // release that's still serving. So a correction has to update the piece's row exactly once.
    db.step(
      "add_piece_version",
      """
        alter table piece add column version bigint not null default 1;
        create function next_version() returns trigger language plpgsql
          as 'begin new.version := old.version + 1; return new; end';
        create trigger count_corrections before update on piece
          for each row execute function next_version()
        """,
    ),
  ]
}
