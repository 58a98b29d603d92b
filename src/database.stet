// The tables, and the rules that the database keeps whichever route or program writes to them.
import server/db
import server/idempotency_sql

pub type Migrations {}

// At startup the server runs any of these that it hasn't run before. To change a table, add a step
// at the end, and never edit one that has run.
pub Migrations is db.Schema {
  steps = [
    db.app_id("3a84fa0fa570cd0f"),
    idempotency_sql.create_table,
    db.step(
      "create_account",
      """
        create table account (
          id bigserial primary key,
          name text not null,
          role text not null check (role in ('young_person', 'mentor', 'coordinator', 'admin')),
          token_hash bytea unique);
        insert into account (name, role) values ('admin', 'admin')
        """,
    ),
    db.step(
      "create_notebook",
      """
        create table notebook (
          id bigserial primary key,
          mentor_id bigint not null references account,
          young_person_id bigint not null references account,
          coordinator_id bigint not null references account,
          started_at timestamptz not null default now(),
          ended_at timestamptz);
        create index notebook_by_mentor on notebook (mentor_id, id);
        create index notebook_by_young_person on notebook (young_person_id, id);
        create index notebook_by_coordinator on notebook (coordinator_id, id);
        create unique index matched_once on notebook (mentor_id, young_person_id)
          where ended_at is null
        """,
    ),
  ]
}
