// The history of the database, as the steps that built it. To see which rules it keeps today, read
// database/rules.stet, and the constraints in the tables below.
import server/db
import server/db_rules
import server/idempotency_sql
import ./database/retired
import ./database/rules

pub type Migrations {}

// At startup the server runs any of these that it hasn't run before. To change a table, add a step
// at the end, and never edit one that has run.
pub Migrations is db.Schema {
  steps = [
    db.app_id("3a84fa0fa570cd0f"),
    idempotency_sql.create_table,
    db.step(
      "create_account",
      """
        create table account (
          id bigserial primary key,
          name text not null,
          role text not null check (role in ('young_person', 'mentor', 'coordinator', 'admin')),
          token_hash bytea unique);
        insert into account (name, role) values ('admin', 'admin')
        """,
    ),
    db.step(
      "create_notebook",
      """
        create table notebook (
          id bigserial primary key,
          mentor_id bigint not null references account,
          young_person_id bigint not null references account,
          coordinator_id bigint not null references account,
          started_at timestamptz not null default now(),
          ended_at timestamptz,
          has_mentor_chosen boolean not null default false,
          has_young_person_chosen boolean not null default false,
          written_by_mentor integer not null default 0,
          written_by_young_person integer not null default 0);
        create index notebook_by_mentor on notebook (mentor_id, id);
        create index notebook_by_young_person on notebook (young_person_id, id);
        create index notebook_by_coordinator on notebook (coordinator_id, id);
        create unique index matched_once on notebook (mentor_id, young_person_id)
          where ended_at is null
        """,
    ),

    // top_id is the goal or note that a reply is under. A placeholder has null in the four columns
    // from kind to written_at. carried_from isn't a foreign key, since a carried goal may outlast
    // its original.
    db.step(
      "create_entry",
      """
        create table entry (
          id bigserial primary key,
          notebook_id bigint not null references notebook,
          parent_id bigint references entry check (parent_id < id),
          top_id bigint,
          thread_id bigint not null generated always as (coalesce(top_id, id)) stored,
          kind text check (kind in ('goal', 'note', 'reply')),
          author_id bigint references account,
          text text,
          written_at timestamptz default now(),
          carried_from bigint check (carried_from is null or kind is not distinct from 'goal'),
          is_kept_by_mentor boolean not null default true,
          is_kept_by_young_person boolean not null default true,
          check ((parent_id is null) = (top_id is null)),
          check ((parent_id is null) = (kind <> 'reply')),
          constraint whole_or_empty check (num_nulls(kind, author_id, text, written_at) in (0, 4)),
          constraint kept_is_whole
            check (text is not null or not (is_kept_by_mentor or is_kept_by_young_person)));
        create index entry_by_thread on entry (notebook_id, thread_id);
        create index entry_by_parent on entry (parent_id);
        create unique index carried_once on entry (notebook_id, carried_from)
          where carried_from is not null and is_kept_by_young_person
        """,
    ),

    rules.reply_is_in_its_parents_thread,

    // A hold with no entry covers the whole notebook. Its record outlasts its entry, so those ids
    // aren't foreign keys.
    db.step(
      "create_hold",
      """
        create table hold (
          id bigserial primary key,
          notebook_id bigint not null references notebook,
          entry_id bigint,
          thread_id bigint,
          reason text not null,
          placed_by bigint not null references account,
          placed_at timestamptz not null default now(),
          released_by bigint references account,
          released_at timestamptz,
          check ((entry_id is null) = (thread_id is null)),
          check ((released_by is null) = (released_at is null)));
        create index hold_by_notebook on hold (notebook_id, id)
        """,
    ),

    rules.kept_is_never_deleted,
    rules.held_is_never_deleted,
    retired.held_is_never_erased,
    rules.sides_are_removed_singly_for_good,
    rules.words_are_never_rewritten,
    retired.entry_has_a_reason,
    rules.only_own_kept_goals_are_carried,
    rules.hold_is_never_deleted,
    rules.hold_is_only_released_once,
    rules.ended_match_stays_ended,
    rules.choice_follows_the_end_and_is_final,
    rules.match_keeps_its_two_people,
    rules.entry_is_never_moved_or_relabeled,

    // This column says who asked for an entry's latest removal.
    db.step("add_entry_last_removed_by", "alter table entry add column last_removed_by bigint"),
    retired.side_is_only_removed_by_its_owner,

    // Ids from one shared counter would tell a new mentor how much was written in other notebooks.
    // So each notebook reserves enough ids for both quotas, and hands them out by its own count.
    db.step(
      "stop_sharing_entry_ids",
      """
        alter table entry alter column id drop default;
        alter sequence entry_id_seq increment by 10000
        """,
    ).block_rollback(),
    db.step(
      "add_notebook_first_entry_id",
      """
        alter table notebook add column first_entry_id bigint;
        alter table notebook alter column first_entry_id set default nextval('entry_id_seq');
        update notebook set first_entry_id = default
        """,
    ),
    db.step(
      "require_notebook_first_entry_id",
      "alter table notebook alter column first_entry_id set not null",
    ),

    rules.new_entry_fits_an_active_match,
    rules.entry_is_kept_held_or_needed,
    db_rules.drop("entry_has_a_reason"),
    rules.held_is_never_emptied,
    db_rules.drop("held_is_never_erased"),

    // A notice gives the mentor a time to choose by. A lapse is the coordinator's choosing for
    // them.
    db.step(
      "add_notebook_notice",
      """
        alter table notebook
          add column notice_given_by bigint references account,
          add column notice_due_at timestamptz,
          add column lapsed_by bigint references account,
          add column lapsed_at timestamptz,
          add constraint notice_is_whole check ((notice_given_by is null) = (notice_due_at is null)),
          add constraint lapse_is_whole check ((lapsed_by is null) = (lapsed_at is null))
        """,
    ),
    rules.notice_is_given_once_after_the_end,
    rules.lapse_follows_the_whole_notice,
    rules.side_is_removed_by_its_owner_or_lapses,
    db_rules.drop("side_is_only_removed_by_its_owner"),

    // A sample of entries' words in pg_stats would outlast them. The first statement stops the
    // sampling. Short of being a superuser, the way to drop the last sample is to set the column's
    // type, which rewrites no row. Postgres refuses that while a trigger names the column, so those
    // are lifted and put back, in this one transaction.
    db.step(
      "keep_words_out_of_statistics",
      """
        alter table entry alter column text set statistics 0;
        do $$
        declare
          lifted record;
          definitions text[] := array[]::text[];
        begin
          for lifted in
            select tgname, pg_get_triggerdef(oid) as definition from pg_trigger
            where tgrelid = 'entry'::regclass and not tgisinternal
          loop
            definitions := definitions || lifted.definition;
            execute format('drop trigger %I on entry', lifted.tgname);
          end loop;

          alter table entry alter column text type text;
          execute array_to_string(definitions, ';');
        end $$
        """,
    ).ignorable(),

    // The database writes this record, so no route or older build can change a coordinator without
    // one. Each notebook numbers its own, since a page's cursor would show a shared counter. The
    // number and the time are both taken under the notebook's lock, so they're in the same order.
    db.step(
      "record_handovers",
      """
        create table handover (
          notebook_id bigint not null references notebook,
          number bigint not null,
          from_id bigint not null references account,
          from_name text not null,
          to_id bigint not null references account,
          to_name text not null,
          handed_at timestamptz not null,
          primary key (notebook_id, number));
        create function record_handover() returns trigger language plpgsql as $$
        begin
          insert into handover (notebook_id, number, from_id, from_name, to_id, to_name, handed_at)
          values (
            new.id, (select count(*) + 1 from handover where notebook_id = new.id),
            old.coordinator_id, (select name from account where id = old.coordinator_id),
            new.coordinator_id, (select name from account where id = new.coordinator_id),
            clock_timestamp());
          return null;
        end $$;
        create trigger record_handover after update of coordinator_id on notebook
          for each row when (new.coordinator_id <> old.coordinator_id)
          execute function record_handover()
        """,
    ),
    rules.handover_is_never_changed,
    rules.handover_is_never_deleted,
  ]
}
