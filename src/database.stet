// The tables, and the rules that the database keeps whichever route or program writes to them.
import server/db
import server/db_rules
import server/idempotency_sql

pub type Migrations {}

// At startup the server runs any of these that it hasn't run before. To change a table, add a step
// at the end, and never edit one that has run.
pub Migrations is db.Schema {
  steps = [
    db.app_id("3a84fa0fa570cd0f"),
    idempotency_sql.create_table,
    db.step(
      "create_account",
      """
        create table account (
          id bigserial primary key,
          name text not null,
          role text not null check (role in ('young_person', 'mentor', 'coordinator', 'admin')),
          token_hash bytea unique);
        insert into account (name, role) values ('admin', 'admin')
        """,
    ),
    db.step(
      "create_notebook",
      """
        create table notebook (
          id bigserial primary key,
          mentor_id bigint not null references account,
          young_person_id bigint not null references account,
          coordinator_id bigint not null references account,
          started_at timestamptz not null default now(),
          ended_at timestamptz,
          has_mentor_chosen boolean not null default false,
          has_young_person_chosen boolean not null default false,
          written_by_mentor integer not null default 0,
          written_by_young_person integer not null default 0);
        create index notebook_by_mentor on notebook (mentor_id, id);
        create index notebook_by_young_person on notebook (young_person_id, id);
        create index notebook_by_coordinator on notebook (coordinator_id, id);
        create unique index matched_once on notebook (mentor_id, young_person_id)
          where ended_at is null
        """,
    ),

    // top_id is the goal or note that a reply is under. A placeholder has null in the four columns
    // from kind to written_at. carried_from isn't a foreign key, since a carried goal may outlast
    // its original.
    db.step(
      "create_entry",
      """
        create table entry (
          id bigserial primary key,
          notebook_id bigint not null references notebook,
          parent_id bigint references entry check (parent_id < id),
          top_id bigint,
          thread_id bigint not null generated always as (coalesce(top_id, id)) stored,
          kind text check (kind in ('goal', 'note', 'reply')),
          author_id bigint references account,
          text text,
          written_at timestamptz default now(),
          carried_from bigint check (carried_from is null or kind is not distinct from 'goal'),
          is_kept_by_mentor boolean not null default true,
          is_kept_by_young_person boolean not null default true,
          check ((parent_id is null) = (top_id is null)),
          check ((parent_id is null) = (kind <> 'reply')),
          constraint whole_or_empty check (num_nulls(kind, author_id, text, written_at) in (0, 4)),
          constraint kept_is_whole
            check (text is not null or not (is_kept_by_mentor or is_kept_by_young_person)));
        create index entry_by_thread on entry (notebook_id, thread_id);
        create index entry_by_parent on entry (parent_id);
        create unique index carried_once on entry (notebook_id, carried_from)
          where carried_from is not null and is_kept_by_young_person
        """,
    ),

    // A foreign key on all three columns could say this, but Postgres then searches the whole
    // thread for each row that's deleted.
    db_rules.on_insert(
      "reply_is_in_its_parents_thread",
      "entry",
      """
        new.parent_id is null or (
          select parent.notebook_id = new.notebook_id and parent.thread_id = new.thread_id
          from entry parent where parent.id = new.parent_id)
        """,
    ),

    // A hold with no entry covers the whole notebook. Its record outlasts its entry, so those ids
    // aren't foreign keys.
    db.step(
      "create_hold",
      """
        create table hold (
          id bigserial primary key,
          notebook_id bigint not null references notebook,
          entry_id bigint,
          thread_id bigint,
          reason text not null,
          placed_by bigint not null references account,
          placed_at timestamptz not null default now(),
          released_by bigint references account,
          released_at timestamptz,
          check ((entry_id is null) = (thread_id is null)),
          check ((released_by is null) = (released_at is null)));
        create index hold_by_notebook on hold (notebook_id, id)
        """,
    ),

    // These repeat retention.stet's rules in other words, so that a mistake in either place is
    // refused instead of saved.
    db_rules.on_delete(
      "kept_is_never_deleted",
      "entry",
      "not old.is_kept_by_mentor and not old.is_kept_by_young_person",
    ),
    db_rules.on_delete(
      "held_is_never_deleted",
      "entry",
      """
        not exists (select 1 from hold
          where hold.notebook_id = old.notebook_id and hold.released_at is null
            and (hold.thread_id is null or hold.thread_id = old.thread_id))
        """,
    ),
    db_rules.on_update(
      "held_is_never_erased",
      "entry",
      """
        new.text is not null or old.text is null or not exists (select 1 from hold
          where hold.notebook_id = old.notebook_id and hold.released_at is null
            and (hold.thread_id is null or hold.thread_id = old.thread_id))
        """,
    ),
    db_rules.on_update(
      "sides_are_removed_singly_for_good",
      "entry",
      """
        new.is_kept_by_mentor <= old.is_kept_by_mentor
        and new.is_kept_by_young_person <= old.is_kept_by_young_person
        and (new.is_kept_by_mentor = old.is_kept_by_mentor
          or new.is_kept_by_young_person = old.is_kept_by_young_person)
        """,
    ),
    db_rules.on_update(
      "words_are_never_rewritten",
      "entry",
      "new.text is null or new.text = old.text",
    ),
    db_rules.always(
      "entry_has_a_reason",
      "entry",
      """
        is_kept_by_mentor or is_kept_by_young_person
        or (text is null and exists (select 1 from entry reply where reply.parent_id = entry.id))
        or exists (select 1 from hold
          where hold.notebook_id = entry.notebook_id and hold.released_at is null
            and (hold.thread_id is null or hold.thread_id = entry.thread_id))
        """,
    ),
    db_rules.on_insert(
      "only_own_kept_goals_are_carried",
      "entry",
      """
        new.carried_from is null or exists (
          select 1 from entry original
          join notebook earlier on earlier.id = original.notebook_id
          join notebook later on later.young_person_id = earlier.young_person_id
          where original.id = new.carried_from and later.id = new.notebook_id
            and original.kind = 'goal' and original.is_kept_by_young_person
            and original.text = new.text and earlier.ended_at is not null
            and new.author_id = later.young_person_id)
        """,
    ),

    // A hold's record is evidence, so all that can ever happen to it is one release.
    db_rules.on_delete("hold_is_never_deleted", "hold", "false"),
    db_rules.on_update(
      "hold_is_only_released_once",
      "hold",
      """
        old.released_at is null
        and new.id = old.id and new.notebook_id = old.notebook_id and new.reason = old.reason
        and new.entry_id is not distinct from old.entry_id
        and new.thread_id is not distinct from old.thread_id
        and new.placed_by = old.placed_by and new.placed_at = old.placed_at
        """,
    ),

    // A match only goes forward: it's active, it ends, and then each person chooses.
    db_rules.on_update(
      "ended_match_stays_ended",
      "notebook",
      "old.ended_at is null or new.ended_at = old.ended_at",
    ),
    db_rules.on_update(
      "choice_follows_the_end_and_is_final",
      "notebook",
      """
        new.has_mentor_chosen >= old.has_mentor_chosen
        and new.has_young_person_chosen >= old.has_young_person_chosen
        and (new.ended_at is not null or not (new.has_mentor_chosen or new.has_young_person_chosen))
        """,
    ),

    // Without these, an update could give a new mentor the last one's notes, or take an entry out
    // from under a hold, and break none of the rules above.
    db_rules.on_update(
      "match_keeps_its_two_people",
      "notebook",
      "new.mentor_id = old.mentor_id and new.young_person_id = old.young_person_id",
    ),
    db_rules.on_update(
      "entry_is_never_moved_or_relabeled",
      "entry",
      """
        new.id = old.id and new.notebook_id = old.notebook_id
        and new.parent_id is not distinct from old.parent_id
        and new.top_id is not distinct from old.top_id
        and (new.text is null or (
          new.kind = old.kind and new.author_id = old.author_id and new.written_at = old.written_at
          and new.carried_from is not distinct from old.carried_from))
        """,
    ),

    // Whatever takes a side has to say who asked. The value that an earlier removal left is the
    // other person's, so a statement that doesn't say is refused, as an older build's would be.
    db.step("add_entry_last_removed_by", "alter table entry add column last_removed_by bigint"),
    db_rules.on_update(
      "side_is_only_removed_by_its_owner",
      "entry",
      """
        exists (select 1 from notebook where notebook.id = old.notebook_id
          and (new.is_kept_by_mentor = old.is_kept_by_mentor
            or new.last_removed_by = notebook.mentor_id)
          and (new.is_kept_by_young_person = old.is_kept_by_young_person
            or new.last_removed_by = notebook.young_person_id))
        """,
    ).block_rollback(),

    // Ids from one shared counter would tell a new mentor how much was written in other notebooks.
    // So each notebook reserves enough ids for both quotas, and hands them out by its own count.
    db.step(
      "stop_sharing_entry_ids",
      """
        alter table entry alter column id drop default;
        alter sequence entry_id_seq increment by 10000
        """,
    ).block_rollback(),
    db.step(
      "add_notebook_first_entry_id",
      """
        alter table notebook add column first_entry_id bigint;
        alter table notebook alter column first_entry_id set default nextval('entry_id_seq');
        update notebook set first_entry_id = default
        """,
    ),
    db.step(
      "require_notebook_first_entry_id",
      "alter table notebook alter column first_entry_id set not null",
    ),

    // These are one rule, since each rule that reads the notebook adds to the time of every write.
    db_rules.on_insert(
      "new_entry_fits_an_active_match",
      "entry",
      """
        new.is_kept_by_mentor and new.is_kept_by_young_person and new.last_removed_by is null
        and exists (select 1 from notebook where notebook.id = new.notebook_id
          and notebook.ended_at is null
          and new.author_id in (notebook.mentor_id, notebook.young_person_id)
          and new.id - notebook.first_entry_id between 0 and 9999)
        """,
    ),

    // A rule that reads other rows sets aside each column that it names until the commit, so it
    // mustn't name `text`. By whole_or_empty, `kind` is null just when `text` is.
    db_rules.always(
      "entry_is_kept_held_or_needed",
      "entry",
      """
        is_kept_by_mentor or is_kept_by_young_person
        or (kind is null and exists (select 1 from entry reply where reply.parent_id = entry.id))
        or exists (select 1 from hold
          where hold.notebook_id = entry.notebook_id and hold.released_at is null
            and (hold.thread_id is null or hold.thread_id = entry.thread_id))
        """,
    ),
    db_rules.drop("entry_has_a_reason"),
    db_rules.on_update(
      "held_is_never_emptied",
      "entry",
      """
        new.kind is not null or old.kind is null or not exists (select 1 from hold
          where hold.notebook_id = old.notebook_id and hold.released_at is null
            and (hold.thread_id is null or hold.thread_id = old.thread_id))
        """,
    ),
    db_rules.drop("held_is_never_erased"),

    // A notice gives the mentor a time to choose by. A lapse is the coordinator's choosing for
    // them.
    db.step(
      "add_notebook_notice",
      """
        alter table notebook
          add column notice_given_by bigint references account,
          add column notice_due_at timestamptz,
          add column lapsed_by bigint references account,
          add column lapsed_at timestamptz,
          add constraint notice_is_whole check ((notice_given_by is null) = (notice_due_at is null)),
          add constraint lapse_is_whole check ((lapsed_by is null) = (lapsed_at is null))
        """,
    ),
    db_rules.on_update(
      "notice_is_given_once_after_the_end",
      "notebook",
      """
        (new.notice_given_by is not distinct from old.notice_given_by
          and new.notice_due_at is not distinct from old.notice_due_at)
        or (old.notice_due_at is null and old.ended_at is not null and not old.has_mentor_chosen
          and new.notice_given_by = old.coordinator_id)
        """,
    ),
    db_rules.on_update(
      "lapse_follows_the_whole_notice",
      "notebook",
      """
        (new.lapsed_by is not distinct from old.lapsed_by
          and new.lapsed_at is not distinct from old.lapsed_at)
        or (not old.has_mentor_chosen and new.has_mentor_chosen
          and new.lapsed_by = old.coordinator_id
          and new.lapsed_at between old.notice_due_at and clock_timestamp())
        """,
    ),
    db_rules.on_update(
      "side_is_removed_by_its_owner_or_lapses",
      "entry",
      """
        exists (select 1 from notebook where notebook.id = old.notebook_id
          and (new.is_kept_by_mentor = old.is_kept_by_mentor
            or new.last_removed_by in (notebook.mentor_id, notebook.lapsed_by))
          and (new.is_kept_by_young_person = old.is_kept_by_young_person
            or new.last_removed_by = notebook.young_person_id))
        """,
    ),
    db_rules.drop("side_is_only_removed_by_its_owner"),

    // A sample of entries' words in pg_stats would outlast them. The first statement stops the
    // sampling. Short of being a superuser, the way to drop the last sample is to set the column's
    // type, which rewrites no row. Postgres refuses that while a trigger names the column, so those
    // are lifted and put back, in this one transaction.
    db.step(
      "keep_words_out_of_statistics",
      """
        alter table entry alter column text set statistics 0;
        do $$
        declare
          lifted record;
          definitions text[] := array[]::text[];
        begin
          for lifted in
            select tgname, pg_get_triggerdef(oid) as definition from pg_trigger
            where tgrelid = 'entry'::regclass and not tgisinternal
          loop
            definitions := definitions || lifted.definition;
            execute format('drop trigger %I on entry', lifted.tgname);
          end loop;

          alter table entry alter column text type text;
          execute array_to_string(definitions, ';');
        end $$
        """,
    ).ignorable(),

    // The database writes this record, so no route or older build can change a coordinator without
    // one. Each notebook numbers its own, since a page's cursor would show a shared counter. The
    // number and the time are both taken under the notebook's lock, so they're in the same order.
    db.step(
      "record_handovers",
      """
        create table handover (
          notebook_id bigint not null references notebook,
          number bigint not null,
          from_id bigint not null references account,
          from_name text not null,
          to_id bigint not null references account,
          to_name text not null,
          handed_at timestamptz not null,
          primary key (notebook_id, number));
        create function record_handover() returns trigger language plpgsql as $$
        begin
          insert into handover (notebook_id, number, from_id, from_name, to_id, to_name, handed_at)
          values (
            new.id, (select count(*) + 1 from handover where notebook_id = new.id),
            old.coordinator_id, (select name from account where id = old.coordinator_id),
            new.coordinator_id, (select name from account where id = new.coordinator_id),
            clock_timestamp());
          return null;
        end $$;
        create trigger record_handover after update of coordinator_id on notebook
          for each row when (new.coordinator_id <> old.coordinator_id)
          execute function record_handover()
        """,
    ),
    db_rules.on_update("handover_is_never_changed", "handover", "false"),
    db_rules.on_delete("handover_is_never_deleted", "handover", "false"),
  ]
}
