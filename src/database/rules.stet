// Every rule that the database keeps today, whichever route or program writes to it. Some repeat
// retention.stet's in other words, so that a mistake in either place is refused instead of saved.
//
// Each is a step of database.stet's list, so never edit one that has run. To replace one, add a
// rule with a new name, drop the old one at the end of that list, and move it to retired.stet.
//
// A rule that reads other rows sets aside each column that it names until the commit, so if it's
// about changing or deleting entries, it mustn't name `text`. By the constraint whole_or_empty,
// `kind` is null just when `text` is.
import server/db_rules

// ## Notebooks

// Without this, an update could give a new mentor the last one's notes, and break no other rule.
pub const match_keeps_its_two_people = db_rules.on_update(
  "match_keeps_its_two_people",
  "notebook",
  "new.mentor_id = old.mentor_id and new.young_person_id = old.young_person_id",
)

// A match only goes forward: it's active, it ends, and then each person chooses.
pub const ended_match_stays_ended = db_rules.on_update(
  "ended_match_stays_ended",
  "notebook",
  "old.ended_at is null or new.ended_at = old.ended_at",
)

pub const choice_follows_the_end_and_is_final = db_rules.on_update(
  "choice_follows_the_end_and_is_final",
  "notebook",
  """
    new.has_mentor_chosen >= old.has_mentor_chosen
    and new.has_young_person_chosen >= old.has_young_person_chosen
    and (new.ended_at is not null or not (new.has_mentor_chosen or new.has_young_person_chosen))
    """,
)

pub const notice_is_given_once_after_the_end = db_rules.on_update(
  "notice_is_given_once_after_the_end",
  "notebook",
  """
    (new.notice_given_by is not distinct from old.notice_given_by
      and new.notice_due_at is not distinct from old.notice_due_at)
    or (old.notice_due_at is null and old.ended_at is not null and not old.has_mentor_chosen
      and new.notice_given_by = old.coordinator_id)
    """,
)

pub const lapse_follows_the_whole_notice = db_rules.on_update(
  "lapse_follows_the_whole_notice",
  "notebook",
  """
    (new.lapsed_by is not distinct from old.lapsed_by
      and new.lapsed_at is not distinct from old.lapsed_at)
    or (not old.has_mentor_chosen and new.has_mentor_chosen
      and new.lapsed_by = old.coordinator_id
      and new.lapsed_at between old.notice_due_at and clock_timestamp())
    """,
)

// ## Adding an entry

// These are one rule, since each rule that reads the notebook adds to the time of every write.
pub const new_entry_fits_an_active_match = db_rules.on_insert(
  "new_entry_fits_an_active_match",
  "entry",
  """
    new.is_kept_by_mentor and new.is_kept_by_young_person and new.last_removed_by is null
    and exists (select 1 from notebook where notebook.id = new.notebook_id
      and notebook.ended_at is null
      and new.author_id in (notebook.mentor_id, notebook.young_person_id)
      and new.id - notebook.first_entry_id between 0 and 9999)
    """,
)

// A foreign key on all three columns could say this, but Postgres then searches the whole
// thread for each row that's deleted.
pub const reply_is_in_its_parents_thread = db_rules.on_insert(
  "reply_is_in_its_parents_thread",
  "entry",
  """
    new.parent_id is null or (
      select parent.notebook_id = new.notebook_id and parent.thread_id = new.thread_id
      from entry parent where parent.id = new.parent_id)
    """,
)

pub const only_own_kept_goals_are_carried = db_rules.on_insert(
  "only_own_kept_goals_are_carried",
  "entry",
  """
    new.carried_from is null or exists (
      select 1 from entry original
      join notebook earlier on earlier.id = original.notebook_id
      join notebook later on later.young_person_id = earlier.young_person_id
      where original.id = new.carried_from and later.id = new.notebook_id
        and original.kind = 'goal' and original.is_kept_by_young_person
        and original.text = new.text and earlier.ended_at is not null
        and new.author_id = later.young_person_id)
    """,
)

// ## Changing an entry

pub const words_are_never_rewritten = db_rules.on_update(
  "words_are_never_rewritten",
  "entry",
  "new.text is null or new.text = old.text",
)

// Without this, an update could take an entry to a new mentor, or out from under a hold, and break
// no other rule.
pub const entry_is_never_moved_or_relabeled = db_rules.on_update(
  "entry_is_never_moved_or_relabeled",
  "entry",
  """
    new.id = old.id and new.notebook_id = old.notebook_id
    and new.parent_id is not distinct from old.parent_id
    and new.top_id is not distinct from old.top_id
    and (new.text is null or (
      new.kind = old.kind and new.author_id = old.author_id and new.written_at = old.written_at
      and new.carried_from is not distinct from old.carried_from))
    """,
)

pub const sides_are_removed_singly_for_good = db_rules.on_update(
  "sides_are_removed_singly_for_good",
  "entry",
  """
    new.is_kept_by_mentor <= old.is_kept_by_mentor
    and new.is_kept_by_young_person <= old.is_kept_by_young_person
    and (new.is_kept_by_mentor = old.is_kept_by_mentor
      or new.is_kept_by_young_person = old.is_kept_by_young_person)
    """,
)

// Whatever takes a side has to say who asked. The value that an earlier removal left is the
// other person's, so a statement that doesn't say is refused, as an older build's would be.
pub const side_is_removed_by_its_owner_or_lapses = db_rules.on_update(
  "side_is_removed_by_its_owner_or_lapses",
  "entry",
  """
    exists (select 1 from notebook where notebook.id = old.notebook_id
      and (new.is_kept_by_mentor = old.is_kept_by_mentor
        or new.last_removed_by in (notebook.mentor_id, notebook.lapsed_by))
      and (new.is_kept_by_young_person = old.is_kept_by_young_person
        or new.last_removed_by = notebook.young_person_id))
    """,
)

// ## Destroying an entry

// The constraint kept_is_whole keeps such an entry from being emptied.
pub const kept_is_never_deleted = db_rules.on_delete(
  "kept_is_never_deleted",
  "entry",
  "not old.is_kept_by_mentor and not old.is_kept_by_young_person",
)

pub const held_is_never_deleted = db_rules.on_delete(
  "held_is_never_deleted",
  "entry",
  """
    not exists (select 1 from hold
      where hold.notebook_id = old.notebook_id and hold.released_at is null
        and (hold.thread_id is null or hold.thread_id = old.thread_id))
    """,
)

pub const held_is_never_emptied = db_rules.on_update(
  "held_is_never_emptied",
  "entry",
  """
    new.kind is not null or old.kind is null or not exists (select 1 from hold
      where hold.notebook_id = old.notebook_id and hold.released_at is null
        and (hold.thread_id is null or hold.thread_id = old.thread_id))
    """,
)

pub const entry_is_kept_held_or_needed = db_rules.always(
  "entry_is_kept_held_or_needed",
  "entry",
  """
    is_kept_by_mentor or is_kept_by_young_person
    or (kind is null and exists (select 1 from entry reply where reply.parent_id = entry.id))
    or exists (select 1 from hold
      where hold.notebook_id = entry.notebook_id and hold.released_at is null
        and (hold.thread_id is null or hold.thread_id = entry.thread_id))
    """,
)

// ## Holds

// A hold's record is evidence, so all that can ever happen to it is one release.
pub const hold_is_never_deleted = db_rules.on_delete("hold_is_never_deleted", "hold", "false")

pub const hold_is_only_released_once = db_rules.on_update(
  "hold_is_only_released_once",
  "hold",
  """
    old.released_at is null
    and new.id = old.id and new.notebook_id = old.notebook_id and new.reason = old.reason
    and new.entry_id is not distinct from old.entry_id
    and new.thread_id is not distinct from old.thread_id
    and new.placed_by = old.placed_by and new.placed_at = old.placed_at
    """,
)

// ## Handovers

// The step record_handovers adds the trigger that writes these records.
pub const handover_is_never_changed =
  db_rules.on_update("handover_is_never_changed", "handover", "false")

pub const handover_is_never_deleted =
  db_rules.on_delete("handover_is_never_deleted", "handover", "false")
