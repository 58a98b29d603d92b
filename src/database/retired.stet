// Rules that are no longer in force. Their steps have run, so they stay, and mustn't be edited.
import server/db_rules

// Replaced by entry_is_kept_held_or_needed, which doesn't name `text`.
pub const entry_has_a_reason = db_rules.always(
  "entry_has_a_reason",
  "entry",
  """
    is_kept_by_mentor or is_kept_by_young_person
    or (text is null and exists (select 1 from entry reply where reply.parent_id = entry.id))
    or exists (select 1 from hold
      where hold.notebook_id = entry.notebook_id and hold.released_at is null
        and (hold.thread_id is null or hold.thread_id = entry.thread_id))
    """,
)

// Replaced by held_is_never_emptied, which doesn't name `text`.
pub const held_is_never_erased = db_rules.on_update(
  "held_is_never_erased",
  "entry",
  """
    new.text is not null or old.text is null or not exists (select 1 from hold
      where hold.notebook_id = old.notebook_id and hold.released_at is null
        and (hold.thread_id is null or hold.thread_id = old.thread_id))
    """,
)

// Replaced by side_is_removed_by_its_owner_or_lapses, which allows a lapse.
pub const side_is_only_removed_by_its_owner = db_rules.on_update(
  "side_is_only_removed_by_its_owner",
  "entry",
  """
    exists (select 1 from notebook where notebook.id = old.notebook_id
      and (new.is_kept_by_mentor = old.is_kept_by_mentor
        or new.last_removed_by = notebook.mentor_id)
      and (new.is_kept_by_young_person = old.is_kept_by_young_person
        or new.last_removed_by = notebook.young_person_id))
    """,
).block_rollback()
