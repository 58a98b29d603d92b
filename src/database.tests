// No route should send these statements, so they go straight to the database.
import keys
import sql
import server/scenarios
import ./scene { execute, stored, with_match }

with scenarios
with keys.Keys, KeyChecks = scene.test_keys()

// Returns the database's reason, which names the rule.
fn refusal(statement: sql.Statement) -> Text {
  execute(statement) catch e { return e.operator_message() }
  "it was saved"
}

test "the database protects an entry that one person keeps" {
  with_match((_, mo, _) => {
    mo.remove(mo.note("met"))
    expect refusal("delete from entry").contains("kept_is_never_deleted")
    expect refusal("update entry set text = 'x'").contains("words_are_never_rewritten")
    expect refusal("update entry set kind = null, author_id = null, text = null, written_at = null")
      .contains("kept_is_whole")

    expect stored() == ["met"]
  })
}

test "the database refuses to take both sides at once, or to give one back" {
  with_match((_, mo, _) => {
    note = mo.note("met")
    _ = mo.reply(note, "and then")
    expect refusal("""
      update entry set is_kept_by_mentor = false, is_kept_by_young_person = false,
        kind = null, author_id = null, text = null, written_at = null
      where parent_id is null
      """)
      .contains("sides_are_removed_singly_for_good")

    mo.remove(note)
    expect refusal("update entry set is_kept_by_mentor = true")
      .contains("sides_are_removed_singly_for_good")
  })
}

test "the database refuses to leave words or a placeholder that nothing needs" {
  with_match((_, mo, _) => {
    mo.remove(mo.note("met"))
    expect refusal("update entry set is_kept_by_young_person = false")
      .contains("entry_has_a_reason")
    expect refusal("""
      update entry set is_kept_by_young_person = false,
        kind = null, author_id = null, text = null, written_at = null
      """)
      .contains("entry_has_a_reason")
  })
}

test "the database protects a held entry, and refuses a release that leaves it behind" {
  with_match((cleo, mo, yara) => {
    note = mo.note("met")
    _ = cleo.hold(each(some(note), none))
    for seat in [mo, yara] { seat.remove(note) }
    expect refusal("delete from entry").contains("held_is_never_deleted")
    expect refusal("update entry set kind = null, author_id = null, text = null, written_at = null")
      .contains("held_is_never_erased")

    expect refusal("update hold set released_by = placed_by, released_at = now()")
      .contains("entry_has_a_reason")
  })
}

test "the database refuses a note that's passed off as a carried goal" {
  with_match((cleo, mo, yara) => {
    note = mo.note("met")
    cleo.end_match()
    next = scene.rematched(cleo, yara).young
    expect refusal("""
      insert into entry (notebook_id, kind, author_id, text, carried_from)
      values ({next.notebook_id}, 'goal', {yara.person.id}, 'met', {note})
      """)
      .contains("only_own_kept_goals_are_carried")
  })
}

test "the database keeps a reply in its parent's notebook and thread" {
  with_match((cleo, mo, yara) => {
    (note, other_note) = (mo.note("met"), mo.note("other"))
    other_notebook = scene.rematched(cleo, yara).young.notebook_id
    for (notebook_id, top_id) in [(other_notebook, note), (mo.notebook_id, other_note)] {
      expect refusal("""
        insert into entry (notebook_id, parent_id, top_id, kind, author_id, text)
        values ({notebook_id}, {note}, {top_id}, 'reply', {yara.person.id}, 'hi')
        """)
        .contains("reply_is_in_its_parents_thread")
    }
  })
}
