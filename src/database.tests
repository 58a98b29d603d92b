// No route should send these statements, so they go straight to the database.
import keys
import sql
import server/scenarios
import server/test_db
import ./scene { Seat, execute, stored, with_match }

with scenarios
with keys.Keys, KeyChecks = scene.test_keys()

// Returns the database's reason, which names the rule.
fn refusal(statement: sql.Statement) -> Text {
  execute(statement) catch e { return e.operator_message() }
  "it was saved"
}

// The last of the ids that a notebook reserves.
fn unused_id(notebook_id: Int) -> Int { notebook_id * 10_000 }

const rules_file: Str = embed "database/rules.stet"

test "database/rules.stet has just the rules that are in force" {
  scene.with_server(() => {
    listed = rules_file.lines().filter_map(line => line.strip_prefix("pub const ")?.cut(' ').0)
    in_force = test_db.rows("""
      select distinct substring(tgname from '^st_rule_(.*)_[0-9]+$') from pg_trigger
      where tgname ~ '^st_rule_' order by 1
      """)

    expect in_force.map(row => row[0] else "") == listed.sorted()
  })
}

test "the database protects an entry that one person keeps" {
  with_match((_, mo, _) => {
    mo.remove(mo.note("met"))
    expect refusal("delete from entry").contains("kept_is_never_deleted")
    expect refusal("update entry set text = 'x'").contains("words_are_never_rewritten")
    expect refusal("update entry set kind = null, author_id = null, text = null, written_at = null")
      .contains("kept_is_whole")

    expect stored() == ["met"]
  })
}

test "the database refuses to take both sides at once, or to give one back" {
  with_match((_, mo, _) => {
    note = mo.note("met")
    _ = mo.reply(note, "and then")
    expect refusal("""
      update entry set is_kept_by_mentor = false, is_kept_by_young_person = false,
        kind = null, author_id = null, text = null, written_at = null
      where parent_id is null
      """)
      .contains("sides_are_removed_singly_for_good")

    mo.remove(note)
    expect refusal("update entry set is_kept_by_mentor = true")
      .contains("sides_are_removed_singly_for_good")
  })
}

test "the database refuses to leave words or a placeholder that nothing needs" {
  with_match((_, mo, yara) => {
    mo.remove(mo.note("met"))
    expect refusal(take_side(false, yara.person.id)).contains("entry_is_kept_held_or_needed")
    expect refusal("""
      update entry set is_kept_by_young_person = false, last_removed_by = {yara.person.id},
        kind = null, author_id = null, text = null, written_at = null
      """)
      .contains("entry_is_kept_held_or_needed")
  })
}

test "the database protects a held entry, and refuses a release that leaves it behind" {
  with_match((cleo, mo, yara) => {
    note = mo.note("met")
    _ = cleo.hold(each(some(note), none))
    for seat in [mo, yara] { seat.remove(note) }
    expect refusal("delete from entry").contains("held_is_never_deleted")
    expect refusal("update entry set kind = null, author_id = null, text = null, written_at = null")
      .contains("held_is_never_emptied")

    expect refusal("update hold set released_by = placed_by, released_at = now()")
      .contains("entry_is_kept_held_or_needed")
  })
}

// The rules tell a placeholder by its kind, and rely on this.
test "the database refuses an entry that has lost just its words, or just its kind" {
  with_match((cleo, mo, yara) => {
    note = mo.note("met")
    _ = cleo.hold(none)
    for seat in [mo, yara] { seat.remove(note) }
    expect refusal("update entry set text = null").contains("whole_or_empty")
    expect refusal("update entry set kind = null").contains("whole_or_empty")
  })
}

test "the database refuses a note that's passed off as a carried goal" {
  with_match((cleo, mo, yara) => {
    note = mo.note("met")
    cleo.end_match()
    next = scene.rematched(cleo, yara).young
    expect refusal("""
      insert into entry (id, notebook_id, kind, author_id, text, carried_from)
      values ({unused_id(next.notebook_id)}, {next.notebook_id}, 'goal', {yara.person.id}, 'met', {note})
      """)
      .contains("only_own_kept_goals_are_carried")
  })
}

test "the database keeps a reply in its parent's notebook and thread" {
  with_match((cleo, mo, yara) => {
    (note, other_note) = (mo.note("met"), mo.note("other"))
    other_notebook = scene.rematched(cleo, yara).young.notebook_id
    for (notebook_id, top_id) in [(other_notebook, note), (mo.notebook_id, other_note)] {
      expect refusal("""
        insert into entry (id, notebook_id, parent_id, top_id, kind, author_id, text)
        values ({unused_id(notebook_id)}, {notebook_id}, {note}, {top_id}, 'reply',
          {yara.person.id}, 'hi')
        """)
        .contains("reply_is_in_its_parents_thread")
    }
  })
}

test "the database keeps a hold's record as it was placed, and as it was released" {
  with_match((cleo, mo, yara) => {
    hold = cleo.hold(mo.note("met"))
    other_notebook = scene.rematched(cleo, yara).young.notebook_id
    rule = "hold_is_only_released_once"
    expect refusal("delete from hold").contains("hold_is_never_deleted")
    expect refusal("update hold set reason = 'nothing'").contains(rule)
    expect refusal("update hold set thread_id = thread_id + 1").contains(rule)
    expect refusal("update hold set notebook_id = {other_notebook}").contains(rule)
    expect refusal("update hold set placed_by = {mo.person.id}").contains(rule)

    cleo.release(hold)
    expect refusal("delete from hold").contains("hold_is_never_deleted")
    expect refusal("update hold set released_by = null, released_at = null").contains(rule)
  })
}

test "the database records a change of coordinator, whichever program makes it" {
  with_match((_, mo, _) => {
    dan = scene.add_person("dan", "coordinator")
    for _ in 0..2 { execute("update notebook set coordinator_id = {dan.id}") }
    expect mo.handovers() == ["first coordinator to dan"]
  })
}

test "a handover's record stays as it was made" {
  with_match((cleo, mo, _) => {
    cleo.hand_to(scene.add_person("dan", "coordinator"))
    expect refusal("delete from handover").contains("handover_is_never_deleted")
    expect refusal("update handover set to_name = 'eve'").contains("handover_is_never_changed")
    execute("update account set name = 'renamed'")
    expect mo.handovers() == ["first coordinator to dan"]
  })
}

test "the database refuses to reopen an ended match, or to write in it" {
  with_match((cleo, mo, _) => {
    cleo.end_match()
    expect refusal("update notebook set ended_at = null").contains("ended_match_stays_ended")
    expect refusal("update notebook set ended_at = started_at").contains("ended_match_stays_ended")
    expect refusal("""
      insert into entry (id, notebook_id, kind, author_id, text)
      values (1, {mo.notebook_id}, 'note', {mo.person.id}, 'late')
      """)
      .contains("new_entry_fits_an_active_match")
  })
}

test "the database refuses a choice before the end, and never forgets one" {
  with_match((cleo, mo, yara) => {
    rule = "choice_follows_the_end_and_is_final"
    expect refusal("update notebook set has_mentor_chosen = true").contains(rule)
    expect refusal("update notebook set has_young_person_chosen = true").contains(rule)

    cleo.end_match()
    for seat in [mo, yara] { seat.keep([]) }
    expect refusal("update notebook set has_mentor_chosen = false").contains(rule)
    expect refusal("update notebook set has_young_person_chosen = false").contains(rule)
  })
}

test "the database refuses to give a new mentor the last one's notebook or notes" {
  with_match((cleo, mo, yara) => {
    _ = mo.note("met")
    next = scene.rematched(cleo, yara).mentor
    expect refusal("update notebook set mentor_id = {cleo.person.id} where id = {mo.notebook_id}")
      .contains("match_keeps_its_two_people")

    rule = "entry_is_never_moved_or_relabeled"
    expect refusal("update entry set notebook_id = {next.notebook_id}").contains(rule)
    expect refusal("update entry set kind = 'goal'").contains(rule)
    expect refusal("update entry set author_id = {yara.person.id}").contains(rule)
  })
}

test "the database refuses to move a reply out of a held thread" {
  with_match((cleo, mo, _) => {
    (note, other) = (mo.note("met"), mo.note("other"))
    worrying = mo.reply(note, "worrying")
    _ = cleo.hold(worrying)
    expect refusal("update entry set parent_id = {other}, top_id = {other} where id = {worrying}")
      .contains("entry_is_never_moved_or_relabeled")
  })
}

test "the database lets each person take their own side, and nobody else take it" {
  with_match((cleo, mo, yara) => {
    _ = mo.note("met")
    new_mentor = scene.rematched(cleo, yara).mentor
    (owner, other, is_mentor) = each((mo, yara, true), (yara, mo, false))
    for by in [some(other), some(cleo), some(new_mentor), none] {
      expect refusal(take_side(is_mentor, by.map(seat => seat.person.id)))
        .contains("side_is_removed_by_its_owner_or_lapses")
    }

    execute(take_side(is_mentor, owner.person.id))
    expect owner.sees() == [] and other.sees() == ["met"]
  })
}

fn take_side(is_mentor: Bool, by: Int?) -> sql.Statement {
  if is_mentor {
    "update entry set is_kept_by_mentor = false, last_removed_by = {by}"
  } else {
    "update entry set is_kept_by_young_person = false, last_removed_by = {by}"
  }
}

test "the database refuses a removal that goes on to take the other side" {
  with_match((cleo, mo, _) => {
    _ = cleo.hold(none)  // so that the entry would still have a reason
    mo.remove(mo.note("met"))
    expect refusal("update entry set is_kept_by_young_person = false")
      .contains("side_is_removed_by_its_owner_or_lapses")
  })
}

test "the database takes one notice, from the coordinator, while the mentor's choice is awaited" {
  with_match((cleo, mo, yara) => {
    rule = "notice_is_given_once_after_the_end"
    expect refusal(notice_from(cleo)).contains(rule)
    cleo.end_match()
    expect refusal(notice_from(yara)).contains(rule)
    if each(true, false) {
      cleo.give_notice()
      expect refusal("update notebook set notice_given_by = null, notice_due_at = null")
        .contains(rule)
    } else {
      mo.keep([])
    }

    expect refusal(notice_from(cleo)).contains(rule)
  })
}

fn notice_from(seat: Seat) -> sql.Statement {
  "update notebook set notice_given_by = {seat.person.id}, notice_due_at = now()"
}

test "the database takes one lapse, from the coordinator, once the notice has run out" {
  with_match((cleo, mo, yara) => {
    _ = mo.note("met")
    cleo.end_match()
    (rule, side_rule) = ("lapse_follows_the_whole_notice", "side_is_removed_by_its_owner_or_lapses")
    expect refusal(lapse_by(cleo)).contains(rule)
    cleo.give_notice()
    expect refusal(lapse_by(cleo)).contains(rule)
    expect refusal(lapse_by(cleo, postdated: scene.usual_notice)).contains(rule)

    scenarios.move_clock(scene.usual_notice)
    expect refusal(lapse_by(yara)).contains(rule)
    expect refusal(take_side(true, cleo.person.id)).contains(side_rule)

    execute(lapse_by(cleo))
    expect refusal("update notebook set lapsed_by = null, lapsed_at = null").contains(rule)
    expect refusal(take_side(false, cleo.person.id)).contains(side_rule)
    expect refusal(take_side(true, yara.person.id)).contains(side_rule)
    execute(take_side(true, cleo.person.id))
    expect mo.sees() == [] and yara.sees() == ["met"]
  })
}

test "the database refuses a lapse after the mentor's own choice" {
  with_match((cleo, mo, _) => {
    cleo.make_overdue()
    mo.keep([])
    expect refusal(lapse_by(cleo)).contains("lapse_follows_the_whole_notice")
  })
}

fn lapse_by(seat: Seat, postdated: Duration = 0s) -> sql.Statement {
  """
    update notebook
    set has_mentor_chosen = true, lapsed_by = {seat.person.id}, lapsed_at = now() + {postdated}
    """
}

test "the database refuses a new entry that's by a third person, or that one of the two lacks" {
  with_match((cleo, mo, _) => {
    for (author, is_shared) in [(cleo, true), (mo, false)] {
      expect refusal("""
        insert into entry (id, notebook_id, kind, author_id, text, is_kept_by_young_person)
        values (1, {mo.notebook_id}, 'note', {author.person.id}, 'hi', {is_shared})
        """)
        .contains("new_entry_fits_an_active_match")
    }
  })
}

test "the database refuses an id that another notebook may have reserved" {
  with_match((_, mo, _) => {
    for id in [0, unused_id(mo.notebook_id) + 1] {
      expect refusal("""
        insert into entry (id, notebook_id, kind, author_id, text)
        values ({id}, {mo.notebook_id}, 'note', {mo.person.id}, 'hi')
        """)
        .contains("new_entry_fits_an_active_match")
    }
  })
}

// Until the commit, Postgres keeps a copy of each column that a rule names, for every row that's
// changed, and one choice can change 400 MB of words. A rule that reads no other row is spared
// that, since it only keeps the rows that break it.
test "no rule sets aside the words of every entry that's changed or deleted" {
  scene.with_server(() => {
    rules = test_db.rows("""
      select distinct substring(tgname from '^st_rule_(.*)_[0-9]+$') from pg_trigger
      where tgrelid = 'entry'::regclass and pg_get_triggerdef(oid) ~ 'AFTER (UPDATE|DELETE)'
        and pg_get_triggerdef(oid) ~ 'ARRAY[[].*(old|new)[.]text'
      order by 1
      """)

    expect rules.map(row => row[0] else "")
      == ["entry_is_never_moved_or_relabeled", "words_are_never_rewritten"]
  })
}
