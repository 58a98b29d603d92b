// Each test starts today's server on a database that an earlier release left.
import keys
import sql
import server/db { Schema }
import server/scenarios
import server/test_db
import ./database { Migrations }
import ./main
import ./scene { Seat, stored }
import ./secrets { places_with_secrets }

with scenarios
with keys.Keys, KeyChecks = scene.test_keys()

// ## From the first release

// The first release had this many steps, and took every entry's id from one counter.
const first_release_steps = 14

const first_release_rows: Sql = """
  insert into account (name, role)
    values ('cleo', 'coordinator'), ('mo', 'mentor'), ('nia', 'mentor'), ('yara', 'young_person');
  insert into notebook (coordinator_id, mentor_id, young_person_id, written_by_young_person)
    values (2, 3, 5, 1), (2, 4, 5, 1);
  insert into entry (notebook_id, kind, author_id, text, is_kept_by_mentor)
    values (1, 'goal', 5, 'old', false), (2, 'goal', 5, 'old', true)
  """

test "notebooks from the first release go on working after an upgrade" {
  steps = Migrations.steps[..first_release_steps]
  test_db.run(main.main, steps, inserts: [first_release_rows], () => {
    yara = scene.sign_in("yara", 5)
    for id in [1, 2] {
      seat = Seat { person: yara, notebook_id: id }
      _ = seat.reply(id, "new")
      expect seat.sees() == ["old", "new"]
      seat.remove(id)
    }

    expect stored() == ["-", "old", "new", "new"]
  })
}

test "a match that ended under the first release can be closed out" {
  ended: Sql = "update notebook set ended_at = now(), has_young_person_chosen = true where id = 2"
  steps = Migrations.steps[..first_release_steps]
  test_db.run(main.main, steps, inserts: [first_release_rows, ended], () => {
    cleo = Seat { person: scene.sign_in("cleo", 2), notebook_id: 2 }
    nia = Seat { person: scene.sign_in("nia", 4), notebook_id: 2 }
    expect nia.try_preview([], threads: [2]).json_at("keeps") == "[2]"
    expect cleo.outstanding() == (`["mentor"]`, [], 0, 0)
    cleo.make_overdue()
    cleo.lapse()
    expect nia.sees() == [] and cleo.sees() == ["old"]
    expect cleo.worklist().json_at("items") == "[]"
  })
}

test "a notebook from the first release has no handovers until its next one" {
  steps = Migrations.steps[..first_release_steps]
  test_db.run(main.main, steps, inserts: [first_release_rows], () => {
    yara = Seat { person: scene.sign_in("yara", 5), notebook_id: 1 }
    expect yara.handovers() == []
    yara.hand_to(scene.add_person("dan", "coordinator"))
    expect yara.handovers() == ["cleo to dan"]
  })
}

// ## From before handovers were recorded

// The releases with this many steps let Postgres sample entries' words, and the first of them had
// no quotes.
const steps_before_handovers = 35

const rows_before_quotes: Sql = """
  insert into account (name, role)
    values ('cleo', 'coordinator'), ('mo', 'mentor'), ('yara', 'young_person');
  insert into notebook
      (coordinator_id, mentor_id, young_person_id, written_by_mentor, written_by_young_person)
    values (2, 3, 4, 1, 3);
  insert into entry (id, notebook_id, parent_id, top_id, kind, author_id, text) values
    (1, 1, null, null, 'goal', 4, 'Learn to swim'), (2, 1, 1, 1, 'reply', 3, 'By June?'),
    (3, 1, 2, 1, 'reply', 4, 'By May'), (4, 1, 1, 1, 'reply', 4, 'I''ve found a pool')
  """

test "replies that were written before there were quotes have them after an upgrade" {
  steps = Migrations.steps[..steps_before_handovers]
  test_db.run(main.main, steps, inserts: [rows_before_quotes], () => {
    for (name, id) in [("cleo", 2), ("mo", 3), ("yara", 4)] {
      seat = Seat { person: scene.sign_in(name, id), notebook_id: 1 }
      expect seat.quotes() == [none, "Learn to swim", "By June?", "Learn to swim"]
    }
  })
}

const sampled_and_destroyed: Sql = """
  insert into account (name, role)
    values ('cleo', 'coordinator'), ('mo', 'mentor'), ('yara', 'young_person');
  insert into notebook (coordinator_id, mentor_id, young_person_id) values (2, 3, 4);
  insert into entry (id, notebook_id, kind, author_id, text)
    select number + 1, 1, 'note', 4, 'secret number ' || number from generate_series(0, 79) number;
  analyze entry;
  update entry set is_kept_by_mentor = false, last_removed_by = 3;
  do $$ begin
    update entry set is_kept_by_young_person = false, last_removed_by = 4;
    delete from entry;
  end $$
  """

test "an upgrade clears the words that were destroyed before it" {
  steps = Migrations.steps[..steps_before_handovers]
  test_db.run(main.main, steps, autostart: false, inserts: [sampled_and_destroyed], () => {
    expect places_with_secrets() == ["pg_stats"]
    scenarios.start([])
    scenarios.wait_for(1m, () => scene.admin().get("/me").end is :status(200))
    expect places_with_secrets() == []
  })
}
