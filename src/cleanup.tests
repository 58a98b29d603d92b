// Destroyed words have to be gone from all that the service's database role can read.
import keys
import sql
import server/db { Schema }
import server/scenarios
import server/test_db
import ./database { Migrations }
import ./main
import ./scene { with_match }

with scenarios
with keys.Keys, KeyChecks = scene.test_keys()

const secrets_in_statistics: Sql =
  "select attname from pg_stats where pg_stats::text like '%secret number%'"

fn analyze() { scene.execute("analyze") }

test "notes that were analyzed leave no words behind when both people keep nothing" {
  with_match((cleo, mo, yara) => {
    for number in 0..80 { _ = yara.note("secret number {number}") }
    analyze()
    cleo.end_match()
    for seat in [mo, yara] { seat.keep([]) }
    expect scene.stored() == []
    expect test_db.rows(secrets_in_statistics) == []
  })
}

// The last release that let Postgres sample entries' words had this many steps.
const steps_with_sampling = 35

const sampled_and_destroyed: Sql = """
  insert into account (name, role)
    values ('cleo', 'coordinator'), ('mo', 'mentor'), ('yara', 'young_person');
  insert into notebook (coordinator_id, mentor_id, young_person_id) values (2, 3, 4);
  insert into entry (id, notebook_id, kind, author_id, text)
    select number + 1, 1, 'note', 4, 'secret number ' || number from generate_series(0, 79) number;
  analyze entry;
  update entry set is_kept_by_mentor = false, last_removed_by = 3;
  do $$ begin
    update entry set is_kept_by_young_person = false, last_removed_by = 4;
    delete from entry;
  end $$
  """

test "an upgrade clears the words that were destroyed before it" {
  steps = Migrations.steps[..steps_with_sampling]
  test_db.run(main.main, steps, autostart: false, inserts: [sampled_and_destroyed], () => {
    expect test_db.rows(secrets_in_statistics) == [["text"]]
    scenarios.start([])
    expect test_db.rows(secrets_in_statistics) == []
  })
}
