// Destroyed words have to be gone from all that the service's database role can read.
import keys
import sql
import server/db { Schema }
import server/scenarios
import server/test_db
import ./database { Migrations }
import ./main
import ./scene { with_match }

with scenarios
with keys.Keys, KeyChecks = scene.test_keys()

// This searches every table and view that the role may read, including Postgres's own and any
// that's added later, for the word "secret" as text or as bytes. Its own text is in
// pg_stat_activity, so it spells the word backward.
const search_for_secrets: Sql = """
  select relname::text from pg_class, reverse('terces') word
  where case when relkind in ('r', 'p', 'v', 'm') and has_table_privilege(oid, 'select')
      and has_schema_privilege(relnamespace, 'usage')
    then xpath_exists('//found', query_to_xml(format(
      'select 1 as found from %s as searched where searched::text ~ %L limit 1',
      oid::regclass, word || ' number|' || encode(convert_to(word, 'utf8'), 'hex')),
      false, false, ''))
  end
  order by 1
  """

fn places_with_secrets() -> List<Text> {
  test_db.rows(search_for_secrets).map(row => row[0] else "")
}

fn analyze() { scene.execute("analyze") }

test "notes that were analyzed leave no words behind when both people keep nothing" {
  with_match((cleo, mo, yara) => {
    for number in 0..80 { _ = yara.note("secret number {number}") }
    analyze()
    cleo.end_match()
    for seat in [mo, yara] { seat.keep([]) }
    expect scene.stored() == []
    expect places_with_secrets() == []
  })
}

type Ending = removal | choice | lapse | release

test "however an entry is destroyed, nothing that the role can read has its words" {
  set_time_limit(2m)
  (ending, leaves_placeholder) = (each(Ending.all), each(false, true))
  with_match((cleo, mo, yara) => {
    // Postgres lists repeated values apart from the others. A key has a write stored for a retry.
    goal = yara.with_key("first").goal("secret number 1")
    secrets = [goal, mo.note("secret number 1"), mo.reply(goal, "secret number 2")]
    kept: List<Int> = if leaves_placeholder { [yara.reply(goal, "kept")] } else { [] }
    hold = if ending == :release { some(cleo.hold(none)) } else { none }
    cleo.make_overdue()
    next = scene.rematched(cleo, yara)
    carried = next.young.carry(yara, goal)

    analyze()
    expect places_with_secrets().has("entry")

    for seat in [next.mentor, next.young] { seat.remove(carried) }
    yara.keep(kept)
    match ending {
      :removal => for id in secrets { mo.remove(id) }
      :choice | :release => mo.keep([])
      :lapse => cleo.lapse()
    }

    if hold is some(id) { cleo.release(id) }
    expect places_with_secrets() == []
  })
}

// The last release that let Postgres sample entries' words had this many steps.
const steps_with_sampling = 35

const sampled_and_destroyed: Sql = """
  insert into account (name, role)
    values ('cleo', 'coordinator'), ('mo', 'mentor'), ('yara', 'young_person');
  insert into notebook (coordinator_id, mentor_id, young_person_id) values (2, 3, 4);
  insert into entry (id, notebook_id, kind, author_id, text)
    select number + 1, 1, 'note', 4, 'secret number ' || number from generate_series(0, 79) number;
  analyze entry;
  update entry set is_kept_by_mentor = false, last_removed_by = 3;
  do $$ begin
    update entry set is_kept_by_young_person = false, last_removed_by = 4;
    delete from entry;
  end $$
  """

test "an upgrade clears the words that were destroyed before it" {
  steps = Migrations.steps[..steps_with_sampling]
  test_db.run(main.main, steps, autostart: false, inserts: [sampled_and_destroyed], () => {
    expect places_with_secrets() == ["pg_stats"]
    scenarios.start([])
    scenarios.wait_for(1m, () => scene.admin().get("/me").end is :status(200))
    expect places_with_secrets() == []
  })
}
