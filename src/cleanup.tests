// Destroyed words have to be gone from the log, and from all that the service's database role can
// read.
import keys
import server/scenarios { checkpoint }
import server/test_db
import ./scene { with_match }
import ./secrets { places_with_secrets }

with scenarios
with keys.Keys, KeyChecks = scene.test_keys()

fn analyze() { scene.execute("analyze") }

test "destroyed words are in no table and no log" {
  with_match((_, mo, yara) => {
    since = checkpoint()
    retrying = mo.with_key("k")
    note = retrying.note("a secret")
    expect test_db.read_rows().any(row => row.value.contains("a secret"))

    for seat in [mo, yara] { seat.remove(note) }
    expect not test_db.read_rows().any(row => row.value.contains("a secret"))
    expect since.places_reached("a secret") == [:peer("sql")]
    expect scenarios.count_writes_containing("a secret") == 1  // so not in the stored reply
  })
}

test "notes that were analyzed leave no words behind when both people keep nothing" {
  with_match((cleo, mo, yara) => {
    for number in 0..80 { _ = yara.note("secret number {number}") }
    analyze()
    cleo.end_match()
    for seat in [mo, yara] { seat.keep([]) }
    expect scene.stored() == []
    expect places_with_secrets() == []
  })
}

type Ending = removal | choice | lapse | release

test "however an entry is destroyed, nothing that the role can read has its words" {
  set_time_limit(2m)
  (ending, leaves_placeholder) = (each(Ending.all), each(false, true))
  with_match((cleo, mo, yara) => {
    // Postgres lists repeated values apart from the others. A key has a write stored for a retry.
    goal = yara.with_key("first").goal("secret number 1")
    secrets = [goal, mo.note("secret number 1"), mo.reply(goal, "secret number 2")]
    kept: List<Int> = if leaves_placeholder { [yara.reply(goal, "kept")] } else { [] }
    hold = if ending == :release { some(cleo.hold(none)) } else { none }
    cleo.make_overdue()
    next = scene.rematched(cleo, yara)
    carried = next.young.carry(yara, goal)

    analyze()
    expect places_with_secrets().has("entry")

    for seat in [next.mentor, next.young] { seat.remove(carried) }
    yara.keep(kept)
    match ending {
      :removal => for id in secrets { mo.remove(id) }
      :choice | :release => mo.keep([])
      :lapse => cleo.lapse()
    }

    if hold is some(id) { cleo.release(id) }
    expect places_with_secrets() == []
  })
}
