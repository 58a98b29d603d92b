import json
import keys
import server/db { Schema }
import server/scenarios { checkpoint, wait }
import server/test_db
import ./database
import ./main
import ./scene { Seat, outcome }

with scenarios
with keys.Keys, KeyChecks = scene.test_keys()

// A new match, on a server whose notices last two seconds.
fn with_match(play: fn(Seat, Seat, Seat)) {
  test_db.run(main.main, database.Migrations.steps, settings: ["NOTICE_SECONDS=2"], () => {
    trio = scene.new_trio()
    play(trio.coordinator, trio.mentor, trio.young)
  })
}

fn time_at(seat: Seat, field: Str) -> Moment { json.decode<Moment>(seat.get("").json_at(field)) }

// ## Notices

test "a notice is for an ended match whose mentor hasn't chosen" {
  with_match((cleo, mo, _) => {
    expect outcome(cleo.post("/notice")) == "match_active"
    cleo.end_match()
    expect mo.get("").json_at("notice") == "null"
    if each(false, true) { cleo.give_notice() }
    mo.keep([])
    expect outcome(cleo.post("/notice")) == "already_chosen"
  })
}

test "a notice is shown and listed to all but the young person, and a second changes nothing" {
  with_match((cleo, mo, yara) => {
    cleo.end_match()
    cleo.give_notice()
    due_at = cleo.get("").json_at("notice.due_at")
    notice =
      "\{\"given_by\":{cleo.person.id},\"due_at\":{due_at},\"lapsed_by\":null,\"lapsed_at\":null}"
    wait(each(1s, 3s))
    cleo.give_notice()
    for (seat, expected) in [(cleo, notice), (mo, notice), (yara, "null")] {
      expect seat.get("").json_at("notice") == expected
      expect seat.person.client.get("/notebooks").json_at("items.0.notice") == expected
    }
  })
}

// In a scene, NAME= unsets a variable. test/full_notebook.py tries one that's empty.
test "a notice lasts NOTICE_SECONDS, or 14 days" {
  (setting, length) = each(
    ("NOTICE_SECONDS=", 24h * 14),
    ("NOTICE_SECONDS=1", 1s),
    ("NOTICE_SECONDS=31536000", 24h * 365),
  )
  test_db.run(main.main, database.Migrations.steps, settings: [setting], () => {
    cleo = scene.new_trio().coordinator
    cleo.end_match()
    wait(1m)
    sent_at = Clock.now()
    cleo.give_notice()
    expect sent_at + length <= time_at(cleo, "notice.due_at") <= Clock.now() + length
  })
}

test "any other NOTICE_SECONDS stops the server before it reaches the database" {
  test_db.run(main.main, database.Migrations.steps, autostart: false, () => {
    since = checkpoint()
    value = each("0", "-1", "31536001", "1.5", "1e3", "2s", "99999999999999999999")
    scenarios.start(["NOTICE_SECONDS={value}"])
    expect since.exit_codes() == [2] and since.was_logged("NOTICE_SECONDS")
    expect since.outgoing_calls("").is_empty()
  })
}
