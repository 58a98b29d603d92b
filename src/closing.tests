import json
import keys
import server/db { Schema }
import server/scenarios { checkpoint, wait }
import server/test_db
import ./database
import ./main
import ./scene { Seat, Six, all_six, outcome, stored, write_six }

with scenarios
with keys.Keys, KeyChecks = scene.test_keys()

// Runs a scene on a new match, on a server whose notices last two seconds.
fn with_short_notice(play: fn(Seat, Seat, Seat)) { scene.with_match(["NOTICE_SECONDS=2"], play) }

fn time_at(seat: Seat, field: Str) -> Moment { json.decode<Moment>(seat.get("").json_at(field)) }

// ## Notices

test "a notice is for an ended match whose mentor hasn't chosen" {
  with_short_notice((cleo, mo, _) => {
    expect outcome(cleo.post("/notice")) == "match_active"
    cleo.end_match()
    expect mo.get("").json_at("notice") == "null"
    if each(false, true) { cleo.give_notice() }
    mo.keep([])
    expect outcome(cleo.post("/notice")) == "already_chosen"
  })
}

test "a notice is shown and listed to all but the young person, and a second changes nothing" {
  with_short_notice((cleo, mo, yara) => {
    cleo.end_match()
    cleo.give_notice()
    due_at = cleo.get("").json_at("notice.due_at")
    notice =
      "\{\"given_by\":{cleo.person.id},\"due_at\":{due_at},\"lapsed_by\":null,\"lapsed_at\":null}"
    wait(each(1s, 3s))
    cleo.give_notice()
    for (seat, expected) in [(cleo, notice), (mo, notice), (yara, "null")] {
      expect seat.get("").json_at("notice") == expected
      expect seat.person.client.get("/notebooks").json_at("items.0.notice") == expected
    }
  })
}

// In a scene, NAME= unsets a variable. test/settings.py tries one that's empty.
test "a notice lasts NOTICE_SECONDS, or 14 days" {
  (setting, length) = each(
    ("NOTICE_SECONDS=", 24h * 14),
    ("NOTICE_SECONDS=1", 1s),
    ("NOTICE_SECONDS=31536000", 24h * 365),
  )
  scene.with_settings([setting], () => {
    cleo = scene.new_trio().coordinator
    cleo.end_match()
    wait(1m)
    sent_at = Clock.now()
    cleo.give_notice()
    expect sent_at + length <= time_at(cleo, "notice.due_at") <= Clock.now() + length
  })
}

test "any other NOTICE_SECONDS stops the server before it reaches the database" {
  test_db.run(main.main, database.Migrations.steps, autostart: false, () => {
    since = checkpoint()
    value = each("0", "-1", "31536001", "1.5", "1e3", "2s", "99999999999999999999")
    scenarios.start(["NOTICE_SECONDS={value}"])
    expect since.exit_codes() == [2] and since.was_logged("NOTICE_SECONDS")
    expect since.outgoing_calls("").is_empty()
  })
}

// ## Lapses

test "a lapse is refused until the match has ended and the whole notice has run" {
  with_short_notice((cleo, mo, yara) => {
    _ = write_six(mo, yara)
    expect outcome(cleo.post("/lapse")) == "match_active"
    cleo.end_match()
    expect outcome(cleo.post("/lapse")) == "no_notice"
    cleo.give_notice()
    expect outcome(cleo.post("/lapse")) == "not_due"

    due_at = time_at(cleo, "notice.due_at")
    var sent_at = Clock.now()
    while outcome(cleo.post("/lapse")) == "not_due" {
      expect sent_at < due_at and mo.sees() == all_six
      wait(1ms)
      sent_at = Clock.now()
    }

    expect max(due_at, sent_at) <= time_at(mo, "notice.lapsed_at") <= Clock.now()
    expect mo.sees() == [] and yara.sees() == all_six
    for reply in [cleo.post("/lapse"), cleo.post("/notice"), mo.try_keep([]), mo.try_preview([])] {
      expect outcome(reply) == "already_chosen"
    }
  })
}

test "only the notebook's coordinator gives notice or makes a choice lapse" {
  with_short_notice((cleo, mo, yara) => {
    cleo.make_overdue()
    dev = Seat { ..copy cleo, person: scene.add_person("dev", "coordinator") }
    for path in ["/notice", "/lapse"] {
      expect [mo, yara, dev].map(seat => seat.post(path).status()) == [403, 403, 404]
      expect scene.admin().post(cleo.path(path), "").status() == 404
    }

    expect cleo.get("").json_at("has_mentor_chosen") == "false"
  })
}

test "a lapse spares what the young person keeps, and what's held" {
  with_short_notice((cleo, mo, yara) => {
    Six { r2, n, g2, .. } = write_six(mo, yara)
    cleo.end_match()
    yara.keep([r2])
    hold = cleo.hold(n)
    expect cleo.outstanding() == (`["mentor"]`, [hold], 0, 3)

    cleo.give_notice()
    wait(2s)
    cleo.lapse()
    expect mo.sees() == [] and yara.sees() == ["-", "-", "R2"]
    expect cleo.sees() == ["-", "-", "R2", "N", "R3"]
    expect cleo.get("/entries/{g2}/why").status() == 404
    expect cleo.outstanding() == ("[]", [hold], 2, 0)

    cleo.release(hold)
    expect stored() == ["-", "-", "R2"] and cleo.worklist().json_at("items") == "[]"
  })
}

test "nothing lapses by itself, and a mentor's choice stands whenever it's made" {
  with_short_notice((cleo, mo, yara) => {
    note = write_six(mo, yara).n
    cleo.end_match()
    if each(none, some(0s), some(1m)) is some(delay) {
      cleo.give_notice()
      wait(delay)
    }

    expect mo.sees() == all_six
    mo.keep([note])
    expect outcome(cleo.post("/lapse")) == "already_chosen" and mo.sees() == ["N"]
  })
}

test "a notice outlasts a handover and a new setting, and its lapse leaves the young person be" {
  with_short_notice((cleo, mo, yara) => {
    goal = write_six(mo, yara).g1
    cleo.end_match()
    cleo.give_notice()
    due_at = time_at(cleo, "notice.due_at")
    dev = Seat { ..copy cleo, person: scene.add_person("dev", "coordinator") }
    cleo.hand_to(dev.person)
    scenarios.start(["NOTICE_SECONDS=3600"])
    dev.give_notice()
    expect time_at(dev, "notice.due_at") == due_at
    expect json.decode<Moment>(dev.worklist().json_at("items.0.due_at")) == due_at
    expect dev.outstanding() == (`["mentor","young_person"]`, [], 0, 0)

    wait(2s)
    expect cleo.post("/lapse").status() == 404
    dev.lapse()
    expect mo.get("").int_at("notice.given_by") == cleo.person.id
    expect mo.get("").int_at("notice.lapsed_by") == dev.person.id

    expect yara.get("").json_at("notice") == "null"
    expect yara.get("").json_at("has_mentor_chosen") == "true" and yara.sees() == all_six
    next = scene.rematched(dev, yara)
    _ = next.young.carry(yara, goal)
    yara.keep([])
    expect next.mentor.sees() == ["G1"] and stored() == ["G1"]
  })
}

test "a lapse is saved whole or not at all, whatever fails" {
  set_time_limit(2m)
  with_short_notice((cleo, mo, yara) => {
    (hers, _) = (mo.note("hers"), mo.note("his"))
    cleo.make_overdue()
    yara.keep([hers])
    reply = simulate(() => cleo.post("/lapse"))
    saved = test_db.rows("select id from notebook where lapsed_at is not null").size == 1
    expect saved or reply.end is not :status(204)
    expect stored().join(" ") == if saved { "hers" } else { "hers his" }
  })
}
