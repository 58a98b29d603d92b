// A simulation tries only a few orders. These slow the database down, and start one request at each
// point in the course of another, so that every run tries the same overlaps.
import json
import keys
import tasks
import server/db
import server/scenarios { Call, Reply, set_peer, wait }
import server/test_db
import ./scene { Person, Seat }

with scenarios
with keys.Keys, KeyChecks = scene.test_keys()

const round_trip = 10ms

// No request makes this many round trips, so the first and the last head starts don't overlap.
const longest_head_start = 18

// `first` starts that many round trips early, or late if it's negative.
fn overlap<A: Owned, B: Owned>(
  head_start: Int,
  first: concurrent fn() -> A,
  second: concurrent fn() -> B,
) -> (A, B) {
  set_peer("sql", :slow(round_trip))
  results = tasks.all(
    () => {
      wait(round_trip * max(-head_start, 0))
      first()
    },
    () => {
      wait(round_trip * max(head_start, 0))
      second()
    },
  )

  set_peer("sql", :ok)
  results
}

// Returns the two statuses.
fn race(
  head_start: Int,
  first: concurrent fn() -> Reply,
  second: concurrent fn() -> Reply,
) -> Text {
  (one, other) = overlap(head_start, first, second)
  "{one.status()} {other.status()}"
}

// Plays a race on a new match for each head start, and returns the different ways that it ended.
fn outcomes(play: fn(Seat, Seat, Seat, Int) -> Text) -> List<Text> {
  var seen = Set<Text>()
  scene.with_server(() => {
    for head_start in -longest_head_start..=longest_head_start {
      trio = scene.new_trio()
      seen.add(play(trio.coordinator, trio.mentor, trio.young, head_start))
    }
  })

  seen.keys().sorted()
}

test "a placeholder goes with its last two replies, however their removals overlap" {
  set_time_limit(2m)
  seen = outcomes((cleo, mo, yara, head_start) => {
    note = mo.note("met")
    (his, hers) = (mo.reply(note, "his"), yara.reply(note, "hers"))
    for id in [note, hers] { mo.remove(id) }
    for id in [note, his] { yara.remove(id) }
    statuses = race(head_start, () => mo.try_remove(his), () => yara.try_remove(hers))
    "{statuses} [{cleo.sees().join(" ")}]"
  })

  expect seen == ["204 204 []"]
}

test "a hold saves the entry from its last removal, or is told that it's gone" {
  set_time_limit(2m)
  seen = outcomes((cleo, mo, yara, head_start) => {
    note = mo.note("met")
    yara.remove(note)
    statuses = race(head_start, () => cleo.try_hold(note), () => mo.try_remove(note))
    "{statuses} [{cleo.sees().join(" ")}]"
  })

  expect seen == ["201 204 [met]", "404 204 []"]
}

test "a release and the last removal leave nothing behind, however they overlap" {
  set_time_limit(2m)
  seen = outcomes((cleo, mo, yara, head_start) => {
    note = mo.note("met")
    hold = cleo.hold(note)
    yara.remove(note)
    statuses = race(head_start, () => cleo.post("/holds/{hold}/release"), () => mo.try_remove(note))
    "{statuses} [{cleo.sees().join(" ")}]"
  })

  expect seen == ["204 204 []"]
}

test "a reply keeps its place through the last removal, or is refused" {
  set_time_limit(2m)
  seen = outcomes((cleo, mo, yara, head_start) => {
    note = mo.note("met")
    yara.remove(note)
    statuses = race(head_start, () => mo.try_reply(note, "hi"), () => mo.try_remove(note))
    "{statuses} [{cleo.sees().join(" ")}]"
  })

  expect seen == ["201 204 [- hi]", "404 204 []"]
}

test "a page has an entry and its quote, or neither, however its last removal overlaps" {
  set_time_limit(2m)
  seen = outcomes((cleo, mo, yara, head_start) => {
    note = mo.note("met")
    _ = yara.reply(note, "hi")
    yara.remove(note)
    (page, _) = overlap(head_start, () => cleo.get("/entries"), () => mo.remove(note))
    "{page.text_at("items.0.state")} {page.json_at("items.1.quote")}"
  })

  expect seen == ["placeholder null", `whole "met"`]
}

test "of one person's two choices, just one counts" {
  set_time_limit(2m)
  seen = outcomes((cleo, mo, yara, head_start) => {
    (goal, note) = (yara.goal("swim"), mo.note("met"))
    cleo.end_match()
    statuses = race(head_start, () => mo.try_keep([goal]), () => mo.try_keep([note]))
    "{statuses} [{mo.sees().join(" ")}]"
  })

  expect seen == ["204 409 [swim]", "409 204 [met]"]
}

test "an entry is written before the match ends, or is refused" {
  set_time_limit(2m)
  seen = outcomes((cleo, mo, yara, head_start) => {
    statuses = race(head_start, () => mo.try_write("note", "met"), () => yara.post("/end"))
    "{statuses} [{cleo.sees().join(" ")}]"
  })

  expect seen == ["201 204 [met]", "409 204 []"]
}

test "a goal is carried before its removal, or is refused" {
  set_time_limit(2m)
  seen = outcomes((cleo, mo, yara, head_start) => {
    goal = mo.goal("swim")
    cleo.end_match()
    next = scene.rematched(cleo, yara)
    statuses =
      race(head_start, () => next.young.try_carry(yara, [goal]), () => yara.try_remove(goal))
    "{statuses} [{next.mentor.sees().join(" ")}]"
  })

  expect seen == ["201 204 [swim]", "409 204 []"]
}

test "a notice is given before the mentor's choice, or is refused" {
  set_time_limit(2m)
  seen = outcomes((cleo, mo, _, head_start) => {
    cleo.end_match()
    statuses = race(head_start, () => cleo.post("/notice"), () => mo.try_keep([]))
    "{statuses} {if mo.get("").json_at("notice") == "null" { "none" } else { "given" }}"
  })

  expect seen == ["204 204 given", "409 204 none"]
}

test "of a late choice and a lapse, just one counts" {
  set_time_limit(2m)
  seen = outcomes((cleo, mo, _, head_start) => {
    note = mo.note("met")
    cleo.make_overdue()
    (choice, lapse) = overlap(head_start, () => mo.try_keep([note]), () => cleo.post("/lapse"))
    "{scene.outcome(choice)} {scene.outcome(lapse)} [{mo.sees().join(" ")}]"
  })

  expect seen == ["204 already_chosen [met]", "already_chosen 204 []"]
}

test "a lapse and the young person's choice leave just what they keep, however they overlap" {
  set_time_limit(2m)
  seen = outcomes((cleo, mo, yara, head_start) => {
    (goal, _) = (yara.goal("swim"), mo.note("met"))
    cleo.make_overdue()
    statuses = race(head_start, () => yara.try_keep([goal]), () => cleo.post("/lapse"))
    "{statuses} [{cleo.sees().join(" ")}]"
  })

  expect seen == ["204 204 [swim]"]
}

test "a lapse comes before a handover, or is refused" {
  set_time_limit(2m)
  seen = outcomes((cleo, mo, _, head_start) => {
    _ = mo.note("met")
    cleo.make_overdue()
    handover = cleo.handover_to(scene.add_person("dev", "coordinator"))
    statuses = race(head_start, () => cleo.post("/lapse"), () => handover.send())
    "{statuses} [{mo.sees().join(" ")}]"
  })

  expect seen == ["204 204 []", "404 204 [met]"]
}

test "two handovers are recorded in the order that they took effect, however they overlap" {
  set_time_limit(2m)
  seen = outcomes((cleo, mo, _, head_start) => {
    to_dan = cleo.handover_to(scene.add_person("dan", "coordinator"))
    to_eve = cleo.handover_to(scene.add_person("eve", "coordinator"))
    statuses = race(head_start, () => to_dan.send(), () => to_eve.send())
    page = mo.get("/handovers")
    expect page.int_at("items.1.to.id") == mo.get("").int_at("coordinator_id")
    times = [0, 1].map(at => json.decode<Moment>(page.json_at("items.{at}.at")))
    expect times.is_sorted()
    "{statuses} [{mo.handovers().join(", ")}]"
  })

  expect seen == [
    "204 204 [first coordinator to dan, dan to eve]",
    "204 204 [first coordinator to eve, eve to dan]",
  ]
}

// ## Replacing a token

// The admin's token is a setting, and can't be replaced while the server runs.
const admin_writes: List<Text> = [
  "POST /accounts",
  "POST /accounts/:id/token",
  "PUT /notebooks/:notebook_id/coordinator",
]

fn request(seat: Seat, method: Str, path: Str, body: Str = "") -> (Person, Call) {
  (seat.person, seat.person.client.new_request(method, path, body))
}

// Returns a request to this route that would be saved, and the person whose token it has.
fn write_to(route: Str, cleo: Seat, mo: Seat, yara: Seat) -> (Person, Call) {
  goal = yara.goal("swim")
  match route.replace("/notebooks/:notebook_id", "…") {
    "POST /notebooks" => {
      cleo.end_match()
      pair = json.object().put("mentor_id", mo.person.id).put("young_person_id", yara.person.id)
      request(cleo, "POST", "/notebooks", pair.finish())
    }
    "POST …/end" => request(mo, "POST", mo.path("/end"))
    "POST …/entries" => request(mo, "POST", mo.path("/entries"), `{"kind":"note","text":"met"}`)
    "POST …/entries/:entry_id/replies" =>
      request(mo, "POST", mo.path("/entries/{goal}/replies"), `{"text":"when?"}`)
    "DELETE …/entries/:entry_id" => request(yara, "DELETE", yara.path("/entries/{goal}"))
    "POST …/choice" => {
      cleo.end_match()
      request(yara, "POST", yara.path("/choice"), `{"keep":[]}`)
    }
    "POST …/carried-goals" => {
      cleo.end_match()
      carry = json.object().put("from_notebook_id", yara.notebook_id).put("goal_ids", [goal])
      request(
        yara,
        "POST",
        scene.rematched(cleo, yara).young.path("/carried-goals"),
        carry.finish(),
      )
    }
    "POST …/notice" => {
      cleo.end_match()
      request(cleo, "POST", cleo.path("/notice"))
    }
    "POST …/lapse" => {
      cleo.make_overdue()
      request(cleo, "POST", cleo.path("/lapse"))
    }
    "POST …/holds" => request(cleo, "POST", cleo.path("/holds"), `{"reason":"a worry"}`)
    "POST …/holds/:hold_id/release" =>
      request(cleo, "POST", cleo.path("/holds/{cleo.hold(goal)}/release"))
    else => panic("{route} writes, so it needs a request here")
  }
}

// Every row but those of accounts, since the replacement itself changes one.
fn rows_besides_accounts() -> List<scene.TableRow> {
  scene.every_row().filter(row => row.table != "account")
}

// This finds each route by itself, including any that's added later.
test "no route saves a token's write after the admin is told that the token is replaced" {
  set_time_limit(5m)
  scene.with_server(() => {
    for (method, pattern) in scenarios.served_routes() {
      route = "{method} {pattern}"
      if method == "GET" or route.ends_with("/choice/preview") or admin_writes.has(route) {
        continue
      }

      var seen = Set<Text>()
      for head_start in -longest_head_start..=longest_head_start {
        trio = scene.new_trio()
        (person, call) = write_to(route, trio.coordinator, trio.mentor, trio.young)
        before = rows_besides_accounts()
        (status, when_replaced) = overlap(
          head_start,
          () => call.send().status(),
          () => {
            _ = scene.sign_in("replaced", person.id)
            rows_besides_accounts()
          },
        )

        after = rows_besides_accounts()
        effect = if after == before {
          "unsaved"
        } else if after == when_replaced {
          "saved"
        } else {
          "late"
        }

        seen.add("{if status is 201 | 204 { "done" } else { "{status}" }} {effect}")
      }

      expect (route, seen.keys().sorted()) == (route, ["401 unsaved", "done saved"])
    }
  })
}

// Each notebook has a stream of writes, and the streams are staggered so that one is always open.
test "a token's later writes don't overtake its replacement, and so can't put it off" {
  set_time_limit(5m)
  role = each("coordinator", "mentor", "young_person")
  scene.with_server(() => {
    thief = scene.add_person("thief", role)
    seats = List.filled_by(12, _ => {
      trio = ["coordinator", "mentor", "young_person"].map(part => {
        if part == role { thief } else { scene.add_person(part, part) }
      })

      Seat { person: thief, notebook_id: scene.start_match(trio[0], trio[1], trio[2]).int_at("id") }
    })

    // By then the replacement has reached the database, even over a new connection.
    head_start = 2 * longest_head_start
    too_late = Clock.now() + round_trip * (head_start + 8)
    (last_saved, _) = overlap(
      head_start,
      () => tasks.map_index(seats.size, at => {
        wait(round_trip * at * 3 / 4)
        write_until_refused(seats[at], as_coordinator: role == "coordinator")
      }),
      () => scene.sign_in("replaced", thief.id),
    )

    expect last_saved.count(sent_at => sent_at >= too_late) == 0
  })
}

// Returns the time at which the last write that was saved had been sent.
fn write_until_refused(seat: Seat, as_coordinator: Bool) -> Moment {
  var last_saved: Moment? = none
  for _ in 0..20 {
    sent_at = Clock.now()
    reply = if as_coordinator { seat.try_hold(none) } else { seat.try_write("note", "again") }
    if reply.status() == 401 { break }
    expect reply.status() == 201
    last_saved = sent_at
  }

  last_saved else panic("each stream's first write comes before the replacement")
}

// ## A notebook that's stuck

// Runs `meanwhile` while another program holds the notebook's row locked.
fn while_locked<R: Owned>(seat: Seat, meanwhile: fn() -> R) -> R {
  var outsider = test_db.of_scene()
  outsider.idle_transaction_timeout = none
  with db.Pool = db.new_pool(), db.Db = outsider {
    db.transaction_no_retry(tx => {
      _ = tx.one<Int>("select id from notebook where id = {seat.notebook_id} for update")
      meanwhile()
    })
  }
}

// Sends several times as many copies as there are connections, and a second later runs `meanwhile`.
// Each copy has to be refused, but only after its full wait.
fn flood(call: Call, meanwhile: concurrent fn()) {
  started = Clock.now()
  (ends, _) = tasks.all(
    () => tasks.map_index(60, _ => (call.send().status(), Clock.now() - started >= 5s)),
    () => {
      wait(1s)
      meanwhile()
      expect Clock.now() - started < 11s
    },
  )

  expect Set.of(ends).keys() == [(503, true)]
}

// This finds each route by itself. A carry is stuck on the notebook that it carries from.
test "whichever write is stuck on a notebook, it gives up unsaved, and others are served" {
  set_time_limit(5m)
  scene.with_server(() => {
    other = scene.new_trio("other")
    for (method, pattern) in scenarios.served_routes() {
      if method == "GET" or not pattern.contains(":notebook_id") or pattern.ends_with("/preview") {
        continue
      }

      trio = scene.new_trio()
      call = if pattern.ends_with("/coordinator") {
        trio.coordinator.handover_to(other.coordinator.person)
      } else {
        write_to("{method} {pattern}", trio.coordinator, trio.mentor, trio.young).1
      }

      before = scene.every_row()
      while_locked(trio.young, () => flood(call, () => { expect other.young.sees() == [] }))
      expect scene.every_row() == before
      expect call.send().status() is 201 | 204
    }
  })
}

test "a stuck notebook can be read and previewed, and a stranger can't tell that it's stuck" {
  scene.with_match((_, mo, yara) => {
    stranger = Seat { ..copy mo, person: scene.add_person("nia", "mentor") }
    (_, call) = request(mo, "POST", mo.path("/end"))
    while_locked(mo, () => flood(call, () => {
      started = Clock.now()
      expect mo.sees() == [] and mo.try_preview([]).status() == 200
      expect stranger.try_write("note", "hi").status() == 404
      expect Clock.now() - started < 1s
    }))

    expect yara.get("").json_at("ended_at") == "null"
  })
}

test "a write whose body is slow to arrive doesn't hold up its sender's next" {
  scene.with_match((_, mo, _) => {
    var slow = request(mo, "POST", mo.path("/entries"), `{"kind":"note","text":"slow"}`).1
    slow.send_duration = 20s
    (status, _) = tasks.all(
      () => slow.send().status(),
      () => {
        wait(10s)
        mo.note("quick")
      },
    )

    expect (status, mo.sees()) == (201, ["quick", "slow"])
  })
}

test "only a write's wait for its locks is limited, and not its work" {
  scene.with_match((_, mo, _) => {
    scene.execute("""
      alter table entry add column time_limit text default current_setting('statement_timeout')
      """)
    _ = mo.note("met")
    expect test_db.rows("select time_limit from entry")
      == test_db.rows("select current_setting('statement_timeout')")
  })
}
