// Two requests at once have to end as if one had come first. That's tried in two ways, and four
// races are tried in both, since each way can catch what the other misses:
// - A sweep (`outcomes`) starts one request at each round trip of the other. It's sure to reach
//   every gap between their statements, and fails unless it has seen each request win.
// - A simulation (`simulate`) starts both at once, and reorders the server's own tasks, which a
//   sweep doesn't. It tries only a few orders, so it may never see one of the two win.
import json
import keys
import tasks
import server/scenarios { Reply }
import ./overlap { longest_head_start, overlap }
import ./scene { Seat, rematched, stored, with_match }

with scenarios
with keys.Keys, KeyChecks = scene.test_keys()

// Returns the two statuses.
fn race(
  head_start: Int,
  first: concurrent fn() -> Reply,
  second: concurrent fn() -> Reply,
) -> Text {
  (one, other) = overlap(head_start, first, second)
  "{one.status()} {other.status()}"
}

// Plays a race on a new match for each head start, and returns the different ways that it ended.
fn outcomes(play: fn(Seat, Seat, Seat, Int) -> Text) -> List<Text> {
  var seen = Set<Text>()
  scene.with_server(() => {
    for head_start in -longest_head_start..=longest_head_start {
      trio = scene.new_trio()
      seen.add(play(trio.coordinator, trio.mentor, trio.young, head_start))
    }
  })

  seen.keys().sorted()
}

// ## Removals

test "when both remove an entry at once, it's destroyed" {
  with_match((_, mo, yara) => {
    note = mo.note("met")
    simulate(only: [], () => {
      _ = tasks.all(() => mo.remove(note), () => yara.remove(note))
    })

    expect stored() == []
  })
}

test "a placeholder goes with its last two replies, however their removals overlap" {
  set_time_limit(2m)
  seen = outcomes((cleo, mo, yara, head_start) => {
    note = mo.note("met")
    (his, hers) = (mo.reply(note, "his"), yara.reply(note, "hers"))
    for id in [note, hers] { mo.remove(id) }
    for id in [note, his] { yara.remove(id) }
    statuses = race(head_start, () => mo.try_remove(his), () => yara.try_remove(hers))
    "{statuses} [{cleo.sees().join(" ")}]"
  })

  expect seen == ["204 204 []"]
}

test "a hold saves the entry from its last removal, or is told that it's gone" {
  set_time_limit(2m)
  seen = outcomes((cleo, mo, yara, head_start) => {
    note = mo.note("met")
    yara.remove(note)
    statuses = race(head_start, () => cleo.try_hold(note), () => mo.try_remove(note))
    "{statuses} [{cleo.sees().join(" ")}]"
  })

  expect seen == ["201 204 [met]", "404 204 []"]
}

test "a hold that races the last removal either saves the entry or is told that it's gone" {
  with_match((cleo, mo, yara) => {
    note = mo.note("met")
    yara.remove(note)
    (status, _) = simulate(only: [], () => {
      tasks.all(() => cleo.try_hold(note).status(), () => mo.remove(note))
    })

    expect (status, stored()) == (201, ["met"]) or (status, stored()) == (404, [])
  })
}

test "a release and the last removal leave nothing behind, however they overlap" {
  set_time_limit(2m)
  seen = outcomes((cleo, mo, yara, head_start) => {
    note = mo.note("met")
    hold = cleo.hold(note)
    yara.remove(note)
    statuses = race(head_start, () => cleo.post("/holds/{hold}/release"), () => mo.try_remove(note))
    "{statuses} [{cleo.sees().join(" ")}]"
  })

  expect seen == ["204 204 []"]
}

test "a release that races the last removal leaves nothing behind" {
  with_match((cleo, mo, yara) => {
    note = mo.note("met")
    hold = cleo.hold(note)
    yara.remove(note)
    simulate(only: [], () => {
      _ = tasks.all(() => cleo.release(hold), () => mo.remove(note))
    })

    expect stored() == []
  })
}

test "a reply keeps its place through the last removal, or is refused" {
  set_time_limit(2m)
  seen = outcomes((cleo, mo, yara, head_start) => {
    note = mo.note("met")
    yara.remove(note)
    statuses = race(head_start, () => mo.try_reply(note, "hi"), () => mo.try_remove(note))
    "{statuses} [{cleo.sees().join(" ")}]"
  })

  expect seen == ["201 204 [- hi]", "404 204 []"]
}

test "a reply that races the last removal is kept or refused, and never lost" {
  with_match((_, mo, yara) => {
    note = mo.note("met")
    yara.remove(note)
    (status, _) = simulate(only: [], () => {
      tasks.all(() => mo.try_reply(note, "and then").status(), () => mo.remove(note))
    })

    expect (status, stored()) == (201, ["-", "and then"]) or (status, stored()) == (404, [])
  })
}

test "a page has an entry and its quote, or neither, however its last removal overlaps" {
  set_time_limit(2m)
  seen = outcomes((cleo, mo, yara, head_start) => {
    note = mo.note("met")
    _ = yara.reply(note, "hi")
    yara.remove(note)
    (page, _) = overlap(head_start, () => cleo.get("/entries"), () => mo.remove(note))
    "{page.text_at("items.0.state")} {page.json_at("items.1.quote")}"
  })

  expect seen == ["placeholder null", `whole "met"`]
}

test "a goal is carried before its removal, or is refused" {
  set_time_limit(2m)
  seen = outcomes((cleo, mo, yara, head_start) => {
    goal = mo.goal("swim")
    cleo.end_match()
    next = rematched(cleo, yara)
    statuses =
      race(head_start, () => next.young.try_carry(yara, [goal]), () => yara.try_remove(goal))
    "{statuses} [{next.mentor.sees().join(" ")}]"
  })

  expect seen == ["201 204 [swim]", "409 204 []"]
}

test "a carry that races the goal's removal is done or refused" {
  with_match((cleo, mo, yara) => {
    goal = yara.goal("swim")
    cleo.end_match()
    mo.keep([])
    next = rematched(cleo, yara)
    (status, _) = simulate(only: [], () => {
      tasks.all(() => next.young.try_carry(yara, [goal]).status(), () => yara.remove(goal))
    })

    expect (status, stored()) == (201, ["swim"]) or (status, stored()) == (409, [])
  })
}

// ## The end of a match

test "an entry is written before the match ends, or is refused" {
  set_time_limit(2m)
  seen = outcomes((cleo, mo, yara, head_start) => {
    statuses = race(head_start, () => mo.try_write("note", "met"), () => yara.post("/end"))
    "{statuses} [{cleo.sees().join(" ")}]"
  })

  expect seen == ["201 204 [met]", "409 204 []"]
}

test "when both choose at once, both choices hold" {
  with_match((cleo, mo, yara) => {
    (his, hers, _) = (mo.note("his"), mo.note("hers"), mo.note("nobody's"))
    cleo.end_match()
    simulate(only: [], () => { _ = tasks.all(() => mo.keep([his]), () => yara.keep([hers])) })
    expect mo.sees() == ["his"] and yara.sees() == ["hers"] and stored() == ["his", "hers"]
  })
}

test "of one person's two choices, just one counts" {
  set_time_limit(2m)
  seen = outcomes((cleo, mo, yara, head_start) => {
    (goal, note) = (yara.goal("swim"), mo.note("met"))
    cleo.end_match()
    statuses = race(head_start, () => mo.try_keep([goal]), () => mo.try_keep([note]))
    "{statuses} [{mo.sees().join(" ")}]"
  })

  expect seen == ["204 409 [swim]", "409 204 [met]"]
}

test "a notice is given before the mentor's choice, or is refused" {
  set_time_limit(2m)
  seen = outcomes((cleo, mo, _, head_start) => {
    cleo.end_match()
    statuses = race(head_start, () => cleo.post("/notice"), () => mo.try_keep([]))
    "{statuses} {if mo.get("").json_at("notice") == "null" { "none" } else { "given" }}"
  })

  expect seen == ["204 204 given", "409 204 none"]
}

test "of a late choice and a lapse, just one counts" {
  set_time_limit(2m)
  seen = outcomes((cleo, mo, _, head_start) => {
    note = mo.note("met")
    cleo.make_overdue()
    (choice, lapse) = overlap(head_start, () => mo.try_keep([note]), () => cleo.post("/lapse"))
    "{scene.outcome(choice)} {scene.outcome(lapse)} [{mo.sees().join(" ")}]"
  })

  expect seen == ["204 already_chosen [met]", "already_chosen 204 []"]
}

test "a lapse and the young person's choice leave just what they keep, however they overlap" {
  set_time_limit(2m)
  seen = outcomes((cleo, mo, yara, head_start) => {
    (goal, _) = (yara.goal("swim"), mo.note("met"))
    cleo.make_overdue()
    statuses = race(head_start, () => yara.try_keep([goal]), () => cleo.post("/lapse"))
    "{statuses} [{cleo.sees().join(" ")}]"
  })

  expect seen == ["204 204 [swim]"]
}

// ## Handovers

test "a lapse comes before a handover, or is refused" {
  set_time_limit(2m)
  seen = outcomes((cleo, mo, _, head_start) => {
    _ = mo.note("met")
    cleo.make_overdue()
    handover = cleo.handover_to(scene.add_person("dev", "coordinator"))
    statuses = race(head_start, () => cleo.post("/lapse"), () => handover.send())
    "{statuses} [{mo.sees().join(" ")}]"
  })

  expect seen == ["204 204 []", "404 204 [met]"]
}

test "two handovers are recorded in the order that they took effect, however they overlap" {
  set_time_limit(2m)
  seen = outcomes((cleo, mo, _, head_start) => {
    to_dan = cleo.handover_to(scene.add_person("dan", "coordinator"))
    to_eve = cleo.handover_to(scene.add_person("eve", "coordinator"))
    statuses = race(head_start, () => to_dan.send(), () => to_eve.send())
    page = mo.get("/handovers")
    expect page.int_at("items.1.to.id") == mo.get("").int_at("coordinator_id")
    times = [0, 1].map(at => json.decode<Moment>(page.json_at("items.{at}.at")))
    expect times.is_sorted()
    "{statuses} [{mo.handovers().join(", ")}]"
  })

  expect seen == [
    "204 204 [first coordinator to dan, dan to eve]",
    "204 204 [first coordinator to eve, eve to dan]",
  ]
}
