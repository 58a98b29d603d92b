// A simulation tries only a few orders. These slow the database down, and start one request at each
// point in the course of another, so that every run tries the same overlaps.
import keys
import tasks
import server/scenarios { Reply, set_peer, wait }
import ./scene { Seat }

with scenarios
with keys.Keys, KeyChecks = scene.test_keys()

const round_trip = 10ms

// No request makes this many round trips, so the first and the last head starts don't overlap.
const longest_head_start = 14

// Returns the two statuses. `first` starts that many round trips early, or late if it's negative.
fn race(
  head_start: Int,
  first: concurrent fn() -> Reply,
  second: concurrent fn() -> Reply,
) -> Text {
  set_peer("sql", :slow(round_trip))
  (one, other) = tasks.all(
    () => {
      wait(round_trip * max(-head_start, 0))
      first().status()
    },
    () => {
      wait(round_trip * max(head_start, 0))
      second().status()
    },
  )

  set_peer("sql", :ok)
  "{one} {other}"
}

// Plays a race on a new match for each head start, and returns the different ways that it ended.
fn outcomes(play: fn(Seat, Seat, Seat, Int) -> Text) -> List<Text> {
  var seen = Set<Text>()
  scene.with_server(() => {
    for head_start in -longest_head_start..=longest_head_start {
      trio = scene.new_trio()
      seen.add(play(trio.coordinator, trio.mentor, trio.young, head_start))
    }
  })

  seen.keys().sorted()
}

test "a placeholder goes with its last two replies, however their removals overlap" {
  set_time_limit(2m)
  seen = outcomes((cleo, mo, yara, head_start) => {
    note = mo.note("met")
    (his, hers) = (mo.reply(note, "his"), yara.reply(note, "hers"))
    for id in [note, hers] { mo.remove(id) }
    for id in [note, his] { yara.remove(id) }
    statuses = race(head_start, () => mo.try_remove(his), () => yara.try_remove(hers))
    "{statuses} [{cleo.sees().join(" ")}]"
  })

  expect seen == ["204 204 []"]
}

test "a hold saves the entry from its last removal, or is told that it's gone" {
  set_time_limit(2m)
  seen = outcomes((cleo, mo, yara, head_start) => {
    note = mo.note("met")
    yara.remove(note)
    statuses = race(head_start, () => cleo.try_hold(note), () => mo.try_remove(note))
    "{statuses} [{cleo.sees().join(" ")}]"
  })

  expect seen == ["201 204 [met]", "404 204 []"]
}

test "a release and the last removal leave nothing behind, however they overlap" {
  set_time_limit(2m)
  seen = outcomes((cleo, mo, yara, head_start) => {
    note = mo.note("met")
    hold = cleo.hold(note)
    yara.remove(note)
    statuses = race(head_start, () => cleo.post("/holds/{hold}/release"), () => mo.try_remove(note))
    "{statuses} [{cleo.sees().join(" ")}]"
  })

  expect seen == ["204 204 []"]
}

test "a reply keeps its place through the last removal, or is refused" {
  set_time_limit(2m)
  seen = outcomes((cleo, mo, yara, head_start) => {
    note = mo.note("met")
    yara.remove(note)
    statuses = race(head_start, () => mo.try_reply(note, "hi"), () => mo.try_remove(note))
    "{statuses} [{cleo.sees().join(" ")}]"
  })

  expect seen == ["201 204 [- hi]", "404 204 []"]
}

test "of one person's two choices, just one counts" {
  set_time_limit(2m)
  seen = outcomes((cleo, mo, yara, head_start) => {
    (goal, note) = (yara.goal("swim"), mo.note("met"))
    cleo.end_match()
    statuses = race(head_start, () => mo.try_keep([goal]), () => mo.try_keep([note]))
    "{statuses} [{mo.sees().join(" ")}]"
  })

  expect seen == ["204 409 [swim]", "409 204 [met]"]
}

test "an entry is written before the match ends, or is refused" {
  set_time_limit(2m)
  seen = outcomes((cleo, mo, yara, head_start) => {
    statuses = race(head_start, () => mo.try_write("note", "met"), () => yara.post("/end"))
    "{statuses} [{cleo.sees().join(" ")}]"
  })

  expect seen == ["201 204 [met]", "409 204 []"]
}

test "a goal is carried before its removal, or is refused" {
  set_time_limit(2m)
  seen = outcomes((cleo, mo, yara, head_start) => {
    goal = mo.goal("swim")
    cleo.end_match()
    next = scene.rematched(cleo, yara)
    statuses =
      race(head_start, () => next.young.try_carry(yara, [goal]), () => yara.try_remove(goal))
    "{statuses} [{next.mentor.sees().join(" ")}]"
  })

  expect seen == ["201 204 [swim]", "409 204 []"]
}
