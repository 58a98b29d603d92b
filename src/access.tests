import keys
import server/access_test { Customer }
import server/db { Schema }
import server/request_search
import server/scenarios { Reply, TestClient }
import server/test_db
import ./database
import ./main
import ./scene { TableRow }

with scenarios
with keys.Keys, KeyChecks = scene.test_keys()

// Each table gets long ids of its own, or the test would take one customer's notebook 4 for the
// other's account 4, and couldn't know a leaked id when it saw one.
const distinct_ids: Sql = """
  select setval('account_id_seq', 1000000000), setval('notebook_id_seq', 2000000000),
    setval('entry_id_seq', 3000000000), setval('hold_id_seq', 4000000000)
  """

fn with_distinct_ids(play: fn()) {
  test_db.run(main.main, database.Migrations.steps, inserts: [distinct_ids], play)
}

// One young person's matches, with something of every kind in them.
fn set_up(name: Str) -> Customer {
  first = scene.new_trio(name)
  goal = first.young.goal("{name}'s goal")
  _ = first.young.goal("{name}'s other goal")
  note = first.mentor.note("{name}'s earlier note")
  _ = first.mentor.reply(goal, "{name}'s earlier reply")
  first.coordinator.end_match()
  _ = first.young.try_preview([note], threads: [goal])
  first.mentor.keep([goal, note])

  mentor = scene.add_person("{name} next mentor", "mentor")
  next = scene.matched(first.coordinator.person, mentor, first.young.person)
  carried = next.young.carry(first.young, goal)
  _ = next.mentor.reply(carried, "{name}'s reply")
  next.young.remove(next.mentor.note("{name}'s note"))
  next.coordinator.release(next.coordinator.hold(none))
  _ = next.coordinator.hold(carried)
  latest = next.young.goal("{name}'s new goal")
  next.coordinator.hand_to(scene.add_person("{name} stand-in", "coordinator"))
  next.coordinator.hand_to(first.coordinator.person)
  for list in ["/entries", "/holds", "/people", "/handovers"] {
    after = next.coordinator.get("{list}?limit=1").text_at("next")
    _ = next.coordinator.get("{list}?limit=1&after={after}")
  }

  // This mentor is about to have their token replaced.
  leaver = scene.add_person("{name} spare mentor", "mentor")
  spare = scene.matched(first.coordinator.person, leaver, first.young.person)
  _ = spare.mentor.note("{name}'s spare note")

  overseen = "/accounts/{first.coordinator.person.id}/notebooks?limit=1"
  _ = scene.admin().get("{overseen}&after={scene.admin().get(overseen).text_at("next")}")

  // A match for the test to try /end, /notice and /lapse on.
  ended = scene.matched(first.coordinator.person, first.mentor.person, first.young.person)
  ended.mentor.end_match()
  ended.coordinator.give_notice()
  scenarios.move_clock(scene.usual_notice)
  ended.coordinator.lapse()

  (coordinator, young) = (first.coordinator.person.client, first.young.person.client)
  mentors: List<TestClient> = [first.mentor.person.client, mentor.client]
  participants = [young] + mentors
  earlier_words: Sql = "select text from entry where text like '%earlier%'"
  Customer {
    people: [coordinator] + participants,
    staff: [scene.admin()],
    staff_only: [
      "POST /accounts",
      "POST /accounts/:id/token",
      "GET /accounts/:id/notebooks",
      "PUT /notebooks/:notebook_id/coordinator",
    ],
    refused: [
      (scene.admin(), "/notebooks/:notebook_id/* except /notebooks/:notebook_id/coordinator"),
      (young, "GET /closing"),
      (mentor.client, "POST /notebooks/:notebook_id/carried-goals"),
    ],
    leavers: [
      (leaver.client, scene.admin().new_request("POST", "/accounts/{leaver.id}/token", "")),
    ],
    never_changes: [
      (participants, "select * from hold"),
      (
        [coordinator] + mentors,
        "select id from entry where is_kept_by_young_person and id <= {latest}",
      ),
      ([coordinator, young], "select id from entry where is_kept_by_mentor and id <= {latest}"),
    ],
    never_sees: [(participants, "select reason from hold"), ([mentor.client], earlier_words)],
  }
}

// This finds each route by itself, including any that's added later.
test "each route keeps notebooks apart" {
  set_time_limit(5m)
  access_test.run(with_distinct_ids, set_up, read_rows: test_db.rows, [
    // Any coordinator may list people, and match any two.
    :shared_reply("GET /accounts"),
    :shared_input("POST /notebooks", "mentor_id"),
    :shared_input("POST /notebooks", "young_person_id"),
  ])
}

// The test above can't repeat a carry, or a write in a match that has since ended.
test "of every kind of caller, only the two write, and only the young person carries" {
  scene.with_match((cleo, mo, yara) => {
    goal = yara.goal("swim")
    _ = (mo.note("earlier note"), cleo.hold(none))
    cleo.end_match()
    (next, strangers) = (scene.rematched(cleo, yara), scene.new_trio("other"))
    _ = next.coordinator.hold(none)

    // Each has the status of a write, and then of a carry.
    callers = [
      (scenarios.anonymous(), 401, 401),
      (scene.admin(), 404, 404),
      (strangers.coordinator.person.client, 404, 404),
      (strangers.mentor.person.client, 404, 404),
      (strangers.young.person.client, 404, 404),
      (mo.person.client, 404, 404),
      (cleo.person.client, 403, 403),
      (next.mentor.person.client, 201, 403),
      (yara.person.client, 201, 201),
    ]

    for (client, write_status, carry_status) in callers {
      var seat = copy next.young
      seat.person.client = client
      expect_only_adds(write_status, () => seat.try_write("note", "hi"))
      expect_only_adds(carry_status, () => seat.try_carry(yara, [goal]))
    }
  })
}

// A request that's accepted adds one entry, and counts it in its notebook's row. No request alters
// any other row, or shows any words.
fn expect_only_adds(status: Int, send: fn() -> Reply) {
  before = scene.every_row()
  reply = send()
  after = scene.every_row()

  expect reply.status() == status
  if status == 201 {
    expect after.size == before.size + 1
    expect tables_that_gained(before, after) == ["entry", "notebook"]
    expect tables_that_gained(after, before) == ["notebook"]
  } else {
    expect after == before
  }

  expect not ["swim", "earlier note", "a safety worry"].any(words => reply.contains(words))
}

// The table of each row that's in `later` and not in `earlier`.
fn tables_that_gained(earlier: [TableRow], later: [TableRow]) -> List<Text> {
  later.filter(row => not earlier.has(row)).map(row => copy row.table)
}

test "no request breaks one of the database's rules, or gets a 500" (seed: request_search.Seed) {
  set_time_limit(5m)
  request_search.run(with_distinct_ids, seed, set_up, requests: 200)
}

test "every route refuses a body that's too large, and never with a 500" {
  scene.with_match((cleo, mo, yara) => {
    too_large = " ".repeat(300_000)
    for (method, pattern) in scenarios.served_routes().filter(((verb, _)) => verb != "GET") {
      for path in scenarios.fill_in_path(pattern, ["1"]) {
        callers = [scene.admin()] + [cleo, mo, yara].map(seat => copy seat.person.client)
        statuses = callers.map(client => client.call(method, path, too_large).status())
        expect (path, statuses.filter(status => status is not 403 | 404 | 413)) == (path, [])
        expect statuses.has(413)
      }
    }
  })
}

test "after a handover, no route shows the notebook to its last coordinator" {
  scene.with_match((cleo, mo, _) => {
    _ = cleo.hold(mo.note("met"))
    cleo.hand_to(scene.add_person("dev", "coordinator"))

    routes = scenarios.served_routes().filter(((_, pattern)) => pattern.contains(":notebook_id"))
    expect routes.size >= 14
    for (method, pattern) in routes {
      // The notebook, the note and the hold all have this id.
      for path in scenarios.fill_in_path(pattern, ["1"]) {
        expect cleo.person.client.call(method, path, "").status()
          == if path.ends_with("/coordinator") { 403 } else { 404 }
      }
    }
  })
}
