import keys
import server/access_test { Customer }
import server/scenarios
import server/test_db
import ./scene

with scenarios
with keys.Keys, KeyChecks = scene.test_keys()

// One young person's two matches, with something of every kind in them.
fn set_up(name: Str) -> Customer {
  first = scene.new_trio(name)
  goal = first.young.goal("{name}'s goal")
  _ = first.young.goal("{name}'s other goal")
  note = first.mentor.note("{name}'s earlier note")
  _ = first.mentor.reply(goal, "{name}'s earlier reply")
  first.coordinator.end_match()
  first.mentor.keep([goal, note])

  mentor = scene.add_person("{name} next mentor", "mentor")
  next = scene.matched(first.coordinator.person, mentor, first.young.person)
  carried = next.young.carry(first.young, goal)
  _ = next.mentor.reply(carried, "{name}'s reply")
  next.young.remove(next.mentor.note("{name}'s note"))
  next.coordinator.release(next.coordinator.hold(none))
  _ = next.coordinator.hold(carried)

  participants = [first.young.person.client, first.mentor.person.client, mentor.client]
  earlier_words: Sql = "select text from entry where text like '%earlier%'"
  Customer {
    people: [first.coordinator.person.client] + participants,
    never_changes: [(participants, "select * from hold")],
    never_sees: [(participants, "select reason from hold"), ([mentor.client], earlier_words)],
  }
}

// This finds each route by itself, including any that's added later.
test "each route keeps notebooks apart" {
  set_time_limit(5m)
  access_test.run(scene.with_server, set_up, read_rows: test_db.rows, [
    // Any coordinator may list people, and match any two.
    :shared_reply("GET /accounts"),
    :shared_input("POST /notebooks", "mentor_id"),
    :shared_input("POST /notebooks", "young_person_id"),

    // Only the admin can call these, as accounts.tests and notebooks.tests show.
    :untested("POST /accounts"),
    :untested("POST /accounts/:id/token"),
    :untested("PUT /notebooks/:notebook_id/coordinator"),
  ])
}
