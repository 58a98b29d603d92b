// Each test plays one scene in two worlds that differ only in a secret. Those who mustn't learn it
// then try every route, and have to be sent the same bytes in both.
import keys
import server/scenarios
import server/two_worlds
import ./scene { Seat, Trio, with_server }

with scenarios
with keys.Keys, KeyChecks = scene.test_keys()

// The requests that two_worlds makes up change one input at a time, and don't build on each other.
// These go on to the end of the match, and try each id before and after its removal.
fn probe(seat: Seat, ids: [Int]) {
  for id in ids {
    _ = (seat.try_preview([id]), seat.try_preview([], threads: [id]))
    _ = (seat.try_remove(id), seat.try_remove(id), seat.try_reply(id, "still there?"))
    _ = (seat.try_preview([id]), seat.try_preview([], threads: [id]))
    _ = (seat.get("/entries"), seat.get("/entries?limit=1"), seat.get("/entries/{id}/why"))
  }

  _ = (seat.try_write("note", "which id is next?"), seat.post("/end"))
  for id in ids {
    _ = (
      seat.try_keep([id]),
      seat.try_preview([], threads: [id]),
      seat.try_choose([], threads: [id]),
    )
  }

  _ = (seat.try_keep([]), seat.get(""), seat.post("/notice"), seat.post("/lapse"))
}

test "a new mentor can't tell what else was in the last notebook" {
  set_time_limit(5m)
  two_worlds.run(with_server, worlds => {
    Trio { coordinator: cleo, mentor: mo, young: yara } = scene.new_trio()
    nia = scene.add_person("nia", "mentor")
    dan = scene.add_person("dan", "coordinator")
    goal = yara.goal("swim")
    note = worlds.secretly(owner: yara.person.client, outsiders: [nia.client], () => {
      _ = (yara.goal("private"), mo.reply(goal, "a reply"), cleo.hold(goal))
      mo.remove(goal)
      for coordinator in [dan, cleo.person] { cleo.hand_to(coordinator) }
      mo.try_write("note", "a note")
    })

    cleo.end_match()
    next = scene.matched(cleo.person, nia, yara.person)
    _ = next.mentor.reply(next.young.carry(yara, goal), "by June?")
    expect next.mentor.sees() == ["swim", "by June?"]
    for coordinator in [dan, cleo.person] { next.coordinator.hand_to(coordinator) }
    _ = next.mentor.get("/handovers?limit=1").text_at("next")

    // She names each of the earlier entries, under her own notebook's path and under theirs.
    for id in goal..=note.int_at("id") {
      for seat in [next.mentor, Seat { ..copy mo, person: nia }] {
        _ = (seat.try_reply(id, "hi"), seat.try_remove(id), seat.try_carry(yara, [id]))
      }
    }
  })
}

test "a new mentor can't tell who wrote a carried goal, or when" {
  set_time_limit(5m)
  two_worlds.run(with_server, worlds => {
    Trio { coordinator: cleo, mentor: mo, young: yara } = scene.new_trio()
    nia = scene.add_person("nia", "mentor")
    goal = worlds.secretly_either(
      owner: yara.person.client,
      outsiders: [nia.client],
      () => {
        scenarios.wait(1m)
        mo.try_write("goal", "swim")
      },
      () => yara.try_write("goal", "swim"),
    )

    cleo.end_match()
    next = scene.matched(cleo.person, nia, yara.person)
    _ = next.mentor.reply(next.young.carry(yara, goal.int_at("id")), "by June?")
  })
}

test "neither participant can tell that there's a hold" {
  set_time_limit(5m)
  two_worlds.run(with_server, worlds => {
    Trio { coordinator: cleo, mentor: mo, young: yara } = scene.new_trio()
    (goal, dropped) = (yara.goal("swim"), yara.goal("read"))
    answer = mo.reply(dropped, "which book?")
    cleo.end_match()
    next = scene.matched(cleo.person, mo.person, yara.person)
    carried = next.young.carry(yara, goal)

    outsiders = [mo.person.client, yara.person.client]
    _ = worlds.secretly(owner: cleo.person.client, outsiders, () => {
      cleo.release(cleo.hold(none))
      _ = cleo.hold(answer)
      next.coordinator.try_hold(none)
    })

    // What both remove is held in one world, and destroyed in the other.
    for seat in [next.mentor, next.young] { seat.remove(carried) }
    _ = (next.young.carry(yara, goal), next.mentor.try_reply(carried, "still there?"))
    probe(mo, [dropped, answer])
    probe(yara, [dropped, answer])
    _ = next.young.try_carry(yara, [dropped])
  })
}

test "neither participant can tell what the other removed or chose" {
  set_time_limit(5m)
  is_mentors_secret = each(true, false)
  two_worlds.run(with_server, worlds => {
    Trio { coordinator: cleo, mentor: mo, young: yara } = scene.new_trio()
    (goal, other_goal, note) = (yara.goal("swim"), yara.goal("read"), mo.note("met"))
    cleo.end_match()
    next = scene.matched(cleo.person, mo.person, yara.person)
    question = next.mentor.note("when?")
    answer = next.young.reply(question, "May")
    carried = next.young.carry(yara, other_goal)

    (owner, outsider) = if is_mentors_secret { (mo, yara) } else { (yara, mo) }
    owner_now = Seat { ..copy owner, notebook_id: next.young.notebook_id }
    _ = worlds.secretly_either(
      owner: owner.person.client,
      outsiders: [outsider.person.client],
      () => {
        for id in [question, answer, carried] { owner_now.remove(id) }
        owner.try_keep([])
      },
      () => owner.try_keep([goal, other_goal, note]),
    )

    // What the outsider now removes is destroyed in one world, and still kept in the other.
    outsider_now = Seat { ..copy owner_now, person: outsider.person }
    outsider.remove(note)
    outsider_now.remove(carried)
    for id in [goal, other_goal, note] { _ = outsider_now.try_carry(outsider, [id]) }
    probe(outsider_now, [question, answer])
  })
}

test "a young person can't tell a lapse from the mentor's own choice" {
  set_time_limit(5m)
  two_worlds.run(with_server, worlds => {
    Trio { coordinator: cleo, mentor: mo, young: yara } = scene.new_trio()
    goal = yara.goal("swim")
    answer = mo.reply(goal, "when?")
    cleo.end_match()
    _ = worlds.secretly_either(
      owner: cleo.person.client,
      outsiders: [yara.person.client],
      () => {
        cleo.make_overdue()
        cleo.post("/lapse")
      },
      () => {
        scenarios.move_clock(scene.usual_notice)
        mo.try_keep([goal])
      },
    )

    probe(yara, [goal, answer])
  })
}
