import keys
import tasks
import server/scenarios
import ./scene { Seat, outcome, rematched, stored, with_match }

with scenarios
with keys.Keys, KeyChecks = scene.test_keys()

test "a new mentor sees exactly the goals that were carried" {
  with_match((cleo, mo, yara) => {
    (swim, read) = (yara.goal("swim"), mo.goal("read"))
    _ = (yara.goal("private"), mo.note("a note"), mo.reply(swim, "a reply"))
    cleo.end_match()
    next = rematched(cleo, yara)
    expect next.mentor.sees() == []

    expect next.young.try_carry(yara, [read, swim, read]).int_at("items.size") == 2
    expect next.mentor.sees() == ["swim", "read"]
    page = next.mentor.get("/entries")
    expect page.int_at("items.1.author_id") == yara.person.id
    expect page.json_at("items.1.is_carried") == "true"

    expect Seat { ..copy mo, person: next.mentor.person }.get("/entries").status() == 404
    expect Seat { ..copy next.mentor, person: mo.person }.get("/entries").status() == 404
  })
}

test "a note, a reply or a removed goal isn't carried, and nor is anything sent with it" {
  with_match((cleo, mo, yara) => {
    (goal, removed, note) = (yara.goal("swim"), yara.goal("removed"), mo.note("a note"))
    answer = mo.reply(goal, "a reply")
    yara.remove(removed)
    cleo.end_match()
    next = rematched(cleo, yara)
    for id in [removed, note, answer, answer + 1] {
      expect next.young.try_carry(yara, [goal, id]).text_at("code") == "not_yours"
    }

    expect next.mentor.sees() == []
  })
}

test "only the young person carries goals, from their own ended match to an active one" {
  with_match((cleo, mo, yara) => {
    goal = yara.goal("swim")
    next = rematched(cleo, yara)
    expect next.young.try_carry(yara, [goal]).text_at("code") == "match_active"
    cleo.end_match()

    other = scene.matched(cleo.person, mo.person, scene.add_person("zed", "young_person"))
    expect other.mentor.try_carry(mo, [goal]).status() == 403
    expect other.young.try_carry(yara, [goal]).status() == 404
    expect next.coordinator.try_carry(cleo, [goal]).status() == 403

    next.mentor.end_match()
    expect next.young.try_carry(yara, [goal]).text_at("code") == "match_ended"
  })
}

test "a carry names 1 to 100 goals, which arrive oldest first" {
  set_time_limit(2m)
  with_match((cleo, _, yara) => {
    texts = List.filled_by(101, number => "goal {number}")
    goals = texts.map(text => yara.goal(text))
    cleo.end_match()
    next = rematched(cleo, yara)
    for count in [0, 101] {
      refused = next.young.try_carry(yara, goals[..count])
      expect (refused.status(), refused.text_at("field")) == (400, "goal_ids")
    }

    expect next.mentor.sees() == []

    expect next.young.try_carry(yara, goals[..100].reversed()).status() == 201
    page = next.mentor.get("/entries?limit=100")
    expect List.filled_by(page.int_at("items.size"), at => page.text_at("items.{at}.text"))
      == texts[..100]
  })
}

test "carried goals count against the young person's quota, all or none, even once removed" {
  with_match((cleo, _, yara) => {
    (swim, read) = (yara.goal("swim"), yara.goal("read"))
    cleo.end_match()
    next = rematched(cleo, yara)
    scene.execute("""
      update notebook set written_by_young_person = 4999 where id = {next.young.notebook_id}
      """)

    expect outcome(next.young.try_carry(yara, [swim, read])) == "over_quota"
    expect next.mentor.sees() == [] and stored() == ["swim", "read"]

    carried = next.young.try_carry(yara, [swim])
    expect carried.status() == 201
    for seat in [next.young, next.mentor] { seat.remove(carried.int_at("items.0.id")) }
    expect outcome(next.young.try_write("note", "mine")) == "over_quota"
    expect outcome(next.mentor.try_write("note", "mine")) == "201"
  })
}

test "a goal and its copy are kept and destroyed separately" {
  with_match((cleo, mo, yara) => {
    (swim, read) = (yara.goal("swim"), yara.goal("read"))
    cleo.end_match()
    next = rematched(cleo, yara)
    (_, copied_read) = (next.young.carry(yara, swim), next.young.carry(yara, read))
    _ = next.mentor.reply(copied_read, "which book?")
    for seat in [next.mentor, next.young] { seat.remove(copied_read) }
    mo.keep([read])
    yara.keep([])
    expect mo.sees() == ["read"] and next.mentor.sees() == ["swim", "-", "which book?"]
    expect stored() == ["read", "swim", "-", "which book?"]
  })
}

test "a goal is carried once, even by two requests at once, unless its copy is removed" {
  with_match((cleo, _, yara) => {
    goal = yara.goal("swim")
    cleo.end_match()
    next = rematched(cleo, yara)
    replies = tasks.map_index(2, _ => next.young.try_carry(yara, [goal]))
    expect replies.map(reply => reply.status()).sorted() == [201, 409]

    next.young.remove(next.young.get("/entries").int_at("items.0.id"))
    _ = next.young.carry(yara, goal)
    expect next.young.sees() == ["swim"]
  })
}
