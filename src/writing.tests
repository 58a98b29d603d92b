import keys
import tasks
import server/scenarios
import ./scene { with_match }

with scenarios
with keys.Keys, KeyChecks = scene.test_keys()

test "all three read what the two participants write" {
  with_match((cleo, mo, yara) => {
    goal = yara.goal("learn to swim")
    _ = mo.note("met at the pool")
    answer = mo.reply(goal, "by June?")
    _ = yara.reply(answer, "by May")
    for seat in [cleo, mo, yara] {
      expect seat.sees() == ["learn to swim", "met at the pool", "by June?", "by May"]
    }

    page = cleo.get("/entries")
    expect page.text_at("items.1.kind") == "note" and page.json_at("items.1.parent_id") == "null"
    expect page.text_at("items.3.kind") == "reply" and page.int_at("items.3.parent_id") == answer
    expect page.int_at("items.3.author_id") == yara.person.id
  })
}

test "a coordinator doesn't write, and nobody does after the match" {
  with_match((cleo, mo, yara) => {
    goal = yara.goal("swim")
    expect cleo.try_write("note", "hi").status() == 403
      and cleo.try_reply(goal, "hi").status() == 403
    cleo.end_match()
    expect mo.try_write("note", "hi").text_at("code") == "match_ended"
    expect yara.try_reply(goal, "hi").text_at("code") == "match_ended"
    expect mo.sees() == ["swim"]
  })
}

test "a reply can't reach into another notebook of the same person" {
  with_match((cleo, _, yara) => {
    other = scene.rematched(cleo, yara)
    expect other.young.try_reply(yara.goal("swim"), "hi").status() == 404
  })
}

test "an entry is a goal or a note, of 1 to 10,000 characters" {
  with_match((_, mo, _) => {
    for text in ["", " \n", "a\u{0}b", "é".repeat(10_001)] {
      expect mo.try_write("note", text).status() == 400
    }

    expect mo.try_write("reply", "hi").status() == 400
    _ = mo.note("é".repeat(10_000))
    expect mo.sees() == ["é".repeat(10_000)]
  })
}

test "a retried write is saved once, even if a reply is lost" {
  with_match((_, mo, _) => {
    retrying = mo.with_key("k")
    _ = simulate(only: [:lost_reply], () => retrying.try_write("note", "once"))
    _ = retrying.note("once")
    expect mo.sees() == ["once"]
  })
}

test "a key belongs to one person's one request, whose repeat doesn't bring back a destroyed note" {
  with_match((cleo, mo, yara) => {
    (his, hers) = (mo.with_key("k"), yara.with_key("k"))
    first = hers.note("one")
    expect scene.outcome(hers.try_write("note", "two")) == "key_reused"
    other = his.try_write("note", "one")
    expect other.status() == 201 and other.int_at("id") != first

    for seat in [mo, yara] { seat.remove(first) }
    again = hers.try_write("note", "one")
    expect (again.status(), again.int_at("id")) == (201, first)
    expect cleo.sees() == ["one"]
    expect cleo.get("/entries").int_at("items.0.id") == other.int_at("id")
  })
}

test "each person has a quota of their own, which two writes at once can't pass" {
  with_match((_, mo, yara) => {
    scene.execute("update notebook set written_by_mentor = 4999")
    statuses = tasks.map_index(2, _ => mo.try_write("note", "last").status())
    expect statuses.sorted() == [201, 409]
    _ = yara.note("mine")
    expect yara.sees() == ["last", "mine"]
  })
}
