import keys
import server/scenarios
import ./scene { Seat, stored, with_match }

with scenarios
with keys.Keys, KeyChecks = scene.test_keys()

// Returns the ids of the goal and of the mentor's question.
fn discuss_swimming(mo: Seat, yara: Seat) -> (Int, Int) {
  goal = yara.goal("Learn to swim")
  question = mo.reply(goal, "By June?")
  _ = (yara.reply(question, "By May"), yara.reply(goal, "I've found a pool"))
  (goal, question)
}

const swimming_quotes: List<Text?> = [none, "Learn to swim", "By June?", "Learn to swim"]

test "each reply quotes the entry that it directly answers, for all three people" {
  with_match((cleo, mo, yara) => {
    _ = discuss_swimming(mo, yara)
    for seat in [cleo, mo, yara] { expect seat.quotes() == swimming_quotes }
  })
}

test "a quote is cut after 80 characters, and the entry itself isn't" {
  with_match((_, mo, yara) => {
    notes = [80, 81, 10_000].map(length => "a".repeat(length))
    for id in notes.map(text => mo.note(text)) { _ = yara.reply(id, "Yes") }
    opening = "a".repeat(80)
    expect yara.quotes() == [none, none, none, opening, "{opening}…", "{opening}…"]
    expect yara.sees() == notes + ["Yes", "Yes", "Yes"]
  })
}

test "a quote counts code points, and tidies nothing" {
  with_match((_, mo, yara) => {
    for (text, quote) in [
      ("😀".repeat(100), "😀".repeat(80) + "\u{2026}"),
      ("😀".repeat(80), "😀".repeat(80)),
      ("  Met today\nBring goggles", "  Met today\nBring goggles"),
      ("a".repeat(80) + " ", "a".repeat(80) + "…"),
      (" ".repeat(80) + "a", " ".repeat(80) + "…"),
      ("a".repeat(79) + "e\u{301}", "a".repeat(79) + "e…"),
      // Postgres compresses this, and the part that it unpacks ends inside a character.
      ("a" + "水".repeat(9_999), "a" + "水".repeat(79) + "…"),
    ] {
      _ = yara.reply(mo.note(text), "Yes")
      expect yara.quotes().last_items(2) == [none, quote]
    }
  })
}

test "a reply quotes an entry on an earlier page, however the pages fall" {
  set_time_limit(2m)
  with_match((_, mo, yara) => {
    goal = yara.goal("Learn to swim")
    for number in 0..150 { _ = yara.note("note {number}") }
    _ = mo.reply(goal, "By June?")

    second = yara.get("/entries?limit=100&after={yara.get("/entries?limit=100").text_at("next")}")
    expect second.int_at("items.size") == 52 and second.text_at("items.51.quote") == "Learn to swim"

    var page = yara.get("/entries?limit=1")
    for _ in 0..151 {
      page = yara.get("/entries?limit=1&after={page.text_at("next")}")
    }

    expect page.json_at("items.0") == second.json_at("items.51")
  })
}

test "a kept thread keeps its quotes, and a carried goal is quoted in its new notebook" {
  with_match((cleo, mo, yara) => {
    (goal, _) = discuss_swimming(mo, yara)
    cleo.end_match()
    for seat in [mo, yara] { expect seat.try_choose([], threads: [goal]).status() == 204 }
    for seat in [cleo, mo, yara] { expect seat.quotes() == swimming_quotes }

    next = scene.rematched(cleo, yara)
    _ = next.mentor.reply(next.young.carry(yara, goal), "Which stroke?")
    for seat in [next.coordinator, next.mentor, next.young] {
      expect seat.quotes() == [none, "Learn to swim"]
    }
  })
}

test "nobody sends a quote, and writing a reply doesn't return one" {
  with_match((_, mo, yara) => {
    goal = yara.goal("Learn to swim")
    sent = mo.post("/entries/{goal}/replies", `{"text": "Yes", "quote": "Anything"}`)
    expect sent.status() == 400 and stored() == ["Learn to swim"]
    expect mo.try_reply(goal, "Yes").body == `{"id":2}`
  })
}

test "a removed entry is quoted only to those who can still read it" {
  with_match((cleo, mo, yara) => {
    (goal, _) = discuss_swimming(mo, yara)
    (first, second) = each((mo, yara), (yara, mo))
    first.remove(goal)
    expect first.quotes() == [none, "By June?", none]
    expect second.quotes() == swimming_quotes and cleo.quotes() == swimming_quotes

    // A later reply doesn't bring it back.
    _ = second.reply(goal, "Still keen?")
    expect first.quotes() == [none, "By June?", none, none]

    hold = cleo.hold(goal)
    second.remove(goal)
    expect second.quotes() == [none, "By June?", none, none]
    expect cleo.quotes() == swimming_quotes + ["Learn to swim"]

    cleo.release(hold)
    expect cleo.quotes() == [none, "By June?", none, none]
  })
}

test "a reply to a placeholder doesn't quote the entry above that" {
  with_match((cleo, mo, yara) => {
    (_, question) = discuss_swimming(mo, yara)
    for seat in [mo, yara] { seat.remove(question) }
    for seat in [cleo, mo, yara] { expect seat.quotes() == [none, none, "Learn to swim"] }
  })
}
