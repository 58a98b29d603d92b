import json
import keys
import server/scenarios
import server/test_db
import ./model
import ./scene { Six, outcome, stored, with_match, write_six }

with scenarios
with keys.Keys, KeyChecks = scene.test_keys()

test "an entry stays for the other person, and is destroyed when they remove it too" {
  with_match((cleo, mo, yara) => {
    (first, second) = each((mo, yara), (yara, mo))
    note = mo.note("met at the pool")
    first.remove(note)
    expect first.sees() == [] and second.sees() == ["met at the pool"]
    expect cleo.sees() == ["met at the pool"]

    second.remove(note)
    expect second.sees() == [] and cleo.sees() == [] and stored() == []
  })
}

test "a removed entry can't be removed again or answered, and a coordinator removes nothing" {
  with_match((cleo, mo, _) => {
    note = mo.note("met")
    expect cleo.try_remove(note).status() == 403
    mo.remove(note)
    expect mo.try_remove(note).status() == 404 and mo.try_reply(note, "hi").status() == 404
  })
}

test "placeholders hold a reply in place, and go with it" {
  with_match((_, mo, yara) => {
    goal = yara.goal("swim")
    question = mo.reply(goal, "when?")
    answer = yara.reply(question, "May")
    for id in [goal, question] { yara.remove(id) }
    expect yara.sees() == ["-", "-", "May"] and mo.sees() == ["swim", "when?", "May"]
    expect yara.get("/entries").json_at("items.1") == `{"state":"placeholder","id":2,"parent_id":1}`

    for id in [goal, question, answer] { mo.remove(id) }
    expect mo.sees() == [] and stored() == ["-", "-", "May"]

    yara.remove(answer)
    expect stored() == []
  })
}

test "a reply to what the other person removed reaches them under a placeholder" {
  with_match((_, mo, yara) => {
    goal = yara.goal("swim")
    yara.remove(goal)
    _ = mo.reply(goal, "how's it going?")
    expect yara.sees() == ["-", "how's it going?"]
  })
}

test "a placeholder is shown for a reply that's on a later page" {
  with_match((_, mo, _) => {
    (goal, note) = (mo.goal("swim"), mo.note("met"))
    _ = mo.reply(goal, "when?")
    for id in [goal, note] { mo.remove(id) }
    first = mo.get("/entries?limit=1")
    expect first.text_at("items.0.state") == "placeholder"
    expect mo.get("/entries?limit=1&after={first.text_at("next")}").text_at("items.0.text")
      == "when?"
  })
}

test "when the match ends, each keeps what they chose, and the rest is destroyed" {
  with_match((cleo, mo, yara) => {
    (both, his, hers) = (yara.goal("both"), yara.note("his"), mo.note("hers"))
    answer = mo.reply(mo.note("neither"), "answer")
    _ = mo.note("nobody's")
    cleo.end_match()

    mo.keep([both, his])
    expect yara.sees() == ["both", "his", "hers", "neither", "answer", "nobody's"]

    yara.keep([answer, hers, both, both])
    expect mo.sees() == ["both", "his"] and yara.sees() == ["both", "hers", "-", "answer"]
    expect stored() == ["both", "his", "hers", "-", "answer"]

    mo.remove(his)
    expect stored() == ["both", "hers", "-", "answer"]
  })
}

test "a choice is made once, by a participant, after the match" {
  with_match((cleo, mo, yara) => {
    note = mo.note("met")
    expect mo.try_keep([]).text_at("code") == "match_active"
    cleo.end_match()
    expect cleo.try_keep([]).status() == 403
    mo.keep([note])
    expect mo.try_keep([]).text_at("code") == "already_chosen" and mo.sees() == ["met"]
    expect yara.get("").json_at("has_young_person_chosen") == "false"
  })
}

test "a mistaken choice gives nothing up, and can't bring back what was removed" {
  with_match((cleo, mo, _) => {
    (removed, note) = (mo.note("removed"), mo.note("met"))
    mo.remove(removed)
    cleo.end_match()
    expect mo.post("/choice", `{}`).status() == 400
    expect mo.post("/choice", `{"keep":null}`).status() == 400
    for id in [removed, note + 1] { expect mo.try_keep([id]).text_at("code") == "not_yours" }
    expect mo.sees() == ["met"]
    mo.keep([])
    expect mo.sees() == []
  })
}

test "a choice keeps all that's left of a thread, even under a placeholder, as its preview said" {
  with_match((cleo, mo, yara) => {
    Six { g1, r1, r2, n, r3, g2 } = write_six(mo, yara)
    yara.remove(g1)
    if each(false, true) { mo.remove(g1) }
    cleo.end_match()
    expect json.decode_strict<model.Preview>(yara.try_preview([r3], threads: [g1]).body)
      == model.Preview {
        keeps: [r1, r2, r3],
        gives_up: [n, g2],
        goals_given_up: [g2],
        placeholders: [g1, n],
      }

    expect yara.sees() == ["-", "R1", "R2", "N", "R3", "G2"]

    expect outcome(yara.try_choose([r3], threads: [g1])) == "204"
    expect yara.sees() == ["-", "R1", "R2", "-", "R3"]
    for id in [r3, g2] { expect outcome(yara.try_preview([id])) == "already_chosen" }
  })
}

test "a choice's threads may repeat, and overlap its entries" {
  with_match((cleo, mo, yara) => {
    Six { n, r3, g2, .. } = write_six(mo, yara)
    cleo.end_match()
    expect outcome(mo.try_choose([r3, n], threads: [g2, n, g2])) == "204"
    expect mo.sees() == ["N", "R3", "G2"] and yara.sees() == scene.all_six
  })
}

test "a thread is only named by a goal or a note in the person's own view" {
  with_match((cleo, mo, yara) => {
    Six { g1, r1, g2, .. } = write_six(mo, yara)
    elsewhere = scene.rematched(cleo, yara).young.goal("elsewhere")
    yara.remove(g2)
    cleo.end_match()
    for id in [r1, g2, g2 + 1, elsewhere, -1] {
      expect outcome(yara.try_preview([], threads: [id])) == "not_yours"
      expect outcome(yara.try_choose([], threads: [id])) == "not_yours"
      expect outcome(yara.try_choose([], threads: [g1, id])) == "not_yours"
    }

    for body in [`{"keep_threads":[1]}`, `{"keep":[],"keep_threads":null}`] {
      for path in ["/choice", "/choice/preview"] { expect yara.post(path, body).status() == 400 }
    }

    expect yara.get("").json_at("has_young_person_chosen") == "false"
    expect yara.sees() == ["G1", "R1", "R2", "N", "R3"]
  })
}

test "a participant may preview during the match, and no table changes" {
  with_match((cleo, mo, yara) => {
    Six { g1, r1, r2, n, r3, g2 } = write_six(mo, yara)
    retrying = mo.with_key("k")
    before = test_db.read_rows()
    expect json.decode_strict<model.Preview>(retrying.post("/choice/preview", `{"keep":[]}`).body)
      == model.Preview {
        keeps: [],
        gives_up: [g1, r1, r2, n, r3, g2],
        goals_given_up: [g1, g2],
        placeholders: [],
      }

    expect cleo.try_preview([]).status() == 403
    expect test_db.read_rows() == before
  })
}

test "a choice is saved whole or not at all, whatever fails" {
  set_time_limit(2m)
  with_match((cleo, mo, yara) => {
    (his, hers, _) = (mo.note("his"), mo.note("hers"), mo.note("nobody's"))
    cleo.end_match()
    mo.keep([his])
    reply = simulate(() => yara.try_keep([hers]))
    saved = test_db.rows("select id from notebook where has_young_person_chosen").size == 1
    expect saved or reply.end is not :status(204)
    expect stored().join(" ") == if saved { "his hers" } else { "his hers nobody's" }
  })
}
