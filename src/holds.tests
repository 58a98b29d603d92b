import json
import keys
import server/scenarios
import ./scene { stored, with_match }

with scenarios
with keys.Keys, KeyChecks = scene.test_keys()

test "a hold on a reply keeps its thread for the coordinator alone, until it's released" {
  with_match((cleo, mo, yara) => {
    (note, other) = (mo.note("met"), mo.note("other"))
    worrying = mo.reply(note, "worrying")
    hold = cleo.hold(worrying)
    later = yara.reply(note, "later")
    for id in [note, other, worrying, later] {
      for seat in [mo, yara] { seat.remove(id) }
    }

    expect mo.sees() == [] and yara.sees() == [] and cleo.sees() == ["met", "worrying", "later"]
    cleo.release(hold)
    expect stored() == []
    expect cleo.get("/holds").int_at("items.0.released_by") == cleo.person.id
  })
}

test "a hold on the notebook outlasts both choices, and its release spares what's kept" {
  with_match((cleo, mo, yara) => {
    hold = cleo.hold(none)
    answer = yara.reply(mo.note("met"), "answer")
    _ = mo.note("other")
    cleo.end_match()
    mo.keep([])
    yara.keep([answer])
    expect stored() == ["met", "answer", "other"] and yara.sees() == ["-", "answer"]
    cleo.release(hold)
    expect stored() == ["-", "answer"] and yara.sees() == ["-", "answer"]
  })
}

test "an entry under two holds waits for both, even if one is released twice" {
  with_match((cleo, mo, yara) => {
    note = mo.note("met")
    (narrow, wide) = (cleo.hold(note), cleo.hold(none))
    (first, second) = each((narrow, wide), (wide, narrow))
    for seat in [mo, yara] { seat.remove(note) }
    for _ in 0..2 { cleo.release(first) }
    expect stored() == ["met"]
    cleo.release(second)
    expect stored() == []
  })
}

test "a hold on a placeholder covers the replies under it" {
  with_match((cleo, mo, yara) => {
    note = mo.note("met")
    answer = yara.reply(note, "answer")
    for seat in [mo, yara] { seat.remove(note) }
    _ = cleo.hold(note)
    for seat in [mo, yara] { seat.remove(answer) }
    expect cleo.sees() == ["-", "answer"]
  })
}

test "participants can't see, place or release holds" {
  with_match((cleo, mo, yara) => {
    hold = cleo.hold(none)
    for seat in [mo, yara] {
      expect seat.get("/holds").status() == 403 and seat.try_hold(none).status() == 403
      for id in [hold, hold + 1] { expect seat.post("/holds/{id}/release").status() == 403 }
    }
  })
}

test "a hold belongs to one notebook" {
  with_match((cleo, mo, yara) => {
    other = scene.rematched(cleo, yara).coordinator
    (note, hold) = (mo.note("met"), other.hold(none))
    expect other.try_hold(note).status() == 404
    expect cleo.post("/holds/{hold}/release").status() == 404
    for seat in [mo, yara] { seat.remove(note) }
    expect stored() == []
  })
}

test "a hold needs a proper reason, and its record keeps that after the entry is destroyed" {
  with_match((cleo, mo, yara) => {
    note = yara.note("met")
    for reason in ["", " \n", "a".repeat(10_001)] {
      refused = cleo.post("/holds", hold_body(reason, "entry_id", note))
      expect (refused.status(), refused.text_at("field")) == (400, "reason")
    }

    // If this field were ignored, the whole notebook would be held.
    expect cleo.post("/holds", hold_body("a worry", "entry", note)).status() == 400
    expect cleo.get("/holds").json_at("items") == "[]"

    hold = cleo.post("/holds", hold_body("They wrote: met", "entry_id", note)).int_at("id")
    for seat in [mo, yara] { seat.remove(note) }
    cleo.release(hold)
    expect cleo.sees() == []
    records = cleo.get("/holds")
    expect records.text_at("items.0.reason") == "They wrote: met"
    expect records.int_at("items.0.entry_id") == note
  })
}

fn hold_body(reason: Str, id_field: Str, entry_id: Int) -> Text {
  json.object().put("reason", reason).put(id_field, entry_id).finish()
}
