import keys
import server/scenarios { Reply }
import ./scene { Seat, with_match }

with scenarios
with keys.Keys, KeyChecks = scene.test_keys()

fn why(seat: Seat, entry_id: Int) -> Reply { seat.get("/entries/{entry_id}/why") }

test "the answer follows an entry from its writing to its end" {
  with_match((cleo, mo, yara) => {
    note = mo.note("met")
    answer = yara.reply(note, "answer")
    expect why(cleo, note).json_at("kept_by")
      == `[{"party":"mentor","because":"match_is_active"},`
        + `{"party":"young_person","because":"match_is_active"}]`

    cleo.end_match()
    mo.keep([note])
    expect why(cleo, note).json_at("kept_by")
      == `[{"party":"mentor","because":"chose_to_keep"},`
        + `{"party":"young_person","because":"has_not_chosen_yet"}]`

    hold = cleo.hold(answer)
    yara.keep([answer])
    mo.remove(note)
    expect why(cleo, note).body
      == `{"state":"whole","kept_by":[],"held_by":[1],"holds_replies":[2]}`

    cleo.release(hold)
    expect why(cleo, note).body
      == `{"state":"placeholder","kept_by":[],"held_by":[],"holds_replies":[2]}`

    yara.remove(answer)
    expect why(cleo, note).status() == 404
  })
}

test "every hold that covers an entry is named, and no other" {
  with_match((cleo, mo, _) => {
    (note, other) = (mo.note("met"), mo.note("other"))
    (narrow, _, wide) = (cleo.hold(note), cleo.hold(other), cleo.hold(none))
    expect why(cleo, note).json_at("held_by") == "[{narrow},{wide}]"
  })
}

test "participants can't ask" {
  with_match((_, mo, yara) => {
    note = mo.note("met")
    expect why(mo, note).status() == 403 and why(yara, note).status() == 403
  })
}
