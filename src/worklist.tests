import keys
import server/scenarios
import ./scene { Seat, Six, with_match, write_six }

with scenarios
with keys.Keys, KeyChecks = scene.test_keys()

test "a match is listed from its end until both have chosen" {
  with_match((cleo, mo, yara) => {
    note = write_six(mo, yara).n
    _ = cleo.hold(note)
    expect cleo.worklist().json_at("items") == "[]"
    cleo.release(1)

    cleo.end_match()
    expect cleo.worklist().json_at("items").replace(cleo.get("").json_at("ended_at"), "T")
      == `[{"id":1,"ended_at":T,"due_at":null,"waiting_for":["mentor","young_person"],`
        + `"holds":[],"only_held":0,"lapse_would_destroy":0}]`

    mo.keep([note])
    yara.remove(note)
    expect cleo.outstanding() == (`["young_person"]`, [], 0, 0)
    yara.keep([])
    expect cleo.worklist().json_at("items") == "[]"
  })
}

test "the counts follow each hold, and leave out placeholders" {
  with_match((cleo, mo, yara) => {
    Six { g1, r1, n, .. } = write_six(mo, yara)
    mo.remove(g1)
    cleo.end_match()
    yara.keep([])
    expect cleo.outstanding() == (`["mentor"]`, [], 0, 5)

    on_thread = cleo.hold(r1)
    expect cleo.outstanding() == (`["mentor"]`, [on_thread], 0, 3)
    on_all = cleo.hold(none)
    for id in [r1, n] { mo.remove(id) }
    expect cleo.outstanding() == (`["mentor"]`, [on_thread, on_all], 2, 0)
    cleo.release(on_all)
    expect cleo.outstanding() == (`["mentor"]`, [on_thread], 1, 2)
  })
}

test "a worklist is a coordinator's own, and is paged by id" {
  with_match((cleo, mo, yara) => {
    for client in [mo.person.client, yara.person.client, scene.admin()] {
      expect client.get("/closing").status() == 403
    }

    (_, last) = (scene.rematched(cleo, yara), scene.rematched(cleo, yara).coordinator)
    dev = scene.new_trio("other").coordinator
    for seat in [dev, last, cleo] { seat.end_match() }
    first = cleo.person.client.get("/closing?limit=1")
    second = cleo.person.client.get("/closing?after={first.text_at("next")}")
    expect ids(first) == [cleo.notebook_id] and ids(second) == [last.notebook_id]

    cleo.hand_to(dev.person)
    expect ids(cleo.worklist()) == [last.notebook_id]
    expect ids(dev.worklist()) == [cleo.notebook_id, dev.notebook_id]
  })
}

fn ids(page: scenarios.Reply) -> List<Int> {
  List.filled_by(page.int_at("items.size"), at => page.int_at("items.{at}.id"))
}
