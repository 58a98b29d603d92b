import keys
import server/scenarios { wait }
import ./scene { Seat, add_person, with_match }

with scenarios
with keys.Keys, KeyChecks = scene.test_keys()

test "only a coordinator makes a match, of a mentor and a young person" {
  with_match((cleo, mo, yara) => {
    nia = add_person("nia", "mentor")
    expect scene.start_match(nia, nia, yara.person).status() == 403
    expect scene.start_match(cleo.person, nia, mo.person).text_at("field") == "young_person_id"
    expect scene.start_match(cleo.person, cleo.person, yara.person).text_at("field") == "mentor_id"
    expect scene.start_match(cleo.person, nia, yara.person).status() == 201
  })
}

test "two people have one match at a time" {
  with_match((cleo, mo, yara) => {
    expect scene.start_match(cleo.person, mo.person, yara.person).status() == 409
    cleo.end_match()
    expect scene.start_match(cleo.person, mo.person, yara.person).status() == 201
  })
}

test "a notebook only exists for its three people" {
  with_match((cleo, mo, yara) => {
    for seat in [cleo, mo, yara] {
      expect seat.get("").int_at("mentor_id") == mo.person.id
      expect seat.get("/people").int_at("items.size") == 3
      expect seat.person.client.get("/notebooks").int_at("items.size") == 1
    }

    for role in ["coordinator", "mentor", "young_person"] {
      stranger = Seat { person: add_person(role, role), notebook_id: cleo.notebook_id }
      expect stranger.get("").status() == 404 and stranger.post("/end").status() == 404
      expect stranger.person.client.get("/notebooks").int_at("items.size") == 0
    }

    expect scene.admin().get(cleo.path("")).status() == 404
  })
}

test "any of the three ends a match, and ending it again changes nothing" {
  with_match((cleo, mo, yara) => {
    expect cleo.get("").json_at("ended_at") == "null"
    [cleo, mo, yara][each(0..3)].end_match()
    ended_at = cleo.get("").text_at("ended_at")
    wait(1m)
    mo.end_match()
    expect cleo.get("").text_at("ended_at") == ended_at
  })
}
