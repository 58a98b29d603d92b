import json
import keys
import server/scenarios { Reply, wait }
import ./scene { Seat, add_person, with_match }

with scenarios
with keys.Keys, KeyChecks = scene.test_keys()

// Runs a scene on a new match of Cleo, Mo and Yara, and also gives it the coordinator Dan.
fn with_dan(play: fn(Seat, Seat, Seat, Seat)) {
  scene.with_server(() => {
    trio = scene.matched(
      add_person("Cleo", "coordinator"),
      add_person("Mo", "mentor"),
      add_person("Yara", "young_person"),
    )

    dan = Seat { ..copy trio.coordinator, person: add_person("Dan", "coordinator") }
    play(trio.coordinator, trio.mentor, trio.young, dan)
  })
}

test "the admin hands a notebook and its holds to another coordinator" {
  with_match((cleo, mo, _) => {
    hold = cleo.hold(none)
    dev = Seat { ..copy cleo, person: add_person("dev", "coordinator") }
    path = cleo.path("/coordinator")
    to_dev = json.object().put("coordinator_id", dev.person.id).finish()
    to_mentor = json.object().put("coordinator_id", mo.person.id).finish()
    for seat in [cleo, dev, mo] { expect seat.person.client.put(path, to_dev).status() == 403 }
    expect scene.admin().put(path, to_mentor).status() == 400

    expect scene.admin().put(path, to_dev).status() == 204
    expect cleo.get("/entries").status() == 404
    dev.release(hold)
  })
}

test "a handover moves the notebook to its new coordinator, in its people and in both lists" {
  with_dan((cleo, _, yara, dan) => {
    cleo.hand_to(dan.person)
    people = yara.get("/people")
    expect List.filled_by(people.int_at("items.size"), at => people.text_at("items.{at}.name"))
      == ["Mo", "Yara", "Dan"]

    expect cleo.person.client.get("/notebooks").json_at("items") == "[]"
    his = dan.person.client.get("/notebooks")
    expect (his.int_at("items.size"), his.int_at("items.0.id")) == (1, dan.notebook_id)

    missing = Seat { ..copy dan, notebook_id: 999 }
    expect missing.handover_to(dan.person).send().status() == 404
  })
}

test "a notebook's three people see that it was handed over and back, even after the match" {
  with_dan((cleo, mo, yara, dan) => {
    _ = yara.note("met")
    cleo.hand_to(dan.person)
    expect dan.handovers() == ["Cleo to Dan"] and cleo.get("/handovers").status() == 404
    wait(1m)
    cleo.hand_to(cleo.person)

    all = cleo.get("/handovers")
    as_cleo = json.object().put("id", cleo.person.id).put("name", "Cleo").finish()
    as_dan = json.object().put("id", dan.person.id).put("name", "Dan").finish()
    (away, back) = (all.json_at("items.0.at"), all.json_at("items.1.at"))
    first = "\{\"from\":{as_cleo},\"to\":{as_dan},\"at\":{away}}"
    second = "\{\"from\":{as_dan},\"to\":{as_cleo},\"at\":{back}}"
    expect all.json_at("items") == "[{first},{second}]"
    expect json.decode<Moment>(back) - json.decode<Moment>(away) >= 1m

    for seat in [cleo, mo, yara] {
      page = seat.get("/handovers?limit=1")
      last = seat.get("/handovers?limit=1&after={page.text_at("next")}")
      expect (page.json_at("items"), last.json_at("items")) == ("[{first}]", "[{second}]")
      expect json.parse(last.body).at("next").opt_text() is none
    }

    expect dan.get("/handovers").status() == 404
    expect scene.admin().get(cleo.path("/handovers")).status() == 404

    cleo.end_match()
    for seat in [mo, yara] { seat.keep([]) }
    for seat in [cleo, mo, yara] { expect seat.get("/handovers").body == all.body }
  })
}

test "a handover that changes nothing, is refused or is repeated adds no record" {
  with_dan((cleo, mo, yara, dan) => {
    other = scene.rematched(cleo, yara).coordinator
    cleo.hand_to(cleo.person)
    expect cleo.handover_to(mo.person).send().status() == 400
    expect cleo.handovers() == []

    with_key = scene.admin().with_header("idempotency-key", "once")
    to_dan = json.object().put("coordinator_id", dan.person.id).finish()
    for _ in 0..2 {
      expect with_key.put(cleo.path("/coordinator"), to_dan).status() == 204
    }

    expect yara.handovers() == ["Cleo to Dan"]
    expect other.handovers() == []

    // A late repeat doesn't hand it over again.
    cleo.hand_to(cleo.person)
    expect with_key.put(cleo.path("/coordinator"), to_dan).status() == 204
    expect cleo.handovers() == ["Cleo to Dan", "Dan to Cleo"]
  })
}

fn overseen_by(id: Int, query: Str = "") -> Reply {
  scene.admin().get("/accounts/{id}/notebooks{query}")
}

test "the admin lists a coordinator's notebooks, without replacing their token" {
  with_dan((cleo, _, yara, dan) => {
    second = scene.rematched(cleo, yara).coordinator
    second.end_match()
    active = "\{\"id\":{cleo.notebook_id},\"ended_at\":null}"
    ended = "\{\"id\":{second.notebook_id},\"ended_at\":{second.get("").json_at("ended_at")}}"
    expect overseen_by(cleo.person.id).json_at("items") == "[{active},{ended}]"
    expect overseen_by(dan.person.id).json_at("items") == "[]"

    page = overseen_by(cleo.person.id, "?limit=1")
    last = overseen_by(cleo.person.id, "?limit=1&after={page.text_at("next")}")
    expect (page.json_at("items"), last.json_at("items")) == ("[{active}]", "[{ended}]")

    cleo.hand_to(dan.person)
    expect overseen_by(cleo.person.id).json_at("items") == "[{ended}]"
    expect overseen_by(dan.person.id).json_at("items") == "[{active}]"
    expect cleo.person.client.get("/me").status() == 200
  })
}

test "only the admin lists an account's notebooks, and only a coordinator's" {
  with_match((cleo, mo, yara) => {
    expect overseen_by(cleo.person.id).status() == 200
    for id in [mo.person.id, yara.person.id, scene.admin().get("/me").int_at("id"), 999] {
      expect overseen_by(id).status() == 404
    }

    others = [cleo, mo, yara].map(seat => (copy seat.person.client, 403))
    for (client, status) in others + [(scenarios.anonymous(), 401)] {
      for id in [cleo.person.id, 999] {
        refused = client.get("/accounts/{id}/notebooks")
        expect (refused.status(), refused.body)
          == (status, client.post("/accounts/{id}/token", "").body)
      }
    }
  })
}
