// A request for each route that writes, for the tests that try them all.
import json
import server/scenarios { Call }
import ./scene { Person, Seat }

pub fn request(seat: Seat, method: Str, path: Str, body: Str = "") -> (Person, Call) {
  (seat.person, seat.person.client.new_request(method, path, body))
}

// Returns a request to this route that would be saved, and the person whose token it has.
pub fn write_to(route: Str, cleo: Seat, mo: Seat, yara: Seat) -> (Person, Call) {
  goal = yara.goal("swim")
  match route.replace("/notebooks/:notebook_id", "…") {
    "POST /notebooks" => {
      cleo.end_match()
      pair = json.object().put("mentor_id", mo.person.id).put("young_person_id", yara.person.id)
      request(cleo, "POST", "/notebooks", pair.finish())
    }
    "POST …/end" => request(mo, "POST", mo.path("/end"))
    "POST …/entries" => request(mo, "POST", mo.path("/entries"), `{"kind":"note","text":"met"}`)
    "POST …/entries/:entry_id/replies" =>
      request(mo, "POST", mo.path("/entries/{goal}/replies"), `{"text":"when?"}`)
    "DELETE …/entries/:entry_id" => request(yara, "DELETE", yara.path("/entries/{goal}"))
    "POST …/choice" => {
      cleo.end_match()
      request(yara, "POST", yara.path("/choice"), `{"keep":[]}`)
    }
    "POST …/carried-goals" => {
      cleo.end_match()
      carry = json.object().put("from_notebook_id", yara.notebook_id).put("goal_ids", [goal])
      request(
        yara,
        "POST",
        scene.rematched(cleo, yara).young.path("/carried-goals"),
        carry.finish(),
      )
    }
    "POST …/notice" => {
      cleo.end_match()
      request(cleo, "POST", cleo.path("/notice"))
    }
    "POST …/lapse" => {
      cleo.make_overdue()
      request(cleo, "POST", cleo.path("/lapse"))
    }
    "POST …/holds" => request(cleo, "POST", cleo.path("/holds"), `{"reason":"a worry"}`)
    "POST …/holds/:hold_id/release" =>
      request(cleo, "POST", cleo.path("/holds/{cleo.hold(goal)}/release"))
    else => panic("{route} writes, so it needs a request here")
  }
}
