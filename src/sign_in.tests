// Once a token has been replaced, nothing more is saved with it.
import keys
import tasks
import server/scenarios { wait }
import ./overlap { longest_head_start, overlap, round_trip }
import ./sample_writes { write_to }
import ./scene { Seat }

with scenarios
with keys.Keys, KeyChecks = scene.test_keys()

test "a choice that's still being sent is refused once its token has been replaced" {
  scene.with_match((cleo, mo, yara) => {
    _ = yara.goal("swim")
    cleo.end_match()
    mo.keep([])

    var stolen = yara.person.client.new_request("POST", yara.path("/choice"), `{"keep":[]}`)
    stolen.send_duration = 2s
    (status, _) = tasks.all(
      () => stolen.send().status(),
      () => {
        wait(1s)
        scene.sign_in("yara", yara.person.id)
      },
    )

    expect (status, scene.stored()) == (401, ["swim"])
  })
}

// The admin's token is a setting, and can't be replaced while the server runs.
const admin_writes: List<Text> = [
  "POST /accounts",
  "POST /accounts/:id/token",
  "PUT /notebooks/:notebook_id/coordinator",
]

// Every row but those of accounts, since the replacement itself changes one.
fn rows_besides_accounts() -> List<scene.TableRow> {
  scene.every_row().filter(row => row.table != "account")
}

// This finds each route by itself, including any that's added later.
test "no route saves a token's write after the admin is told that the token is replaced" {
  set_time_limit(5m)
  scene.with_server(() => {
    for (method, pattern) in scenarios.served_routes() {
      route = "{method} {pattern}"
      if method == "GET" or route.ends_with("/choice/preview") or admin_writes.has(route) {
        continue
      }

      var seen = Set<Text>()
      for head_start in -longest_head_start..=longest_head_start {
        trio = scene.new_trio()
        (person, call) = write_to(route, trio.coordinator, trio.mentor, trio.young)
        before = rows_besides_accounts()
        (status, when_replaced) = overlap(
          head_start,
          () => call.send().status(),
          () => {
            _ = scene.sign_in("replaced", person.id)
            rows_besides_accounts()
          },
        )

        after = rows_besides_accounts()
        effect = if after == before {
          "unsaved"
        } else if after == when_replaced {
          "saved"
        } else {
          "late"
        }

        seen.add("{if status is 201 | 204 { "done" } else { "{status}" }} {effect}")
      }

      expect (route, seen.keys().sorted()) == (route, ["401 unsaved", "done saved"])
    }
  })
}

// Each notebook has a stream of writes, and the streams are staggered so that one is always open.
test "a token's later writes don't overtake its replacement, and so can't put it off" {
  set_time_limit(5m)
  role = each("coordinator", "mentor", "young_person")
  scene.with_server(() => {
    thief = scene.add_person("thief", role)
    seats = List.filled_by(12, _ => {
      trio = ["coordinator", "mentor", "young_person"].map(part => {
        if part == role { thief } else { scene.add_person(part, part) }
      })

      Seat { person: thief, notebook_id: scene.start_match(trio[0], trio[1], trio[2]).int_at("id") }
    })

    // By then the replacement has reached the database, even over a new connection.
    head_start = 2 * longest_head_start
    too_late = Clock.now() + round_trip * (head_start + 8)
    (last_saved, _) = overlap(
      head_start,
      () => tasks.map_index(seats.size, at => {
        wait(round_trip * at * 3 / 4)
        write_until_refused(seats[at], as_coordinator: role == "coordinator")
      }),
      () => scene.sign_in("replaced", thief.id),
    )

    expect last_saved.count(sent_at => sent_at >= too_late) == 0
  })
}

// Returns the time at which the last write that was saved had been sent.
fn write_until_refused(seat: Seat, as_coordinator: Bool) -> Moment {
  var last_saved: Moment? = none
  for _ in 0..20 {
    sent_at = Clock.now()
    reply = if as_coordinator { seat.try_hold(none) } else { seat.try_write("note", "again") }
    if reply.status() == 401 { break }
    expect reply.status() == 201
    last_saved = sent_at
  }

  last_saved else panic("each stream's first write comes before the replacement")
}
