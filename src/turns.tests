// A write that waits for a stuck notebook gives up in time, and holds up nobody else.
import keys
import tasks
import server/db
import server/scenarios { Call, wait }
import server/test_db
import ./sample_writes { request, write_to }
import ./scene { Seat }

with scenarios
with keys.Keys, KeyChecks = scene.test_keys()

// Runs `meanwhile` while another program holds the notebook's row locked.
fn while_locked<R: Owned>(seat: Seat, meanwhile: fn() -> R) -> R {
  var outsider = test_db.of_scene()
  outsider.idle_transaction_timeout = none
  with db.Pool = db.new_pool(), db.Db = outsider {
    db.transaction_no_retry(tx => {
      _ = tx.one<Int>("select id from notebook where id = {seat.notebook_id} for update")
      meanwhile()
    })
  }
}

// Sends several times as many copies as there are connections, and a second later runs `meanwhile`.
// Each copy has to be refused, but only after its full wait.
fn flood(call: Call, meanwhile: concurrent fn()) {
  started = Clock.now()
  (ends, _) = tasks.all(
    () => tasks.map_index(60, _ => (call.send().status(), Clock.now() - started >= 5s)),
    () => {
      wait(1s)
      meanwhile()
      expect Clock.now() - started < 11s
    },
  )

  expect Set.of(ends).keys() == [(503, true)]
}

// This finds each route by itself. A carry is stuck on the notebook that it carries from.
test "whichever write is stuck on a notebook, it gives up unsaved, and others are served" {
  set_time_limit(5m)
  scene.with_server(() => {
    other = scene.new_trio("other")
    for (method, pattern) in scenarios.served_routes() {
      if method == "GET" or not pattern.contains(":notebook_id") or pattern.ends_with("/preview") {
        continue
      }

      trio = scene.new_trio()
      call = if pattern.ends_with("/coordinator") {
        trio.coordinator.handover_to(other.coordinator.person)
      } else {
        write_to("{method} {pattern}", trio.coordinator, trio.mentor, trio.young).1
      }

      before = scene.every_row()
      while_locked(trio.young, () => flood(call, () => { expect other.young.sees() == [] }))
      expect scene.every_row() == before
      expect call.send().status() is 201 | 204
    }
  })
}

test "a stuck notebook can be read and previewed, and a stranger can't tell that it's stuck" {
  scene.with_match((_, mo, yara) => {
    stranger = Seat { ..copy mo, person: scene.add_person("nia", "mentor") }
    (_, call) = request(mo, "POST", mo.path("/end"))
    while_locked(mo, () => flood(call, () => {
      started = Clock.now()
      expect mo.sees() == [] and mo.try_preview([]).status() == 200
      expect stranger.try_write("note", "hi").status() == 404
      expect Clock.now() - started < 1s
    }))

    expect yara.get("").json_at("ended_at") == "null"
  })
}

test "a write whose body is slow to arrive doesn't hold up its sender's next" {
  scene.with_match((_, mo, _) => {
    var slow = request(mo, "POST", mo.path("/entries"), `{"kind":"note","text":"slow"}`).1
    slow.send_duration = 20s
    (status, _) = tasks.all(
      () => slow.send().status(),
      () => {
        wait(10s)
        mo.note("quick")
      },
    )

    expect (status, mo.sees()) == (201, ["quick", "slow"])
  })
}

test "only a write's wait for its locks is limited, and not its work" {
  scene.with_match((_, mo, _) => {
    scene.execute("""
      alter table entry add column time_limit text default current_setting('statement_timeout')
      """)
    _ = mo.note("met")
    expect test_db.rows("select time_limit from entry")
      == test_db.rows("select current_setting('statement_timeout')")
  })
}
