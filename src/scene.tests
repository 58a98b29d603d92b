// Helpers for tests that run the real server beside an empty database, on a simulated network.
import json
import keys { FakeKeys }
import sql
import server/db { Schema }
import server/scenarios { Reply, TestClient, as_user }
import server/test_db
import ./database
import ./main

const admin_token: Str = "the admin's token for tests"

// The test database accepts any client, so its password is empty.
pub fn test_keys() -> FakeKeys {
  FakeKeys.with_keys([("DATABASE_URL", "".bytes), ("ADMIN_TOKEN", admin_token.bytes)])
}

pub fn with_server(scene: fn()) { with_settings([], scene) }

pub fn with_settings(settings: [Str], scene: fn()) {
  test_db.run(main.main, database.Migrations.steps, settings: settings, scene)
}

fn with_token(name: Str, token: Str) -> TestClient {
  as_user(name).with_header("authorization", "Bearer {token}")
}

pub fn admin() -> TestClient { with_token("admin", admin_token) }

pub fn add_account(by: TestClient, name: Str, role: Str) -> Reply {
  by.post("/accounts", json.object().put("name", name).put("role", role).finish())
}

pub data Person { id: Int, client: TestClient }

pub fn add_person(name: Str, role: Str) -> Person {
  sign_in(name, add_account(admin(), name, role).int_at("id"))
}

pub fn sign_in(name: Str, id: Int) -> Person {
  Person { id, client: with_token(name, admin().post("/accounts/{id}/token", "").text_at("token")) }
}

pub fn start_match(coordinator: Person, mentor: Person, young_person: Person) -> Reply {
  body = json.object().put("mentor_id", mentor.id).put("young_person_id", young_person.id)
  coordinator.client.post("/notebooks", body.finish())
}

// One person's view of one notebook.
pub data Seat { person: Person, notebook_id: Int }

pub fn Seat.path(self, rest: Str) -> Text { "/notebooks/{@notebook_id}{rest}" }
pub fn Seat.get(self, rest: Str) -> Reply { @person.client.get(@path(rest)) }

pub fn Seat.post(self, rest: Str, body: Str = "") -> Reply {
  @person.client.post(@path(rest), body)
}

// The same seat, whose requests all have this idempotency key.
pub fn Seat.with_key(self, key: Str) -> Seat {
  var seat = copy self
  seat.person.client = @person.client.with_header("idempotency-key", key)
  seat
}

pub fn Seat.end_match(self) { expect @post("/end").status() == 204 }

pub data Trio { coordinator: Seat, mentor: Seat, young: Seat }

pub fn matched(coordinator: Person, mentor: Person, young_person: Person) -> Trio {
  notebook_id = start_match(coordinator, mentor, young_person).int_at("id")
  Trio {
    coordinator: Seat { person: coordinator, notebook_id },
    mentor: Seat { person: mentor, notebook_id },
    young: Seat { person: young_person, notebook_id },
  }
}

pub fn new_trio(name: Str = "first") -> Trio {
  matched(
    add_person("{name} coordinator", "coordinator"),
    add_person("{name} mentor", "mentor"),
    add_person("{name} young person", "young_person"),
  )
}

// Runs a scene on a new match, and gives it the coordinator, the mentor and the young person.
pub fn with_match(settings: [Str] = [], scene: fn(Seat, Seat, Seat)) {
  with_settings(settings, () => {
    trio = new_trio()
    scene(trio.coordinator, trio.mentor, trio.young)
  })
}

pub fn Seat.try_write(self, kind: Str, text: Str) -> Reply {
  @post("/entries", json.object().put("kind", kind).put("text", text).finish())
}

pub fn Seat.try_reply(self, entry_id: Int, text: Str) -> Reply {
  @post("/entries/{entry_id}/replies", json.object().put("text", text).finish())
}

pub fn Seat.goal(self, text: Str) -> Int { @try_write("goal", text).int_at("id") }
pub fn Seat.note(self, text: Str) -> Int { @try_write("note", text).int_at("id") }
pub fn Seat.reply(self, entry_id: Int, text: Str) -> Int { @try_reply(entry_id, text).int_at("id") }

// Three threads: a goal with a chain of two replies, a note with one reply, and a goal alone.
pub data Six { g1: Int, r1: Int, r2: Int, n: Int, r3: Int, g2: Int }

pub fn write_six(mentor: Seat, young: Seat) -> Six {
  g1 = young.goal("G1")
  r1 = mentor.reply(g1, "R1")
  r2 = young.reply(r1, "R2")
  n = mentor.note("N")
  Six { g1, r1, r2, n, r3: young.reply(n, "R3"), g2: young.goal("G2") }
}

pub const all_six: List<Text> = ["G1", "R1", "R2", "N", "R3", "G2"]

// The text of each entry on the first page, with "-" for a placeholder.
pub fn Seat.sees(self) -> List<Text> {
  page = @get("/entries")
  List.filled_by(page.int_at("items.size"), at => {
    if page.text_at("items.{at}.state") == "whole" { page.text_at("items.{at}.text") } else { "-" }
  })
}

// The quote of each whole entry on the first page.
pub fn Seat.quotes(self) -> List<Text?> {
  page = @get("/entries")
  List
    .filled_by(page.int_at("items.size"), at => at)
    .filter(at => page.text_at("items.{at}.state") == "whole")
    .map(at => json.decode<Text?>(page.json_at("items.{at}.quote")))
}

// Writes straight to the scene's database, as another program or a faulty route might.
pub fn execute(statement: sql.Statement) {
  with db.Pool = db.new_pool(), db.Db = test_db.of_scene() {
    db.transaction(tx => tx.execute(statement))
  }
}

pub fn Seat.try_remove(self, entry_id: Int) -> Reply {
  @person.client.delete(@path("/entries/{entry_id}"))
}

pub fn Seat.remove(self, entry_id: Int) { expect @try_remove(entry_id).status() == 204 }

// The text of each entry in the database, with "-" for a placeholder.
pub fn stored() -> List<Text> {
  test_db.rows("select text from entry order by id").map(row => row[0] else "-")
}

// This finds each table by itself, and leaves out only the library's, whose names begin with st_.
const every_row_query: Sql = """
  select tablename::text, found.text from pg_tables,
    xmltable('//row' passing query_to_xml(
      format('select stored::text from %I stored', tablename), false, false, '')
      columns text text path 'stored') found
  where schemaname = 'public' and tablename !~ '^st_'
  order by 1, 2
  """

pub data TableRow { table: Text, text: Text }

// `test_db.read_rows` gives much the same, but `test_db.of_scene` can't connect after it.
pub fn every_row() -> List<TableRow> {
  test_db.rows(every_row_query).map(row => {
    [some(table), some(text)] = row else panic("the query gives a table's name and a row")
    TableRow { table, text }
  })
}

pub fn Seat.try_keep(self, ids: [Int]) -> Reply {
  @post("/choice", json.object().put("keep", ids).finish())
}

pub fn Seat.keep(self, ids: [Int]) { expect @try_keep(ids).status() == 204 }

pub fn choice(keep: [Int], threads: [Int]) -> Text {
  json.object().put("keep", keep).put("keep_threads", threads).finish()
}

pub fn Seat.try_choose(self, keep: [Int], threads: [Int]) -> Reply {
  @post("/choice", choice(keep, threads))
}

pub fn Seat.try_preview(self, keep: [Int], threads: [Int] = []) -> Reply {
  @post("/choice/preview", choice(keep, threads))
}

// The code of a 409, or else the status.
pub fn outcome(reply: Reply) -> Text {
  if reply.status() == 409 { reply.text_at("code") } else { "{reply.status()}" }
}

// Holds an entry's thread, or given none, the whole notebook.
pub fn Seat.try_hold(self, entry_id: Int?) -> Reply {
  @post("/holds", json.object().put("reason", "a safety worry").put("entry_id", entry_id).finish())
}

pub fn Seat.hold(self, entry_id: Int?) -> Int { @try_hold(entry_id).int_at("id") }
pub fn Seat.release(self, hold_id: Int) { expect @post("/holds/{hold_id}/release").status() == 204 }

pub fn Seat.give_notice(self) { expect @post("/notice").status() == 204 }

pub const usual_notice = 24h * 14

// Ends the match, gives notice, and skips to when that has run out.
pub fn Seat.make_overdue(self) {
  @end_match()
  @give_notice()
  scenarios.move_clock(usual_notice)
}

pub fn Seat.lapse(self) { expect @post("/lapse").status() == 204 }

pub fn Seat.worklist(self) -> Reply { @person.client.get("/closing") }

// The `waiting_for`, `holds`, `only_held` and `lapse_would_destroy` of the worklist's first item.
pub fn Seat.outstanding(self) -> (Text, List<Int>, Int, Int) {
  page = @worklist()
  (
    page.json_at("items.0.waiting_for"),
    json.decode<List<Int>>(page.json_at("items.0.holds")),
    page.int_at("items.0.only_held"),
    page.int_at("items.0.lapse_would_destroy"),
  )
}

// Matches the same young person with a new mentor.
pub fn rematched(coordinator: Seat, young: Seat) -> Trio {
  matched(coordinator.person, add_person("new mentor", "mentor"), young.person)
}

pub fn Seat.try_carry(self, from: Seat, goal_ids: [Int]) -> Reply {
  body = json.object().put("from_notebook_id", from.notebook_id).put("goal_ids", goal_ids)
  @post("/carried-goals", body.finish())
}

// Returns the id of the goal's copy.
pub fn Seat.carry(self, from: Seat, goal_id: Int) -> Int {
  @try_carry(from, [goal_id]).int_at("items.0.id")
}

// The admin's request, which isn't sent yet.
pub fn Seat.handover_to(self, next: Person) -> scenarios.Call {
  body = json.object().put("coordinator_id", next.id).finish()
  admin().new_request("PUT", @path("/coordinator"), body)
}

pub fn Seat.hand_to(self, next: Person) { expect @handover_to(next).send().status() == 204 }

// The handovers on the first page, each as "Cleo to Dan".
pub fn Seat.handovers(self) -> List<Text> {
  page = @get("/handovers")
  expect page.status() == 200
  List.filled_by(page.int_at("items.size"), at => {
    "{page.text_at("items.{at}.from.name")} to {page.text_at("items.{at}.to.name")}"
  })
}
