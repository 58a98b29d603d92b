// A coordinator matches a mentor with a young person, which opens their notebook.
import error
import json { Json }
import sql { Row }
import server/db { Page, Tx }
import server/http { Created, SignedIn }
import server/owned
import server/verbs { Verbs }
import ./access
import ./accounts { Account }
import ./bodies { Added }
import ./callers { Reader, Writer, WritingCoordinator }
import ./notebook_row { Notebook }
import ./retention { Viewer }
import ./sign_in { Admin, Role, User }
import ./turns

pub fn add_routes(edit router: http.Router<User>) {
  router.change("POST /notebooks", start_match)
  router.read("GET /notebooks", list_notebooks)
  router.query("GET /accounts/:id/notebooks", list_overseen)
  router.query("GET /notebooks/:notebook_id", show_notebook)
  router.query("GET /notebooks/:notebook_id/people", list_people)
  router.change("POST /notebooks/:notebook_id/end", end_match)
  router.change("PUT /notebooks/:notebook_id/coordinator", hand_over)
  router.query("GET /notebooks/:notebook_id/handovers", list_handovers)
}

data NewMatch is Json { mentor_id: Int, young_person_id: Int }

fn start_match(coordinator: WritingCoordinator, edit tx: Tx, new: NewMatch) -> Created<Added> {
  check_role(edit tx, coordinator.caller, "mentor_id", new.mentor_id, :mentor)
  check_role(edit tx, coordinator.caller, "young_person_id", new.young_person_id, :young_person)

  added = tx.execute_one<Added>("""
    insert into {access.overseen_notebooks(coordinator)} (mentor_id, young_person_id, coordinator_id)
    values ({new.mentor_id}, {new.young_person_id}, {coordinator.id()})
    on conflict do nothing returning id
    """)
  Created(added else fail error.conflict("They're already matched.", code: "already_matched"))
}

fn check_role(edit tx: Tx, caller: SignedIn<User>, field: Str, id: Int, role: Role) {
  found = find_with_role(edit tx, caller, id, role)
  _ = error.check_field(field, found, "has to be an account with that role")
}

fn find_with_role(edit tx: Tx, caller: SignedIn<User>, id: Int, role: Role) -> Account? {
  tx.find<Account>(access.directory(caller).where("role = {role}"), id)
}

data Notice { given_by: Int, due_at: Moment, lapsed_by: Int?, lapsed_at: Moment? }
Notice is Json { writes_null = true }

data Shown {
  id: Int,
  mentor_id: Int,
  young_person_id: Int,
  coordinator_id: Int,
  started_at: Moment,
  ended_at: Moment?,
  has_mentor_chosen: Bool,
  has_young_person_chosen: Bool,
  notice: Notice?,
}

Shown is Json { writes_null = true }

fn shown_to(viewer: Viewer, notebook: Notebook) -> Shown {
  claim if viewer == :participant(:young_person) { result.notice is none }

  Shown {
    id: notebook.id,
    mentor_id: notebook.mentor_id,
    young_person_id: notebook.young_person_id,
    coordinator_id: notebook.coordinator_id,
    started_at: notebook.started_at,
    ended_at: notebook.ended_at,
    has_mentor_chosen: notebook.has_mentor_chosen,
    has_young_person_chosen: notebook.has_young_person_chosen,
    notice: if viewer == :participant(:young_person) { none } else { notice_of(notebook) },
  }
}

fn notice_of(notebook: Notebook) -> Notice? {
  Notice {
    given_by: try notebook.notice_given_by,
    due_at: try notebook.notice_due_at,
    lapsed_by: notebook.lapsed_by,
    lapsed_at: notebook.lapsed_at,
  }
}

fn list_notebooks(caller: SignedIn<User>, paging: owned.Wanted<100>) -> Page<Shown> {
  page = db.page<Notebook>(access.own_notebooks(caller), "id", paging.page())
  items = page.items.map(notebook => {
    viewer = notebook.viewer(caller.id.account_id) else panic("these are the caller's notebooks")
    shown_to(viewer, notebook)
  })

  Page { items, next: page.next }
}

data Overseen is Row { id: Int, ended_at: Moment? }
Overseen is Json { writes_null = true }

// Tells the admin which notebooks to hand over when a coordinator leaves, and nothing of their
// people.
fn list_overseen(admin: Admin, edit tx: Tx, id: Int, paging: owned.Wanted<100>) -> Page<Overseen> {
  _ = error.found(find_with_role(edit tx, http.caller_of_staff(admin), id, :coordinator))
  tx.page<Overseen>(access.all_notebooks(admin).where("coordinator_id = {id}"), "id", paging.page())
}

fn show_notebook(reader: Reader, edit _tx: Tx) -> Shown { shown_to(reader.viewer, reader.notebook) }

fn list_people(reader: Reader, edit tx: Tx, paging: owned.Wanted<100>) -> Page<Account> {
  tx.page<Account>(access.people_of(reader), "id", paging.page())
}

// Any of the three may end a match. That takes nothing away from anyone.
fn end_match(writer: Writer, edit tx: Tx) {
  tx.execute("update {access.locked_notebook(writer)} set ended_at = now() where ended_at is null")
}

data NewCoordinator is Json { coordinator_id: Int }

// Without this, a coordinator who left would leave holds that nobody could release. The database
// records the change (see record_handovers in database.stet).
fn hand_over(admin: Admin, edit tx: Tx, notebook_id: Int, new: NewCoordinator) {
  check_role(
    edit tx,
    http.caller_of_staff(admin),
    "coordinator_id",
    new.coordinator_id,
    :coordinator,
  )

  notebooks = access.all_notebooks(admin)
  _ = error.found(
    turns.wait_for(edit tx, same => same.find_for_update<Notebook>(notebooks, notebook_id))
  )
  tx.execute(
    "update {notebooks} set coordinator_id = {new.coordinator_id} where id = {notebook_id}"
  )
}

data HandoverRow is Row {
  number: Int,
  from_id: Int,
  from_name: Text,
  to_id: Int,
  to_name: Text,
  handed_at: Moment,
}

data Named { id: Int, name: Text }
data Handover is Json { from: Named, to: Named, at: Moment }

fn list_handovers(reader: Reader, edit tx: Tx, paging: owned.Wanted<100>) -> Page<Handover> {
  page = tx.page<HandoverRow>(access.handovers_of(reader), "number", paging.page())
  items = page.items.map(row => Handover {
    from: Named { id: row.from_id, name: row.from_name },
    to: Named { id: row.to_id, name: row.to_name },
    at: row.handed_at,
  })

  Page { items, next: page.next }
}
