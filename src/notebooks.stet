// A coordinator matches a mentor with a young person, which opens their notebook.
import error
import json { Json }
import server/db { Page, Tx }
import server/http { Created, SignedIn }
import server/owned
import server/verbs { Verbs }
import ./access
import ./accounts { Account }
import ./bodies { Added }
import ./callers { Reader, Writer, WritingCoordinator }
import ./notebook_row { Notebook }
import ./retention { Viewer }
import ./sign_in { User }

pub fn add_routes(edit router: http.Router<User>) {
  router.change("POST /notebooks", start_match)
  router.read("GET /notebooks", list_notebooks)
  router.query("GET /notebooks/:notebook_id", show_notebook)
  router.query("GET /notebooks/:notebook_id/people", list_people)
  router.change("POST /notebooks/:notebook_id/end", end_match)
}

data NewMatch is Json { mentor_id: Int, young_person_id: Int }

fn start_match(coordinator: WritingCoordinator, edit tx: Tx, new: NewMatch) -> Created<Added> {
  caller = coordinator.caller
  accounts.check_role(edit tx, caller, "mentor_id", new.mentor_id, :mentor)
  accounts.check_role(edit tx, caller, "young_person_id", new.young_person_id, :young_person)

  added = tx.execute_one<Added>("""
    insert into {access.notebooks_to_start(coordinator)}
      (mentor_id, young_person_id, coordinator_id)
    values ({new.mentor_id}, {new.young_person_id}, {coordinator.id()})
    on conflict do nothing returning id
    """)
  Created(added else fail error.conflict("They're already matched.", code: "already_matched"))
}

data Notice { given_by: Int, due_at: Moment, lapsed_by: Int?, lapsed_at: Moment? }
Notice is Json { writes_null = true }

data ShownNotebook {
  id: Int,
  mentor_id: Int,
  young_person_id: Int,
  coordinator_id: Int,
  started_at: Moment,
  ended_at: Moment?,
  has_mentor_chosen: Bool,
  has_young_person_chosen: Bool,
  notice: Notice?,
}

ShownNotebook is Json { writes_null = true }

fn shown_to(viewer: Viewer, notebook: Notebook) -> ShownNotebook {
  claim if viewer == :participant(:young_person) { result.notice is none }

  ShownNotebook {
    id: notebook.id,
    mentor_id: notebook.mentor_id,
    young_person_id: notebook.young_person_id,
    coordinator_id: notebook.coordinator_id,
    started_at: notebook.started_at,
    ended_at: notebook.ended_at,
    has_mentor_chosen: notebook.has_mentor_chosen,
    has_young_person_chosen: notebook.has_young_person_chosen,
    notice: if viewer == :participant(:young_person) { none } else { notice_of(notebook) },
  }
}

fn notice_of(notebook: Notebook) -> Notice? {
  Notice {
    given_by: try notebook.notice_given_by,
    due_at: try notebook.notice_due_at,
    lapsed_by: notebook.lapsed_by,
    lapsed_at: notebook.lapsed_at,
  }
}

fn list_notebooks(caller: SignedIn<User>, paging: owned.Wanted<100>) -> Page<ShownNotebook> {
  page = db.page<Notebook>(access.own_notebooks(caller), "id", paging.page())
  items = page.items.map(notebook => {
    viewer = notebook.viewer(caller.id.account_id) else panic("these are the caller's notebooks")
    shown_to(viewer, notebook)
  })

  Page { items, next: page.next }
}

fn show_notebook(reader: Reader, edit _tx: Tx) -> ShownNotebook {
  shown_to(reader.viewer, reader.notebook)
}

fn list_people(reader: Reader, edit tx: Tx, paging: owned.Wanted<100>) -> Page<Account> {
  tx.page<Account>(access.people_of(reader), "id", paging.page())
}

// Any of the three may end a match. That takes nothing away from anyone.
fn end_match(writer: Writer, edit tx: Tx) {
  tx.execute("update {access.locked_notebook(writer)} set ended_at = now() where ended_at is null")
}
