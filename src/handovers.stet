// When a coordinator leaves, the admin finds their notebooks, and hands each to another. A
// notebook's three people can see every handover.
import error
import json { Json }
import sql { Row }
import server/db { Page, Tx }
import server/http
import server/owned
import server/verbs { Verbs }
import ./access
import ./accounts
import ./callers { Reader }
import ./notebook_row { Notebook }
import ./sign_in { Admin, User }
import ./turns

pub fn add_routes(edit router: http.Router<User>) {
  router.query("GET /accounts/:id/notebooks", list_overseen)
  router.change("PUT /notebooks/:notebook_id/coordinator", hand_over)
  router.query("GET /notebooks/:notebook_id/handovers", list_handovers)
}

data Overseen is Row { id: Int, ended_at: Moment? }
Overseen is Json { writes_null = true }

// Tells the admin which notebooks to hand over when a coordinator leaves, and nothing of their
// people.
fn list_overseen(admin: Admin, edit tx: Tx, id: Int, paging: owned.Wanted<100>) -> Page<Overseen> {
  _ = error.found(accounts.find_with_role(edit tx, http.caller_of_staff(admin), id, :coordinator))
  tx.page<Overseen>(access.overseen_notebooks(admin, id), "id", paging.page())
}

data NewCoordinator is Json { coordinator_id: Int }

// Without this, a coordinator who left would leave holds that nobody could release. The database
// records the change (see record_handovers in database.stet).
fn hand_over(admin: Admin, edit tx: Tx, notebook_id: Int, new: NewCoordinator) {
  caller = http.caller_of_staff(admin)
  accounts.check_role(edit tx, caller, "coordinator_id", new.coordinator_id, :coordinator)

  notebooks = access.all_notebooks(admin)
  _ = error.found(
    turns.wait_for(edit tx, same => same.find_for_update<Notebook>(notebooks, notebook_id))
  )
  tx.execute(
    "update {notebooks} set coordinator_id = {new.coordinator_id} where id = {notebook_id}"
  )
}

data HandoverRow is Row {
  number: Int,
  from_id: Int,
  from_name: Text,
  to_id: Int,
  to_name: Text,
  handed_at: Moment,
}

data Named { id: Int, name: Text }
data Handover is Json { from: Named, to: Named, at: Moment }

fn list_handovers(reader: Reader, edit tx: Tx, paging: owned.Wanted<100>) -> Page<Handover> {
  page = tx.page<HandoverRow>(access.handovers_of(reader), "number", paging.page())
  items = page.items.map(row => Handover {
    from: Named { id: row.from_id, name: row.from_name },
    to: Named { id: row.to_id, name: row.to_name },
    at: row.handed_at,
  })

  Page { items, next: page.next }
}
