// A coordinator sees which of their ended matches aren't closed out yet, and what each waits for.
import json { Json }
import sql { Row }
import server/db { Page, Tx }
import server/http
import server/owned
import server/row
import server/verbs { Verbs }
import ./access
import ./callers { ReadingCoordinator, ReadingOverseer }
import ./notebook_row { Notebook }
import ./retention { Party }
import ./sign_in { User }

pub fn add_routes(edit router: http.Router<User>) { router.query("GET /closing", list_closing) }

data Item {
  id: Int,
  ended_at: Moment?,
  due_at: Moment?,
  waiting_for: List<Party>,
  holds: List<Int>,
  only_held: Int,
  lapse_would_destroy: Int,
}

Item is Json { writes_null = true }

fn list_closing(
  coordinator: ReadingCoordinator,
  edit tx: Tx,
  paging: owned.Wanted<100>,
) -> Page<Item> {
  page = tx.page<Notebook>(access.closing_notebooks(coordinator), "id", paging.page())
  items = page.items.map(notebook => {
    overseer = callers.oversee(edit tx, coordinator.caller, notebook.id)
    load_item(edit tx, overseer)
  })

  Page { items, next: page.next }
}

data Counts is Row { only_held: Int, only_mentors: Int }

// A page may cover a million entries, so the database counts them.
fn load_item(edit tx: Tx, overseer: ReadingOverseer) -> Item {
  holds = access.readable_holds(overseer).where("released_at is null")

  // A hold on the whole notebook has a null thread, which leaves `not in` true of no entry.
  counts = row.required(tx.one<Counts>("""
    select count(*) filter (where not is_kept_by_mentor) as only_held,
      count(*) filter (where is_kept_by_mentor
        and thread_id not in (select hold.thread_id from {holds})) as only_mentors
    from {access.readable_entries(overseer.reader)} where not is_kept_by_young_person
    """))

  notebook = overseer.notebook()
  Item {
    id: notebook.id,
    ended_at: notebook.ended_at,
    due_at: notebook.notice_due_at,
    waiting_for: Party.all.filter(party => not notebook.has_chosen(party)),
    holds: tx.all<Int>("select id from {holds} order by id"),
    only_held: counts.only_held,
    lapse_would_destroy: if notebook.has_mentor_chosen { 0 } else { counts.only_mentors },
  }
}
