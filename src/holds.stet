// A coordinator's safety hold keeps entries from being destroyed. It changes nothing that the two
// participants can see or do.
import error
import json { Json }
import sql { Row }
import server/db { Page, Tx }
import server/http { Created }
import server/owned
import server/row
import server/verbs { Verbs }
import ./access
import ./bodies { Added, Words }
import ./callers { ReadingOverseer, WritingOverseer }
import ./cleanup
import ./retention
import ./sign_in { User }

pub fn add_routes(edit router: http.Router<User>) {
  router.query("GET /notebooks/:notebook_id/holds", list_holds)
  router.change("POST /notebooks/:notebook_id/holds", place_hold)
  router.change("POST /notebooks/:notebook_id/holds/:hold_id/release", release_hold)
}

data HoldRecord is Row {
  id: Int,
  entry_id: Int?,
  thread_id: Int?,
  reason: Text,
  placed_by: Int,
  placed_at: Moment,
  released_by: Int?,
  released_at: Moment?,
}

HoldRecord is Json { writes_null = true }

fn list_holds(
  overseer: ReadingOverseer,
  edit tx: Tx,
  paging: owned.Wanted<100>,
) -> Page<HoldRecord> {
  tx.page<HoldRecord>(access.readable_holds(overseer), "id", paging.page())
}

data NewHold is Json { reason: Words, entry_id: Int? = none }

// A hold on an entry covers its whole thread, since a worrying reply means little without the rest.
fn place_hold(overseer: WritingOverseer, edit tx: Tx, new: NewHold) -> Created<Added> {
  reader = overseer.reader()
  var thread_id: Int? = none
  if new.entry_id is some(id) {
    thread_id = error.found(tx.find<retention.Outline>(access.outlines(reader), id)).thread_id
  }

  Created(row.required(tx.execute_one<Added>("""
    insert into {access.writable_holds(overseer)}
      (notebook_id, entry_id, thread_id, reason, placed_by)
    values ({reader.notebook.id}, {new.entry_id}, {thread_id}, {new.reason}, {overseer.id})
    returning id
    """)))
}

fn release_hold(overseer: WritingOverseer, edit tx: Tx, hold_id: Int) {
  holds = access.writable_holds(overseer)
  hold = error.found(tx.find<HoldRecord>(holds, hold_id))
  if hold.released_at is not none { return }

  tx.execute(
    "update {holds} set released_by = {overseer.id}, released_at = now() where id = {hold_id}"
  )
  cleanup.destroy_unclaimed(edit tx, overseer.writer, hold.thread_id)
}
