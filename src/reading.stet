// Each of a notebook's three people reads their own view of it.
import error
import json { Json }
import sql { Row }
import server/db { Page, Tx }
import server/http
import server/owned
import server/verbs { Verbs }
import ./access { Reader, User }
import ./retention { Outline, Outlines }

pub fn add_routes(edit router: http.Router<User>) {
  router.query("GET /notebooks/:notebook_id/entries", list_entries)
}

pub type Kind = goal | note | reply
pub Kind is Json
pub Kind is Row

data Whole is Row {
  id: Int,
  parent_id: Int?,
  kind: Kind,
  author_id: Int,
  text: Text,
  written_at: Moment,
  is_carried: Bool,
}

Whole is Json { writes_null = true }

data Placeholder { id: Int, parent_id: Int? }
Placeholder is Json { writes_null = true }

type Shown = whole(Whole) | placeholder(Placeholder)

Shown is Json { tag = :member("state") }

pub fn load_outlines(edit tx: Tx, rows: sql.Rows<Outline>) -> Outlines {
  // allow(slow-guard): it's one pass over rows that were just read, and the proofs rely on it.
  tx.all<Outline>("select * from {rows} order by id")
}

// Fails with 404 unless this person can read the entry's words.
pub fn thread_of_readable(edit tx: Tx, reader: Reader, entry_id: Int) -> Int {
  entries = access.readable_entries(reader)
  error.found(tx.one<Int>("select thread_id from {entries} where id = {entry_id}"))
}

// Whether a placeholder is needed can hang on a reply that's many pages later, so each page starts
// from the outline of the whole notebook.
fn list_entries(reader: Reader, edit tx: Tx, paging: owned.Wanted<100>) -> Page<Shown> {
  outlines = access.outlines(reader)
  view = retention.view(load_outlines(edit tx, outlines), reader.viewer)
  page = tx.page<Outline>(outlines.where("id = any({view.shown.keys()})"), "id", paging.page())

  whole_ids = page.items.map(entry => entry.id).filter(id => view.whole.has(id))
  found = tx.all<Whole>("""
    select *, carried_from is not null as is_carried from {access.readable_entries(reader)}
    where id = any({whole_ids})
      and kind is not null and author_id is not null and text is not null and written_at is not null
    """)
  wholes = Map.of(found, whole => (whole.id, whole))

  items: List<Shown> = page.items.map(entry => match wholes.get(entry.id) {
    some(whole) => :whole(whole)
    none => :placeholder(Placeholder { id: entry.id, parent_id: entry.parent_id })
  })

  Page { items, next: page.next }
}
