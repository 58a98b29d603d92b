// What several routes read from a notebook's stored entries.
import error
import json { Json }
import sql { Row }
import server/db { Tx }
import ./access
import ./callers { Reader }
import ./retention { Outline, Outlines }

pub type Kind = goal | note | reply
pub Kind is Json
pub Kind is Row

pub fn load_outlines(edit tx: Tx, rows: sql.Rows<Outline>) -> Outlines {
  // allow(slow-guard): it's one pass over rows that were just read, and the proofs rely on it.
  tx.all<Outline>("select * from {rows} order by id")
}

// Fails with 404 unless this person can read the entry's words.
pub fn thread_of_readable(edit tx: Tx, reader: Reader, entry_id: Int) -> Int {
  entries = access.readable_entries(reader)
  error.found(tx.one<Int>("select thread_id from {entries} where id = {entry_id}"))
}
