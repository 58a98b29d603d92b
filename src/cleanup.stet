// The only code that destroys entries. Whatever ends a claim calls it in the same transaction.
import server/db { Tx }
import ./access
import ./callers { Reader, Writer }
import ./entry_rows
import ./retention { Outlines }

// Destroys all that nobody has a claim to in one thread, or given none, in the whole notebook.
pub fn destroy_unclaimed(edit tx: Tx, writer: Writer, thread_id: Int?) {
  // The plan is made from whole threads and all of this notebook's holds, with none left out.
  claim before retention.cleanup(threads, covering) {
    (any load_whole_threads(_, reader, wanted) returned loaded {
      loaded == threads and wanted == thread_id and reader.notebook == writer.notebook()
    })
      and any access.holds_in_force(_, reader) returned in_force {
        in_force == covering and reader.notebook == writer.notebook()
      }
  }

  holds = access.holds_in_force(edit tx, writer.reader)
  plan = retention.cleanup(load_whole_threads(edit tx, writer.reader, thread_id), holds)

  entries = access.writable_entries(writer)
  tx.execute("delete from {entries} where id = any({plan.to_delete.keys()})")
  tx.execute("""
    update {entries}
    set kind = null, author_id = null, text = null, written_at = null, carried_from = null,
      last_removed_by = null
    where id = any({plan.to_erase.keys()})
    """)
}

fn load_whole_threads(edit tx: Tx, reader: Reader, thread_id: Int?) -> Outlines {
  var outlines = access.outlines(reader)
  if thread_id is some(id) { outlines = outlines.where("thread_id = {id}") }
  entry_rows.load_outlines(edit tx, outlines)
}
