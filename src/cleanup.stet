// The only code that destroys entries. Whatever ends a claim calls it in the same transaction.
import server/db { Tx }
import ./access { Writer }
import ./reading
import ./retention

// Destroys all that nobody has a claim to in one thread, or given none, in the whole notebook.
pub fn destroy_unclaimed(edit tx: Tx, writer: Writer, thread_id: Int?) {
  var outlines = access.outlines(writer.reader)
  if thread_id is some(id) { outlines = outlines.where("thread_id = {id}") }
  holds = access.holds_in_force(edit tx, writer.reader)
  plan = retention.cleanup(reading.load_outlines(edit tx, outlines), holds)

  entries = access.writable_entries(writer)
  tx.execute("delete from {entries} where id = any({plan.to_delete.keys()})")
  tx.execute("""
    update {entries}
    set kind = null, author_id = null, text = null, written_at = null, carried_from = null,
      last_removed_by = null
    where id = any({plan.to_erase.keys()})
    """)
}
