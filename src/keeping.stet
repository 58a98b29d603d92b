// A participant gives up their own side of entries. No reply says what became of the entry, since
// that would tell them what the other person keeps.
import server/db { Tx }
import server/http
import server/verbs { Verbs }
import ./access { Participant }
import ./cleanup
import ./reading

pub fn add_routes(edit router: http.Router<Text>) {
  router.change("DELETE /notebooks/:notebook_id/entries/:entry_id", remove_entry)
}

// The replies to it are entries of their own, and stay.
fn remove_entry(person: Participant, edit tx: Tx, entry_id: Int) {
  thread_id = reading.thread_of_readable(edit tx, person.writer.reader, entry_id)
  give_up(edit tx, person, [entry_id])
  cleanup.destroy_unclaimed(edit tx, person.writer, thread_id)
}

fn give_up(edit tx: Tx, person: Participant, ids: [Int]) {
  entries = access.writable_entries(person.writer)
  tx.execute(match person.party {
    :mentor => "update {entries} set is_kept_by_mentor = false where id = any({ids})"
    :young_person => "update {entries} set is_kept_by_young_person = false where id = any({ids})"
  })
}
