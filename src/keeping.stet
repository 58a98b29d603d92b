// A participant gives up their own side of entries. No reply says what became of the entry, since
// that would tell them what the other person keeps, or that there's a hold.
import error
import json { Json }
import server/db { Tx }
import server/http
import server/verbs { Verbs }
import ./access
import ./callers { Reader, ReadingParticipant, Writer, WritingParticipant }
import ./cleanup
import ./entry_rows
import ./retention { Choice, Outlines, Party }
import ./sign_in { User }

pub fn add_routes(edit router: http.Router<User>) {
  router.change("DELETE /notebooks/:notebook_id/entries/:entry_id", remove_entry)
  router.change("POST /notebooks/:notebook_id/choice", choose)
  router.query("POST /notebooks/:notebook_id/choice/preview", preview)
}

// The replies to it are entries of their own, and stay.
fn remove_entry(person: WritingParticipant, edit tx: Tx, entry_id: Int) {
  claim before give_up(_, _, _, _, ids) { ids == [entry_id] }
  claim if succeeds { give_up returned _ }
  claim after give_up returned _ { cleanup.destroy_unclaimed called }

  thread_id = entry_rows.thread_of_readable(edit tx, person.reader(), entry_id)
  give_up(edit tx, person.writer, person.party, person.id, [entry_id])
  cleanup.destroy_unclaimed(edit tx, person.writer, thread_id)
}

fn choose(person: WritingParticipant, edit tx: Tx, choice: Choice) {
  // Nothing that they listed is given up, and nothing at all by an early or a second choice.
  claim before give_up(_, _, _, _, ids) {
    every id in choice.keep { not ids.has(id) }
  }

  claim if person.notebook().ended_at is none or person.notebook().has_chosen(person.party) {
    give_up never called
  }

  // The threads that they listed stay too. All else that they have is given up, so no words stay
  // for someone who didn't choose them.
  claim before give_up(_, _, _, _, ids) {
    any entry_rows.load_outlines returned loaded {
      every entry in loaded {
        ids.has(entry.id) == (entry.is_kept_by(person.party) and not choice.names(entry))
      }
    }
  }

  claim if succeeds { give_up returned _ }
  claim after give_up returned _ { cleanup.destroy_unclaimed(thread_id: none) called }

  person.notebook().check_ended()
  (_, given_up) = plan_choice(edit tx, person.reader(), person.party, choice)

  give_up(edit tx, person.writer, person.party, person.id, given_up.keys())
  locked = access.locked_notebook(person.writer)
  tx.execute(match person.party {
    :mentor => "update {locked} set has_mentor_chosen = true"
    :young_person => "update {locked} set has_young_person_chosen = true"
  })

  cleanup.destroy_unclaimed(edit tx, person.writer, none)
}

data Preview is Json {
  keeps: List<Int>,
  gives_up: List<Int>,
  goals_given_up: List<Int>,
  placeholders: List<Int>,
}

fn preview(person: ReadingParticipant, edit tx: Tx, choice: Choice) -> Preview {
  // It lists what `choose` is proved to give up, and keeps the rest of what they have.
  claim if succeeds {
    any entry_rows.load_outlines returned loaded {
      every entry in loaded {
        result.gives_up.has(entry.id)
            == (entry.is_kept_by(person.party) and not choice.names(entry))
          and result.keeps.has(entry.id) == (entry.is_kept_by(person.party) and choice.names(entry))
      }
    }
  }

  (entries, given_up) = plan_choice(edit tx, person.reader, person.party, choice)
  view = retention.view_without(entries, person.party, given_up)
  own = access.readable_entries(person.reader)
  goals = tx.all<Int>("select id from {own} where kind = 'goal' order by id")

  Preview {
    keeps: ascending(view.whole),
    gives_up: ascending(given_up),
    goals_given_up: goals.filter(id => given_up.has(id)),
    placeholders: ascending(view.shown.difference(view.whole)),
  }
}

fn ascending(ids: Set<Int>) -> List<Int> {
  claim every id: Int { result.has(id) == ids.has(id) }

  ids.keys().sorted()
}

// Returns the notebook's entries, and the ids of those that the choice gives up. A choice and its
// preview both ask this, so they can't disagree.
fn plan_choice(edit tx: Tx, reader: Reader, party: Party, choice: Choice) -> (Outlines, Set<Int>) {
  if reader.notebook.has_chosen(party) {
    fail error.conflict("You've already chosen what to keep.", code: "already_chosen")
  }

  entries = entry_rows.load_outlines(edit tx, access.outlines(reader))
  given_up = retention.left_out(entries, party, choice)
    else fail error.conflict("You can only keep entries that you have.", code: "not_yours")

  (entries, given_up)
}

// Takes one person's side of these entries. The database refuses this unless `asked_by` is that
// person, or the coordinator who made the mentor's choice lapse.
pub fn give_up(edit tx: Tx, writer: Writer, party: Party, asked_by: Int, ids: [Int]) {
  entries = access.writable_entries(writer)
  tx.execute(match party {
    :mentor => """
      update {entries} set is_kept_by_mentor = false, last_removed_by = {asked_by}
      where id = any({ids})
      """
    :young_person => """
      update {entries} set is_kept_by_young_person = false, last_removed_by = {asked_by}
      where id = any({ids})
      """
  })
}
