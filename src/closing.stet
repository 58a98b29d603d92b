// A coordinator closes out a match that has ended, so that a mentor who leaves without choosing
// can't read a young person's words for ever.
import error
import settings
import server/db { Tx }
import server/http
import server/row
import server/verbs { Verbs }
import ./access
import ./callers { WritingOverseer }
import ./cleanup
import ./entry_rows
import ./keeping
import ./notebook_row { Notebook }
import ./sign_in { User }

pub fn add_routes(edit router: http.Router<User>) {
  router.change("POST /notebooks/:notebook_id/notice", give_notice)
  router.change("POST /notebooks/:notebook_id/lapse", lapse)
}

pub type NoticePeriod { length: Duration }

// `settings.int` would take an empty value as unset, and would accept 1e3.
pub fn read_notice_period() -> NoticePeriod {
  text = Env.get("NOTICE_SECONDS") else return NoticePeriod { length: 24h * 14 }
  if text.to_u64() is some(seconds) and 1 <= seconds <= 31_536_000 {
    return NoticePeriod { length: Duration.from_seconds(Int(seconds)) }
  }

  fail settings.invalid("NOTICE_SECONDS", "it has to be a whole number from 1 to 31536000")
}

fn give_notice(overseer: WritingOverseer, edit tx: Tx) {
  notebook = overseer.notebook()
  check_waits_for_mentor(notebook)
  if notebook.notice_due_at is not none { return }

  due_at = current_time(edit tx) + settings.Given<NoticePeriod>.get().length
  tx.execute("""
    update {access.locked_notebook(overseer.writer)}
    set notice_given_by = {overseer.id}, notice_due_at = {due_at}
    """)
}

// Makes the mentor's choice for them, keeping nothing.
fn lapse(overseer: WritingOverseer, edit tx: Tx) {
  // It takes all of the mentor's side, and none of the young person's. main.stet says when it may.
  claim before keeping.give_up(_, _, party, _, given_up) {
    party == :mentor and any entry_rows.load_outlines returned loaded {
      every entry in loaded {
        if entry.is_kept_by_mentor { given_up.has(entry.id) }
      }
    }
  }

  claim if succeeds { keeping.give_up returned _ }
  claim after keeping.give_up returned _ { cleanup.destroy_unclaimed(thread_id: none) called }

  notebook = overseer.notebook()
  check_waits_for_mentor(notebook)
  due_at = notebook.notice_due_at
    else fail error.conflict("The mentor hasn't been given notice.", code: "no_notice")

  now = current_time(edit tx)
  if now < due_at {
    fail error.conflict("The mentor still has time to choose.", code: "not_due")
  }

  entries = entry_rows.load_outlines(edit tx, access.outlines(overseer.reader()))
  ids = entries.filter(entry => entry.is_kept_by_mentor).map(entry => entry.id)
  keeping.give_up(edit tx, overseer.writer, :mentor, overseer.id, ids)
  tx.execute("""
    update {access.locked_notebook(overseer.writer)}
    set has_mentor_chosen = true, lapsed_by = {overseer.id}, lapsed_at = {now}
    """)
  cleanup.destroy_unclaimed(edit tx, overseer.writer, none)
}

fn check_waits_for_mentor(notebook: Notebook) {
  notebook.check_ended()
  if notebook.has_mentor_chosen {
    fail error.conflict("The mentor has already chosen what to keep.", code: "already_chosen")
  }
}

// Every server goes by the database's clock. `now()` is from before the wait for the notebook's
// lock, and would take that wait out of a notice.
fn current_time(edit tx: Tx) -> Moment { row.required(tx.one<Moment>("select clock_timestamp()")) }
