// A coordinator closes out a match that has ended, so that a mentor who leaves without choosing
// can't read a young person's words for ever.
import error
import settings
import server/db { Tx }
import server/http
import server/row
import server/verbs { Verbs }
import ./access { Notebook, User, WritingOverseer }

pub fn add_routes(edit router: http.Router<User>) {
  router.change("POST /notebooks/:notebook_id/notice", give_notice)
}

pub type NoticePeriod { length: Duration }

// `settings.int` would take an empty value as unset, and would accept 1e3.
pub fn read_notice_period() -> NoticePeriod {
  text = Env.get("NOTICE_SECONDS") else return NoticePeriod { length: 24h * 14 }
  if text.to_u64() is some(seconds) and 1 <= seconds <= 31_536_000 {
    return NoticePeriod { length: Duration.from_seconds(Int(seconds)) }
  }

  fail settings.invalid("NOTICE_SECONDS", "it has to be a whole number from 1 to 31536000")
}

fn give_notice(overseer: WritingOverseer, edit tx: Tx) {
  notebook = overseer.writer.reader.notebook
  check_waits_for_mentor(notebook)
  if notebook.notice_due_at is not none { return }

  due_at = current_time(edit tx) + settings.Given<NoticePeriod>.get().length
  tx.execute("""
    update {access.locked_notebook(overseer.writer)}
    set notice_given_by = {overseer.id}, notice_due_at = {due_at}
    """)
}

fn check_waits_for_mentor(notebook: Notebook) {
  notebook.check_ended()
  if notebook.has_mentor_chosen {
    fail error.conflict("The mentor has already chosen what to keep.", code: "already_chosen")
  }
}

// Every server goes by the database's clock. `now()` is from before the wait for the notebook's
// lock, and would take that wait out of a notice.
fn current_time(edit tx: Tx) -> Moment { row.required(tx.one<Moment>("select clock_timestamp()")) }
