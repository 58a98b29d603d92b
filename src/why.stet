// A coordinator asks why an entry still exists.
import error
import json { Json }
import server/db { Tx }
import server/http
import server/verbs { Verbs }
import ./access
import ./callers { ReadingOverseer }
import ./entry_rows
import ./notebook_row { Notebook }
import ./retention { Party }
import ./sign_in { User }

pub fn add_routes(edit router: http.Router<User>) {
  router.query("GET /notebooks/:notebook_id/entries/:entry_id/why", explain)
}

type State = whole | placeholder
type Basis = match_is_active | has_not_chosen_yet | chose_to_keep
data Keeper { party: Party, because: Basis }

data Explanation is Json {
  state: State,
  kept_by: List<Keeper>,
  held_by: List<Int>,
  holds_replies: List<Int>,
}

// An entry that's been destroyed leaves no trace, so it gets 404.
fn explain(overseer: ReadingOverseer, edit tx: Tx, entry_id: Int) -> Explanation {
  reader = overseer.reader
  entries = entry_rows.load_outlines(edit tx, access.outlines(reader))
  entry = error.found(entries.first_where(each => each.id == entry_id))
  reasons = retention.reasons(entry, entries, access.holds_in_force(edit tx, reader))

  Explanation {
    state: if entry.is_erased { :placeholder } else { :whole },
    kept_by: reasons.keepers.map(party => Keeper { party, because: basis(reader.notebook, party) }),
    held_by: reasons.hold_ids,
    holds_replies: reasons.reply_ids,
  }
}

fn basis(notebook: Notebook, party: Party) -> Basis {
  if notebook.ended_at is none { return :match_is_active }
  if notebook.has_chosen(party) { :chose_to_keep } else { :has_not_chosen_yet }
}
