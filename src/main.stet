// A mentoring journal with two owners, served over HTTP from Postgres. Any number of copies can
// share the database. NOTES.md has the rules that must always hold.

import cores
import keys
import settings
import system
import server/config
import server/db { Db }
import server/http
import server/slots
import ./access
import ./accounts
import ./callers { Reader }
import ./carrying
import ./cleanup
import ./closing
import ./database
import ./handovers
import ./holds
import ./keeping
import ./notebook_row { Notebook }
import ./notebooks
import ./reading
import ./retention
import ./sign_in { Role, User }
import ./turns
import ./why
import ./worklist
import ./writing

// Nothing calls this. It has only proofs, which proving this file would skip without the import.
import ./privacy

fn add_routes(edit router: http.Router<User>) {
  accounts.add_routes(edit router)
  notebooks.add_routes(edit router)
  handovers.add_routes(edit router)
  reading.add_routes(edit router)
  writing.add_routes(edit router)
  keeping.add_routes(edit router)
  holds.add_routes(edit router)
  why.add_routes(edit router)
  carrying.add_routes(edit router)
  closing.add_routes(edit router)
  worklist.add_routes(edit router)
  router.health("/healthz", () => true)
}

// HOSTS lists the names that the server answers to, and DATABASE_URL names the database.
pub fn main() {
  system.private_file_modes()  // so that this machine's other users can't read what it saves
  host = settings.host("HOST") else "127.0.0.1"
  port = settings.port("PORT") else 8080
  admin_token = Keys.get("ADMIN_TOKEN") else fail config.invalid("ADMIN_TOKEN", "it isn't set")
  if not keys.has_min_size(admin_token, 16) {
    fail config.invalid("ADMIN_TOKEN", "it's under 16 bytes, so it could be guessed")
  }

  notice_period = closing.read_notice_period()

  // This fits the longest entry with every character escaped, and a choice to keep a full notebook.
  http_config = http.Config { max_body: 256 << 10, staff_role: Int(Role.admin) }

  // Check the settings first, since a migration can't be undone.
  http_config.validate(host)

  // A notebook's changes take turns by its lock (see callers.Writer), and not by being
  // serializable. So once a hold has been confirmed, no removal that began earlier can miss it.
  var opened = db.open_from_settings(db.all_read_committed())
  opened.migrate<database.Migrations>()

  with slots.Slots = slots.SlotTable.new() {
    cores.each(config.core_count(port), _ => {
      with Db = opened, settings.Given = settings.give(notice_period) {
        http.serve(
          host,
          port,
          http_config,
          request => sign_in.identify(request, admin_token),
          http.json_errors,
          add_routes,
          order: turns.Queued { max_body: http_config.max_body },
        )
      }
    })
  }
}

// ## Rules that are proved of every route, including any that's added later

// Whoever sent this request is that notebook's mentor, young person or coordinator, as it says.
spec fn is_caller(reader: Reader) -> Bool {
  (any callers.open(_, caller, _) returned _ { reader.is_seat_of(caller) })
    or any callers.lock(_, caller, _) returned _ { reader.is_seat_of(caller) }
}

// A request only reaches the entries of its caller's own notebooks. So nothing that a new mentor
// sends can read the last mentor's, even to count its rows or to word a refusal.
claim before access.outlines(reader) inside http.run_route { is_caller(reader) }
claim before access.readable_entries(reader) inside http.run_route { is_caller(reader) }
claim before access.writable_entries(writer) inside http.run_route { is_caller(writer.reader) }

claim never uses access.entries_in except [
  access.outlines,
  access.readable_entries,
  access.writable_entries,
]

// Only a notebook's three people reach its handovers.
claim before access.handovers_of(reader) inside http.run_route { is_caller(reader) }

// Only carrying opens an earlier match, and its own claims say what it takes from there.
claim never uses callers.earlier_match except [carrying.carry_goals]
claim never uses callers.reader_of except [callers.open, callers.lock, callers.earlier_match]

// Entries are only ever added, given up or destroyed.
claim never uses access.writable_entries except [
  writing.add,
  keeping.give_up,
  cleanup.destroy_unclaimed,
]

// A side is only given up by its owner. The one exception is a mentor who hasn't chosen by the time
// that their notice gave, and then it's by the notebook's coordinator.
claim before keeping.give_up(_, writer, party, asked_by, _) inside http.run_route {
  any callers.lock(_, caller, _) returned _ {
    caller.id.account_id == asked_by and match party {
      :mentor => asked_by == writer.reader.notebook.mentor_id
        or (asked_by == writer.reader.notebook.coordinator_id
          and is_overdue(writer.reader.notebook))
      :young_person => asked_by == writer.reader.notebook.young_person_id
    }
  }
}

spec fn is_overdue(notebook: Notebook) -> Bool {
  notebook.ended_at is not none
    and not notebook.has_mentor_chosen
    and any closing.current_time returned now {
      notebook.notice_due_at is some(due_at) and due_at <= now
    }
}

// Only a notebook's coordinator reaches its holds, apart from the cleanup, which returns nothing.
spec fn is_its_coordinator(reader: Reader) -> Bool {
  is_caller(reader) and reader.viewer == :coordinator
}

claim before access.readable_holds(overseer) inside http.run_route {
  is_its_coordinator(overseer.reader)
}

claim before access.writable_holds(overseer) inside http.run_route {
  is_its_coordinator(overseer.writer.reader)
}

claim before why.explain(overseer, _, _) inside http.run_route {
  is_its_coordinator(overseer.reader)
}

claim never uses access.holds_in except [
  access.readable_holds,
  access.writable_holds,
  why.explain,
  cleanup.destroy_unclaimed,
]

// A cleanup is only planned by the function that's proved to pass whole threads and every hold.
claim never uses retention.cleanup except [cleanup.destroy_unclaimed]
