// A mentoring journal with two owners, served over HTTP from Postgres. Any number of copies can
// share the database. NOTES.md has the rules that must always hold.

import cores
import keys
import settings
import system
import server/config
import server/db { Db, Tx }
import server/http
import ./access { Role }
import ./accounts
import ./carrying
import ./database
import ./holds
import ./keeping
import ./notebooks
import ./reading
import ./why
import ./writing

fn add_routes(edit router: http.Router<Text>) {
  accounts.add_routes(edit router)
  notebooks.add_routes(edit router)
  reading.add_routes(edit router)
  writing.add_routes(edit router)
  keeping.add_routes(edit router)
  holds.add_routes(edit router)
  why.add_routes(edit router)
  carrying.add_routes(edit router)
  router.health("/healthz", () => true)
}

// HOSTS lists the names that the server answers to, and DATABASE_URL names the database.
pub fn main() {
  system.private_file_modes()  // so that this machine's other users can't read what it saves
  host = settings.host("HOST") else "127.0.0.1"
  port = settings.port("PORT") else 8080
  admin_token = Keys.get("ADMIN_TOKEN") else fail config.invalid("ADMIN_TOKEN", "it isn't set")
  if not keys.has_min_size(admin_token, 16) {
    fail config.invalid("ADMIN_TOKEN", "it's under 16 bytes, so it could be guessed")
  }

  // This fits the longest entry with every character escaped, and a choice to keep a full notebook.
  http_config = http.Config { max_body: 256 << 10, staff_role: Int(Role.admin) }

  // Check the settings first, since a migration can't be undone.
  http_config.validate(host)

  // A notebook's changes take turns by its lock (see access.Writer), and not by being serializable.
  // So once a hold has been confirmed, no removal that began earlier can still miss it.
  var opened = db.open_from_settings(db.all_read_committed())
  opened.migrate<database.Migrations>()

  cores.each(config.core_count(port), _ => {
    with Db = opened {
      http.serve(
        host,
        port,
        http_config,
        request => access.sign_in(request, admin_token),
        http.json_errors,
        add_routes,
      )
    }
  })
}
