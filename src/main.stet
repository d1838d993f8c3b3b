// An art class's project teams, served over HTTP. Any number of copies can share the database.
// NOTES.md lists the rules that must always hold, and README.md says what keeps each of them.

import cores
import keys
import settings
import system
import server/config
import server/db { Db }
import server/http
import ./absences
import ./callers { Bearer, Role }
import ./critiques
import ./database
import ./feedback
import ./marks
import ./people
import ./portfolios
import ./projects
import ./regroup
import ./works

// Every write, by any route, is in a transaction that has waited for its turn. The rules that span
// rows rely on that.
claim before Db.write inside db.change { callers.take_turn returned _ }

fn add_routes(edit router: http.Router<Bearer>) {
  people.add_routes(edit router)
  absences.add_routes(edit router)
  projects.add_routes(edit router)
  works.add_routes(edit router)
  marks.add_routes(edit router)
  critiques.add_routes(edit router)
  regroup.add_routes(edit router)
  feedback.add_routes(edit router)
  portfolios.add_routes(edit router)
  router.health("/healthz", () => true)
}

// HOSTS lists the names that the server answers to, and DATABASE_URL names the database.
fn main() {
  system.private_file_modes()  // so that this machine's other users can't read what it saves
  host = settings.host("HOST") else "127.0.0.1"
  port = settings.port("PORT") else 8080
  admin_token = Keys.get("ADMIN_TOKEN") else fail config.invalid("ADMIN_TOKEN", "it isn't set")
  if not keys.has_min_size(admin_token, 16) {
    fail config.invalid("ADMIN_TOKEN", "it's under 16 bytes, so it could be guessed")
  }

  http_config = http.Config { max_body: 65_536, staff_role: Int(Role.tutor) }

  // Check the settings first, since a migration can't be undone.
  http_config.validate(host)

  // Writes are kept apart by a lock, which callers.stet takes as it admits their callers.
  var opened = db.open_from_settings(db.all_read_committed())
  opened.migrate<database.Migrations>()

  // Up to four cores serve requests. They share what's created above, and the database's
  // connections. Each has its own copy of anything that's created inside this call.
  cores.each(config.core_count(port), _ => {
    with Db = opened {
      http.serve(
        host,
        port,
        http_config,
        request => callers.sign_in(request, admin_token),
        http.json_errors,
        add_routes,
      )
    }
  })
}
