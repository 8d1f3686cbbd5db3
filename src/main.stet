// Service in Both Languages: do Welsh and English speakers wait equally long for the council?
// NOTES.md lists the rules that must always hold, and README.md says what keeps each of them.
// Any number of copies can share the database.

import cores
import error
import keys
import settings
import system
import server/config
import server/db { Db, Tx }
import server/http
import ./access { Login, Role }
import ./accounts
import ./catalog
import ./database
import ./filters
import ./replies
import ./report
import ./requests
import ./settling
import ./targets
import ./withdrawals

fn add_routes(edit router: http.Router<Login>) {
  accounts.add_routes(edit router)
  catalog.add_routes(edit router)
  targets.add_routes(edit router)
  requests.add_routes(edit router)
  filters.add_routes(edit router)
  replies.add_routes(edit router)
  settling.add_routes(edit router)
  withdrawals.add_routes(edit router)
  report.add_routes(edit router)
  router.health("/healthz", () => true)
}

// A route looks for each duplicate that its caller can cause, and gives its own 409. Any other is
// our fault, such as an id counter that an import left behind, and mustn't pass for "already done".
fn show_error(request: http.Request, e: error.Error) -> http.Response {
  :duplicate(key) = e.cause else return http.json_errors(request, e)
  Log.line("a new row clashed on {key}: is its table's id counter behind?")
  http.json_errors(request, error.new(500))
}

// HOSTS lists the names that the server answers to, and DATABASE_URL names the database.
pub fn main() {
  system.private_file_modes()  // so that this machine's other users can't read what it saves
  host = settings.host("HOST") else "127.0.0.1"
  port = settings.port("PORT") else 8080
  admin_token = Keys.get("ADMIN_TOKEN") else fail config.invalid("ADMIN_TOKEN", "it isn't set")
  if not keys.has_min_size(admin_token, 16) {
    fail config.invalid("ADMIN_TOKEN", "it's under 16 bytes, so it could be guessed")
  }

  http_config = http.Config { max_body: 65_536, staff_role: Int(Role.officer) }

  // Check the settings first, since a migration can't be undone.
  http_config.validate(host)

  // Transactions behave as if they ran one at a time, across all copies of the server. So what a
  // handler has checked is still true when it commits.
  var opened = db.open_from_settings(db.all_serializable())
  opened.migrate<database.Migrations>()

  // Up to four cores serve requests. They share what's created above, and the database's
  // connections. Each has its own copy of anything that's created inside this call.
  cores.each(config.core_count(port), _ => {
    with Db = opened {
      http.serve(
        host,
        port,
        http_config,
        request => access.sign_in(request, admin_token),
        show_error,
        add_routes,
      )
    }
  })
}
