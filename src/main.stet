// A folder service with nested quotas, on Postgres. Any number of copies can share the database.
// NOTES.md lists the rules that must always hold, and README.md says what checks each.

import cores
import error
import keys
import settings
import system
import server/config
import server/db { Db }
import server/http
import ./access { Login }
import ./accounts
import ./branches
import ./broken_shortcuts
import ./database
import ./entries
import ./search
import ./shortcuts
import ./teams
import ./trash
import ./turns
import ./usage_report

fn add_routes(edit router: http.Router<Login>) {
  accounts.add_routes(edit router)
  teams.add_routes(edit router)
  entries.add_routes(edit router)
  branches.add_routes(edit router)
  shortcuts.add_routes(edit router)
  trash.add_routes(edit router)
  search.add_routes(edit router)
  usage_report.add_routes(edit router)
  broken_shortcuts.add_routes(edit router)
  router.health("/healthz", () => true)
}

// The library gives 400 when a row fails one of the database's checks. Here the server has already
// tested the same rule, so that's a bug, and not the caller's mistake.
fn render_error(request: http.Request, e: error.Error) -> http.Response {
  if e.status == 400 and e.cause is :constraint(_) {
    return http.json_errors(request, error.new(500, "a change failed one of the database's checks"))
  }

  http.json_errors(request, e)
}

// HOSTS lists the names that the server answers to, and DATABASE_URL names the database.
pub fn main() {
  system.private_file_modes()
  host = settings.host("HOST") else "127.0.0.1"
  port = settings.port("PORT") else 8080
  operator_token =
    Keys.get("OPERATOR_TOKEN") else fail config.invalid("OPERATOR_TOKEN", "it isn't set")
  if not keys.has_min_size(operator_token, 16) {
    fail config.invalid("OPERATOR_TOKEN", "it's under 16 bytes, so it could be guessed")
  }

  // The longest path is 77 KB once it's percent-encoded.
  http_config = http.Config {
    max_body: turns.max_body,
    max_header_bytes: 100_000,
    staff_role: access.operator_rank,
  }

  // Check the settings first, since a migration can't be undone.
  http_config.validate(host)

  // Each of a team's changes holds the team's lock (access.stet). Most write to its root folder, so
  // at serializable they would only conflict and run again.
  var opened = db.open_from_settings(db.all_read_committed())
  opened.migrate<database.Migrations>()

  cores.each(config.core_count(port), _ => {
    with Db = opened {
      http.serve(
        host,
        port,
        http_config,
        request => access.sign_in(request, operator_token),
        render_error,
        add_routes,
        order: turns.ByTeam {},
      )
    }
  })
}
