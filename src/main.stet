// Ranks a haulier's lanes and customers by profit. Any number of copies can share the database.
// NOTES.md lists the rules that must always hold, and README.md says what checks each.

import cores
import keys
import settings
import system
import tasks
import server/config
import server/db { Db }
import server/http
import ./access { Role }
import ./accounts
import ./database
import ./directory
import ./expenses
import ./gaps
import ./legs
import ./reports
import ./settling
import ./shipments
import ./tokens { Bearer }
import ./trips

fn add_routes(edit router: http.Router<Bearer>, opened: db.Database) {
  from opened

  accounts.add_routes(edit router)
  directory.add_routes(edit router)
  legs.add_routes(edit router)
  gaps.add_routes(edit router)
  expenses.add_routes(edit router)
  shipments.add_routes(edit router)
  trips.add_routes(edit router)
  reports.add_routes(edit router)
  router.health("/healthz", () => can_reach_database(opened))
}

// The usual connections may all be busy, or have gone silent in an outage that's now over. So if
// they give no answer, a new one is tried.
fn can_reach_database(opened: db.Database) -> Bool {
  if database_answers() { return true }
  with db.Pool = db.new_pool(), Db = opened { database_answers() }
}

fn database_answers() -> Bool {
  tasks.limit_waits(2s, () => db.one<Int>("select 1") is not none) catch _ { false }
}

// HOSTS lists the names that the server answers to, and DATABASE_URL names the database.
pub fn main() {
  system.private_file_modes()  // so that this machine's other users can't read what it saves
  host = settings.host("HOST") else "127.0.0.1"
  port = settings.port("PORT") else 8080
  admin_token = Keys.get("ADMIN_TOKEN") else fail config.invalid("ADMIN_TOKEN", "it isn't set")
  if not keys.has_min_size(admin_token, 16) {
    fail config.invalid("ADMIN_TOKEN", "it's under 16 bytes, so it could be guessed")
  }

  // The largest trip takes under 100 ms to settle, and a change may settle up to six trips.
  http_config = http.Config { max_body: 65_536, cpu: 1s, staff_role: Int(Role.manager) }

  // Check the settings first, since a migration can't be undone.
  http_config.validate(host)

  // Transactions behave as if they ran one at a time, across all copies of the server. So what a
  // handler has checked is still true when it commits.
  var opened = db.open_from_settings(db.all_serializable())

  // The database's rules make all writes to the log take turns, so a busy server often has to run
  // one again. With the usual 16 attempts, a few in a thousand would then get 503.
  opened.max_attempts = 50
  opened.migrate<database.Migrations>()
  with Db = opened {
    directory.refresh_keys()
    settling.catch_up()
  }

  // Up to four cores serve requests. They share what's created above, and the database's
  // connections. Each has its own copy of anything that's created inside this call.
  cores.each(config.core_count(port), _ => {
    with Db = opened {
      http.serve(
        host,
        port,
        http_config,
        request => tokens.sign_in(request, admin_token),
        http.json_errors,
        router => add_routes(edit router, opened),
        order: tokens.Refusals {},
      )
    }
  })
}
