// Pond Food Web: a class records what lives in its pond and what eats what, and then tries out what
// would happen if a species disappeared. Any number of copies can share the database.
// NOTES.md lists the rules that must always hold.

import cores
import keys
import settings
import system
import server/config
import server/db { Db }
import server/http
import ./access { Bearer }
import ./approvals
import ./catalog
import ./classes
import ./database
import ./experiments
import ./links
import ./observations
import ./people
import ./request_order { RequestOrder }
import ./tracing
import ./turns

fn add_routes(edit router: http.Router<Bearer>) {
  classes.add_routes(edit router)
  people.add_routes(edit router)
  catalog.add_routes(edit router)
  observations.add_routes(edit router)
  links.add_routes(edit router)
  approvals.add_routes(edit router)
  tracing.add_routes(edit router)
  experiments.add_routes(edit router)
  router.health("/healthz", () => true)
}

// HOSTS lists the names that the server answers to, and DATABASE_URL names the database.
fn main() {
  system.private_file_modes()  // so that this machine's other users can't read what it saves
  host = settings.host("HOST") else "127.0.0.1"
  port = settings.port("PORT") else 8080
  admin_token = Keys.get("ADMIN_TOKEN") else fail config.invalid("ADMIN_TOKEN", "it isn't set")
  if not keys.has_min_size(admin_token, 16) {
    fail config.invalid("ADMIN_TOKEN", "it's under 16 bytes, so it could be guessed")
  }

  http_config = http.Config {
    max_body: 65_536,
    staff_role: access.admin_rank,
    // This includes the wait for a turn, and has to outlast it, or nobody would be told `busy`.
    time_limit: turns.longest_wait + 30s,
  }

  // Check the settings first, since a migration can't be undone.
  http_config.validate(host)

  // A whole class writes at once in a lesson, so its writes take turns under the class's lock
  // (access.stet), where serializable ones would keep conflicting.
  var opened = db.open_from_settings(db.all_read_committed())
  opened.migrate<database.Migrations>()

  cores.each(config.core_count(port), _ => {
    with Db = opened {
      http.serve(
        host,
        port,
        http_config,
        request => access.sign_in(request, admin_token),
        http.json_errors,
        add_routes,
        order: RequestOrder { max_body: http_config.max_body },
      )
    }
  })
}
