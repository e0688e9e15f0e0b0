// Splits surveyed roads into sections of like roughness. Any number of copies can share the
// database. NOTES.md lists the rules that must always hold, and README.md says what's proved.

import backoff
import cores
import settings
import system
import server/config
import server/db { Db }
import server/http
import server/session
import server/session_sql
import ./access
import ./accounts
import ./database
import ./reports
import ./roads
import ./sectioning
import ./trucks
import ./uploads

fn add_routes(edit router: http.Router<Text>) {
  accounts.add_routes(edit router)
  roads.add_routes(edit router)
  trucks.add_routes(edit router)
  uploads.add_routes(edit router)
  reports.add_routes(edit router)
  router.background(sectioning.run)
  router.health("/healthz", () => true)
}

// HOSTS lists the names that the server answers to, and DATABASE_URL names the database.
fn main() {
  system.private_file_modes()  // so that this machine's other users can't read what it saves
  host = settings.host("HOST") else "127.0.0.1"
  port = settings.port("PORT") else 8080
  http_config = http.Config { max_body: 65_536, staff_role: access.admin_role }

  // Check the settings first, since a migration can't be undone.
  http_config.validate(host)

  // A write locks the rows that it decides by, and locks a route before its surveys. At
  // serializable, each batch from a truck would undo a long write that was under way.
  var opened = db.open_from_settings(db.all_read_committed())
  opened.migrate<database.Migrations>()

  session.bearer_only()
  with Db = opened, session.Sessions = session_sql.in_db() {
    backoff.retry_any_failure(accounts.add_admin_from_env)  // in case the connection is lost

    cores.each(config.core_count(port), _ => {
      http.serve(host, port, http_config, access.sign_in, http.json_errors, add_routes)
    })
  }
}
