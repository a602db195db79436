// A service that books buckets of search users for ranking experiments. NOTES.md lists the rules
// that must always hold, and README.md says what checks each of them.

import cores
import settings
import system
import server/auth
import server/config
import server/http
import server/members
import server/saved_state
import ./access { Role }
import ./accounts
import ./edits
import ./experiments
import ./extensions
import ./parts
import ./planner
import ./proposals
import ./slips
import ./state { database }
import ./traffic

// Searching a full calendar takes over a second for one booking, and many for an extension's moves.
// Every other writer waits for a change, so no route or job does that inside one.
claim before planner.find_booking(_, _, _, _) inside saved_state.Database.read { true }
claim before slips.make_way(_, _, _, _) inside saved_state.Database.read { true }

fn add_routes(edit router: http.Router<Text>) {
  accounts.add_routes(edit router)
  parts.add_routes(edit router)
  traffic.add_routes(edit router)
  proposals.add_routes(edit router)
  experiments.add_routes(edit router)
  edits.add_routes(edit router)
  extensions.add_routes(edit router)
  router.health("/healthz", () => true)
}

fn sign_in(request: http.SignInRequest) -> auth.SignIn<Text> {
  members.identify_caller(request, database.members())
}

// HOSTS lists the names that the server answers to, and DATA is the folder for its data.
fn main() {
  system.private_file_modes()  // so that this machine's other users can't read what it saves
  host = settings.host("HOST") else "127.0.0.1"
  port = settings.port("PORT") else 8080

  http_config = http.Config {
    staff_role: Role.admin.rank,
    max_body: 65_536,
    logged_params: ["id"],  // The log shows each write's :id, so it mustn't be a secret.
  }

  // Check the settings first, since opening the data may upgrade it, and that can't be undone.
  http_config.validate(host)
  with saved_state.Store = database.open() {
    members.add_admin_from_env("ADMIN_NAME", "ADMIN_PASSWORD", database, Role.admin.rank)
    cores.each(config.core_count(port), _ => {
      http.serve(
        host,
        port,
        http_config,
        sign_in,
        http.coded_errors,
        add_routes,
        store: database.upkeep(),
      )
    })
  }
}
