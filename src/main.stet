// A service that compares a designer's and a checker's calculations for a bridge. NOTES.md has the
// rules that must always hold, and README.md says what checks each of them.

import cores
import settings
import system
import server/auth
import server/config
import server/http
import server/members
import server/private_rows
import server/saved_state
import ./access
import ./accounts
import ./agenda
import ./bridges
import ./certificates
import ./comparisons
import ./loading
import ./overview
import ./parts
import ./queries
import ./secrecy
import ./sheets
import ./state { database, State }

// A saved sheet can only be read through this one function, whose claims say who may see it.
claim never uses private_rows.read_as except [access.read_submission]

// Only these call it, and secrecy.stet proves that no sealed figure makes a difference to them.
claim never uses access.read_submission except [
  sheets.view,
  sheets.revised_sheet,
  loading.open_sheets,
]

// Answers and rulings are saved in one place, which updates the certificates after a decision.
claim never uses State.set_positions except [queries.add_remark]

fn add_routes(edit router: http.Router<Text>) {
  accounts.add_routes(edit router)
  bridges.add_routes(edit router)

  // These compare a whole bridge. The largest takes up to about a second, so this leaves room for a
  // slow or busy machine.
  router.with(http.Options { cpu: 5s }, group => {
    parts.add_routes(edit group)
    sheets.add_routes(edit group)
    comparisons.add_routes(edit group)
    agenda.add_routes(edit group)
    queries.add_routes(edit group)
    certificates.add_routes(edit group)
    overview.add_routes(edit group)
  })

  router.health("/healthz", () => true)
}

fn sign_in(request: http.SignInRequest) -> auth.SignIn<Text> {
  members.identify_caller(request, database.members())
}

fn main() {
  system.private_file_modes()  // so that this machine's other users can't read what it saves
  host = settings.host("HOST") else "127.0.0.1"
  port = settings.port("PORT") else 8080
  http_config = http.Config { max_body: 262_144, logged_params: ["bridge"] }

  // Check the settings first, since opening the data may upgrade it, and that can't be undone.
  http_config.validate(host)
  with saved_state.Store = database.open() {
    cores.each(config.core_count(port), _ => {
      http.serve(
        host,
        port,
        http_config,
        sign_in,
        http.coded_errors,
        add_routes,
        store: database.upkeep(),
      )
    })
  }
}
