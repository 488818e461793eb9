// Books timber buyers' cutting and hauling around closures and shared forest roads. NOTES.md lists
// the rules that must always hold, and README.md says what checks each one.

import cores
import settings
import system
import server/auth
import server/config
import server/http
import server/members
import server/saved_state
import ./access { NamedAdmin, Role }
import ./api/accounts
import ./api/tracts
import ./api/bookings
import ./api/closures
import ./api/contracts
import ./api/roads
import ./api/statements
import ./calendar
import ./state { database }

fn add_routes(edit router: http.Router<Text>) {
  accounts.add_routes(edit router)
  tracts.add_routes(edit router)

  // A closure has to be saved even if it moves every truck for a year. That's one change, whose
  // time and size grow with the routes, so the limits on contracts, roads and days are what bound
  // it.
  router.with(http.Options { cpu: 60s, time_limit: 120s, memory: system.no_limit }, group => {
    roads.add_routes(edit group)
    closures.add_routes(edit group)
    contracts.add_routes(edit group)
    bookings.add_routes(edit group)
    statements.add_routes(edit group)
  })

  router.health("/healthz", () => true)
}

fn sign_in(request: http.SignInRequest) -> auth.SignIn<Text> {
  members.identify_caller(request, database.members())
}

pub fn main() {
  system.private_file_modes()  // so that this machine's other users can't read what it saves
  host = settings.host("HOST") else "127.0.0.1"
  port = settings.port("PORT") else 8080
  http_config = http.Config {
    max_body: 65_536,
    staff_role: Role.admin.rank,
    logged_params: ["id", "name"],
  }

  // Check the settings first, since opening the data may upgrade it, and that can't be undone.
  http_config.validate(host)
  time_zone = calendar.zone_from_settings()
  store_options = saved_state.Options { max_change_bytes: system.no_limit }  // See `add_routes`.
  with settings.Given = settings.give(time_zone), saved_state.Store = database.open(store_options) {
    members.add_admin_from_env("ADMIN_NAME", "ADMIN_PASSWORD", database, Role.admin.rank)
    with settings.Given = settings.give(NamedAdmin.from_settings(database.members())) {
      cores.each(config.core_count(port), _ => {
        http.serve(
          host,
          port,
          http_config,
          sign_in,
          http.coded_errors,
          add_routes,
          store: database.upkeep(),
        )
      })
    }
  }
}
