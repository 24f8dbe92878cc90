// Is It Just My Apartment: combines tenants' answers to tell a local fault from a failed shared
// pipe, circuit or boiler. NOTES.md lists the rules that must always hold.

import cores
import settings
import system
import server/auth
import server/config
import server/http
import server/members
import server/saved_state
import ./routes/accounts
import ./routes/buildings
import ./routes/complaints
import ./routes/incidents
import ./routes/privacy
import ./routes/tenants
import ./routes/volunteers
import ./state/state { BuildingKey, database, review_when_due, upgrade_saved_data }

fn add_routes(edit router: http.Router<Text>) {
  accounts.add_routes(edit router)

  // Triage of the largest building takes nearly all of the usual 250 ms.
  router.with(http.Options { cpu: 1s }, group => {
    buildings.add_routes(edit group)
    tenants.add_routes(edit group)
    complaints.add_routes(edit group)
    incidents.add_routes(edit group)
    volunteers.add_routes(edit group)
  })

  router.background(review_when_due)
  router.health("/healthz", () => true)
}

fn sign_in(request: http.SignInRequest) -> auth.SignIn<Text> {
  members.identify_caller(request, database.members())
}

pub fn main() {
  system.private_file_modes()  // so that this machine's other users can't read what it saves
  host = settings.host("HOST") else "127.0.0.1"
  port = settings.port("PORT") else 8080
  key = BuildingKey(settings.secret("BUILDING_KEY")?.expose())
  http_config = http.Config { max_body: 65_536, logged_params: ["building"] }

  // Check the settings first, since opening the data may upgrade it, and that can't be undone.
  http_config.validate(host)
  with saved_state.Store = database.open(), settings.Given = settings.give(key) {
    upgrade_saved_data()
    cores.each(config.core_count(port), _ => {
      http.serve(
        host,
        port,
        http_config,
        sign_in,
        http.coded_errors,
        add_routes,
        store: database.upkeep(),
      )
    })
  }
}
