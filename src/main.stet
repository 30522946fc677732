// A service that predicts when trees will grow too near power lines, and plans their trimming.
// NOTES.md lists the rules that must always hold, and README.md has the routes and the settings.

import cores
import settings
import system
import tzdata
import zone
import server/auth
import server/config
import server/http
import server/members
import server/saved_state
import ./access
import ./account_routes
import ./accounts
import ./booking_routes
import ./circuit_routes
import ./landowner_routes
import ./letter_routes
import ./notice_routes
import ./plan_routes
import ./span_routes
import ./species_routes
import ./state { database }
import ./tree_routes

fn add_routes(edit router: http.Router<Text>) {
  account_routes.add_routes(edit router)
  species_routes.add_routes(edit router)
  circuit_routes.add_routes(edit router)
  span_routes.add_routes(edit router)
  tree_routes.add_routes(edit router)
  landowner_routes.add_routes(edit router)
  booking_routes.add_routes(edit router)
  letter_routes.add_routes(edit router)
  plan_routes.add_routes(edit router)
  notice_routes.add_routes(edit router)
  router.health("/healthz", () => true)
}

fn sign_in(request: http.SignInRequest) -> auth.SignIn<Text> {
  members.identify_caller(request, database.members())
}

fn main() {
  system.private_file_modes()  // so that this machine's other users can't read what it saves
  host = settings.host("HOST") else "127.0.0.1"
  port = settings.port("PORT") else 8080
  time_zone = settings.parsed("TIME_ZONE", tzdata.load, "a name such as Europe/Berlin")
    else zone.Zone.new_utc()

  http_config = http.Config {
    max_body: 65_536,
    staff_role: access.admin_rank,
    // The log shows these for each write, so they mustn't be secrets.
    logged_params: ["id", "span"],
  }

  // Check the settings first, since opening the data may upgrade it, and that can't be undone.
  http_config.validate(host)
  with saved_state.Store = database.open(), settings.Given = settings.give(time_zone) {
    accounts.add_admin()
    cores.each(config.core_count(port), _ => {
      http.serve(
        host,
        port,
        http_config,
        sign_in,
        http.coded_errors,
        add_routes,
        store: database.upkeep(),
      )
    })
  }
}
