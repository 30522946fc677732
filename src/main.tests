// Starts the real server on a simulated network, disk and clock, from 2027-03-01. The tests that
// use it are in scenes/, with a file for each subject.
import server/scenarios
import ./scenes/requests { log_in, north }

const admin_settings: List<Text> = ["ADMIN_NAME=admin", "ADMIN_PASSWORD=admin password"]

pub fn with_server(scene: fn()) { scenarios.run(main, settings: admin_settings, scene) }

// The scene starts the server itself, and so chooses its first admin.
pub fn before_first_start(scene: fn()) { scenarios.run(main, autostart: false, scene) }

// Adds the admins called ann and bo as earlier releases did, at one rank.
fn add_old_admins() {
  with saved_state.Store = database.open() {
    members.add_admin_from_env("ANN", "ANN_PASSWORD", database, 1)
    members.add_admin_from_env("BO", "BO_PASSWORD", database, 1)
    database.close()
  }
}

fn main_on_old_admins() -> u8 {
  add_old_admins() catch e { panic("the old admins weren't added: {e}") }
  main()
}

// `settings` gives ANN and BO their names and passwords.
pub fn with_old_admins(settings: [Str], scene: fn()) {
  scenarios.run(main_on_old_admins, settings: settings, scene)
}

test "today is the date in the contractor's time zone" with scenarios {
  // It's 09:00 UTC on March 1, and still February in Honolulu.
  (time_zone, status) = each(("UTC", 200), ("Pacific/Honolulu", 400))
  scenarios.run(main, settings: admin_settings + ["TIME_ZONE={time_zone}"], () => {
    expect log_in("admin").put("/circuits/north", north.replace("2025", "2027")).status() == status
  })
}
