// A service that works out which calibrations a night's observations are owed, and when to take
// them. NOTES.md lists the rules that must always hold, and README.md says what checks each.
import cores
import settings
import system
import server/auth
import server/config
import server/http
import server/members
import server/saved_state
import ./access
import ./accounts
import ./changes
import ./instruments
import ./logbook
import ./nights
import ./rejections
import ./sky { Site }
import ./state { database }
import ./work_list

fn add_routes(edit router: http.Router<Text>) {
  accounts.add_routes(edit router)
  instruments.add_routes(edit router)
  logbook.add_routes(edit router)
  changes.add_routes(edit router)
  rejections.add_routes(edit router)
  nights.add_routes(edit router)
  work_list.add_routes(edit router)
  router.health("/healthz", () => true)
}

fn sign_in(request: http.SignInRequest) -> auth.SignIn<Text> {
  members.identify_caller(request, database.members())
}

fn read_site() -> Site {
  Site {
    latitude: settings.float("LATITUDE", min: -50.0, max: -17.0) else sky.paranal.latitude,
    longitude: settings.float("LONGITUDE", min: -76.0, max: -66.0) else sky.paranal.longitude,
  }
}

fn main() {
  system.private_file_modes()  // so that this machine's other users can't read what it saves
  host = settings.host("HOST") else "127.0.0.1"
  port = settings.port("PORT") else 8080
  site = read_site()
  http_config = http.Config {
    max_body: 65_536,
    staff_role: access.admin_level,
    logged_params: ["id", "instrument", "kind", "name"],
  }

  // Check the settings first, since opening the data may upgrade it, and that can't be undone.
  http_config.validate(host)
  with saved_state.Store = database.open(), settings.Given = settings.give(site) {
    members.add_admin_from_env("ADMIN_NAME", "ADMIN_PASSWORD", database, role: access.admin_level)
    cores.each(config.core_count(port), _ => {
      http.serve(
        host,
        port,
        http_config,
        sign_in,
        http.coded_errors,
        add_routes,
        store: database.upkeep(),
      )
    })
  }
}
