// A server that places shuttle stops from riders' sealed homes. NOTES.md lists what must always
// hold, and README.md says what makes sure of each rule.

import cores
import settings
import system
import server/auth
import server/config
import server/http
import server/members
import server/private_rows
import server/saved_state
import ./access
import ./accounts
import ./approved_maps
import ./bookings
import ./closing
import ./join_codes
import ./plans
import ./privacy
import ./riders
import ./state { database }
import ./trips

// A saved home can only be opened for its own rider, or to place the stops once its plan is
// closing.
claim never uses private_rows.read_as except [access.own_home, access.homes_at_closing]

fn add_routes(edit router: http.Router<Text>) {
  accounts.add_routes(edit router)
  plans.add_routes(edit router)
  riders.add_routes(edit router)
  closing.add_routes(edit router)
  trips.add_routes(edit router)
  bookings.add_routes(edit router)
  router.health("/healthz", () => true)
}

fn sign_in(request: http.SignInRequest) -> auth.SignIn<Text> {
  members.identify_caller(request, database.members())
}

// HOSTS lists the names that the server answers to, and DATA is the folder for its data.
// JOIN_CODES names the file of codes that people join with, and APPROVED_MAPS the file of maps that
// plans may be made on.
fn main() {
  system.private_file_modes()  // so that this machine's other users can't read what it saves
  host = settings.host("HOST") else "127.0.0.1"
  port = settings.port("PORT") else 8080

  // A plan's id is an invitation, so `logged_params` leaves it out of the log.
  http_config = http.Config { max_body: 65_536 }

  // Check the settings first, since opening the data may upgrade it, and that can't be undone.
  http_config.validate(host)
  admission = join_codes.read_admission()
  approval = approved_maps.read_approval()
  with settings.Given = settings.give(admission),
      settings.Given = settings.give(approval),
      saved_state.Store = database.open() {
    // Up to four cores serve requests. They share what's provided above, and each has its own
    // copy of anything that's created inside this call.
    cores.each(config.core_count(port), _ => {
      http.serve(
        host,
        port,
        http_config,
        sign_in,
        http.coded_errors,
        add_routes,
        store: database.upkeep(),
      )
    })
  }
}
