// A service that divides a shared flower bed among households, by their sealed points. NOTES.md
// lists the rules that must always hold, and README.md says what checks each of them.

import cores
import settings
import system
import server/auth
import server/config
import server/http
import server/members
import server/private_rows
import server/saved_state
import ./access
import ./accounts
import ./beds
import ./closing
import ./exact
import ./households
import ./points
import ./privacy
import ./state { database }

// Saved points can only be read for the household that handed them in, and to close their bed.
claim never uses private_rows.read_as except [access.viewer_for, access.writer_for, access.close]
claim never uses private_rows.Private.read_for_index

// Only these routes get at them, so a new one can't show them or preview the cuts. privacy.stet
// proves that these give nothing away.
claim never uses access.own_opinion except [points.show, points.show_share]
claim never uses access.close except [closing.close]

// No other route removes an account, and no session is so new that it can skip the password.
claim never uses members.remove_account except [accounts.leave]
claim before members.delete_account(_, _, _, _, password_grace) { password_grace == 0s }

fn add_routes(edit router: http.Router<Text>) {
  accounts.add_routes(edit router)
  beds.add_routes(edit router)
  closing.add_routes(edit router)
  households.add_routes(edit router)
  points.add_routes(edit router)
  router.health("/healthz", () => true)
}

fn sign_in(request: http.SignInRequest) -> auth.SignIn<Text> {
  members.identify_caller(request, database.members())
}

// HOSTS lists the names that the server answers to, and DATA is the folder for its data.
fn main() {
  system.private_file_modes()  // so that this machine's other users can't read what it saves
  host = settings.host("HOST") else "127.0.0.1"
  port = settings.port("PORT") else 8080
  http_config = http.Config { max_body: 65_536, logged_params: ["id"] }

  // Check the settings first, since opening the data may upgrade it, and that can't be undone.
  http_config.validate(host)
  with saved_state.Store = database.open() {
    cores.each(config.core_count(port), _ => {
      http.serve(
        host,
        port,
        http_config,
        sign_in,
        http.coded_errors,
        add_routes,
        store: database.upkeep(),
      )
    })
  }
}
