// A nanny-share agency's service. NOTES.md lists what must never happen.

import cores
import settings
import system
import server/auth
import server/config
import server/http
import server/members
import server/private_rows
import server/saved_state
import ./access
import ./accounts
import ./answers
import ./closing
import ./follow_ups
import ./parties
import ./privacy
import ./proposals
import ./rounds
import ./submissions
import ./state { agency_role, database }

// A saved submission can only be read for its owner, once they've signed in, or to match its round.
claim never uses private_rows.read_as except [access.viewer_for, access.writer_for, access.unseal]

// Only one function deletes an account, and it has a claim about the password.
claim never uses members.remove_account except [accounts.leave]
claim never uses members.delete_account

fn add_routes(edit router: http.Router<Text>) {
  accounts.add_routes(edit router)
  rounds.add_routes(edit router)
  parties.add_routes(edit router)
  submissions.add_routes(edit router)
  proposals.add_routes(edit router)
  answers.add_routes(edit router)
  follow_ups.add_routes(edit router)
  closing.add_work(edit router)
  router.health("/healthz", () => true)
}

fn sign_in(request: http.SignInRequest) -> auth.SignIn<Text> {
  members.identify_caller(request, database.members())
}

fn main() {
  system.private_file_modes()  // so that this machine's other users can't read what it saves
  host = settings.host("HOST") else "127.0.0.1"
  port = settings.port("PORT") else 8080
  http_config = http.Config { max_body: 65_536, staff_role: agency_role, logged_params: ["round"] }

  // Check the settings first, since opening the data may upgrade it, and that can't be undone.
  http_config.validate(host)
  with saved_state.Store = database.open() {
    members.add_admin_from_env("AGENCY_NAME", "AGENCY_PASSWORD", database, role: agency_role)
    cores.each(config.core_count(port), _ => {
      http.serve(
        host,
        port,
        http_config,
        sign_in,
        http.coded_errors,
        add_routes,
        store: database.upkeep(),
      )
    })
  }
}
