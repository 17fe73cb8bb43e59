// A service where route setters share a wall plan across the rounds of a competition. NOTES.md has
// the rules that must always hold, and README.md says what checks each of them.

import cores
import settings
import system
import server/account
import server/auth
import server/config
import server/http
import server/members
import server/private_rows
import server/saved_state
import ./access
import ./handlers/accounts
import ./handlers/changeovers
import ./handlers/clashes
import ./handlers/competitions
import ./handlers/corrections
import ./handlers/jobs
import ./handlers/rounds
import ./handlers/routes
import ./handlers/uploads
import ./state { database }

// A competition's rows can only be read for a member of its team. That takes this claim and the two
// in access.stet.
claim never uses private_rows.read_as except [
  access.viewer_for,
  access.writer_for,
  state.State.rules,
]

// Accounts are only made by the handler that checks the join code.
claim never uses account.sign_up_with_rules except [accounts.join]
claim never uses members.add_account
claim never uses members.sign_up_as_guest
claim never uses members.sign_up_with_identity

fn add_handlers(edit router: http.Router<Text>) {
  accounts.add_handlers(edit router)
  competitions.add_handlers(edit router)
  corrections.add_handlers(edit router)
  rounds.add_handlers(edit router)
  changeovers.add_handlers(edit router)
  uploads.add_handlers(edit router)
  clashes.add_handlers(edit router)
  routes.add_handlers(edit router)
  jobs.add_handlers(edit router)
  router.health("/healthz", () => true)
}

fn sign_in(request: http.SignInRequest) -> auth.SignIn<Text> {
  members.identify_caller(request, database.members())
}

// HOSTS lists the names that the server answers to, DATA is the folder for its data, and JOIN_CODE
// is what a sign-up has to know.
fn main() {
  system.private_file_modes()  // so that this machine's other users can't read what it saves
  host = settings.host("HOST") else "127.0.0.1"
  port = settings.port("PORT") else 8080
  join_code = accounts.JoinCode { secret: settings.secret("JOIN_CODE") }
  http_config = http.Config { max_body: 65_536, logged_params: ["id"] }

  // Check the settings first, since opening the data may upgrade it, and that can't be undone.
  http_config.validate(host)
  with saved_state.Store = database.open(), settings.Given = settings.give(join_code) {
    cores.each(config.core_count(port), _ => {
      http.serve(
        host,
        port,
        http_config,
        sign_in,
        http.coded_errors,
        add_handlers,
        store: database.upkeep(),
      )
    })
  }
}
