// The handlers for signing up, and logging in and out.
import error
import settings
import sha256
import server/account
import server/http { Anyone, NoLimit, Request, Response, SignedIn }
import server/members
import server/verbs { Verbs }
import ../state { database }

pub fn add_handlers(edit router: http.Router<Text>) {
  router.write("POST /logout", log_out)

  // These hash a password, so they get a longer time limit.
  router.with(members.slow, group => {
    group.write("POST /join", join)
    group.write("POST /login", log_in)
  })
}

// What a sign-up has to send as `code`. If that's none, anyone may sign up.
pub data JoinCode { secret: settings.Secret? }

fn JoinCode.admits(self, request: Request) -> Bool {
  claim if succeeds and result and @secret is some(secret) {
    any account.text_in(_, _) returned sent { sent == secret.expose() }
  }

  secret = @secret else return true

  // A `code` that isn't text is just a wrong one.
  sent = account.text_in(request, "code") catch error.Error { status: 400, .. } { return false }
  sha256.constant_time_eq(sent, secret.expose())
}

// server/members limits the rate of these two itself.
fn join(_: Anyone<NoLimit>, request: Request) -> Response {
  claim before members.sign_up_and_log_in(_, _, _, _) { JoinCode.admits returned true }

  // This comes first, so that a stranger can't learn which names are taken.
  if not settings.Given<JoinCode>.get().admits(request) {
    fail error.forbidden("the join code is missing or wrong", code: "bad_code")
  }

  login = members.login_in(request, "name")
  members.sign_up_and_log_in(request, login, database, (_, joined) => {
    member = joined.to_member()

    // A chief can only find an address once it's confirmed, and this service sends no mail.
    if member.unconfirmed {
      fail error.bad_request("a name can't look like an email address", code: "bad_name")
    }

    member.to_response()
  })
}

fn log_in(_: Anyone<NoLimit>, request: Request) -> Response {
  members.log_in_by_name(request, database)
}

fn log_out(caller: SignedIn<Text>, request: Request) -> Response {
  members.log_out(request, caller, database)
}
