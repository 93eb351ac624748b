// Signing up, and logging in and out. An account can't be renamed or deleted, since a bridge's
// record names the people who made it.
import error
import server/http { Anyone, NoLimit, Request, Response, SignedIn }
import server/members
import server/verbs { Verbs }
import ./state { database }

pub fn add_routes(edit router: http.Router<Text>) {
  router.write("POST /logout", log_out)

  // These hash a password, so they get a longer time limit.
  router.with(members.slow, group => {
    group.write("POST /join", join)
    group.write("POST /login", log_in)
  })
}

// server/members limits the rate of these two itself.
fn join(_: Anyone<NoLimit>, request: Request) -> Response {
  login = members.login_in(request, "name")

  // server/members takes such a name for an email address, and finds it only once that's confirmed.
  if login.name.has('@') {
    fail error.bad_request(
      "A name can't have an @, since nothing here confirms email addresses.",
      code: "bad_name",
    )
  }

  members.sign_up_and_log_in(request, login, database, (_, new) => new.to_member().to_response())
}

fn log_in(_: Anyone<NoLimit>, request: Request) -> Response {
  members.log_in_by_name(request, database)
}

fn log_out(caller: SignedIn<Text>, request: Request) -> Response {
  members.log_out(request, caller, database)
}
