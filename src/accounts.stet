// Signing up, and logging in and out.
import error
import settings
import sha256
import server/http { Anyone, NoLimit, Request, Response, SignedIn }
import server/members
import server/verbs { Verbs }
import ./state { database }

// The hash of the code that a new cook has to send, or none if anyone may join.
pub type JoinCode { hash: [u8; 32]? }

pub fn JoinCode.from_settings() -> JoinCode {
  JoinCode { hash: settings.secret("JOIN_CODE").map(code => sha256.sha256(code.expose())) }
}

fn JoinCode.admits(self, request: Request) -> Bool {
  hash = @hash else return true

  // A header that's sent twice can't be read, so it isn't the code either.
  sent = request.header_bytes("join-code") catch _ { none }
  sent is some(code) and sha256.constant_time_eq(sha256.sha256(code), hash)
}

pub fn add_routes(edit router: http.Router<Text>) {
  router.write("POST /logout", log_out)

  // These hash a password, so they get a longer time limit.
  router.with(members.slow, group => {
    group.write("POST /join", join)
    group.write("POST /login", log_in)
  })
}

// server/members limits the rate of these two itself.
fn join(_: Anyone<NoLimit>, request: Request) -> Response {
  claim before members.sign_up_by_name(_, _) { last JoinCode.admits returned true }

  if not settings.Given<JoinCode>.get().admits(request) {
    fail error.forbidden("joining takes the right join-code header")
  }

  members.sign_up_by_name(request, database)
}

fn log_in(_: Anyone<NoLimit>, request: Request) -> Response {
  members.log_in_by_name(request, database)
}

fn log_out(caller: SignedIn<Text>, request: Request) -> Response {
  members.log_out(request, caller, database)
}
