// Signing up, logging in and leaving.
import error
import settings
import server/account
import server/http { Anyone, NoLimit, Request, Response, SignedIn }
import server/members
import server/saved_state { Draft }
import server/verbs { Verbs }
import ./join_codes { Admission, hash_of }
import ./state { database, passes_seats_on, State }

pub fn add_routes(edit router: http.Router<Text>) {
  router.write("POST /logout", log_out)

  // These hash a password, so they get a longer time limit.
  router.with(members.slow, group => {
    group.write("POST /join", join)
    group.write("POST /login", log_in)
    group.with(passes_seats_on, inner => inner.write("DELETE /me", leave))
  })

  database.background(edit router, operator => {
    members.clean_up_removed(operator, database, State.remove_member)
  })
}

// server/members limits these two itself.
fn join(_: Anyone<NoLimit>, request: Request) -> Response {
  admission = settings.Given<Admission>.get()
  :by_code(hashes) = admission else return members.sign_up_by_name(request, database)
  code = account.text_in(request, "code") catch _ { fail bad_code() }
  hash = hash_of(code)

  // This comes first, or the sign-up's other refusals would tell a stranger which names are taken.
  check_code(database.state(), hashes, hash)

  login = members.login_in(request, "name")
  members.sign_up_and_log_in(request, login, database, (Draft { state, .. }, member) => {
    use_code(edit state, hashes, hash)
    member.to_member().to_response()
  })
}

// This runs in the change that makes the account, so either both are saved or neither is.
fn use_code(edit state: State, listed: Set<Text>, hash: Str) {
  claim succeeds == (listed.has(hash) and not (old state).used_codes.has(hash))
  claim if succeeds { state.used_codes.has(hash) }

  check_code(state, listed, hash)
  state.used_codes.insert(hash, ())
}

fn check_code(state: State, listed: Set<Text>, hash: Str) {
  if not listed.has(hash) or state.used_codes.has(hash) { fail bad_code() }
}

fn bad_code() -> error.Error {
  error.forbidden("joining needs a code that hasn't been used", code: "bad_code")
}

fn log_in(_: Anyone<NoLimit>, request: Request) -> Response {
  members.log_in_by_name(request, database)
}

fn log_out(caller: SignedIn<Text>, request: Request) -> Response {
  members.log_out(request, caller, database)
}

// Ten minutes after logging in, a member has to send their password to do this.
fn leave(caller: SignedIn<Text>, request: Request) -> Response {
  password = account.password_if_sent(request)
  members.confirm_caller(request, caller, password, database, grace: 600s)
  database.write(request, caller, (state, tx) => {
    tx.allow_when_full()

    // Their plans can wait for the background, but a closing mustn't find their homes meanwhile.
    state.remove_homes_of(tx.user_id)
    members.remove_account(edit tx, caller.id, members.as_self(), database)
    http.empty(204)
  })
}
