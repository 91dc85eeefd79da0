// Signing up, logging in and leaving.
import error
import json
import server/account
import server/http { Anyone, NoLimit, Request, Response, SignedIn }
import server/members
import server/saved_state { Tx }
import server/verbs { Verbs }
import ./state { agency_role, database, State }

pub fn add_routes(edit router: http.Router<Text>) {
  router.write("POST /logout", log_out)

  // These hash a password, so they get a longer time limit.
  router.with(members.slow, group => {
    group.write("POST /join", join)
    group.write("POST /login", log_in)
    group.write("DELETE /me", leave)
  })

  // `leave` deletes a member's rows itself. This clears what the library has kept for them, and the
  // rows of anyone who was removed in another way.
  members.on_removed(edit router, database, clear_out)
}

// The library makes this change for the removed member, and also passes their id. The proofs of the
// store's rules only know it as `tx.user_id`.
fn clear_out(edit state: State, edit tx: Tx, _same_id: Str) {
  state.remove_member(tx.now, tx.user_id)
}

// server/members limits these two itself. Give any other route that lets anyone write a rate limit
// (`stet doc http.Limit`).
fn join(_: Anyone<NoLimit>, request: Request) -> Response {
  members.sign_up_by_name(request, database)
}

fn log_in(_: Anyone<NoLimit>, request: Request) -> Response {
  members.log_in_by_name(request, database)
}

fn log_out(caller: SignedIn<Text>, request: Request) -> Response {
  members.log_out(request, caller, database)
}

// A member may leave out their password, but only for ten minutes after logging in.
fn leave(caller: SignedIn<Text>, request: Request, body: http.Body) -> Response {
  // If a password was sent, nothing is deleted until it's been found to be the caller's.
  claim before members.remove_account(_, id, _, _) {
    id == caller.id and any account.password_if_sent(_, _) returned sent {
      sent is none or members.confirm_password(_, caller, _, _) returned _
    }
  }

  if account.password_if_sent(request) is some(password) {
    members.confirm_password(request, caller, password, database)
  } else if has_non_string_password(body) {
    fail error.forbidden("A password has to be a string.", code: "bad_password")
  } else {
    members.confirm_caller(request, caller, none, database, grace: 600s)
  }

  database.write(request, caller, (state, tx) => {
    if is_last_agency(tx) {
      fail error.conflict("The agency has no other account.", code: "last_agency")
    }

    // Their rows go in the same change, or a round that closed next could still match them.
    members.remove_account(edit tx, caller.id, members.as_self(), database)
    state.remove_member(tx.now, tx.user_id)
    http.empty(204)
  })
}

// `password_if_sent` takes one that isn't a string, such as 12345678, for none at all. This is only
// asked once that has found none, so any password but null that's in the body isn't a string.
fn has_non_string_password(body: http.Body) -> Bool {
  sent = json.parse(body.bytes) catch _ { return false }  // It's a form, or empty.
  sent.at("password").has_value()
}

// This is asked inside the change, or two accounts that left at once could each count on the other.
fn is_last_agency(tx: Tx) -> Bool {
  tx.role >= agency_role
    and not tx.members.list().items
      .any(member => member.id != tx.user_id and member.role >= agency_role)
}
