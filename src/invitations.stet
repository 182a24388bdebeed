// Invitations, by which the mailroom lets each employee have an account.
import error
import json
import sha256
import server/auth
import server/http { Request, Response, Staff }
import server/members
import server/saved_state { Tx }
import server/verbs { Verbs }
import ./names { name_in, name_key }
import ./state { database, Invitation, State }

pub fn add_routes(edit router: http.Router<Text>) { router.write("POST /invitations", invite) }

// A token's text is sealed, so this reply is the only place that the code can go.
fn invite(caller: Staff<Text>, request: Request) -> Response {
  name = name_in(request)
  code = auth.new_token()
  database.write(request, caller, (state, tx) => {
    check_name(tx, name)
    state.invitations.put(name_key(name), Invitation { code_hash: code.hash })
    http.json(201, json.object().put("name", name).finish()).with_token("code", code)
  })
}

// Fails as a sign-up would, with 400 bad_name or 409 taken.
fn check_name(tx: Tx, name: Str) {
  var trial = copy tx

  // allow(lost-edit): the library has no other way to ask, and the account mustn't be saved.
  _ = members.add_account(edit trial, name, members.no_password(), database)
}

// Every code that won't do gets the same refusal, so it doesn't tell who has been invited.
pub fn check_code(state: State, name: Str, code: Str) {
  claim succeeds == is_invited(state, name, code)

  if state.invitations.get(name_key(name))?.code_hash != sha256.sha256(code) {
    fail error.forbidden("you need an invitation from the mailroom", code: "not_invited")
  }
}

pub fn use_code(edit state: State, name: Str, code: Str) {
  claim succeeds == is_invited(old state, name, code)

  // Neither that code nor any other will work for this name again, and nobody else loses theirs.
  claim if succeeds { state.invitations.row(name_key(name)) is none }
  claim state.invitations.differs_only_at(old state.invitations, name_key(name))

  check_code(state, name, code)
  state.invitations.remove(name_key(name))
}

spec fn is_invited(state: State, name: Str, code: Str) -> Bool {
  state.invitations.row(name_key(name)) is some(found) and found.code_hash == sha256.sha256(code)
}
