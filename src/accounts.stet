// The mailroom's account, and signing up, logging in, leaving and being removed.
import error
import server/account
import server/http { Anyone, NoLimit, Request, Response, SignedIn, Staff }
import server/members { Member }
import server/saved_state { Draft, Tx }
import server/verbs { Verbs }
import ./invitations
import ./names { name_in, name_key }
import ./state { database, mailroom_role, State }

pub fn add_routes(edit router: http.Router<Text>) {
  router.write("POST /logout", log_out)
  router.write("DELETE /accounts/:name", remove)

  // These hash a password, so they get a longer time limit.
  router.with(members.slow, group => {
    group.write("POST /join", join)
    group.write("POST /login", log_in)
    group.write("DELETE /me", leave)
  })

  members.on_removed(edit router, database, State.remove_member)
}

// Makes the mailroom's account if the settings have a new name. Every earlier one goes in the same
// change, so no crash can leave both or neither.
pub fn set_up_mailroom() {
  members.add_admin_from_env_with(
    "MAILROOM_NAME",
    "MAILROOM_PASSWORD",
    database,
    mailroom_role,
    (Draft { state, tx }, newest) => {
      if state.mailroom_names.has(name_key(newest.name)) {
        // Failing would keep a server that has no accounts from starting.
        Log.line("app: WARNING: a mailroom has had that name. To add one, give a new name")
        return tx.rollback()
      }

      use_up_name(edit state, newest.name)
      for earlier in other_mailrooms(tx, newest.id) {
        retire_mailroom(edit state, edit tx, earlier)
      }
    },
  )
}

// No later mailroom can have this name, and any unused code for it is canceled.
fn use_up_name(edit state: State, name: Str) {
  state.mailroom_names.put(name_key(name), ())
  state.invitations.remove(name_key(name))
}

// Only older data can have more than one.
fn other_mailrooms(tx: Tx, newest_id: Str) -> List<Member> {
  tx.members.list().items.filter(member => member.role >= mailroom_role and member.id != newest_id)
}

fn retire_mailroom(edit state: State, edit tx: Tx, mailroom: Member) {
  // An older build may not have recorded its name, or canceled that name's code.
  use_up_name(edit state, mailroom.name)

  // No mailroom outranks another, but whoever starts the server does.
  members.remove_account(edit tx, mailroom.id, members.allowed_by_app(), database)
}

// server/members limits these two itself, and a code is too long to guess. Give any other route
// that lets anyone write a rate limit (`stet doc http.Limit`).
fn join(_: Anyone<NoLimit>, request: Request) -> Response {
  (name, code) = (name_in(request), code_in(request))

  // This comes first, or the sign-up's own refusals would tell anyone which names are taken.
  invitations.check_code(database.state(), name, code)
  login = members.Login(name, account.password_in(request))
  members.sign_up_and_log_in(request, login, database, (draft, member) => {
    claim if succeeds {
      invitations.use_code(name: member.name, code: code) returned _
    }

    invitations.use_code(edit draft.state, member.name, code)
    member.to_member().to_response()
  }) catch refusal {
    // If another request has just taken the name with this code, it's refused as a used one.
    if refusal.status == 409 { invitations.check_code(database.state(), name, code) }
    fail refusal
  }
}

// A code that's missing, or isn't text, is just a wrong one.
fn code_in(request: Request) -> Text {
  account.text_in(request, "code") catch error.Error { status: 400, .. } { "" }
}

fn log_in(_: Anyone<NoLimit>, request: Request) -> Response {
  members.log_in_by_name(request, database)
}

fn log_out(caller: SignedIn<Text>, request: Request) -> Response {
  members.log_out(request, caller, database)
}

// Ten minutes after logging in, a member has to send their password to do this.
fn leave(caller: SignedIn<Text>, request: Request) -> Response {
  password = account.password_if_sent(request)
  members.delete_account(request, caller, password, database, password_grace: 600s)
}

fn remove(caller: Staff<Text>, request: Request, name: Str) -> Response {
  database.write(request, caller, (state, tx) => {
    // `by_name` would miss a name that looks like an email address.
    if tx.members.any_by_name(name) is some(member) {
      // This fails with 403 for a mailroom's account.
      members.remove_account(edit tx, member.id, members.as_staff(caller), database)
    } else if not state.invitations.has(name_key(name)) {
      fail error.not_found()
    }

    state.invitations.remove(name_key(name))
    http.empty(204)
  })
}
