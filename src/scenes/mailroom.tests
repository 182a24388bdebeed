// Replacing the mailroom, by a start with a new name.
import unicode
import server/scenarios { Reply, TestClient, anonymous, as_user, checkpoint, power_loss, start }
import ../main { with_server, with_stopped_server }
import ../steps {
  call_round, code_for, holders, invite, is_not_invited, join, leave_with_password, log_in,
  open_game, send_login, send_sign_up, sign_up, start_as, usual_password,
}

test "a new mailroom replaces the old one, and a start that makes no account removes none"
    with scenarios {
  with_server(() => {
    mailroom = log_in("mailroom")
    game = open_game(mailroom)
    (ann, bobs_code, posts_code) = (join(game, "ann"), code_for("bob"), code_for("Post"))

    start_as("post", "another password")
    expect mailroom.get("/games").status() == 401 and mailroom.delete(game).status() == 401
    expect send_login("mailroom").status() == 401 and send_login("post").status() == 401

    post = as_user("post").with_login(send_login("post", "another password"))
    expect call_round(post, game, 1).status() == 201 and holders(ann, game).size == 3
    expect send_sign_up("bob", bobs_code).status() == 200
    expect post.delete("/accounts/mailroom").status() == 404
    expect post.delete("/accounts/post").status() == 403

    for (name, password) in [
      ("post", "another password"),
      ("mailroom", usual_password),
      ("ann", usual_password),
      ("clerk", "short"),
      ("", ""),
    ] {
      start_as(name, password)
      expect invite(post, "cy").status() == 201
      expect send_login("mailroom").status() == 401
      expect send_login("clerk", "short").status() == 401
      expect ann.post("/games", `{"name":"Ann's post"}`).status() == 403
    }

    // The code for the new mailroom's name is gone for good, though the name can be invited again.
    expect is_not_invited(send_sign_up("Post", posts_code))
    expect post.delete("/me").status() == 204 and is_not_invited(send_sign_up("Post", posts_code))

    start_as("desk")
    signed_up = send_sign_up("post", invite(log_in("desk"), "post").text_at("code"))
    expect as_user("player").with_login(signed_up).post("{game}/players", "").status() == 201
  })
}

test "a player's name that's left in the settings replaces nobody once they've gone"
    with scenarios {
  with_server(() => {
    (mailroom, ann) = (log_in("mailroom"), sign_up("ann"))
    start_as("ann")
    expect ann.delete("/me").status() == 204
    start([])
    expect send_login("ann").status() == 401 and invite(mailroom, "ann").status() == 201
  })
}

test "a replaced mailroom doesn't come back in another spelling" with scenarios {
  (first, again) = each(("desk", "DESK"), ("zo\u{eb}", "ZO\u{cb}"), ("zo\u{eb}", "zoe\u{308}"))
  with_server(() => {
    for name in [first, "post"] { start_as(name) }
    (post, since) = (log_in("post"), checkpoint())
    start_as(again)
    expect send_login(again).status() == 401 and invite(post, "ann").status() == 201
    expect since.was_logged("give a new name")
  })
}

test "whatever fails, a mailroom is wholly replaced or not at all" with scenarios {
  set_time_limit(120s)
  with_server(() => {
    (mailroom, ann, code) = (log_in("mailroom"), sign_up("ann"), code_for("Post"))
    simulate(() => start_as("post"))

    // This start can't finish the job, since it has no name.
    power_loss()
    start(["MAILROOM_NAME="])
    is_replaced = send_login("post").status() == 200
    for reply in [mailroom.get("/games"), send_login("mailroom")] {
      expect reply.status() == if is_replaced { 401 } else { 200 }
    }

    expect send_sign_up("Post", code).status() == if is_replaced { 403 } else { 200 }
    expect ann.get("/games").status() == 200
  })
}

// ## Any run of starts, against a model

// A name, in one of two spellings. There are few, so that steps often share one.
data DrawnName { name: AccountName, is_upper: Bool }
type AccountName = mailroom | boss | zoe

fn DrawnName.spelling(self) -> Text {
  name = if @name is :zoe { "zo\u{eb}" } else { @name.name }
  if @is_upper { unicode.nfd(unicode.upper(name)) } else { name }
}

type AccountStep =
  | start(DrawnName)
  | start_with_bad_password(DrawnName)
  | invite(DrawnName)
  | sign_up(DrawnName)
  | leave(AccountName)

type AccountSteps = List<AccountStep> where it.size <= 10

// Who should be able to get in, from the words of README.md and NOTES.md.
data AccountModel {
  sessions: Map<AccountName, TestClient> = Map(),
  ended: List<TestClient> = [],
  mailroom: AccountName? = none,
  past_mailrooms: Set<AccountName> = Set(),
  tried_while_taken: Set<Text> = Set(),  // spellings, up to ASCII case
  codes: List<(DrawnName, Text)> = [],   // all that were ever given out
  unused: Map<AccountName, Text> = Map(),
}

fn login_for(name: AccountName) -> Reply {
  send_login(DrawnName { name, is_upper: false }.spelling())
}

// However an account is made, its name's code is spent.
fn AccountModel.add(edit self, name: AccountName, login: Reply) {
  @sessions[name] = anonymous().with_login(login)
  _ = @unused.swap_remove(name)
}

fn AccountModel.remove(edit self, name: AccountName) {
  @ended.push(@sessions.swap_remove(name) else return)
  if @mailroom == name { @mailroom = none }
}

fn AccountModel.start(edit self, drawn: DrawnName, password: Str) {
  start_as(drawn.spelling(), password)
  if @sessions.has(drawn.name) { @tried_while_taken.add(drawn.spelling().lower_ascii()) }
}

fn AccountModel.play(edit self, step: AccountStep) {
  match step {
    :start(drawn) => {
      @start(drawn, usual_password)
      if @past_mailrooms.has(drawn.name) or @tried_while_taken.has(drawn.spelling().lower_ascii()) {
        return
      }

      if @mailroom is some(earlier) { @remove(earlier) }
      @mailroom = drawn.name
      @past_mailrooms.add(drawn.name)
      @add(drawn.name, login_for(drawn.name))
    }
    :start_with_bad_password(drawn) => {
      if @sessions.is_empty() { return }  // With no accounts, the server wouldn't start.
      @start(drawn, "short")
    }
    :invite(drawn) => {
      if @sessions.has(drawn.name) { return }
      code = invite(@sessions[@mailroom else return], drawn.spelling()).text_at("code")
      @codes.push((drawn, code))
      @unused[drawn.name] = code
    }
    :sign_up(drawn) => {
      if not @unused.has(drawn.name) { @play(:invite(drawn)) }
      @add(drawn.name, send_sign_up(drawn.spelling(), @unused.get(drawn.name) else return))
    }
    :leave(name) => {
      session = @sessions.get(name) else return
      expect leave_with_password(session).status() == 204
      @remove(name)
    }
  }
}

test "whatever starts there have been, only players, the invited and the latest mailroom get in" (
  steps: AccountSteps,
) with scenarios {
  set_time_limit(120s)
  with_stopped_server(() => {
    var model = AccountModel {}
    model.play(:start(DrawnName { name: :mailroom, is_upper: false }))
    model.play(:invite(DrawnName { name: :zoe, is_upper: true }))
    for step in steps {
      model.play(step)
      for session in model.ended { expect session.get("/games").status() == 401 }
      for name in AccountName.all {
        expect login_for(name).status() == if model.sessions.has(name) { 200 } else { 401 }
      }

      for name, session in model.sessions {
        expect session.delete("/games/none").status()
          == if model.mailroom == name { 404 } else { 403 }
      }

      // A short password tries a code without using it up.
      for (drawn, code) in model.codes {
        expect send_sign_up(drawn.spelling(), code, "short").text_at("error")
          == if model.unused.get(drawn.name) == code { "bad_password" } else { "not_invited" }
      }
    }
  })
}
