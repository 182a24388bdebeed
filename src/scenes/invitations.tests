// Inviting a name, and signing up with its code.
import json
import tasks
import server/scenarios {
  anonymous, as_user, checkpoint, count_writes_containing, day, move_clock, power_loss, start,
  stored_rows, wait,
}
import ../main { with_server }
import ../steps {
  code_for, invite, is_conflict, is_not_invited, log_in, send_login, send_sign_up, sign_up,
  usual_password,
}

test "only the mailroom invites, and only a name that could sign up" with scenarios {
  with_server(() => {
    (mailroom, ann) = (log_in("mailroom"), sign_up("ann"))
    expect invite(anonymous(), "bob").status() == 401 and invite(ann, "bob").status() == 403

    for name in ["ann", "Ann", "MAILROOM"] { expect is_conflict(invite(mailroom, name), "taken") }

    for name in ["a/b", "", "..", " bob", "b\u{200b}ob", "x".repeat(65), "x".repeat(60_000)] {
      refusal = invite(mailroom, name)
      expect refusal.status() == 400 and refusal.text_at("error") == "bad_name"
    }

    expect stored_rows("invitations").is_empty()

    // Inviting a name doesn't take it.
    (first, second) = (invite(mailroom, "bob"), invite(mailroom, "Bob"))
    expect first.status() == 201 and first.text_at("name") == "bob"
    expect second.status() == 201 and second.text_at("name") == "Bob"
    expect first.text_at("code").size >= 32 and first.text_at("code") != second.text_at("code")
    expect stored_rows("invitations").size == 1
  })
}

test "a sign-up or an invitation with no readable name gets bad_name" with scenarios {
  with_server(() => {
    mailroom = log_in("mailroom")
    for body in ["", `{`, `[]`, `{}`, `{"name":3}`, `{"name":"a\u0000"}`] {
      for refusal in [anonymous().post("/join", body), mailroom.post("/invitations", body)] {
        expect refusal.status() == 400 and refusal.text_at("error") == "bad_name"
      }
    }
  })
}

test "nobody signs up without an invitation" with scenarios {
  with_server(() => {
    ann = json.object().put("name", "ann").put("password", usual_password).finish()
    refusal = anonymous().post("/join", ann)
    expect is_not_invited(refusal)
    expect anonymous().post("/login", ann).status() == 401

    // The refusal is the same whether a name is invited, free, taken or not allowed.
    code = code_for("ann")
    for name in ["bob", "mailroom", "a/b", "", "x".repeat(60_000)] {
      for password in [usual_password, "short"] {
        expect send_sign_up(name, code, password).body == refusal.body
      }
    }

    for wrong in [
      `"x"`,
      `""`,
      `null`,
      `7`,
      "[{json.quote(code)}]",
      `"\u0000"`,
      json.quote("{code} "),
    ] {
      body = "\{\"name\":\"ann\",\"password\":\"{usual_password}\",\"code\":{wrong}}"
      expect anonymous().post("/join", body).body == refusal.body
    }

    expect anonymous().post("/join", ann).body == refusal.body
    expect send_sign_up("ann", code).status() == 200
    expect send_sign_up("ann", code).body == refusal.body
  })
}

test "a code outlasts a refused sign-up, a restart, a year and the mailroom's account"
    with scenarios {
  with_server(() => {
    code = code_for("ann")
    refusal = send_sign_up("ann", code, "short")
    expect refusal.status() == 400 and refusal.text_at("error") == "bad_password"
    expect log_in("mailroom").delete("/me").status() == 204

    power_loss()
    move_clock(day * 365)
    start([])
    signed_up = send_sign_up("Ann", code)
    expect signed_up.status() == 200
    expect signed_up.text_at("name") == "Ann" and signed_up.int_at("role") == 0
    expect as_user("ann").with_login(signed_up).get("/games").status() == 200
  })
}

test "a code appears only in the reply to the mailroom" with scenarios {
  with_server(() => {
    (mailroom, since) = (log_in("mailroom").with_header("idempotency-key", "ann"), checkpoint())
    invited = invite(mailroom, "annabel")
    code = invited.text_at("code")
    expect invited.header("cache-control") == "no-store"

    repeat = invite(mailroom, "annabel")
    expect repeat.text_at("error") == "already_done" and not repeat.contains(code)

    // It's sent back by someone else, and then by its owner, who is refused at first.
    for reply in [
      send_sign_up("bob", code),
      send_sign_up("annabel", code, "short"),
      send_sign_up("annabel", code),
    ] {
      expect not reply.contains(code)
    }

    expect stored_rows("invitations").is_empty()
    wait(10s)
    expect since.places_reached(code).is_empty()
    expect count_writes_containing(code) == 0 and count_writes_containing("annabel") > 0
  })
}

// ## Races and failures

test "only a name's latest code works, and for just one of two sign-ups at once" with scenarios {
  set_time_limit(120s)
  with_server(() => {
    (replaced, code) = (code_for("bob"), code_for("Bob"))
    expect is_not_invited(send_sign_up("bob", replaced))

    replies = simulate(only: [], () => tasks.map_index(2, _ => send_sign_up("bob", code)))
    expect replies.count(reply => reply.status() == 200) == 1 and replies.any(is_not_invited)
  })
}

test "a code is either used or replaced, when both happen at once" with scenarios {
  set_time_limit(120s)
  with_server(() => {
    (mailroom, code) = (log_in("mailroom"), code_for("bob"))
    (signed_up, invited) = simulate(
      only: [],
      () => tasks.all(() => send_sign_up("bob", code), () => invite(mailroom, "bob")),
    )

    statuses = (signed_up.status(), invited.status())
    expect statuses == (200, 409) or statuses == (403, 201)
    expect stored_rows("invitations").size == if invited.status() == 201 { 1 } else { 0 }
  })
}

test "whatever fails, a code is used up exactly when its account is made" with scenarios {
  set_time_limit(120s)
  with_server(() => {
    code = code_for("ann")
    reply = simulate(() => send_sign_up("ann", code))

    has_account = send_login("ann").status() == 200
    if reply.end is :status(200) { expect has_account }
    expect stored_rows("invitations").is_empty() == has_account
    expect send_sign_up("ann", code).status() == if has_account { 403 } else { 200 }
  })
}
