// A player deletes their account, or the mailroom removes it or cancels its code.
import tasks
import unicode
import server/scenarios {
  anonymous, as_user, becomes_true, day, power_loss, start, stored_rows, wait,
}
import ../main { with_server }
import ../steps {
  call_round, code_for, holders, is_not_invited, join, leave_with_password, log_in, open_game,
  ranked_names, send_sign_up, sign_up,
}

test "a deleted account's parcels go with it" with scenarios {
  with_server(() => {
    (game, ann, bo) = (open_game(log_in("mailroom")), sign_up("ann"), sign_up("bo"))
    for player in [ann, bo] { _ = player.post("{game}/players", "") }
    expect ann.delete("/me").status() == 204
    expect becomes_true(1m, () => stored_rows("parcels").size == 3)
    expect stored_rows("players").size == 1 and bo.get("{game}/parcels").status() == 200
  })
}

test "an old session needs the password to delete the account" with scenarios {
  with_server(() => {
    ann = sign_up("ann")
    wait(day)
    expect ann.delete("/me").status() == 403
    expect leave_with_password(ann).status() == 204
  })
}

test "deleting an account doesn't bring its code back, but a new one works" with scenarios {
  with_server(() => {
    (game, code) = (open_game(log_in("mailroom")), code_for("ann"))
    ann = as_user("ann").with_login(send_sign_up("ann", code))
    expect ann.post("{game}/players", "").status() == 201 and ann.delete("/me").status() == 204
    expect is_not_invited(send_sign_up("ann", code))

    power_loss()
    start([])
    expect is_not_invited(send_sign_up("ann", code))
    expect holders(join(game, "ann"), game).size == 3
  })
}

test "only the mailroom removes an account, and its sessions, seats and parcels go too"
    with scenarios {
  with_server(() => {
    mailroom = log_in("mailroom")
    (game, other) = (open_game(mailroom), open_game(mailroom))
    (ann, bob) = (join(game, "ann"), join(game, "bob"))
    expect bob.post("{other}/players", "").status() == 201
    (hand, second_session) = (ann.get("{game}/parcels"), log_in("bob"))
    for name in ["ann", "bob", "nobody"] {
      expect anonymous().delete("/accounts/{name}").status() == 401
      expect ann.delete("/accounts/{name}").status() == 403
    }

    expect mailroom.delete("/accounts/bob").status() == 204
    for session in [bob, second_session] { expect session.get("/games").status() == 401 }
    expect becomes_true(1s, () => ranked_names(ann, game) == ["ann"])
    expect ranked_names(ann, other).is_empty() and stored_rows("parcels").size == 3
    expect ann.get("{game}/parcels").body == hand.body
    expect mailroom.delete("/accounts/bob").status() == 404

    expect mailroom.delete("/accounts/mailroom").status() == 403
    expect call_round(mailroom, game, 1).status() == 201
  })
}

test "the mailroom can cancel the code or remove the account of any name" with scenarios {
  with_server(() => {
    (mailroom, other) = (log_in("mailroom"), code_for("dee"))
    unusual: List<Text> = ["Zoë Ng", `a\b`, "a%2Fb", "a?b#c;d", "...", "*", "x".repeat(64)]
    for name in unusual + ["cy", "cy@example.com"] {
      (path, canceled) = ("/accounts/{unicode.upper(name).percent_encode()}", code_for(name))
      expect mailroom.delete(path).status() == 204 and mailroom.delete(path).status() == 404
      expect is_not_invited(send_sign_up(name, canceled))

      used = code_for(name)
      player = as_user("player").with_login(send_sign_up(name, used))
      expect mailroom.delete(path).status() == 204 and player.get("/games").status() == 401
      expect is_not_invited(send_sign_up(name, used))
    }

    expect mailroom.delete("/accounts/{"x".repeat(4000)}").status() == 404
    expect send_sign_up("dee", other).status() == 200
  })
}

// ## Races

test "a code that's canceled as it's used leaves no account" with scenarios {
  set_time_limit(120s)
  with_server(() => {
    (mailroom, code) = (log_in("mailroom"), code_for("bob"))
    (signed_up, removed) = simulate(
      only: [],
      () => tasks.all(() => send_sign_up("bob", code), () => mailroom.delete("/accounts/bob")),
    )

    expect removed.status() == 204 and (signed_up.status() == 200 or is_not_invited(signed_up))
    expect mailroom.delete("/accounts/bob").status() == 404
  })
}

test "someone who is removed as they sign up or join is left with nothing" with scenarios {
  set_time_limit(120s)
  with_server(() => {
    mailroom = log_in("mailroom")
    (game, ann, code) = (open_game(mailroom), sign_up("ann"), code_for("bob"))
    (_, _, ann_removed, bob_removed) = simulate(
      only: [],
      () => tasks.all(
        () => ann.post("{game}/players", ""),
        () => send_sign_up("bob", code),
        () => mailroom.delete("/accounts/ann"),
        () => mailroom.delete("/accounts/bob"),
      ),
    )

    expect ann_removed.status() == 204 and bob_removed.status() == 204
    for name in ["ann", "bob"] { expect mailroom.delete("/accounts/{name}").status() == 404 }
    expect becomes_true(1s, () => ranked_names(mailroom, game).is_empty())
    expect stored_rows("parcels").is_empty()
  })
}
