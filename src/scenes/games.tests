// Opening, listing and removing games.
import json
import server/scenarios { Reply, TestClient, anonymous, stored_rows }
import ../main { with_server }
import ../steps { is_conflict, join, log_in, open_game, path_of, sign_up }

fn send_game_named(mailroom: TestClient, name: Str) -> Reply {
  mailroom.post("/games", json.object().put("name", name).finish())
}

test "only the mailroom opens a game" with scenarios {
  with_server(() => {
    body = `{"name":"Spring post","parcels":4}`
    expect anonymous().post("/games", body).status() == 401
    expect sign_up("ann").post("/games", body).status() == 403

    opened = log_in("mailroom").post("/games", body)
    expect opened.status() == 201
    expect opened.json_at("chain_lengths") == "[3,4,5,3]"
    expect opened.int_at("round") == 0 and opened.int_at("rounds") == 60
    expect opened.text_at("next_round_at").starts_with("2027-03-01T21:00")
  })
}

test "a game's settings have to be in range" with scenarios {
  with_server(() => {
    mailroom = log_in("mailroom")
    for body in [
      `{"name":" "}`,
      `{"name":"a","parcels":1}`,
      `{"name":"a","parcels":7}`,
      `{"name":"a","rounds":19}`,
      `{"name":"a","rounds":201}`,
      `{"name":"a","round_seconds":0}`,
      `{"name":"a","round_seconds":604801}`,
      `{"name":"a","round_seconds":null}`,
      `{"name":"a","timetable":null}`,
    ] {
      expect mailroom.post("/games", body).status() == 400
    }
  })
}

test "a game's name has up to 80 characters, however many bytes they take" with scenarios {
  with_server(() => {
    (mailroom, longest) = (log_in("mailroom"), "\u{e9}".repeat(80))
    opened = send_game_named(mailroom, longest)
    expect opened.status() == 201 and opened.text_at("name") == longest
    expect mailroom.get("/games").text_at("games.0.name") == longest

    refusal = send_game_named(mailroom, "a".repeat(81))
    expect refusal.status() == 400 and refusal.text_at("field") == "name"
  })
}

test "a new game's name can't have control characters" with scenarios {
  with_server(() => {
    mailroom = log_in("mailroom")
    for name in ["a\n\u{1b}[2Jb", "a\tb", "a\u{0}b", "a\u{7f}b", "a\u{85}b", "a\u{2028}b"] {
      refusal = send_game_named(mailroom, name)
      expect refusal.status() == 400 and refusal.text_at("field") == "name"
    }

    expect mailroom.get("/games").int_at("games.size") == 0
    for name in ["Café post 📦", "a\u{a0}b"] {
      expect send_game_named(mailroom, name).status() == 201
      expect mailroom.get("/games").text_at("games.0.name") == name
    }
  })
}

test "up to 100 games are listed, newest first, and removing one makes room" with scenarios {
  set_time_limit(120s)
  with_server(() => {
    mailroom = log_in("mailroom")
    names = List.filled_by(100, at => "g{at + 1}")
    games = names.map(name => path_of(send_game_named(mailroom, name)))
    listed = mailroom.get("/games")
    expect List.filled_by(listed.int_at("games.size"), at => listed.text_at("games.{at}.name"))
      == names.reversed()

    refusal = send_game_named(mailroom, "g101")
    expect is_conflict(refusal, "conflict")
    expect refusal.text_at("message") == "There are too many games."
    expect mailroom.delete(games[0]).status() == 204
    expect send_game_named(mailroom, "g101").status() == 201
  })
}

test "the mailroom's retry under an idempotency key doesn't open a second game" with scenarios {
  with_server(() => {
    mailroom = log_in("mailroom").with_header("idempotency-key", "spring")
    expect open_game(mailroom) == open_game(mailroom) and stored_rows("games").size == 1
  })
}

test "removing a game removes all its rows, and leaves other games alone" with scenarios {
  with_server(() => {
    mailroom = log_in("mailroom")
    (game, other) = (open_game(mailroom), open_game(mailroom))
    (ann, bo) = (join(game, "ann"), join(other, "bo"))
    expect ann.delete(game).status() == 403
    expect mailroom.delete(game).status() == 204
    expect mailroom.delete(game).status() == 404

    expect ann.get("{game}/parcels").status() == 404 and ann.get("{game}/contacts").status() == 404
    for name in ["games", "firms", "traffic", "players"] { expect stored_rows(name).size == 1 }
    expect stored_rows("parcels").size == 3 and bo.get("{other}/parcels").status() == 200
  })
}
