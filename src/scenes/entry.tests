// Joining a game: who may, until when, and what they are dealt.
import json
import tasks
import server/scenarios { Reply, TestClient, as_user, becomes_true }
import ../main { with_rigged_server, with_server }
import ../rigged
import ../sample { office_hours_json }
import ../steps {
  call_round, invite, is_conflict, join, log_in, open_game, path_of, pause, ranked_names, resume,
  send_sign_up, sign_up,
}

fn takes_players(reply: Reply) -> Bool { json.decode<Bool>(reply.json_at("takes_players")) }

test "each player is dealt parcels with the same shortest chains, once" with scenarios {
  with_server(() => {
    game = open_game(log_in("mailroom"))
    for player in [sign_up("ann"), sign_up("bo")] {
      expect player.get("{game}/parcels").status() == 404
      dealt = player.post("{game}/players", "")
      expect dealt.status() == 201 and dealt.int_at("parcels.size") == 3
      for at, length in [3, 4, 5] {
        expect dealt.int_at("parcels.{at}.shortest_handoffs") == length
        expect dealt.int_at("parcels.{at}.acquaintances.size") >= 4
      }

      expect player.post("{game}/players", "").text_at("error") == "already_joined"
      expect player.get("{game}/parcels").body == dealt.body
      expect player.post("/games/none/players", "").status() == 404
    }
  })
}

test "a player who joins twice at once gets one hand" with scenarios {
  set_time_limit(120s)
  with_server(() => {
    (game, ann) = (open_game(log_in("mailroom")), sign_up("ann"))
    replies = simulate(only: [], () => tasks.map_index(2, _ => ann.post("{game}/players", "")))
    expect replies.map(reply => reply.status()).sorted() == [201, 409]
    expect replies.any(reply => reply.body == ann.get("{game}/parcels").body)
  })
}

test "the mailroom can't join a game, whatever else would stop it" with scenarios {
  with_server(() => {
    mailroom = log_in("mailroom")
    game = open_game(mailroom)
    refusal = mailroom.post("{game}/players", "")
    expect refusal.status() == 403 and refusal.text_at("error") == "mailroom_cannot_play"
    expect mailroom.post("/games/none/players", "").status() == 404

    for name in ["ann", "bob"] { _ = join(game, name) }
    expect ranked_names(mailroom, game) == ["ann", "bob"]

    // Entry closes, and then the game ends.
    for round in 1..=20 {
      _ = call_round(mailroom, game, round)
      expect mailroom.post("{game}/players", "").body == refusal.body
    }
  })
}

test "entry closes halfway, and play stops after the last round" with scenarios {
  with_server(() => {
    mailroom = log_in("mailroom")
    game = open_game(mailroom)
    expect call_round(sign_up("cy"), game, 1).status() == 403
    expect call_round(mailroom, game, 2).text_at("error") == "wrong_round"
    for round in 1..=10 { _ = call_round(mailroom, game, round) }
    ann = join(game, "ann")

    _ = call_round(mailroom, game, 11)
    expect sign_up("bo").post("{game}/players", "").text_at("error") == "entry_closed"

    for round in 12..20 { _ = call_round(mailroom, game, round) }
    expect call_round(mailroom, game, 20).json_at("next_round_at") == "null"
    expect call_round(mailroom, game, 21).text_at("error") == "game_over"
    expect ann.delete("{game}/parcels/1/address").text_at("error") == "game_over"
  })
}

test "entry closes after round 10 of 21, and someone who has joined is told that first"
    with scenarios {
  with_server(() => {
    mailroom = log_in("mailroom")
    game = path_of(mailroom.post("/games", `{"name":"Spring post","rounds":21}`))
    for round in 1..=10 { _ = call_round(mailroom, game, round) }
    expect takes_players(mailroom.get(game))
    ann = join(game, "ann")

    _ = call_round(mailroom, game, 11)
    expect not takes_players(mailroom.get(game))
    expect is_conflict(sign_up("bob").post("{game}/players", ""), "entry_closed")
    expect is_conflict(ann.post("{game}/players", ""), "already_joined")
  })
}

// ## A full game

// Opens a game in a corridor, and seats "player1" to "player499" in it.
fn open_game_with_one_seat(mailroom: TestClient) -> Text {
  game = rigged.open_corridor(mailroom)
  for number in 1..=499 {
    // `sign_up` would log the mailroom in each time, and so end its first session.
    name = "player{number}"
    player = as_user(name).with_login(send_sign_up(name, invite(mailroom, name).text_at("code")))
    expect player.post("{game}/players", "").status() == 201
  }

  game
}

fn unseat(mailroom: TestClient, game: Str, name: Str) {
  expect mailroom.delete("/accounts/{name}").status() == 204
  expect becomes_true(1s, () => not mailroom.get("{game}/standings").contains(json.quote(name)))
}

test "a full game doesn't say that it takes players, until a seat is freed" with scenarios {
  set_time_limit(120s)
  with_rigged_server(() => {
    (mailroom, bo) = (log_in("mailroom"), sign_up("bo"))
    game = open_game_with_one_seat(mailroom)
    expect takes_players(bo.get(game))

    _ = join(game, "ann")
    expect bo.get("/games").json_at("games.0.takes_players") == "false"
    for reply in [
      bo.get(game),
      pause(mailroom, game),
      resume(mailroom, game),
      mailroom.put("{game}/timetable", office_hours_json),
      call_round(mailroom, game, 1),
    ] {
      expect not takes_players(reply)
    }

    expect is_conflict(bo.post("{game}/players", ""), "conflict")
    unseat(mailroom, game, "ann")
    expect takes_players(bo.get(game))
    expect bo.post("{game}/players", "").status() == 201 and not takes_players(bo.get(game))
  })
}

test "a game says that it takes players exactly when a newcomer can join" with scenarios {
  set_time_limit(120s)
  with_rigged_server(() => {
    mailroom = log_in("mailroom")
    (game, other) = (open_game_with_one_seat(mailroom), open_game(mailroom))

    // In each round, two people try for the last seat, which is then freed.
    for round in 0..=20 {
      if round > 0 { _ = call_round(mailroom, game, round) }
      for name in ["ann", "bo"] {
        newcomer = sign_up(name)
        shown = takes_players(newcomer.get(game))
        expect shown == (newcomer.post("{game}/players", "").status() == 201)
        expect takes_players(newcomer.get(other))
      }

      expect mailroom.get("{game}/standings").int_at("standings.size")
        == if round <= 10 { 500 } else { 499 }
      for name in ["ann", "bo"] { unseat(mailroom, game, name) }
    }
  })
}
