// These tests run the real server on a simulated network, disk and clock.
import json
import tasks
import server/scenarios { Reply, TestClient, anonymous, as_user, becomes_true, stored_rows }
import ./rigged
import ./sample { office_hours_json }
import ./steps {
  address, address_to_first, call_round, holders, invite, is_conflict, join, log_in, newest_round,
  open_game, parcels, pause, ranked_names, resume, send_sign_up, sign_up, usual_password,
}

const mailroom_settings = ["MAILROOM_NAME=mailroom", "MAILROOM_PASSWORD={usual_password}"]

pub fn with_server(scene: fn()) { scenarios.run(main, settings: mailroom_settings, scene) }

// The scene has to start this one, as by `start_as`.
pub fn with_stopped_server(scene: fn()) { scenarios.run(main, autostart: false, scene) }

// The same server, with the routes of rigged.tests as well.
pub fn with_rigged_server(scene: fn()) {
  scenarios.run(rigged_main, settings: mailroom_settings, scene)
}

fn rigged_main() -> u8 {
  serve_rigged() catch _ { return 1 }
  0
}

fn serve_rigged() {
  with saved_state.Store = database.open(store_options) {
    accounts.set_up_mailroom()
    http.serve(
      "127.0.0.1",
      scenarios.port,
      http.Config { staff_role: mailroom_role },
      sign_in,
      http.coded_errors,
      router => {
        add_routes(edit router)
        rigged.add_routes(edit router)
      },
      store: database.upkeep(),
    )
  }
}

test "only the mailroom opens a game" with scenarios {
  with_server(() => {
    body = `{"name":"Spring post","parcels":4}`
    expect anonymous().post("/games", body).status() == 401
    expect sign_up("ann").post("/games", body).status() == 403

    opened = log_in("mailroom").post("/games", body)
    expect opened.status() == 201
    expect opened.json_at("chain_lengths") == "[3,4,5,3]"
    expect opened.int_at("round") == 0 and opened.int_at("rounds") == 60
    expect opened.text_at("next_round_at").starts_with("2027-03-01T21:00")
  })
}

test "a game's settings have to be in range" with scenarios {
  with_server(() => {
    mailroom = log_in("mailroom")
    for body in [
      `{"name":" "}`,
      `{"name":"a","parcels":1}`,
      `{"name":"a","parcels":7}`,
      `{"name":"a","rounds":19}`,
      `{"name":"a","rounds":201}`,
      `{"name":"a","round_seconds":0}`,
      `{"name":"a","round_seconds":604801}`,
      `{"name":"a","round_seconds":null}`,
      `{"name":"a","timetable":null}`,
    ] {
      expect mailroom.post("/games", body).status() == 400
    }
  })
}

fn send_game_named(mailroom: TestClient, name: Str) -> Reply {
  mailroom.post("/games", json.object().put("name", name).finish())
}

test "a new game's name can't have control characters" with scenarios {
  with_server(() => {
    mailroom = log_in("mailroom")
    for name in ["a\n\u{1b}[2Jb", "a\tb", "a\u{0}b", "a\u{7f}b", "a\u{85}b", "a\u{2028}b"] {
      refusal = send_game_named(mailroom, name)
      expect refusal.status() == 400 and refusal.text_at("field") == "name"
    }

    expect mailroom.get("/games").int_at("games.size") == 0
    for name in ["Café post 📦", "a\u{a0}b"] {
      expect send_game_named(mailroom, name).status() == 201
      expect mailroom.get("/games").text_at("games.0.name") == name
    }
  })
}

test "each player is dealt parcels with the same shortest chains, once" with scenarios {
  with_server(() => {
    game = open_game(log_in("mailroom"))
    for player in [sign_up("ann"), sign_up("bo")] {
      expect player.get("{game}/parcels").status() == 404
      dealt = player.post("{game}/players", "")
      expect dealt.status() == 201 and dealt.int_at("parcels.size") == 3
      for at, length in [3, 4, 5] {
        expect dealt.int_at("parcels.{at}.shortest_handoffs") == length
        expect dealt.int_at("parcels.{at}.acquaintances.size") >= 4
      }

      expect player.post("{game}/players", "").text_at("error") == "already_joined"
      expect player.get("{game}/parcels").body == dealt.body
      expect player.post("/games/none/players", "").status() == 404
    }
  })
}

test "the mailroom can't join a game, whatever else would stop it" with scenarios {
  with_server(() => {
    mailroom = log_in("mailroom")
    game = open_game(mailroom)
    refusal = mailroom.post("{game}/players", "")
    expect refusal.status() == 403 and refusal.text_at("error") == "mailroom_cannot_play"
    expect mailroom.post("/games/none/players", "").status() == 404

    for name in ["ann", "bob"] { _ = join(game, name) }
    expect ranked_names(mailroom, game) == ["ann", "bob"]

    // Entry closes, and then the game ends.
    for round in 1..=20 {
      _ = call_round(mailroom, game, round)
      expect mailroom.post("{game}/players", "").body == refusal.body
    }
  })
}

test "a round moves each addressed parcel once, and no others" with scenarios {
  with_server(() => {
    mailroom = log_in("mailroom")
    game = open_game(mailroom)
    ann = join(game, "ann")
    before = holders(ann, game)
    chosen = List.filled_by(3, at => address_to_first(ann, game, at + 1))
    expect ann.delete("{game}/parcels/3/address").json_at("addressed_to") == "null"
    expect holders(ann, game) == before

    for round in 1..=8 {
      expect call_round(mailroom, game, round).int_at("round") == round
      expect holders(ann, game) == [chosen[0], chosen[1], before[2]]
    }
  })
}

test "a holder sits on a parcel for as long as was shown, and longer next time" with scenarios {
  with_server(() => {
    mailroom = log_in("mailroom")
    game = open_game(mailroom)
    ann = join(game, "ann")
    hand = ann.get("{game}/parcels")
    sender = hand.int_at("parcels.0.holder.id")
    holds = List.filled_by(
      hand.int_at("parcels.0.acquaintances.size"),
      at => hand.int_at("parcels.0.acquaintances.{at}.hold"),
    )

    at = holds.find_where(hold => hold > 0) else panic("this holder should know someone busy")
    busy = hand.int_at("parcels.0.acquaintances.{at}.person.id")
    _ = address(ann, game, 1, busy)
    _ = call_round(mailroom, game, 1)
    expect address(ann, game, 1, sender).int_at("ready_in_round") == 2 + holds[at]
    for round in 2..=2 + holds[at] {
      expect holders(ann, game)[0] == busy
      _ = call_round(mailroom, game, round)
    }

    back = ann.get("{game}/parcels")
    expect back.int_at("parcels.0.holder.id") == sender
    expect back.int_at("parcels.0.acquaintances.{at}.hold") == holds[at] + 1
  })
}

test "rivals share a contact's overuse, but parcels that arrive together don't slow each other"
    with scenarios {
  // A round carries parcels in the order of their players' ids, so each player is late in turn.
  late_place = each(0..3)
  with_rigged_server(() => {
    mailroom = log_in("mailroom")
    game = rigged.open_corridor(mailroom)
    var early: List<TestClient> = [sign_up("ann"), sign_up("bo"), sign_up("cy")]
    for player in early { _ = rigged.deal(player, [0, 1, 2, 3]) }
    late = early.remove(late_place)

    // Two parcels reach person 1 together, and both may go on at once.
    for player in early { _ = address(player, game, 1, 1) }
    _ = call_round(mailroom, game, 1)
    for player in early {
      expect address(player, game, 1, 2).int_at("ready_in_round") == 2
    }

    // The third player has handed them nothing, but is shown a hold of two rounds, and gets it.
    expect address(late, game, 1, 1).int_at("acquaintances.0.hold") == 2
    _ = call_round(mailroom, game, 2)
    for player in early { expect holders(player, game) == [2] }
    expect address(late, game, 1, 2).int_at("ready_in_round") == 5
    for round in 3..=5 {
      expect holders(late, game) == [1]
      _ = call_round(mailroom, game, round)
    }

    expect holders(late, game) == [2]

    // Person 1 had two parcels in round 1 and one in round 2, and remembers each for five rounds.
    for (round, hold) in [(6, 3), (7, 1), (8, 0)] {
      expect parcels(early[0], game)[0].acquaintances.first_where(it => it.person.id == 1)?.hold
        == hold
      _ = call_round(mailroom, game, round)
    }
  })
}

test "entry closes halfway, and play stops after the last round" with scenarios {
  with_server(() => {
    mailroom = log_in("mailroom")
    game = open_game(mailroom)
    expect call_round(sign_up("cy"), game, 1).status() == 403
    expect call_round(mailroom, game, 2).text_at("error") == "wrong_round"
    for round in 1..=10 { _ = call_round(mailroom, game, round) }
    ann = join(game, "ann")

    _ = call_round(mailroom, game, 11)
    expect sign_up("bo").post("{game}/players", "").text_at("error") == "entry_closed"

    for round in 12..20 { _ = call_round(mailroom, game, round) }
    expect call_round(mailroom, game, 20).json_at("next_round_at") == "null"
    expect call_round(mailroom, game, 21).text_at("error") == "game_over"
    expect ann.delete("{game}/parcels/1/address").text_at("error") == "game_over"
  })
}

// Opens a game in a corridor, and seats "player1" to "player499" in it.
fn open_game_with_one_seat(mailroom: TestClient) -> Text {
  game = rigged.open_corridor(mailroom)
  for number in 1..=499 {
    // `sign_up` would log the mailroom in each time, and so end its first session.
    name = "player{number}"
    player = as_user(name).with_login(send_sign_up(name, invite(mailroom, name).text_at("code")))
    expect player.post("{game}/players", "").status() == 201
  }

  game
}

fn takes_players(reply: Reply) -> Bool { json.decode<Bool>(reply.json_at("takes_players")) }

fn unseat(mailroom: TestClient, game: Str, name: Str) {
  expect mailroom.delete("/accounts/{name}").status() == 204
  expect becomes_true(1s, () => not mailroom.get("{game}/standings").contains(json.quote(name)))
}

test "a full game doesn't say that it takes players, until a seat is freed" with scenarios {
  set_time_limit(120s)
  with_rigged_server(() => {
    (mailroom, bo) = (log_in("mailroom"), sign_up("bo"))
    game = open_game_with_one_seat(mailroom)
    expect takes_players(bo.get(game))

    _ = join(game, "ann")
    expect bo.get("/games").json_at("games.0.takes_players") == "false"
    for reply in [
      bo.get(game),
      pause(mailroom, game),
      resume(mailroom, game),
      mailroom.put("{game}/timetable", office_hours_json),
      call_round(mailroom, game, 1),
    ] {
      expect not takes_players(reply)
    }

    expect is_conflict(bo.post("{game}/players", ""), "conflict")
    unseat(mailroom, game, "ann")
    expect takes_players(bo.get(game))
    expect bo.post("{game}/players", "").status() == 201 and not takes_players(bo.get(game))
  })
}

test "a game says that it takes players exactly when a newcomer can join" with scenarios {
  set_time_limit(120s)
  with_rigged_server(() => {
    mailroom = log_in("mailroom")
    (game, other) = (open_game_with_one_seat(mailroom), open_game(mailroom))

    // In each round, two people try for the last seat, which is then freed.
    for round in 0..=20 {
      if round > 0 { _ = call_round(mailroom, game, round) }
      for name in ["ann", "bo"] {
        newcomer = sign_up(name)
        shown = takes_players(newcomer.get(game))
        expect shown == (newcomer.post("{game}/players", "").status() == 201)
        expect takes_players(newcomer.get(other))
      }

      expect mailroom.get("{game}/standings").int_at("standings.size")
        == if round <= 10 { 500 } else { 499 }
      for name in ["ann", "bo"] { unseat(mailroom, game, name) }
    }
  })
}

test "when two clerks call a round as a player changes their mind, it's made once" with scenarios {
  set_time_limit(120s)
  with_server(() => {
    mailroom = log_in("mailroom")
    game = open_game(mailroom)
    ann = join(game, "ann")
    (sender, to) = (holders(ann, game)[0], address_to_first(ann, game, 1))
    (first, second, cleared) = simulate(
      only: [],
      () => tasks.all(
        () => call_round(mailroom, game, 1),
        () => call_round(mailroom, game, 1),
        () => ann.delete("{game}/parcels/1/address"),
      ),
    )

    expect [first.status(), second.status()].sorted() == [201, 409]
    expect newest_round(ann) == 1

    // The reply says where the parcel was when it was stopped, and there it has stayed.
    expect holders(ann, game)[0] == cleared.int_at("holder.id")
    expect [sender, to].has(cleared.int_at("holder.id"))
  })
}

test "rivals who address and join during a round are each wholly before it or after"
    with scenarios {
  set_time_limit(120s)
  with_rigged_server(() => {
    mailroom = log_in("mailroom")
    game = rigged.open_corridor(mailroom)
    (ann, bo, cy) = (sign_up("ann"), sign_up("bo"), sign_up("cy"))
    for player in [ann, bo] { _ = rigged.deal(player, [0, 1, 2, 3]) }
    (anns, bos, joined, round) = simulate(
      only: [],
      () => tasks.all(
        () => address(ann, game, 1, 1),
        () => address(bo, game, 1, 1),
        () => cy.post("{game}/players", ""),
        () => call_round(mailroom, game, 1),
      ),
    )

    expect [anns, bos, joined, round].map(reply => reply.status()) == [200, 200, 201, 201]
    expect parcels(cy, game)[0].route.map(stop => stop.round) == [joined.int_at("round")]

    // A parcel that caught the round isn't held, and slows one that missed it.
    views = [parcels(ann, game)[0], parcels(bo, game)[0]]
    for view in views {
      if view.holder.id == 1 {
        expect view.addressed_to is none and view.ready_in_round == 2
      } else {
        expect view.addressed_to == 1
        expect view.acquaintances[0].hold == views.count(other => other.holder.id == 1)
      }
    }
  })
}

test "a player who joins twice at once gets one hand" with scenarios {
  set_time_limit(120s)
  with_server(() => {
    (game, ann) = (open_game(log_in("mailroom")), sign_up("ann"))
    replies = simulate(only: [], () => tasks.map_index(2, _ => ann.post("{game}/players", "")))
    expect replies.map(reply => reply.status()).sorted() == [201, 409]
    expect replies.any(reply => reply.body == ann.get("{game}/parcels").body)
  })
}

test "whatever fails, a round is made for everyone or for nobody" with scenarios {
  set_time_limit(120s)
  with_server(() => {
    mailroom = log_in("mailroom")
    game = open_game(mailroom)
    players = [join(game, "ann"), join(game, "bo")]
    senders = players.map(player => holders(player, game)[0])
    chosen = players.map(player => address_to_first(player, game, 1))
    reply = simulate(() => call_round(mailroom, game, 1))

    round = newest_round(players[0])
    if reply.end is :status(201) { expect round == 1 }
    expect players.map(player => holders(player, game)[0])
      == if round == 1 { chosen } else { senders }
  })
}

test "a player's requests store nothing but their parcels, whatever idempotency keys they send"
    with scenarios {
  with_server(() => {
    (game, ann) = (open_game(log_in("mailroom")), sign_up("ann"))
    rows = stored_rows().size + 4  // the player and three parcels
    dealt = ann.with_header("idempotency-key", "join").post("{game}/players", "")
    to = dealt.int_at("parcels.0.acquaintances.0.person.id")
    for i in 0..10 {
      expect address(ann.with_header("idempotency-key", "set {i}"), game, 1, to).status() == 200
      cleared = ann.with_header("idempotency-key", "clear {i}").delete("{game}/parcels/1/address")
      expect cleared.status() == 200
    }

    expect stored_rows().size == rows
  })
}

test "the mailroom's retry under an idempotency key doesn't open a second game" with scenarios {
  with_server(() => {
    mailroom = log_in("mailroom").with_header("idempotency-key", "spring")
    expect open_game(mailroom) == open_game(mailroom) and stored_rows("games").size == 1
  })
}

test "removing a game removes all its rows, and leaves other games alone" with scenarios {
  with_server(() => {
    mailroom = log_in("mailroom")
    (game, other) = (open_game(mailroom), open_game(mailroom))
    (ann, bo) = (join(game, "ann"), join(other, "bo"))
    expect ann.delete(game).status() == 403
    expect mailroom.delete(game).status() == 204
    expect mailroom.delete(game).status() == 404

    expect ann.get("{game}/parcels").status() == 404 and ann.get("{game}/contacts").status() == 404
    for name in ["games", "firms", "traffic", "players"] { expect stored_rows(name).size == 1 }
    expect stored_rows("parcels").size == 3 and bo.get("{other}/parcels").status() == 200
  })
}
