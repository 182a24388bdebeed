// These tests run the real server on a simulated network, disk and clock.
import server/access_test { Customer }
import server/request_search
import server/scenarios { TestClient, anonymous, as_user, becomes_true, day, stored_rows, wait }

fn with_server(scene: fn()) {
  settings = ["MAILROOM_NAME=mailroom", "MAILROOM_PASSWORD=mailroom password"]
  scenarios.run(main, settings: settings, scene)
}

fn sign_up(name: Str) -> TestClient {
  as_user(name).with_login(anonymous().post("/join", "name={name}&password={name}+password", :form))
}

fn log_in(name: Str) -> TestClient {
  as_user(name)
    .with_login(anonymous().post("/login", "name={name}&password={name}+password", :form))
}

// Opens a game of 20 hourly rounds, and returns its path.
fn open_game(mailroom: TestClient) -> Text {
  opened = mailroom.post("/games", `{"name":"Spring post","rounds":20,"round_seconds":3600}`)
  "/games/{opened.text_at("id")}"
}

test "only the mailroom opens a game" with scenarios {
  with_server(() => {
    body = `{"name":"Spring post","parcels":4}`
    expect anonymous().post("/games", body).status() == 401
    expect sign_up("ann").post("/games", body).status() == 403

    opened = log_in("mailroom").post("/games", body)
    expect opened.status() == 201
    expect opened.json_at("chain_lengths") == "[3,4,5,3]"
    expect opened.int_at("round") == 0 and opened.int_at("rounds") == 60
    expect opened.text_at("next_round_at").starts_with("2027-03-01T21:00")
  })
}

test "a game's settings have to be in range" with scenarios {
  with_server(() => {
    mailroom = log_in("mailroom")
    for body in [
      `{"name":" "}`,
      `{"name":"a","parcels":1}`,
      `{"name":"a","parcels":7}`,
      `{"name":"a","rounds":19}`,
      `{"name":"a","rounds":201}`,
      `{"name":"a","round_seconds":0}`,
      `{"name":"a","round_seconds":604801}`,
    ] {
      expect mailroom.post("/games", body).status() == 400
    }
  })
}

test "each player is dealt parcels with the same shortest chains, once" with scenarios {
  with_server(() => {
    game = open_game(log_in("mailroom"))
    for player in [sign_up("ann"), sign_up("bo")] {
      expect player.get("{game}/parcels").status() == 404
      dealt = player.post("{game}/players", "")
      expect dealt.status() == 201 and dealt.int_at("parcels.size") == 3
      for at, length in [3, 4, 5] {
        expect dealt.int_at("parcels.{at}.shortest_handoffs") == length
        expect dealt.int_at("parcels.{at}.acquaintances.size") >= 4
      }

      expect player.post("{game}/players", "").text_at("error") == "already_joined"
      expect player.get("{game}/parcels").body == dealt.body
      expect player.post("/games/none/players", "").status() == 404
    }
  })
}

test "logging out ends a player's access to their parcels" with scenarios {
  with_server(() => {
    (game, ann) = (open_game(log_in("mailroom")), sign_up("ann"))
    _ = ann.post("{game}/players", "")
    _ = ann.post("/logout", "")
    expect ann.get("{game}/parcels").status() == 401
    expect log_in("ann").get("{game}/parcels").status() == 200
  })
}

test "a deleted account's parcels go with it" with scenarios {
  with_server(() => {
    (game, ann, bo) = (open_game(log_in("mailroom")), sign_up("ann"), sign_up("bo"))
    for player in [ann, bo] { _ = player.post("{game}/players", "") }
    expect ann.delete("/me").status() == 204
    expect becomes_true(1m, () => stored_rows("parcels").size == 3)
    expect stored_rows("players").size == 1 and bo.get("{game}/parcels").status() == 200
  })
}

test "an old session needs the password to delete the account" with scenarios {
  with_server(() => {
    ann = sign_up("ann")
    wait(day)
    expect ann.delete("/me").status() == 403
    expect ann.call("DELETE", "/me", `{"password":"ann password"}`).status() == 204
  })
}

// The next two tests find each route by themselves.
fn set_up_player(name: Str) -> Customer {
  (player, mailroom) = (sign_up(name), log_in("mailroom"))
  game = open_game(mailroom)
  _ = player.post("{game}/players", "")
  Customer { people: [player], staff: [mailroom], staff_only: ["POST /games"] }
}

test "each route keeps players apart" with scenarios {
  set_time_limit(5m)

  // Anyone may join any game.
  access_test.run(with_server, set_up_player, [:shared_input("/games/*", "game_id")])
}

test "no sequence of requests breaks a rule" (seed: request_search.Seed) with scenarios {
  request_search.run(with_server, seed, set_up_player)
}
