// These tests run the real server on a simulated network, disk and clock.
import server/access_test { Customer }
import server/request_search
import server/scenarios { TestClient, anonymous, as_user, day, wait }

fn with_server(scene: fn()) {
  settings = ["MAILROOM_NAME=mailroom", "MAILROOM_PASSWORD=mailroom password"]
  scenarios.run(main, settings: settings, scene)
}

fn sign_up(name: Str) -> TestClient {
  as_user(name).with_login(anonymous().post("/join", "name={name}&password={name}+password", :form))
}

fn log_in(name: Str) -> TestClient {
  as_user(name)
    .with_login(anonymous().post("/login", "name={name}&password={name}+password", :form))
}

// Opens a game of 20 hourly rounds, and returns its path.
fn open_game(mailroom: TestClient) -> Text {
  opened = mailroom.post("/games", `{"name":"Spring post","rounds":20,"round_seconds":3600}`)
  "/games/{opened.text_at("id")}"
}

test "only the mailroom opens a game" with scenarios {
  with_server(() => {
    body = `{"name":"Spring post","parcels":4}`
    expect anonymous().post("/games", body).status() == 401
    expect sign_up("ann").post("/games", body).status() == 403

    opened = log_in("mailroom").post("/games", body)
    expect opened.status() == 201
    expect opened.json_at("chain_lengths") == "[3,4,5,3]"
    expect opened.int_at("round") == 0 and opened.int_at("rounds") == 60
    expect opened.text_at("next_round_at").starts_with("2027-03-01T21:00")
  })
}

test "a game's settings have to be in range" with scenarios {
  with_server(() => {
    mailroom = log_in("mailroom")
    for body in [
      `{"name":" "}`,
      `{"name":"a","parcels":1}`,
      `{"name":"a","parcels":7}`,
      `{"name":"a","rounds":19}`,
      `{"name":"a","rounds":201}`,
      `{"name":"a","round_seconds":0}`,
      `{"name":"a","round_seconds":604801}`,
    ] {
      expect mailroom.post("/games", body).status() == 400
    }
  })
}

test "an old session needs the password to delete the account" with scenarios {
  with_server(() => {
    ann = sign_up("ann")
    wait(day)
    expect ann.delete("/me").status() == 403
    expect ann.call("DELETE", "/me", `{"password":"ann password"}`).status() == 204
  })
}

// The next two tests find each route by themselves.
fn set_up_player(name: Str) -> Customer {
  (player, mailroom) = (sign_up(name), log_in("mailroom"))
  _ = open_game(mailroom)
  Customer { people: [player], staff: [mailroom], staff_only: ["POST /games"] }
}

test "each route keeps players apart" with scenarios {
  set_time_limit(5m)
  access_test.run(with_server, set_up_player)
}

test "no sequence of requests breaks a rule" (seed: request_search.Seed) with scenarios {
  request_search.run(with_server, seed, set_up_player)
}
