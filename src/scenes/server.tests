// The server's own settings, which the rigged one has to share.
import server/scenarios { anonymous }
import ../main { with_rigged_server, with_server }
import ../steps { log_in }

fn check_settings() {
  expect anonymous().get("/healthz").status() == 200

  (mailroom, body) = (log_in("mailroom"), `{"name":"a"}`)
  expect mailroom.post("/games", body.pad_end(65_536)).status() == 201
  expect mailroom.post("/games", body.pad_end(65_537)).status() == 413
  expect mailroom.get("/games").int_at("games.size") == 1
}

test "anyone may check the server's health, and a body has up to 65,536 bytes" with scenarios {
  if each(true, false) { with_server(check_settings) } else { with_rigged_server(check_settings) }
}
