// Tries the built server, with real sockets and files.
import exec
import json { Json }
import settings
import web

data Login is Json { name: Text, password: Text }
data Session is Json { token: Text }
data Game is Json { id: Text, chain_lengths: List<Int> }

const password = "a long password"

// Starts the server, and waits until it says that it's ready.
fn start() -> exec.Child {
  program = settings.program("PROGRAM") else panic("PROGRAM isn't set")
  options = exec.Start {
    output: :pipe,
    error: :inherit,
    overrides: exec.any_environment(),
    settings: [
      exec.EnvVar { name: "MAILROOM_NAME", value: "mailroom" },
      exec.EnvVar { name: "MAILROOM_PASSWORD", value: password },
    ],
  }

  :started(server) = exec.start(program, options) else panic("the server didn't start")
  if Exec.stream(server, :output)?.next() is none { panic("the server didn't start") }
  server
}

fn main() {
  url = settings.url("URL") else panic("URL isn't set")
  var mailroom = web.Client { site: web.site(url) }, server = start()
  login = json.encode(Login { name: "mailroom", password })
  mailroom.auth = web.bearer_from_secret(mailroom.post_json<Session>("/login", login).token, url)
  game = mailroom.post_json<Game>("/games", `{"name":"Spring post"}`)
  if game.chain_lengths != [3, 4, 5] { panic("the game has the wrong parcels") }

  if exec.stop(server, :term, 10s) is not :exited(0) { panic("the server didn't stop cleanly") }
}
