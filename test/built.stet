// How the scripts start the built server, and sign in to it.
import exec
import json { Json }
import settings
import web

data Login is Json { name: Text, password: Text, code: Text? }
data Session is Json { token: Text }

const password = "a long password"

// Starts the server, and waits until it says that it's ready.
pub fn start() -> exec.Child {
  program = settings.program("PROGRAM") else panic("PROGRAM isn't set")
  options = exec.Start {
    output: :pipe,
    error: :inherit,
    overrides: exec.any_environment(),
    settings: [
      exec.EnvVar { name: "MAILROOM_NAME", value: "mailroom" },
      exec.EnvVar { name: "MAILROOM_PASSWORD", value: password },
    ],
  }

  :started(server) = exec.start(program, options) else panic("the server didn't start")
  if Exec.stream(server, :output)?.next() is none { panic("the server didn't start") }
  server
}

// `door` is "join" or "login".
pub fn enter(door: Str, name: Str, code: Text? = none) -> web.Client {
  url = settings.url("URL") else panic("URL isn't set")
  var client = web.Client { site: web.site(url) }
  session = client.post_json<Session>("/{door}", json.encode(Login { name, password, code }))
  client.auth = web.bearer_from_secret(session.token, url)
  client
}
