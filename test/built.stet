// How the scripts start the built server, sign in to it and wait for it.
import exec
import json { Json }
import settings
import tasks
import web

data Login is Json { name: Text, password: Text, code: Text? }
data Session is Json { token: Text }

const password = "a long password"

// Starts the server, and waits until it says that it's ready.
pub fn start(mailroom: Setting = "mailroom") -> exec.Child {
  program = settings.program("PROGRAM") else panic("PROGRAM isn't set")
  options = exec.Start {
    output: :pipe,
    error: :inherit,
    overrides: exec.any_environment(),
    settings: [
      exec.EnvVar { name: "MAILROOM_NAME", value: mailroom },
      exec.EnvVar { name: "MAILROOM_PASSWORD", value: password },
    ],
  }

  :started(server) = exec.start(program, options) else panic("the server didn't start")
  if Exec.stream(server, :output)?.next() is none { panic("the server didn't start") }
  server
}

// `door` is "join" or "login".
pub fn enter(door: Str, name: Str, code: Text? = none) -> web.Client {
  url = settings.url("URL") else panic("URL isn't set")
  var client = web.Client { site: web.site(url) }
  session = client.post_json<Session>("/{door}", json.encode(Login { name, password, code }))
  client.auth = web.bearer_from_secret(session.token, url)
  client
}

pub fn is_refused_login(name: Str) -> Bool {
  url = settings.url("URL") else panic("URL isn't set")
  body = json.encode(Login { name, password, code: none })
  request = web.Request { method: "POST", body: :json(body) }
  web.Client { site: web.site(url) }.send("/login", request).status() == some(401)
}

pub fn wait_until<E>(problem: Literal, is_done: fn() -> Bool fails E) {
  deadline = Clock.monotonic() + 30s
  while not is_done() {
    if Clock.monotonic() > deadline { panic(problem) }
    _ = tasks.sleep(200ms)
  }
}
