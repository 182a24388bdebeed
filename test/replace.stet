// Replaces both mailrooms in older data, on the built server, which can check their passwords.
// src/scenes/older_data.tests says how two_mailrooms/ was saved.
import exec
import io
import ./built { enter, is_refused_login, start }

const old_files = embed "two_mailrooms/"

fn main() {
  io.make_folders("data")
  for (name, bytes) in old_files { io.save("data/{name}", bytes) }
  var server = start("clerk")
  for name in ["mailroom", "clerk", "ann"] { _ = enter("login", name) }

  _ = exec.stop(server, :kill, 0s)
  server = start("post")
  for name in ["post", "ann"] { _ = enter("login", name) }
  for name in ["mailroom", "clerk"] {
    if not is_refused_login(name) { panic("a replaced mailroom can still log in") }
  }

  if exec.stop(server, :term, 10s) is not :exited(0) { panic("the server didn't stop cleanly") }
}
