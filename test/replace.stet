// Replaces both mailrooms in older data, on the built server, which can check their passwords.
// src/scenes/older_data.tests says how two_mailrooms/ was saved.
import ./api { is_refused_login, log_in }
import ./built { kill, start, stop_cleanly, unpack_older_data }

const old_files = embed "two_mailrooms/"

fn main() {
  unpack_older_data(old_files)
  var server = start("clerk")
  for name in ["mailroom", "clerk", "ann"] { _ = log_in(name) }

  kill(server)
  server = start("post")
  for name in ["post", "ann"] { _ = log_in(name) }
  for name in ["mailroom", "clerk"] {
    if not is_refused_login(name) { panic("a replaced mailroom can still log in") }
  }

  stop_cleanly(server)
}
