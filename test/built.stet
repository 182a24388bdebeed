// How the scripts start and stop the built server, and wait for it.
import exec
import io
import settings
import tasks

// Every account has this one.
pub const password = "a long password"

// Puts the files that an earlier build saved where the server will find them.
pub fn unpack_older_data(files: [(Str, [u8])]) {
  io.make_folders("data")
  for (name, bytes) in files { io.save("data/{name}", bytes) }
}

// Starts the server, and waits until it says that it's ready.
pub fn start(mailroom: Setting = "mailroom") -> exec.Child {
  program = settings.program("PROGRAM") else panic("PROGRAM isn't set")
  options = exec.Start {
    output: :pipe,
    error: :inherit,
    overrides: exec.any_environment(),
    settings: [
      exec.EnvVar { name: "MAILROOM_NAME", value: mailroom },
      exec.EnvVar { name: "MAILROOM_PASSWORD", value: password },
    ],
  }

  :started(server) = exec.start(program, options) else panic("the server didn't start")
  if Exec.stream(server, :output)?.next() is none { panic("the server didn't start") }
  server
}

pub fn kill(take server: exec.Child) { _ = exec.stop(server, :kill, 0s) }

pub fn stop_cleanly(take server: exec.Child) {
  if exec.stop(server, :term, 10s) is not :exited(0) { panic("the server didn't stop cleanly") }
}

// Asks again and again, and panics with this problem if 30 seconds go by.
pub fn poll<E>(problem: Literal, is_done: fn() -> Bool fails E) {
  deadline = Clock.monotonic() + 30s
  while not is_done() {
    if Clock.monotonic() > deadline { panic(problem) }
    _ = tasks.sleep(200ms)
  }
}
