// Logging in and out, and how long a session lasts.
import server/scenarios { TestClient, anonymous, as_user, day, power_loss, start, wait }
import ../main { with_server }
import ../steps { code_for, log_in, open_game, send_login, sign_up }

test "a form signs up and logs in, as JSON does" with scenarios {
  with_server(() => {
    form = "name=ann&password=ann+password"
    for reply in [
      anonymous().post("/join", "{form}&code={code_for("ann")}", :form),
      anonymous().post("/login", form, :form),
      send_login("ann", "ann password"),
    ] {
      expect as_user("ann").with_login(reply).get("/games").status() == 200
    }

    expect send_login("ann").status() == 401
  })
}

test "logging out ends a player's access to their parcels" with scenarios {
  with_server(() => {
    (game, ann) = (open_game(log_in("mailroom")), sign_up("ann"))
    _ = ann.post("{game}/players", "")
    _ = ann.post("/logout", "")
    expect ann.get("{game}/parcels").status() == 401
    expect log_in("ann").get("{game}/parcels").status() == 200
  })
}

test "a session lasts while it's used, and ends after 30 days without use" with scenarios {
  with_server(() => {
    (ann, bob) = (sign_up("ann"), sign_up("bob"))
    for today in 1..=420 {
      wait(day, jumps: 2)
      if today == 200 { start([]) }
      if today % 7 == 0 { expect ann.get("/games").status() == 200 }
      if today == 29 { expect bob.get("/games").status() == 200 }
      if today == 60 {
        expect bob.get("/games").status() == 401 and log_in("bob").get("/games").status() == 200
      }
    }

    _ = ann.post("/logout", "")
    expect ann.get("/games").status() == 401
  })
}

test "a session that's in use ends ten years after its login" with scenarios {
  with_server(() => {
    (ann, ends_at) = (sign_up("ann"), Clock.now() + day * 3650)
    while Clock.now() < ends_at - 1m {
      wait(min(day * 29, ends_at - 1m - Clock.now()), jumps: 2)
      expect ann.get("/games").status() == 200
    }

    wait(2m)
    expect ann.get("/games").status() == 401 and log_in("ann").get("/games").status() == 200
  })
}

test "an account's 21st session ends the one that was used longest ago" with scenarios {
  with_server(() => {
    var sessions: List<TestClient> = [sign_up("ann")]
    for _ in 0..20 {
      wait(5m)
      expect sessions[0].get("/games").status() == 200
      sessions.push(log_in("ann"))
    }

    for at, session in sessions {
      expect session.get("/games").status() == if at == 1 { 401 } else { 200 }
    }
  })
}

// ## Any pattern of visits

// How long someone stays away, and what happens to the server in that time.
data Absence { length: AbsenceLength, outage: Outage }
type Absences = List<Absence> where it.size <= 12
type Outage = stays_up | restart | power_loss

table AbsenceLength  | time: Duration {
  minutes            | 5m
  hours              | 5h
  week               | 24h * 7
  just_under_30_days | 24h * 30 - 5s
  just_over_30_days  | 24h * 30 + 5s
}

test "however anyone's visits fall, only 30 days away logs them out" (
  absences: Absences,
  is_mailroom: Bool,
) with scenarios {
  set_time_limit(120s)
  with_server(() => {
    name = if is_mailroom { "mailroom" } else { "ann" }
    var client = if is_mailroom { log_in(name) } else { sign_up(name) }
    for absence in absences {
      back_at = Clock.now() + absence.length.time
      if absence.outage is :power_loss {
        wait(2m)  // A visit is saved within a minute.
        power_loss()
      }

      if absence.outage is not :stays_up { start([]) }
      wait(back_at - Clock.now(), jumps: 4)

      has_ended = absence.length.time > day * 30
      expect client.get("/games").status() == if has_ended { 401 } else { 200 }
      if has_ended { client = log_in(name) }
    }
  })
}
