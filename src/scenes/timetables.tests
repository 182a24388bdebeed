// Giving a game a timetable, and when its rounds then come.
import server/scenarios { TestClient, anonymous, set_disk_fault, stored_rows, wait }
import ../main { with_server }
import ../sample { office_hours_json, utc }
import ../steps {
  address, address_to_first, call_round, go_down_until, holders, is_conflict, join, log_in,
  newest_round, open_office_game, parcels, path_of, pause, progress, resume, schedule, scheduled_at,
  send_timetabled_game, sign_up, wait_until,
}

// ## Setting a timetable

const bad_timetables: List<Text> = [
  `{"zone":"Mars/Olympus","days":["mon"],"times":["10:00"]}`,
  `{"zone":"UTC","days":[],"times":["10:00"]}`,
  `{"zone":"UTC","days":["mon","mon"],"times":["10:00"]}`,
  `{"zone":"UTC","days":["mon"],"times":["24:00"]}`,
  `{"zone":"UTC","days":["mon"],"times":["10:00","10:59"]}`,
  `{"zone":"UTC","days":["mon"],"times":["00:15","23:45"]}`,
  `{"zone":"UTC","days":["mon"],"times":["10:00"],"closed":["2027-02-30"]}`,
  `{"zone":"UTC","days":["mon"],"times":["10:00"],"closed":null}`,
  `{"zone":"UTC","days":["mon"],"times":["10:00"],"open":[]}`,
  `{"days":["mon"],"times":["10:00"]}`,
]

const close_times = `{"zone":"UTC","days":["mon"],"times":["10:00","11:00"]}`

test "a game isn't opened with a bad timetable, or with round_seconds as well" with scenarios {
  with_server(() => {
    mailroom = log_in("mailroom")
    for timetable in bad_timetables + ["{close_times},\"round_seconds\":43200"] {
      expect send_timetabled_game(mailroom, timetable).status() == 400
    }

    expect stored_rows("games").is_empty()
    expect send_timetabled_game(mailroom, close_times).status() == 201
  })
}

test "only the mailroom replaces a timetable, with a good one, while the game lasts"
    with scenarios {
  with_server(() => {
    (mailroom, ann) = (log_in("mailroom"), sign_up("ann"))
    game = open_office_game(mailroom)
    (path, before) = ("{game}/timetable", ann.get(game).body)
    for timetable in bad_timetables { expect mailroom.put(path, timetable).status() == 400 }
    expect anonymous().put(path, close_times).status() == 401
    expect ann.put(path, close_times).status() == 403
    expect mailroom.put("/games/none/timetable", close_times).status() == 404
    expect ann.get(game).body == before

    replaced = mailroom.put(path, close_times)
    expect replaced.status() == 200 and replaced.body == ann.get("/games").json_at("games.0")
    expect replaced.json_at("timetable.times") == `["10:00","11:00"]`

    for round in 1..=20 { _ = call_round(mailroom, game, round) }
    expect is_conflict(mailroom.put(path, close_times), "game_over")
  })
}

// ## Keeping to it

test "a timetable keeps to its zone's clocks" with scenarios {
  with_server(() => {
    sundays = `{"zone":"Europe/London","days":["sun"],"times":["01:30"]}`
    go_down_until("03-24 12:00")
    expect send_timetabled_game(log_in("mailroom"), sundays).json_at("timetable.closed") == "[]"
    expect progress(log_in("mailroom")) == (0, utc("04-04 00:30"))

    go_down_until("06-01 12:00")
    mondays = `{"zone":"Pacific/Auckland","days":["mon"],"times":["09:00"]}`
    _ = send_timetabled_game(log_in("mailroom"), mondays)
    expect progress(log_in("mailroom")) == (0, utc("06-06 21:00"))

    go_down_until("10-27 12:00")
    mailroom = log_in("mailroom")
    _ = send_timetabled_game(mailroom, sundays)
    expect progress(mailroom) == (0, utc("10-31 00:30"))
    wait_until("10-31 00:29")
    wait_until("10-31 00:31")
    expect progress(mailroom) == (1, utc("11-07 01:30"))
  })
}

test "left alone, a game makes each round when its schedule said" with scenarios {
  // On 28 March, the clocks bring these two times within 30 minutes of each other.
  nights = `{"zone":"Europe/London","days":["sat","sun","mon"],"times":["00:30","02:00"]}`
  with_server(() => {
    go_down_until("03-24 09:40")
    game = path_of(send_timetabled_game(log_in("mailroom"), nights))
    ann = sign_up("ann")
    planned = schedule(ann, game)
    expect planned[2].at == utc("03-28 00:30") and planned[3].at == utc("03-28 01:00")
    for at, next in planned[..6] {
      wait(next.at - 5s - Clock.now())
      expect schedule(ann, game) == planned[at..]
      wait(10s)
      expect newest_round(ann) == next.round
    }
  })
}

test "a round that's missed by over ten minutes waits for another mail time" with scenarios {
  (back, round, next) = each(
    ("03-01 10:09", 1, "03-01 15:00"),
    ("03-01 10:11", 0, "03-01 15:00"),
    ("03-01 14:31", 0, "03-02 10:00"),
    ("03-01 15:05", 0, "03-02 10:00"),
    ("03-06 10:00", 0, "03-08 10:00"),
  )

  with_server(() => {
    game = open_office_game(log_in("mailroom"))
    ann = join(game, "ann")
    to = address_to_first(ann, game, 1)
    go_down_until(back)
    expect progress(ann) == (round, utc(next))
    expect (holders(ann, game)[0] == to) == (round == 1)
  })
}

test "a round that a full disk holds up isn't made out of hours" with scenarios {
  with_server(() => {
    mailroom = log_in("mailroom")
    _ = open_office_game(mailroom)
    set_disk_fault(:full)
    wait_until("03-01 10:20")
    set_disk_fault(:ok)
    wait(5m)
    expect progress(mailroom) == (0, utc("03-01 15:00"))
  })
}

fn ready_times(player: TestClient, game: Str) -> List<Moment?> {
  parcels(player, game).map(parcel => parcel.ready_at)
}

// Opens games for Ann to join, until the holder of her first parcel knows someone whose hold is 2.
// Returns that game, and the person.
fn game_with_busy_contact(mailroom: TestClient, ann: TestClient, timetable: Str) -> (Text, Int) {
  loop {
    game = path_of(send_timetabled_game(mailroom, timetable))
    expect ann.post("{game}/players", "").status() == 201
    busy = parcels(ann, game)[0].acquaintances.first_where(other => other.hold == 2)?.person.id
    if busy is some(id) { return (game, id) }
    expect mailroom.delete(game).status() == 204
  }
}

test "a game keeps office hours through Easter, a pause and two outages" with scenarios {
  set_time_limit(120s)
  with_server(() => {
    go_down_until("03-24 09:40")
    (mailroom, ann, bob) = (log_in("mailroom"), sign_up("ann"), sign_up("bob"))
    reversed = `{"zone":"Europe/London","days":["fri","thu","wed","tue","mon"],"times":["15:00","10:00"],"closed":["2027-03-29","2027-03-26"]}`
    (game, busy) = game_with_busy_contact(mailroom, ann, reversed)
    shown = ann.get(game)
    expect shown.json_at("timetable") == office_hours_json
    expect shown.json_at("round_seconds") == "null" and shown.json_at("paused") == "false"
    expect schedule(ann, game).size == 20 and scheduled_at(ann, game, 20) == utc("04-09 09:00")
    for at, time in ["03-24 15:00", "03-25 10:00", "03-25 15:00", "03-30 09:00", "03-30 14:00"] {
      expect scheduled_at(ann, game, at + 1) == utc(time)
    }

    // Ann's first parcel is held over the long weekend.
    expect ready_times(ann, game).all(time => time == utc("03-24 15:00"))
    _ = address(ann, game, 1, busy)
    wait_until("03-24 15:01")
    expect parcels(ann, game).map(parcel => parcel.ready_in_round) == [some(4), some(1), some(1)]
    expect ready_times(ann, game)
      == ["03-30 09:00", "03-25 10:00", "03-25 10:00"].map(time => some(utc(time)))
    wait_until("03-29 12:00")
    expect newest_round(ann) == 3

    // Another day is closed just before a round, and the mailroom calls the next one early.
    wait_until("03-30 08:45")
    longer_break = office_hours_json.replace(`"closed":[`, `"closed":["2027-03-31",`)
    expect mailroom.put("{game}/timetable", longer_break).status() == 200
    wait_until("03-30 09:01")
    expect newest_round(ann) == 4 and scheduled_at(ann, game, 6) == utc("04-01 09:00")
    wait_until("03-30 13:45")
    expect call_round(mailroom, game, 5).status() == 201
    wait_until("03-31 12:00")
    expect progress(ann) == (5, utc("04-01 09:00"))

    // Bob joins during a pause.
    for _ in 0..2 { expect pause(mailroom, game).status() == 200 }
    expect progress(ann) == (5, none) and schedule(ann, game).is_empty()
    expect ready_times(ann, game).all(time => time is none)
    for round in [6, 9] {
      expect is_conflict(call_round(mailroom, game, round), "paused")
    }

    expect bob.post("{game}/players", "").status() == 201
    to = address_to_first(bob, game, 1)
    go_down_until("03-31 13:00")
    for time in ["04-05 08:45", "04-05 13:50"] {
      wait_until(time)
      expect resume(mailroom, game).status() == 200 and progress(ann) == (5, utc("04-05 14:00"))
    }

    wait_until("04-05 13:59")
    expect holders(bob, game)[0] != to
    wait_until("04-05 14:01")
    expect holders(bob, game)[0] == to

    // The server misses one round by five minutes, and the next by seven hours.
    wait_until("04-06 08:00")
    go_down_until("04-06 09:05")
    expect progress(ann) == (7, utc("04-06 14:00"))
    wait_until("04-06 13:00")
    go_down_until("04-06 21:00")
    expect progress(ann) == (7, utc("04-07 09:00"))
    wait_until("04-07 09:01")
    expect newest_round(ann) == 8
  })
}
