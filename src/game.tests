import ./sample { hourly, office_hours, read_timetable, sample_game, utc }

const start = Moment.epoch()

// Returns when the next round is due, if an hourly game's first is made at this time.
fn due_after_round_at(time: Duration) -> Duration {
  var game = sample_game(hourly, start)
  game.count_round(start + time)
  game.next_round_at - start
}

test "a late round doesn't shift the usual times" {
  expect due_after_round_at(each(1h, 61m, 90m)) == 2h
}

test "an extra round leaves the usual times alone, unless the next is too close" {
  expect due_after_round_at(each(0s, 30m)) == 1h
  expect due_after_round_at(31m) == 2h
}

test "rounds that were missed are put off" {
  expect due_after_round_at(91m) == 3h
  expect due_after_round_at(100_000h + 10m) == 100_001h
}

fn office_game(opened: Moment) -> Game { sample_game(:timetable(office_hours()), opened) }

test "a timetable leaves at least 30 minutes after the opening, and after a round" {
  expect office_game(utc("03-24 09:30")).next_round_at == utc("03-24 10:00")
  expect office_game(utc("03-24 09:30") + 1ms).next_round_at == utc("03-24 15:00")

  for (made, next) in [
    (utc("03-24 09:30"), "03-24 10:00"),
    (utc("03-24 09:30") + 1ms, "03-24 15:00"),
    (utc("03-24 10:10"), "03-24 15:00"),
    (utc("03-27 03:00"), "03-30 09:00"),
  ] {
    var game = office_game(utc("03-24 09:00"))
    game.count_round(made)
    expect game.next_round_at == utc(next)
  }
}

// Returns the next round's time, if one is made this late just before London's clocks go forward.
fn due_after_clock_change(time: Str, late: Duration) -> Moment {
  nights = `{"zone":"Europe/London","days":["sun"],"times":["TIME","02:00"]}`.replace("TIME", time)
  var game = sample_game(:timetable(read_timetable(nights)), utc("03-27 12:00"))
  game.count_round(game.next_round_at + late)
  game.next_round_at
}

test "a mail time that a clock change brings within 30 minutes of a round is passed over" {
  expect due_after_clock_change("00:30", each(0s, 1ms, 59s)) == utc("03-28 01:00")
  expect due_after_clock_change("00:30", 1m) == utc("04-03 23:30")
  expect due_after_clock_change("00:31", 0s) == utc("04-03 23:31")
}

test "a timetable's round is due from its mail time until ten minutes after" {
  (game, at) = (office_game(utc("03-24 09:00")), utc("03-24 10:00"))
  expect game.is_due(at + each(0s, 10m))
  expect not game.is_due(at + each(-1ms, 10m + 1ms, 5h))
}

test "a round isn't due at a saved time that's no longer a mail time" {
  game = Game { ..office_game(utc("03-24 09:00")), next_round_at: utc("03-24 11:00") }
  expect not game.is_due(utc("03-24 11:00"))
}

// Returns when a round that was due at 10:00 is due, once the game is given these times.
fn due_after_new_times(times: Str, now: Str) -> Moment {
  timetable = read_timetable(`{"zone":"UTC","days":["wed"],"times":_}`.replace("_", times))
  pace: Pace = each(hourly, Pace.timetable(office_hours()))
  var game = sample_game(pace, utc("03-24 09:00"))
  game.set_timetable(timetable, utc("03-24 {now}"))
  game.next_round_at
}

test "a new timetable keeps a round that's close, if it's still at a mail time" {
  expect due_after_new_times(`["10:00","12:00"]`, each("09:31", "10:00", "10:10"))
    == utc("03-24 10:00")
}

test "otherwise it moves the round to its first mail time that's 30 minutes away" {
  (times, now, due) = each(
    (`["10:01","12:00"]`, "09:31", "03-24 10:01"),
    (`["10:01","12:00"]`, "09:32", "03-24 12:00"),
    (`["09:00","10:00"]`, "08:30", "03-24 09:00"),
    (`["10:00","12:00"]`, "10:11", "03-24 12:00"),
  )

  expect due_after_new_times(times, now) == utc(due)
}

// Returns when the next round is due, if an hourly game is resumed at this time.
fn due_after_resuming_at(time: Duration) -> Duration {
  var game = Game { ..sample_game(hourly, start), is_paused: true }
  game.resume(start + time)
  game.next_round_at - start
}

test "a game resumes at the first of its usual times that's half an interval away" {
  expect due_after_resuming_at(each(0s, 30m)) == 1h
  expect due_after_resuming_at(each(30m + 1ms, 1h, 90m)) == 2h
  expect due_after_resuming_at(100_000h + 40m) == 100_002h
}

test "the control characters are just those that a name can't have" {
  for number in 0..=0x10ffff {
    name = "a{Char.of(u32(number)) else continue}b"
    expect has_control_character(name)
      == (number < 32 or 127 <= number < 160 or number == 8232 or number == 8233)
  }
}
