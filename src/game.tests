const start = Moment.epoch()

// Returns when the next round is due, if an hourly game's first is made at this time.
fn due_after_round_at(time: Duration) -> Duration {
  var game = Game("Spring post", 3, 20, 3600, start)
  game.count_round(start + time)
  game.next_round_at - start
}

test "a late round doesn't shift the timetable" {
  expect due_after_round_at(each(1h, 61m, 90m)) == 2h
}

test "an extra round leaves the timetable alone, unless the next is too close" {
  expect due_after_round_at(each(0s, 30m)) == 1h
  expect due_after_round_at(31m) == 2h
}

test "rounds that were missed are put off" {
  expect due_after_round_at(91m) == 3h
  expect due_after_round_at(100_000h + 10m) == 100_001h
}
