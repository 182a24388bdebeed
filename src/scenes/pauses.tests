// Pausing and resuming a game.
import tasks
import server/scenarios { TestClient, anonymous, wait }
import ../main { with_rigged_server, with_server }
import ../rigged
import ../sample { office_hours_json, utc }
import ../steps {
  address_to_first, call_round, go_down_until, is_conflict, join, log_in, open_game, parcels, pause,
  progress, resume, schedule, scheduled_at, sign_up, wait_until,
}
import ../views { ParcelView }

// All that a player is shown of the play, without its times.
fn play_seen_by(player: TestClient, game: Str) -> (Int, List<ParcelView>, Text) {
  hand = parcels(player, game).map(parcel => ParcelView { ..parcel, ready_at: none })
  (player.get(game).int_at("round"), hand, player.get("{game}/standings").body)
}

test "only the mailroom pauses or resumes a game, while it lasts" with scenarios {
  with_server(() => {
    (mailroom, ann) = (log_in("mailroom"), sign_up("ann"))
    game = open_game(mailroom)
    for method in ["PUT", "DELETE"] {
      expect anonymous().call(method, "{game}/pause", "").status() == 401
      expect ann.call(method, "{game}/pause", "").status() == 403
      expect mailroom.call(method, "/games/none/pause", "").status() == 404

      reply = mailroom.call(method, "{game}/pause", "")
      expect reply.status() == 200 and reply.body == ann.get("/games").json_at("games.0")
      expect reply.json_at("paused") == "{method == "PUT"}"
      expect mailroom.call(method, "{game}/pause", "").body == reply.body
    }

    for round in 1..=20 { _ = call_round(mailroom, game, round) }
    for refusal in [pause(mailroom, game), resume(mailroom, game)] {
      expect is_conflict(refusal, "game_over")
    }
  })
}

test "an hourly game is paused, resumed and then given a timetable" with scenarios {
  with_server(() => {
    go_down_until("03-24 09:00")
    mailroom = log_in("mailroom")
    game = open_game(mailroom)
    first = scheduled_at(mailroom, game, 1) else panic("it's running")
    expect first.round_down(1m) == utc("03-24 10:00")

    wait_until("03-24 09:10")
    _ = pause(mailroom, game)
    wait_until("03-24 12:40")
    _ = resume(mailroom, game)
    expect progress(mailroom) == (0, first + 4h)

    wait_until("03-24 12:45")
    expect mailroom.put("{game}/timetable", office_hours_json).json_at("round_seconds") == "null"
    expect progress(mailroom) == (0, utc("03-24 15:00"))
  })
}

test "a pause outlasts a new timetable and a restart, and the play goes on as it was"
    with scenarios {
  with_server(() => {
    mailroom = log_in("mailroom")
    game = open_game(mailroom)
    ann = join(game, "ann")
    _ = address_to_first(ann, game, 1)
    _ = call_round(mailroom, game, 1)
    for number in 1..=2 { _ = address_to_first(ann, game, number) }
    play = play_seen_by(ann, game)

    _ = pause(mailroom, game)
    expect mailroom.put("{game}/timetable", office_hours_json).json_at("paused") == "true"
    wait_until("03-02 09:00")
    go_down_until("03-03 10:00")
    expect progress(ann) == (1, none) and play_seen_by(ann, game) == play

    _ = resume(mailroom, game)
    expect progress(ann) == (1, utc("03-03 15:00")) and play_seen_by(ann, game) == play
    expect schedule(ann, game).size == 19
  })
}

test "a round that's due or called as a game is paused comes before the pause, or not at all"
    with scenarios {
  set_time_limit(120s)
  with_rigged_server(() => {
    mailroom = log_in("mailroom")
    game = rigged.open_corridor(mailroom)
    _ = mailroom.put("{game}/timetable", office_hours_json)
    wait(utc("03-01 10:00") - 1ms - Clock.now())
    (paused, replaced, called) = simulate(
      only: [],
      () => tasks.all(
        () => pause(mailroom, game),
        () => mailroom.put("{game}/timetable", office_hours_json),
        () => call_round(mailroom, game, 1),
      ),
    )

    expect paused.status() == 200 and replaced.status() == 200 and paused.int_at("round") <= 1
    if called.status() != 201 {
      expect called.text_at("error") == "paused"
        or (called.text_at("error") == "wrong_round" and paused.int_at("round") == 1)
    }

    wait(6h)
    expect progress(mailroom) == (paused.int_at("round"), none)
  })
}
