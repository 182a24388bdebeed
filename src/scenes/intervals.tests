// When rounds come in a game with `round_seconds`.
import json
import server/scenarios { anonymous, day, move_clock, power_loss, start, wait }
import ../main { with_server }
import ../steps {
  Scheduled, address_to_first, call_round, holders, join, log_in, newest_round, open_game, schedule,
  sign_up,
}

test "rounds come at their usual times until the game is over" with scenarios {
  with_server(() => {
    game = open_game(log_in("mailroom"))
    ann = join(game, "ann")
    to = address_to_first(ann, game, 1)
    wait(59m)
    expect newest_round(ann) == 0
    wait(2m)
    expect newest_round(ann) == 1 and holders(ann, game)[0] == to
    wait(day)
    expect newest_round(ann) == 20
    expect ann.get("/games").json_at("games.0.takes_players") == "false"
  })
}

test "anyone who's signed in sees a game's schedule, until it's over" with scenarios {
  with_server(() => {
    (mailroom, ann) = (log_in("mailroom"), sign_up("ann"))
    game = open_game(mailroom)
    expect anonymous().get(game).status() == 401 and ann.get("/games/none").status() == 404

    shown = ann.get(game)
    expect shown.int_at("round_seconds") == 3600 and shown.json_at("timetable") == "null"
    expect shown.body.starts_with(ann.get("/games").json_at("games.0").trim_suffix("}"))

    first = json.decode<Moment>(shown.json_at("next_round_at"))
    expect schedule(ann, game)
      == List.filled_by(20, at => Scheduled { round: at + 1, at: first + 1h * at })

    for round in 1..20 { _ = call_round(mailroom, game, round) }
    expect schedule(ann, game) == [Scheduled { round: 20, at: first }]
    _ = call_round(mailroom, game, 20)
    expect schedule(ann, game).is_empty()
  })
}

test "an outage doesn't use up a game's rounds" with scenarios {
  with_server(() => {
    game = open_game(log_in("mailroom"))
    ann = join(game, "ann")
    to = address_to_first(ann, game, 1)
    power_loss()
    move_clock(day * 2)
    start([])
    wait(10m)
    expect newest_round(ann) == 1 and holders(ann, game)[0] == to
  })
}

test "after the clock has been a week fast, calling a round restarts the game" with scenarios {
  with_server(() => {
    mailroom = log_in("mailroom")
    game = open_game(mailroom)
    move_clock(day * 7)
    wait(10m)
    move_clock(day * -7)
    expect newest_round(mailroom) == 1

    expect call_round(mailroom, game, 2).text_at("next_round_at").starts_with("2027-03-01T10:00")
    wait(1h)
    expect newest_round(mailroom) == 3
  })
}
