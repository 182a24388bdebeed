// Plays the largest game on the built server, with real sockets, files and time.
import json { Json }
import time { Date }
import web
import ./api {
  Game, address, call_round, join, log_in, newest_game, open_game, parcels, ranked_names, sign_up,
}
import ./built { kill, poll, start, stop_cleanly }

data Scheduled { at: Moment }
data Schedule is Json { paused: Bool, schedule: List<Scheduled> }

const max_players = 500

// Joins the game and addresses every parcel. Returns whom they're addressed to.
fn play(player: web.Client, game: Str) -> List<Int> {
  join(player, game).map(parcel => {
    to = parcel.acquaintances[0].person.id
    address(player, game, parcel, to)
    to
  })
}

// One day a week with 12 times, which is closed for the next 100 weeks.
fn largest_timetable(monday: Date) -> Text {
  json.object()
    .put("zone", "Europe/London")
    .put("days", ["mon"])
    .put("times", List.filled_by(12, at => "{(at + 8).zero_pad(2)}:00"))
    .put(
      "closed",
      List.filled_by(100, week => Date.from_day_number(monday.day_number() + 7 * week)),
    )
    .finish()
}

fn main() {
  var server = start()
  mailroom = log_in("mailroom")
  game = open_game(mailroom, `{"name":"Large","parcels":6,"rounds":200}`)
  players = List.filled_by(max_players, number => sign_up(mailroom, "player{number}"))
  chosen = players.map(player => play(player, game))
  latecomer = sign_up(mailroom, "latecomer")
  if latecomer.send("/games/{game}/players", web.Request { method: "POST" }).status() != some(409) {
    panic("a full game took another player")
  }

  if latecomer.get_json<Game>("/games/{game}").takes_players {
    panic("a full game says that it takes players")
  }

  // The round, the timetable and the pause are really on the disk.
  call_round(mailroom, game, 1)
  monday = time.date(Clock.now()).monday()
  replacement = web.Request { method: "PUT", body: :json(largest_timetable(monday)) }
  _ = mailroom.request("/games/{game}/timetable", replacement)
  _ = mailroom.request("/games/{game}/pause", web.Request { method: "PUT" })
  kill(server)
  server = start()
  if not mailroom.get_json<Schedule>("/games/{game}").paused { panic("the pause was lost") }
  _ = mailroom.request("/games/{game}/pause", web.Request { method: "DELETE" })
  schedule = mailroom.get_json<Schedule>("/games/{game}").schedule
  if schedule.size != 199 or time.days_between(monday, time.date(schedule[0].at)) != 700 {
    panic("the schedule isn't the timetable's")
  }

  for at, player in players {
    holders = parcels(player, game).map(parcel => parcel.holder.id)
    if holders.size != 6 or holders != chosen[at] { panic("a parcel isn't where it was sent") }
  }

  if ranked_names(mailroom, game).size != max_players {
    panic("a player is missing from the standings")
  }

  // Removing an account frees its seat.
  _ = mailroom.request("/accounts/player0", web.Request { method: "DELETE" })
  poll("a removed player kept their seat", () => ranked_names(mailroom, game).size < max_players)
  _ = play(latecomer, game)
  _ = mailroom.request("/games/{game}", web.Request { method: "DELETE" })

  // Rounds come by the real clock too.
  _ = open_game(mailroom, `{"name":"Quick","round_seconds":1}`)
  poll("the game made no rounds", () => newest_game(mailroom).round >= 2)
  stop_cleanly(server)
}
