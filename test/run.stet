// Plays the largest game on the built server, with real sockets, files and time.
import exec
import json { Json }
import time { Date }
import web
import ./built { enter, start, wait_until }

data Invitation is Json { code: Text }
data Game is Json { id: Text, round: Int, takes_players: Bool }
data Games is Json { games: List<Game> }
data Scheduled { at: Moment }
data Schedule is Json { paused: Bool, schedule: List<Scheduled> }
data Card { id: Int }
data Acquaintance { person: Card }
data Parcel { number: Int, holder: Card, acquaintances: List<Acquaintance> }
data Hand is Json { parcels: List<Parcel> }
data Standing { name: Text }
data Standings is Json { standings: List<Standing> }

const max_players = 500

fn sign_up(mailroom: web.Client, name: Str) -> web.Client {
  body = json.object().put("name", name).finish()
  enter("join", name, mailroom.post_json<Invitation>("/invitations", body).code)
}

// Joins the game and addresses every parcel. Returns whom they're addressed to.
fn play(player: web.Client, game: Str) -> List<Int> {
  player.post_json<Hand>("/games/{game}/players", `{}`).parcels.map(parcel => {
    to = parcel.acquaintances[0].person.id
    request = web.Request { method: "PUT", body: :json(json.object().put("to", to).finish()) }
    _ = player.request("/games/{game}/parcels/{parcel.number}/address", request)
    to
  })
}

// One day a week with 12 times, which is closed for the next 100 weeks.
fn largest_timetable(monday: Date) -> Text {
  json.object()
    .put("zone", "Europe/London")
    .put("days", ["mon"])
    .put("times", List.filled_by(12, at => "{(at + 8).zero_pad(2)}:00"))
    .put(
      "closed",
      List.filled_by(100, week => Date.from_day_number(monday.day_number() + 7 * week)),
    )
    .finish()
}

fn main() {
  var server = start()
  mailroom = enter("login", "mailroom")
  game = mailroom.post_json<Game>("/games", `{"name":"Large","parcels":6,"rounds":200}`).id
  players = List.filled_by(max_players, number => sign_up(mailroom, "player{number}"))
  chosen = players.map(player => play(player, game))
  latecomer = sign_up(mailroom, "latecomer")
  if latecomer.send("/games/{game}/players", web.Request { method: "POST" }).status() != some(409) {
    panic("a full game took another player")
  }

  if latecomer.get_json<Game>("/games/{game}").takes_players {
    panic("a full game says that it takes players")
  }

  // The round, the timetable and the pause are really on the disk.
  _ = mailroom.post_json<Game>("/games/{game}/rounds", `{"round":1}`)
  monday = time.date(Clock.now()).monday()
  replacement = web.Request { method: "PUT", body: :json(largest_timetable(monday)) }
  _ = mailroom.request("/games/{game}/timetable", replacement)
  _ = mailroom.request("/games/{game}/pause", web.Request { method: "PUT" })
  _ = exec.stop(server, :kill, 0s)
  server = start()
  if not mailroom.get_json<Schedule>("/games/{game}").paused { panic("the pause was lost") }
  _ = mailroom.request("/games/{game}/pause", web.Request { method: "DELETE" })
  schedule = mailroom.get_json<Schedule>("/games/{game}").schedule
  if schedule.size != 199 or time.days_between(monday, time.date(schedule[0].at)) != 700 {
    panic("the schedule isn't the timetable's")
  }

  for at, player in players {
    holders = player.get_json<Hand>("/games/{game}/parcels").parcels.map(parcel => parcel.holder.id)
    if holders.size != 6 or holders != chosen[at] { panic("a parcel isn't where it was sent") }
  }

  standings = mailroom.get_json<Standings>("/games/{game}/standings").standings
  if standings.size != max_players { panic("a player is missing from the standings") }

  // Removing an account frees its seat.
  _ = mailroom.request("/accounts/player0", web.Request { method: "DELETE" })
  wait_until(
    "a removed player kept their seat",
    () => mailroom.get_json<Standings>("/games/{game}/standings").standings.size < max_players,
  )
  _ = play(latecomer, game)
  _ = mailroom.request("/games/{game}", web.Request { method: "DELETE" })

  // Rounds come by the real clock too.
  _ = mailroom.post_json<Game>("/games", `{"name":"Quick","round_seconds":1}`)
  wait_until(
    "the game made no rounds",
    () => mailroom.get_json<Games>("/games").games[0].round >= 2,
  )

  if exec.stop(server, :term, 10s) is not :exited(0) { panic("the server didn't stop cleanly") }
}
