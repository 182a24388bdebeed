// Starts the built server on data from before there were invitations.
//
// The program of commit 4cb7904 saved before_invitations/, with its firm cut down to eight people.
// Dee signed up with no code, and then she and the mailroom joined a game.
import exec
import io
import json { Json }
import web
import ./built { enter, start, wait_until }

data Game is Json { id: Text }
data Games is Json { games: List<Game> }
data Card { id: Int }
data Acquaintance { person: Card }

data Parcel is Json {
  number: Int,
  description: Text,
  holder: Card,
  acquaintances: List<Acquaintance>,
  addressed_to: Int?,
}

data Hand is Json { parcels: List<Parcel> }
data Standing { name: Text }
data Standings is Json { standings: List<Standing> }
data Refusal is Json { error: Text }

const old_files = embed "before_invitations/"

// `dealt` is each parcel's holder and description, as the old program showed them.
fn check_hand(player: web.Client, game: Str, dealt: List<(Int, Text)>) {
  parcels = player.get_json<Hand>("/games/{game}/parcels").parcels
  if parcels.map(parcel => (parcel.holder.id, parcel.description)) != dealt {
    panic("a hand isn't as it was dealt")
  }

  for parcel in parcels {
    to = parcel.acquaintances[0].person.id
    request = web.Request { method: "PUT", body: :json(json.object().put("to", to).finish()) }
    reply = player.request("/games/{game}/parcels/{parcel.number}/address", request)
    if reply.parse_json<Parcel>().addressed_to != to { panic("a parcel wasn't addressed") }
  }
}

fn main() {
  io.make_folders("data")
  for (name, bytes) in old_files { io.save("data/{name}", bytes) }
  var server = start()

  (dee, mailroom) = (enter("login", "dee"), enter("login", "mailroom"))
  game = dee.get_json<Games>("/games").games[0].id
  check_hand(dee, game, [
    (3, "A proofreader in Stationery on floor 1, who is in the quiz club."),
    (3, "A typist in Accounts on floor 8, who is in the film club."),
  ])
  check_hand(mailroom, game, [
    (5, "A team lead in Legal on floor 3, who is in the fossil club."),
    (7, "A team lead in Exports on floor 4, who is in the drama club."),
  ])

  // Even where it's seated, the mailroom isn't told `already_joined`.
  for id in [game, mailroom.post_json<Game>("/games", `{"name":"New post"}`).id] {
    :response(reply) =
      mailroom.send("/games/{id}/players", web.Request { method: "POST" }) else panic("no reply")
    if reply.status != 403 or json.decode<Refusal>(reply.body).error != "mailroom_cannot_play" {
      panic("the mailroom wasn't refused a seat")
    }
  }

  // Its hand goes when it's replaced.
  _ = exec.stop(server, :kill, 0s)
  server = start("post")
  wait_until("a replaced mailroom kept its seat", () => {
    dee.get_json<Standings>("/games/{game}/standings").standings == [Standing { name: "dee" }]
  })

  if exec.stop(server, :term, 10s) is not :exited(0) { panic("the server didn't stop cleanly") }
}
