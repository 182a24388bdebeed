// Starts the built server on data from before there were invitations.
//
// The program of commit 4cb7904 saved before_invitations/, with its firm cut down to eight people.
// Dee signed up with no code, and then she and the mailroom joined a game.
import json { Json }
import web
import ./api { address, log_in, newest_game, open_game, parcels, ranked_names }
import ./built { kill, poll, start, stop_cleanly, unpack_older_data }

data Refusal is Json { error: Text }

const old_files = embed "before_invitations/"

// `dealt` is each parcel's holder and description, as the old program showed them.
fn check_hand(player: web.Client, game: Str, dealt: List<(Int, Text)>) {
  hand = parcels(player, game)
  if hand.map(parcel => (parcel.holder.id, parcel.description)) != dealt {
    panic("a hand isn't as it was dealt")
  }

  for parcel in hand {
    address(player, game, parcel, parcel.acquaintances[0].person.id)
  }
}

fn main() {
  unpack_older_data(old_files)
  var server = start()

  (dee, mailroom) = (log_in("dee"), log_in("mailroom"))
  game = newest_game(dee).id
  check_hand(dee, game, [
    (3, "A proofreader in Stationery on floor 1, who is in the quiz club."),
    (3, "A typist in Accounts on floor 8, who is in the film club."),
  ])
  check_hand(mailroom, game, [
    (5, "A team lead in Legal on floor 3, who is in the fossil club."),
    (7, "A team lead in Exports on floor 4, who is in the drama club."),
  ])

  // Even where it's seated, the mailroom isn't told `already_joined`.
  for id in [game, open_game(mailroom, `{"name":"New post"}`)] {
    :response(reply) =
      mailroom.send("/games/{id}/players", web.Request { method: "POST" }) else panic("no reply")
    if reply.status != 403 or json.decode<Refusal>(reply.body).error != "mailroom_cannot_play" {
      panic("the mailroom wasn't refused a seat")
    }
  }

  // Its hand goes when it's replaced.
  kill(server)
  server = start("post")
  poll("a replaced mailroom kept its seat", () => ranked_names(dee, game) == ["dee"])
  stop_cleanly(server)
}
