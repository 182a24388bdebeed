// Asks the built server for ways, after six parcels have wandered through the longest game.
import exec
import json { Json }
import web
import ./built { enter, start }

data Invitation is Json { code: Text }
data Game is Json { id: Text }
data Card { id: Int }
data Acquaintance { person: Card, hold: Int }
data Parcel { number: Int, status: Text, holder: Card, acquaintances: List<Acquaintance> }
data Hand is Json { parcels: List<Parcel> }
data Contact { person: Card, known_by: List<Int> }
data Contacts is Json { contacts: List<Contact> }
data Way is Json { way: List<Card>? }

fn traveling(player: web.Client, game: Str) -> List<Parcel> {
  hand = player.get_json<Hand>("/games/{game}/parcels")
  hand.parcels.filter(parcel => parcel.status == "traveling")
}

// Makes all but the last round, sending each parcel to someone new and idle where it can.
fn wander(mailroom: web.Client, player: web.Client, game: Str) {
  var holders = Set<Int>()
  for round in 1..200 {
    for parcel in traveling(player, game) {
      holders.add(parcel.holder.id)
      next = parcel.acquaintances.min_by(other => (holders.has(other.person.id), other.hold))
        else panic("everyone knows someone")
      body = json.object().put("to", next.person.id).finish()
      request = web.Request { method: "PUT", body: :json(body) }
      _ = player.request("/games/{game}/parcels/{parcel.number}/address", request)
    }

    _ = mailroom.post_json<Game>("/games/{game}/rounds", json.object().put("round", round).finish())
  }
}

fn main() {
  var server = start()
  mailroom = enter("login", "mailroom")
  ann = enter("join", "ann", mailroom.post_json<Invitation>("/invitations", `{"name":"ann"}`).code)
  game = mailroom.post_json<Game>("/games", `{"name":"Long","parcels":6,"rounds":200}`).id
  _ = ann.post_json<Hand>("/games/{game}/players", `{}`)
  wander(mailroom, ann, game)

  contacts = ann.get_json<Contacts>("/games/{game}/contacts").contacts
  var links = Set<(Int, Int)>()
  for contact in contacts {
    for holder in contact.known_by {
      links.extend([(holder, contact.person.id), (contact.person.id, holder)])
    }
  }

  // By now, the parcels have uncovered so much of the firm that their contacts all meet.
  for parcel in traveling(ann, game) {
    for at in 0..contacts.size by 50 {
      to = contacts[at].person
      way = ann.get_json<Way>("/games/{game}/parcels/{parcel.number}/way/{to.id}").way
        else panic("a contact is out of reach")
      if way.first() != parcel.holder or way.last() != to { panic("a way has the wrong ends") }
      for i in 1..way.size {
        if not links.has((way[i - 1].id, way[i].id)) { panic("a way uses a hidden link") }
      }
    }
  }

  if exec.stop(server, :term, 10s) is not :exited(0) { panic("the server didn't stop cleanly") }
}
