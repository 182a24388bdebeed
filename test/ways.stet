// Asks the built server for ways, after six parcels have wandered through the longest game.
import json { Json }
import web
import ./api { Card, Parcel, address, call_round, join, log_in, open_game, parcels, sign_up }
import ./built { start, stop_cleanly }

data Contact { person: Card, known_by: List<Int> }
data Contacts is Json { contacts: List<Contact> }
data Way is Json { way: List<Card>? }

fn traveling(player: web.Client, game: Str) -> List<Parcel> {
  parcels(player, game).filter(parcel => parcel.status == "traveling")
}

// Makes all but the last round, sending each parcel to someone new and idle where it can.
fn wander(mailroom: web.Client, player: web.Client, game: Str) {
  var holders = Set<Int>()
  for round in 1..200 {
    for parcel in traveling(player, game) {
      holders.add(parcel.holder.id)
      next = parcel.acquaintances.min_by(other => (holders.has(other.person.id), other.hold))
        else panic("everyone knows someone")
      address(player, game, parcel, next.person.id)
    }

    call_round(mailroom, game, round)
  }
}

fn main() {
  server = start()
  mailroom = log_in("mailroom")
  ann = sign_up(mailroom, "ann")
  game = open_game(mailroom, `{"name":"Long","parcels":6,"rounds":200}`)
  _ = join(ann, game)
  wander(mailroom, ann, game)

  contacts = ann.get_json<Contacts>("/games/{game}/contacts").contacts
  var links = Set<(Int, Int)>()
  for contact in contacts {
    for holder in contact.known_by {
      links.extend([(holder, contact.person.id), (contact.person.id, holder)])
    }
  }

  // By now, the parcels have uncovered so much of the firm that their contacts all meet.
  for parcel in traveling(ann, game) {
    for at in 0..contacts.size by 50 {
      to = contacts[at].person
      way = ann.get_json<Way>("/games/{game}/parcels/{parcel.number}/way/{to.id}").way
        else panic("a contact is out of reach")
      if way.first() != parcel.holder or way.last() != to { panic("a way has the wrong ends") }
      for i in 1..way.size {
        if not links.has((way[i - 1].id, way[i].id)) { panic("a way uses a hidden link") }
      }
    }
  }

  stop_cleanly(server)
}
