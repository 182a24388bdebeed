// Finds the way between two of a player's contacts. It's given only those contacts, and never the
// firm, since a way through the whole firm would show strangers and give away a parcel's chain.
import ./firm { PersonId }
import ./views { Card, Contact }

// The way with the fewest handoffs, and among those, the one with the lowest id where they first
// differ. Returns none if these contacts don't show one.
pub fn find_way(contacts: [Contact], from: PersonId, to: PersonId) -> List<Card>? {
  links = links_between(contacts)
  distances = distances_to(links, to)
  var left = try distances.get(from), way: List<PersonId> = [from], holder = from
  while left > 0 {
    left -= 1
    holder = links.of(holder).filter(other => distances.get(other) == left).min()
      else panic("everyone in reach is linked to someone nearer")
    way.push(holder)
  }

  way.map(id => card_of(contacts, id))
}

fn card_of(contacts: [Contact], id: PersonId) -> Card {
  contacts.first_where(contact => contact.person.id == id)?.person
    else panic("everyone on a way is a contact")
}

type Links { by_person: Map<PersonId, List<PersonId>> = Map() }

fn Links.of(self, person: PersonId) -> List<PersonId> { @by_person.get(person) else [] }

// Acquaintance is mutual, so a contact also leads back to each holder who knows them.
fn links_between(contacts: [Contact]) -> Links {
  var links = Links {}
  for contact in contacts {
    for holder in contact.known_by {
      links.by_person.get_or_insert(holder, []).push(contact.person.id)
      links.by_person.get_or_insert(contact.person.id, []).push(holder)
    }
  }

  links
}

// How many handoffs each person is from the goal. It leaves out those who can't reach it.
fn distances_to(links: Links, goal: PersonId) -> Map<PersonId, Int> {
  var distances = Map<PersonId, Int>(), farthest: List<PersonId> = [goal], distance = 0
  distances[goal] = 0
  while not farthest.is_empty() {
    distance += 1
    var next = List<PersonId>()
    for person in farthest {
      for other in links.of(person) {
        if distances.has(other) { continue }
        distances[other] = distance
        next.push(other)
      }
    }

    farthest = next
  }

  distances
}
