// Finds the way between two of a player's contacts. It's given only those contacts, and never the
// firm, since a way through the whole firm would show strangers and give away a parcel's chain.
import ./contacts { Contact }
import ./firm { PersonId }
import ./views { Card }

// The contacts show that one of these two knows the other.
pub spec fn are_linked(contacts: [Contact], a: PersonId, b: PersonId) -> Bool {
  any contact in contacts {
    (contact.person.id == a and contact.known_by.has(b))
      or (contact.person.id == b and contact.known_by.has(a))
  }
}

pub spec fn is_way(contacts: [Contact], way: [PersonId], from: PersonId, to: PersonId) -> Bool {
  way.size >= 1
    and way[0] == from
    and way[way.size - 1] == to
    and every i in 1..way.size { are_linked(contacts, way[i - 1], way[i]) }
}

// It's shorter than the other, or else as long, with the lower id wherever the two part.
pub spec fn is_as_good(way: [PersonId], other: [PersonId]) -> Bool {
  way.size < other.size
    or (way.size == other.size and every i in 1..way.size {
      if way[i - 1] == other[i - 1] { way[i] <= other[i] }
    })
}

// Returns the best way that these contacts show, or none if they show no way at all.
pub fn find_way(contacts: [Contact], from: PersonId, to: PersonId) -> List<Card>? {
  claim if result is some(way) {
    is_way(contacts, way.map(person => person.id), from, to) and every person in way {
      any contact in contacts { contact.person == person }
    }
  }

  claim every other: List<PersonId> {
    if is_way(contacts, other, from, to) {
      result is some(way) and is_as_good(way.map(person => person.id), other)
    }
  }

  links = links_between(contacts)
  distances = distances_to(links, to)
  prove every other: List<PersonId> {
    if is_way(contacts, other, from, to) { is_no_shortcut(distances, other) }
  } by {
    if is_way(contacts, other, from, to) { no_way_beats_the_distance(links, distances, other) }
  }

  way = try walk_down(links, distances, from)
  cards = way.map(id => card_of(contacts, id))
  prove cards.map(person => person.id) == way
  cards
}

// Goes to the lowest id that's a handoff nearer, until the distance is 0.
fn walk_down(links: Links, distances: Map<PersonId, Int>, from: PersonId) -> List<PersonId>? {
  proved require every _, distance in distances { distance >= 0 }

  claim (result is not none) == distances.has(from)
  claim if result is some(way) {
    way.size >= 1 and way[0] == from and goes_down(links, distances, way, way.size - 1)
  }

  length = try distances.get(from)
  var way: List<PersonId> = [from]
  for step in 0..length {
    invariant way.size == step + 1 and way[0] == from and goes_down(links, distances, way, length)

    nearer = links.of(way[step]).filter(other => distances.get(other) == length - step - 1)
    way.push(nearer.min() else panic("everyone in reach is linked to someone nearer"))
  }

  way
}

spec fn goes_down(
  links: Links,
  distances: Map<PersonId, Int>,
  way: [PersonId],
  length: Int,
) -> Bool {
  (every i in 0..way.size {
    distances.get(way[i]) is some(distance) and distance == length - i
  })
    and every i in 1..way.size {
      links.of(way[i - 1]).has(way[i]) and every other in links.of(way[i - 1]) {
        if distances.get(other) == distances.get(way[i]) { way[i] <= other }
      }
    }
}

fn card_of(contacts: [Contact], id: PersonId) -> Card {
  contacts.first_where(contact => contact.person.id == id)?.person
    else panic("everyone on a way is a contact")
}

type Links { by_person: Map<PersonId, List<PersonId>> = Map() }

fn Links.of(self, person: PersonId) -> List<PersonId> { @by_person.get(person) else [] }

fn Links.add(edit self, from: PersonId, to: PersonId) {
  claim every a: PersonId {
    every b: PersonId {
      @of(a).has(b) == ((old self).of(a).has(b) or (a == from and b == to))
    }
  }

  @by_person.get_or_insert(from, []).push(to)
}

// Acquaintance is mutual, so a contact also leads back to each holder who knows them.
fn links_between(contacts: [Contact]) -> Links {
  claim every a: PersonId {
    every b: PersonId { result.of(a).has(b) == are_linked(contacts, a, b) }
  }

  var links = Links {}
  for at, contact in contacts {
    invariant every a: PersonId {
      every b: PersonId { links.of(a).has(b) == are_linked(contacts[..at], a, b) }
    }

    id = contact.person.id
    for done, holder in contact.known_by {
      invariant every a: PersonId {
        every b: PersonId {
          links.of(a).has(b)
            == (are_linked(contacts[..at], a, b)
              or (a == id and contact.known_by[..done].has(b))
              or (b == id and contact.known_by[..done].has(a)))
        }
      }

      links.add(holder, id)
      links.add(id, holder)
    }
  }

  links
}

// Whoever is linked to this person is in reach, and at most one handoff farther.
spec fn is_explored(
  links: Links,
  distances: Map<PersonId, Int>,
  person: PersonId,
  distance: Int,
) -> Bool {
  every other in links.of(person) { distances.get(other) is some(far) and far <= distance + 1 }
}

// How many handoffs each person is from the goal. It leaves out those who can't reach it.
fn distances_to(links: Links, goal: PersonId) -> Map<PersonId, Int> {
  claim result.get(goal) == 0
  claim every id, distance in result {
    (distance > 0 or id == goal) and is_explored(links, result, id, distance)
  }

  var distances = Map<PersonId, Int>(), farthest: List<PersonId> = [goal], distance = 0
  distances[goal] = 0
  while not farthest.is_empty() {
    invariant distances.get(goal) == 0 and distance >= 0
    invariant every id, far in distances {
      (far > 0 or id == goal)
        and far <= distance
        and if far == distance { farthest.has(id) } else { is_explored(links, distances, id, far) }
    }

    distance += 1
    farthest = add_new(edit distances, farthest.flat_map(id => links.of(id)), distance)
  }

  distances
}

// Gives this distance to those of the people who have none yet, and returns them.
fn add_new(
  edit distances: Map<PersonId, Int>,
  people: [PersonId],
  distance: Int,
) -> List<PersonId> {
  claim every id: PersonId {
    result.has(id) == (people.has(id) and not (old distances).has(id))
      and distances.get(id) == if result.has(id) { some(distance) } else { (old distances).get(id) }
  }

  var added = List<PersonId>()
  for id in people {
    if distances.has(id) { continue }
    distances[id] = distance
    added.push(id)
  }

  added
}

// Nobody on this way is farther from the goal than the handoffs that it has left.
spec fn is_no_shortcut(distances: Map<PersonId, Int>, way: [PersonId]) -> Bool {
  every i in 0..way.size {
    distances.get(way[i]) is some(distance) and distance < way.size - i
  }
}

proof fn no_way_beats_the_distance(links: Links, distances: Map<PersonId, Int>, way: [PersonId]) {
  require every id, distance in distances { is_explored(links, distances, id, distance) }
  require way.size >= 1, distances.get(way[way.size - 1]) == 0
  require every i in 1..way.size { links.of(way[i]).has(way[i - 1]) }

  claim is_no_shortcut(distances, way)

  if way.size > 1 { no_way_beats_the_distance(links, distances, way[1..]) }
}
