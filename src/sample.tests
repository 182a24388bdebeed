// Firms for tests.
import random
import ./firm { Firm, Person, PersonId }
import ./invention

pub fn invented_firm(seed: Int) -> Firm {
  var rng = random.new(seed)
  invention.invent_firm(edit rng)
}

// Each person has a floor to themselves, and they're otherwise alike.
pub fn small_firm(size: Size, links: [(PersonId, PersonId)]) -> Firm {
  var people = List.filled_by(size, id => Person {
    name: "Person {id}",
    role: "clerk",
    team: "Legal 1A",
    department: "Legal",
    floor: id + 1,
    club: "chess",
    former_employer: "Otter Ferries",
  })

  for (a, b) in links {
    people[a].knows.push_unique(b)
    people[b].knows.push_unique(a)
  }

  Firm { people }
}

// Each person knows the one before and the one after.
pub fn corridor(size: Size) -> Firm {
  small_firm(size, List.filled_by(size - 1, id => (PersonId(id), PersonId(id + 1))))
}
