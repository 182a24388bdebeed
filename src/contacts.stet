// Works out a player's contacts, who are the people whom their parcels have uncovered.
import json { Json }
import ./firm { Firm, PersonId }
import ./parcel { Parcel }
import ./views { Card, card }

// `known_by` is those of the player's holders who know this person, which is the way back to them.
pub data Contact is Json { person: Card, known_by: List<PersonId> }

// Everyone whom these parcels have uncovered: their holders, past and present, and whoever those
// know.
pub fn contacts(firm: Firm, parcels: [Parcel]) -> List<Contact> {
  // It lists all of those people and nobody else, in an order that gives nothing away.
  claim result.map(contact => Int(contact.person.id)) == uncovered(firm, parcels, firm.people.size)
  claim every contact in result { contact.is_right(firm, parcels) }

  holders = holders_of(parcels)
  var found = List<Contact>()
  for id, known_by in known_by_each(firm, holders) {
    invariant found.map(contact => Int(contact.person.id)) == uncovered(firm, parcels, id)
    invariant every contact in found { contact.is_right(firm, parcels) }

    prove known_by.map(other => Int(other)) == holders_who_know(firm, parcels, id)
    if holders.has(id) or not known_by.is_empty() {
      found.push(Contact { person: card(firm, id), known_by })
    }
  }

  found
}

pub spec fn has_held(parcels: [Parcel], person: Int) -> Bool {
  any parcel in parcels {
    any stop in parcel.route { stop.person == person }
  }
}

pub spec fn holders_who_know(firm: Firm, parcels: [Parcel], person: Int) -> [Int] {
  range_list(0, firm.people.size).filter(id => has_held(parcels, id) and firm.knows(id, person))
}

// The ids under `below` that these parcels have uncovered, in order.
pub spec fn uncovered(firm: Firm, parcels: [Parcel], below: Int) -> [Int] {
  range_list(0, below)
    .filter(id => has_held(parcels, id) or holders_who_know(firm, parcels, id).size > 0)
}

pub spec fn Contact.is_right(self, firm: Firm, parcels: [Parcel]) -> Bool {
  @person.id < firm.people.size
    and @person.is_of(firm.people[@person.id])
    and @known_by.map(other => Int(other)) == holders_who_know(firm, parcels, @person.id)
}

fn holders_of(parcels: [Parcel]) -> Set<PersonId> {
  claim every person: PersonId { result.has(person) == has_held(parcels, person) }

  var holders = Set<PersonId>()
  for parcel in parcels {
    for stop in parcel.route { holders.add(stop.person) }
  }

  holders
}

// The holders with ids under `below` who know this person, in order.
spec fn knowers(firm: Firm, holders: Set<PersonId>, person: Int, below: Int) -> [Int] {
  range_list(0, below).filter(id => holders.has(id) and firm.knows(id, person))
}

// For each person in the firm, which of these holders know them. It never looks at whom anyone else
// knows, since that's still secret.
fn known_by_each(firm: Firm, holders: Set<PersonId>) -> List<List<PersonId>> {
  claim result.size == firm.people.size
  claim every id in 0..result.size {
    result[id].map(other => Int(other)) == knowers(firm, holders, id, firm.people.size)
  }

  var known_by = List.filled(firm.people.size, List<PersonId>())
  for holder, person in firm.people {
    invariant every id in 0..known_by.size {
      known_by[id].map(other => Int(other)) == knowers(firm, holders, id, holder)
    }

    if not holders.has(holder) { continue }
    spec before = known_by
    prove every id in 0..known_by.size { not before[id].has(holder) }
    for at, other in person.knows {
      invariant known_by.size == before.size
      invariant every id in 0..known_by.size {
        known_by[id] == if person.knows[..at].has(id) { before[id] + [holder] } else { before[id] }
      }

      known_by[other].push_unique(holder)
    }
  }

  known_by
}
