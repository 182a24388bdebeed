// What a player is shown of a parcel. These types are all that leaves the server about a firm.
import json { Json }
import ./description { Description }
import ./firm { Firm, Person, PersonId, Tie, ties }
import ./game { Game }
import ./parcel { Parcel }
import ./traffic { Traffic }

// Who someone is, without whom they know.
pub data Card is Json {
  id: PersonId,
  name: Text,
  role: Text,
  team: Text,
  department: Text,
  floor: Int,
  club: Text,
  former_employer: Text,
}

spec fn Card.is_of(self, person: Person) -> Bool {
  @name == person.name
    and @role == person.role
    and @team == person.team
    and @department == person.department
    and @floor == person.floor
    and @club == person.club
    and @former_employer == person.former_employer
}

pub fn card(firm: Firm, id: PersonId) -> Card {
  require id < firm.people.size

  claim result.id == id and result.is_of(firm.people[id])

  person = firm.people[id]
  Card {
    id,
    name: person.name,
    role: person.role,
    team: person.team,
    department: person.department,
    floor: person.floor,
    club: person.club,
    former_employer: person.former_employer,
  }
}

// `shares` is what they have in common with the holder, and `hold` is how many rounds they'd sit
// on the parcel if it reached them in the next one.
pub data Acquaintance { person: Card, shares: List<Tie>, hold: Int }

pub data StopView { person: Card, round: Int }

pub type Status = traveling | delivered | undelivered

// Only a parcel that's still traveling has acquaintances to choose from, and only one that was
// delivered has its shortest chain.
pub data ParcelView {
  number: Int,
  status: Status,
  description: Text,
  hints: Description,
  shortest_handoffs: Int,
  holder: Card,
  ready_in_round: Int?,
  ready_at: Moment?,
  addressed_to: PersonId?,
  acquaintances: List<Acquaintance>,
  route: List<StopView>,
  shortest_chain: List<Card>?,
}

pub ParcelView is Json { writes_null = true }

pub fn view_parcel(
  game: Game,
  firm: Firm,
  traffic: Traffic,
  number: Int,
  parcel: Parcel,
) -> ParcelView {
  claim result.number == number and result.holder == card(firm, parcel.holder())
  claim (result.status is :delivered) == parcel.is_delivered()
  claim (result.status is :traveling)
    == (not parcel.is_delivered() and game.round < game.last_round)

  // What it says of the recipient is this parcel's own.
  claim result.hints == parcel.description() and result.description == result.hints.sentence()
  claim result.shortest_handoffs == parcel.shortest_length()

  // While it travels, it offers everyone whom the holder knows, and nobody else.
  claim result.acquaintances.map(other => other.person.id)
    == if result.status is :traveling { firm.people[parcel.holder()].knows } else { [] }
  claim every other in result.acquaintances {
    other.person == card(firm, other.person.id)
      and other.hold == traffic.hold(firm, other.person.id)
  }

  claim if result.status is :traveling {
    result.addressed_to == parcel.next
      and result.ready_in_round is some(round)
      and round == parcel.stop().arrived + parcel.stop().hold + 1
  }

  claim (result.ready_at is not none)
    == (result.status is :traveling
      and not game.is_paused
      and parcel.stop().arrived + parcel.stop().hold < game.last_round)

  claim result.route.size == parcel.route.size and every i, stop in parcel.route {
    result.route[i].person == card(firm, stop.person) and result.route[i].round == stop.arrived
  }

  claim (result.shortest_chain is not none) == parcel.is_delivered()
  claim if result.shortest_chain is some(chain) {
    parcel.revealed_chain() == some(chain.map(person => person.id))
      and every person in chain { person == card(firm, person.id) }
  }

  status: Status = if parcel.is_delivered() {
    :delivered
  } else if game.is_over() {
    :undelivered
  } else {
    :traveling
  }

  is_traveling = status is :traveling
  ParcelView {
    number,
    status,
    description: parcel.description().sentence(),
    hints: parcel.description(),
    shortest_handoffs: parcel.shortest_length(),
    holder: card(firm, parcel.holder()),
    ready_in_round: if is_traveling { parcel.stop().ready_round() } else { none },
    ready_at: if is_traveling { game.first_time_from(parcel.stop().ready_round()) } else { none },
    addressed_to: if is_traveling { parcel.next } else { none },
    acquaintances: if is_traveling { acquaintances(firm, traffic, parcel.holder()) } else { [] },
    route: parcel.route.map(stop => StopView {
      person: card(firm, stop.person),
      round: stop.arrived,
    }),
    shortest_chain: parcel.revealed_chain().map(chain => chain.map(id => card(firm, id))),
  }
}

fn acquaintances(firm: Firm, traffic: Traffic, holder: PersonId) -> List<Acquaintance> {
  firm.people[holder].knows.map(id => Acquaintance {
    person: card(firm, id),
    shares: ties(firm.people[holder], firm.people[id]),
    hold: traffic.hold(firm, id),
  })
}

// `known_by` is those of the player's holders who know this person, which is the way back to them.
pub data Contact is Json { person: Card, known_by: List<PersonId> }

// Everyone whom these parcels have uncovered: their holders, past and present, and whoever those
// know.
pub fn contacts(firm: Firm, parcels: [Parcel]) -> List<Contact> {
  // It lists all of those people and nobody else, in an order that gives nothing away.
  claim result.map(contact => Int(contact.person.id)) == uncovered(firm, parcels, firm.people.size)
  claim every contact in result { contact.is_right(firm, parcels) }

  holders = holders_of(parcels)
  var found = List<Contact>()
  for id, known_by in known_by_each(firm, holders) {
    invariant found.map(contact => Int(contact.person.id)) == uncovered(firm, parcels, id)
    invariant every contact in found { contact.is_right(firm, parcels) }

    prove known_by.map(other => Int(other)) == holders_who_know(firm, parcels, id)
    if holders.has(id) or not known_by.is_empty() {
      found.push(Contact { person: card(firm, id), known_by })
    }
  }

  found
}

pub spec fn has_held(parcels: [Parcel], person: Int) -> Bool {
  any parcel in parcels {
    any stop in parcel.route { stop.person == person }
  }
}

pub spec fn holders_who_know(firm: Firm, parcels: [Parcel], person: Int) -> [Int] {
  range_list(0, firm.people.size).filter(id => has_held(parcels, id) and firm.knows(id, person))
}

// The ids under `below` that these parcels have uncovered, in order.
pub spec fn uncovered(firm: Firm, parcels: [Parcel], below: Int) -> [Int] {
  range_list(0, below)
    .filter(id => has_held(parcels, id) or holders_who_know(firm, parcels, id).size > 0)
}

pub spec fn Contact.is_right(self, firm: Firm, parcels: [Parcel]) -> Bool {
  @person.id < firm.people.size
    and @person.is_of(firm.people[@person.id])
    and @known_by.map(other => Int(other)) == holders_who_know(firm, parcels, @person.id)
}

fn holders_of(parcels: [Parcel]) -> Set<PersonId> {
  claim every person: PersonId { result.has(person) == has_held(parcels, person) }

  var holders = Set<PersonId>()
  for parcel in parcels {
    for stop in parcel.route { holders.add(stop.person) }
  }

  holders
}

// The holders with ids under `below` who know this person, in order.
spec fn knowers(firm: Firm, holders: Set<PersonId>, person: Int, below: Int) -> [Int] {
  range_list(0, below).filter(id => holders.has(id) and firm.knows(id, person))
}

// For each person in the firm, which of these holders know them. It never looks at whom anyone else
// knows, since that's still secret.
fn known_by_each(firm: Firm, holders: Set<PersonId>) -> List<List<PersonId>> {
  claim result.size == firm.people.size
  claim every id in 0..result.size {
    result[id].map(other => Int(other)) == knowers(firm, holders, id, firm.people.size)
  }

  var known_by = List.filled(firm.people.size, List<PersonId>())
  for holder, person in firm.people {
    invariant every id in 0..known_by.size {
      known_by[id].map(other => Int(other)) == knowers(firm, holders, id, holder)
    }

    if not holders.has(holder) { continue }
    spec before = known_by
    prove every id in 0..known_by.size { not before[id].has(holder) }
    for at, other in person.knows {
      invariant known_by.size == before.size
      invariant every id in 0..known_by.size {
        known_by[id] == if person.knows[..at].has(id) { before[id] + [holder] } else { before[id] }
      }

      known_by[other].push_unique(holder)
    }
  }

  known_by
}
