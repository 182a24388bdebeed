// What a player is shown of a parcel and of a person. These types, and the `Contact` of
// contacts.stet, are all that leaves the server about a firm.
import json { Json }
import ./description { Description }
import ./firm { Firm, Person, PersonId, Tie, ties }
import ./game { Game }
import ./parcel { Parcel }
import ./traffic { Traffic }

// Who someone is, without whom they know.
pub data Card is Json {
  id: PersonId,
  name: Text,
  role: Text,
  team: Text,
  department: Text,
  floor: Int,
  club: Text,
  former_employer: Text,
}

pub spec fn Card.is_of(self, person: Person) -> Bool {
  @name == person.name
    and @role == person.role
    and @team == person.team
    and @department == person.department
    and @floor == person.floor
    and @club == person.club
    and @former_employer == person.former_employer
}

pub fn card(firm: Firm, id: PersonId) -> Card {
  require id < firm.people.size

  claim result.id == id and result.is_of(firm.people[id])

  person = firm.people[id]
  Card {
    id,
    name: person.name,
    role: person.role,
    team: person.team,
    department: person.department,
    floor: person.floor,
    club: person.club,
    former_employer: person.former_employer,
  }
}

// `shares` is what they have in common with the holder, and `hold` is how many rounds they'd sit
// on the parcel if it reached them in the next one.
pub data Acquaintance { person: Card, shares: List<Tie>, hold: Int }

pub data StopView { person: Card, round: Int }

pub type Status = traveling | delivered | undelivered

// Only a parcel that's still traveling has acquaintances to choose from, and only one that was
// delivered has its shortest chain.
pub data ParcelView {
  number: Int,
  status: Status,
  description: Text,
  hints: Description,
  shortest_handoffs: Int,
  holder: Card,
  ready_in_round: Int?,
  ready_at: Moment?,
  addressed_to: PersonId?,
  acquaintances: List<Acquaintance>,
  route: List<StopView>,
  shortest_chain: List<Card>?,
}

pub ParcelView is Json { writes_null = true }

pub fn view_parcel(
  game: Game,
  firm: Firm,
  traffic: Traffic,
  number: Int,
  parcel: Parcel,
) -> ParcelView {
  claim result.number == number and result.holder == card(firm, parcel.holder())
  claim (result.status is :delivered) == parcel.is_delivered()
  claim (result.status is :traveling)
    == (not parcel.is_delivered() and game.round < game.last_round)

  // What it says of the recipient is this parcel's own.
  claim result.hints == parcel.description() and result.description == result.hints.sentence()
  claim result.shortest_handoffs == parcel.shortest_length()

  // While it travels, it offers everyone whom the holder knows, and nobody else.
  claim result.acquaintances.map(other => other.person.id)
    == if result.status is :traveling { firm.people[parcel.holder()].knows } else { [] }
  claim every other in result.acquaintances {
    other.person == card(firm, other.person.id)
      and other.hold == traffic.hold(firm, other.person.id)
  }

  claim if result.status is :traveling {
    result.addressed_to == parcel.next
      and result.ready_in_round is some(round)
      and round == parcel.stop().arrived + parcel.stop().hold + 1
  }

  claim (result.ready_at is not none)
    == (result.status is :traveling
      and not game.is_paused
      and parcel.stop().arrived + parcel.stop().hold < game.last_round)

  claim result.route.size == parcel.route.size and every i, stop in parcel.route {
    result.route[i].person == card(firm, stop.person) and result.route[i].round == stop.arrived
  }

  claim (result.shortest_chain is not none) == parcel.is_delivered()
  claim if result.shortest_chain is some(chain) {
    parcel.revealed_chain() == some(chain.map(person => person.id))
      and every person in chain { person == card(firm, person.id) }
  }

  status: Status = if parcel.is_delivered() {
    :delivered
  } else if game.is_over() {
    :undelivered
  } else {
    :traveling
  }

  is_traveling = status is :traveling
  ParcelView {
    number,
    status,
    description: parcel.description().sentence(),
    hints: parcel.description(),
    shortest_handoffs: parcel.shortest_length(),
    holder: card(firm, parcel.holder()),
    ready_in_round: if is_traveling { parcel.stop().ready_round() } else { none },
    ready_at: if is_traveling { game.first_time_from(parcel.stop().ready_round()) } else { none },
    addressed_to: if is_traveling { parcel.next } else { none },
    acquaintances: if is_traveling { acquaintances(firm, traffic, parcel.holder()) } else { [] },
    route: parcel.route.map(stop => StopView {
      person: card(firm, stop.person),
      round: stop.arrived,
    }),
    shortest_chain: parcel.revealed_chain().map(chain => chain.map(id => card(firm, id))),
  }
}

fn acquaintances(firm: Firm, traffic: Traffic, holder: PersonId) -> List<Acquaintance> {
  firm.people[holder].knows.map(id => Acquaintance {
    person: card(firm, id),
    shares: ties(firm.people[holder], firm.people[id]),
    hold: traffic.hold(firm, id),
  })
}
