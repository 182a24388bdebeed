// What a player is shown of a parcel. These types are all that leaves the server about a firm.
import json { Json }
import ./description { Description }
import ./firm { Firm, PersonId, Tie, ties }
import ./parcel { Parcel }
import ./traffic { Traffic }

// Who someone is, without whom they know.
pub data Card is Json {
  id: PersonId,
  name: Text,
  role: Text,
  team: Text,
  department: Text,
  floor: Int,
  club: Text,
  former_employer: Text,
}

pub fn card(firm: Firm, id: PersonId) -> Card {
  require id < firm.people.size

  person = firm.people[id]
  Card {
    id,
    name: person.name,
    role: person.role,
    team: person.team,
    department: person.department,
    floor: person.floor,
    club: person.club,
    former_employer: person.former_employer,
  }
}

// `shares` is what they have in common with the holder, and `hold` is how many rounds they'd sit
// on the parcel if it reached them in the next one.
pub data Acquaintance { person: Card, shares: List<Tie>, hold: Int }

pub data ParcelView {
  number: Int,
  description: Text,
  hints: Description,
  shortest_handoffs: Int,
  holder: Card,
  ready_in_round: Int,
  addressed_to: PersonId?,
  acquaintances: List<Acquaintance>,
}

pub ParcelView is Json { writes_null = true }

pub fn view_parcel(firm: Firm, traffic: Traffic, number: Int, parcel: Parcel) -> ParcelView {
  ParcelView {
    number,
    description: parcel.description().sentence(),
    hints: parcel.description(),
    shortest_handoffs: parcel.shortest_length(),
    holder: card(firm, parcel.holder()),
    ready_in_round: parcel.stop().ready_round(),
    addressed_to: parcel.next,
    acquaintances: acquaintances(firm, traffic, parcel.holder()),
  }
}

fn acquaintances(firm: Firm, traffic: Traffic, holder: PersonId) -> List<Acquaintance> {
  firm.people[holder].knows.map(id => Acquaintance {
    person: card(firm, id),
    shares: ties(firm.people[holder], firm.people[id]),
    hold: traffic.hold(firm, id),
  })
}
