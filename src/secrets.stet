// Proves that what a player is sent doesn't depend on the game's secrets. Nothing calls this code.
// Each proof takes two worlds that differ in any way that the player hasn't uncovered.
import error
import ./contacts { contacts, has_held, holders_who_know, uncovered }
import ./firm { Firm, PersonId }
import ./game { Game }
import ./parcel { Parcel }
import ./steering { steer }
import ./tracing { trace_way }
import ./traffic { Traffic }
import ./views { Card, ParcelView, view_parcel }

pub data World { firm: Firm, traffic: Traffic, parcel: Parcel }

// Both firms have this person, with the same name, job, club and past. Whom they know may differ.
spec fn have_same_person(a: Firm, b: Firm, id: PersonId) -> Bool {
  id < a.people.size
    and id < b.people.size
    and a.people[id].name == b.people[id].name
    and a.people[id].role == b.people[id].role
    and a.people[id].team == b.people[id].team
    and a.people[id].department == b.people[id].department
    and a.people[id].floor == b.people[id].floor
    and a.people[id].club == b.people[id].club
    and a.people[id].former_employer == b.people[id].former_employer
}

// They agree on the parcel's route, on its holder's acquaintances and their holds, and on a chain
// that delivery has revealed.
spec fn World.looks_like(self, other: World) -> Bool {
  holder = @parcel.holder()
  @parcel.looks_like(other.parcel)
    and (every stop in @parcel.route { have_same_person(@firm, other.firm, stop.person) })
    and @firm.people[holder].knows == other.firm.people[holder].knows
    and (every id in @firm.people[holder].knows {
      have_same_person(@firm, other.firm, id)
        and @firm.people[id].busyness == other.firm.people[id].busyness
        and @traffic.lately(id) == other.traffic.lately(id)
    })
    and if @parcel.revealed_chain() is some(chain) {
      every id in chain { have_same_person(@firm, other.firm, id) }
    } else {
      true
    }
}

pub fn view_keeps_secrets(game: Game, number: Int, a: World, b: World) -> ProofOnly<Bool>
    fails nothing {
  claim result

  first = view_parcel(game, a.firm, a.traffic, number, a.parcel)
  second = view_parcel(game, b.firm, b.traffic, number, b.parcel)
  proof_only(if a.looks_like(b) { first == second } else { true })
}

type Outcome = replied(ParcelView) | refused(error.Error)

fn outcome_of_steering(game: Game, number: Int, world: World, to: PersonId?) -> Outcome {
  var parcel = copy world.parcel
  view = steer(game, world.firm, world.traffic, number, edit parcel, to) catch refusal {
    return :refused(refusal)
  }

  :replied(view)
}

// Whomever a player tries to address a parcel to, the reply or the refusal is the same.
pub fn steering_keeps_secrets(
  game: Game,
  number: Int,
  a: World,
  b: World,
  to: PersonId?,
) -> ProofOnly<Bool> fails nothing {
  claim result

  first = outcome_of_steering(game, number, a, to)
  second = outcome_of_steering(game, number, b, to)
  proof_only(if a.looks_like(b) { identical(first, second) } else { true })
}

// The firms are as large as each other, and agree on everyone who has held one of these parcels,
// and on whom those people know.
spec fn agree_around(a: Firm, b: Firm, parcels: [Parcel]) -> Bool {
  a.people.size == b.people.size and every holder in 0..a.people.size {
    if has_held(parcels, holder) {
      have_same_person(a, b, holder)
        and a.people[holder].knows == b.people[holder].knows
        and every id in a.people[holder].knows { have_same_person(a, b, id) }
    }
  }
}

// The contacts depend on nothing in the parcels but their routes.
pub fn contacts_keep_secrets(
  a: Firm,
  a_parcels: [Parcel],
  b: Firm,
  b_parcels: [Parcel],
) -> ProofOnly<Bool> fails nothing {
  claim result

  (first, second) = (contacts(a, a_parcels), contacts(b, b_parcels))
  spec look_alike = a_parcels.size == b_parcels.size
    and (every i in 0..a_parcels.size { a_parcels[i].route == b_parcels[i].route })
    and agree_around(a, b, a_parcels)

  prove if look_alike { first == second } by {
    prove every id in 0..a.people.size { has_held(a_parcels, id) == has_held(b_parcels, id) }
    prove every id in 0..a.people.size {
      holders_who_know(a, a_parcels, id) == holders_who_know(b, b_parcels, id)
    }

    prove uncovered(a, a_parcels, a.people.size) == uncovered(b, b_parcels, a.people.size)
    prove first.size == second.size
    prove every i in 0..first.size { first[i].person.id == second[i].person.id }
    prove every id in 0..a.people.size {
      if holders_who_know(a, a_parcels, id).size > 0 { have_same_person(a, b, id) }
    } by {
      prove a.knows(holders_who_know(a, a_parcels, id)[0], id)
    }

    prove every id in uncovered(a, a_parcels, a.people.size) { have_same_person(a, b, id) }
    prove every i in 0..first.size { have_same_person(a, b, first[i].person.id) }
    prove every i in 0..first.size { first[i].person == second[i].person }
    prove every i in 0..first.size { first[i].known_by == second[i].known_by }
  }

  proof_only(if look_alike { first == second } else { true })
}

type WayOutcome = replied(List<Card>?) | refused(error.Error)

fn outcome_of_asking(
  game: Game,
  firm: Firm,
  parcels: [Parcel],
  parcel: Parcel,
  to: Int,
) -> WayOutcome {
  :replied(trace_way(game, firm, parcels, parcel, to) catch refusal { return :refused(refusal) })
}

// Whomever a player asks the way to, the reply or the refusal tells no more than their contacts do.
pub fn way_keeps_secrets(
  game: Game,
  a: World,
  a_parcels: [Parcel],
  b: World,
  b_parcels: [Parcel],
  to: Int,
) -> ProofOnly<Bool> fails nothing {
  claim result

  have_same_contacts = contacts(a.firm, a_parcels) == contacts(b.firm, b_parcels)
  first = outcome_of_asking(game, a.firm, a_parcels, a.parcel, to)
  second = outcome_of_asking(game, b.firm, b_parcels, b.parcel, to)
  proof_only(
    if have_same_contacts and a.parcel.looks_like(b.parcel) {
      identical(first, second)
    } else {
      true
    }
  )
}
