// Answers or refuses a player's request for a way, and proves the answer against the firm. The
// search itself is in ways.stet, which is given only their contacts.
import error
import ./chains { is_chain }
import ./contacts { Contact, contacts, has_held, holders_who_know, uncovered }
import ./firm { Firm, PersonId, are_mutual }
import ./game { Game }
import ./parcel { Parcel }
import ./refusals { explain, game_over }
import ./views { Card, card }
import ./ways { are_linked, find_way, is_as_good }

// `parcels` is all of the player's. Someone whom those haven't uncovered can't be found, whether or
// not they exist. secrets.stet proves that this gives nothing away.
pub fn trace_way(
  game: Game,
  firm: Firm,
  parcels: [Parcel],
  parcel: Parcel,
  to: Int,
) -> List<Card>? {
  // Any contact can be asked for, whatever the holds and the address are, and during a pause.
  claim succeeds
    == (game.round < game.last_round
      and not parcel.is_delivered()
      and uncovered(firm, parcels, firm.people.size).has(to))

  claim if succeeds and result is some(way) {
    way.first()?.id == parcel.holder()
      and way.last() is some(last)
      and last.id == to
      and if are_mutual(firm.people) { is_chain(firm, way.map(person => person.id)) }
  }

  // It never shows a stranger.
  claim if succeeds and result is some(way) {
    every person in way {
      uncovered(firm, parcels, firm.people.size).has(person.id) and person == card(firm, person.id)
    }
  }

  // No chain that the player has uncovered is better, and there's a way if there's such a chain.
  claim every other: List<PersonId> {
    if succeeds
        and is_uncovered_chain(firm, parcels, other)
        and other[0] == parcel.holder()
        and other[other.size - 1] == to
        and are_mutual(firm.people) {
      result is some(way) and is_as_good(way.map(person => person.id), other)
    }
  }

  if game.is_over() { fail game_over() }
  if parcel.is_delivered() { fail explain(:already_delivered) }
  known = contacts(firm, parcels)
  contact = error.found(known.first_where(contact => contact.person.id == to))
  proof links_are_uncovered(firm, parcels, known)

  find_way(known, parcel.holder(), contact.person.id)
}

// The contacts link two people exactly when they're acquainted and one has held a parcel.
proof fn links_are_uncovered(firm: Firm, parcels: [Parcel], known: [Contact]) {
  require known.map(contact => Int(contact.person.id)) == uncovered(firm, parcels, firm.people.size)
  require every contact in known { contact.is_right(firm, parcels) }

  claim if are_mutual(firm.people) {
    every a: PersonId {
      every b: PersonId {
        are_linked(known, a, b)
          == (firm.knows(a, b) and (has_held(parcels, a) or has_held(parcels, b)))
      }
    }
  }

  prove every a: PersonId {
    every b: PersonId {
      (any contact in known { contact.person.id == b and contact.known_by.has(a) })
        == (firm.knows(a, b) and has_held(parcels, a))
    }
  } by {
    prove holders_who_know(firm, parcels, b).has(a) == (firm.knows(a, b) and has_held(parcels, a))
    if firm.knows(a, b) and has_held(parcels, a) {
      prove uncovered(firm, parcels, firm.people.size).has(b)
      prove any contact in known { contact.person.id == b }
    }
  }
}

// Each person knows the next, and one of the two has held one of these parcels.
spec fn is_uncovered_chain(firm: Firm, parcels: [Parcel], chain: [PersonId]) -> Bool {
  is_chain(firm, chain) and every i in 1..chain.size {
    has_held(parcels, chain[i - 1]) or has_held(parcels, chain[i])
  }
}
