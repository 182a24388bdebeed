// How long people sit on parcels, because they're busy or because they've had so many lately.
import ./firm { Firm, PersonId }

// How many mail rounds go by before a holder will pass a parcel on.
pub type Hold = Int where 0 <= it <= 5

const rounds_remembered = 5
const max_overuse = 3

// How many parcels each person was handed in each of the latest rounds, by all players together.
pub data Traffic { rounds: List<Map<PersonId, Int>> = [] }

// Call this once a round's handoffs are all made, so that their order makes no difference.
pub fn Traffic.end_round(edit self, receivers: [PersonId]) {
  // This round's parcels are counted, and only what's over five rounds old is forgotten.
  claim @rounds.last() is some(counts)
    and every person: PersonId { (counts.get(person) else 0) == receivers.count_of(person) }

  claim if old @rounds.size <= 5 {
    identical(@rounds[..@rounds.size - 1], (old @rounds).last_items(4))
  }

  var counts = Map<PersonId, Int>()
  for person in receivers { counts.increment(person) }
  @rounds.push(counts)
  if @rounds.size > rounds_remembered { _ = @rounds.remove(0) }
}

// How many parcels this person was handed in the rounds that are remembered.
pub spec fn Traffic.lately(self, person: PersonId) -> Int {
  @rounds.sum(counts => counts.get(person) else 0)
}

// How long this person would sit on a parcel that reached them in the next round.
pub fn Traffic.hold(self, firm: Firm, person: PersonId) -> Hold {
  require person < firm.people.size

  claim result == firm.people[person].busyness + min(@lately(person), 3)

  recent_parcels = @rounds.sum(counts => counts.get(person) else 0)
  firm.people[person].busyness + min(recent_parcels, max_overuse)
}
