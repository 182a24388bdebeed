// Deals parcels: who each starts with, whom it's for, and what its player is told.
import random { Rng }
import ./chains { is_shortest_chain, pick_chain }
import ./description { Description, describe }
import ./firm { Firm, PersonId }
import ./game { ChainLength }

// `chain` is a shortest one from the first holder to the recipient, and includes them both.
pub data Deal { chain: List<PersonId>, description: Description } where chain.size >= 2

pub fn Deal.recipient(self) -> PersonId { @chain[@chain.size - 1] }

pub spec fn Deal.is_fair(self, firm: Firm, length: Int) -> Bool {
  @chain.size == length + 1
    and is_shortest_chain(firm, @chain)
    and @description.singles_out(firm, @chain[length])
}

// Deals one player a parcel for each length, all to different people. It panics if the firm runs
// out of recipients, though nearly everyone in an invented one will do.
pub fn deal_hand(firm: Firm, edit rng: Rng, lengths: [ChainLength]) -> List<Deal> {
  claim result.size == lengths.size
  claim every i in 0..lengths.size { result[i].is_fair(firm, lengths[i]) }
  claim result.all_distinct(deal => deal.chain.last())

  var recipients: List<PersonId> = List.filled_by(firm.people.size, id => id), hand = List<Deal>()
  rng.shuffle(edit recipients)
  while hand.size < lengths.size {
    invariant recipients.all_distinct(id => id)
    invariant every deal in hand { not recipients.has(deal.recipient()) }

    recipient = recipients.pop() else panic("the firm has a recipient for every parcel")
    description = describe(firm, edit rng, recipient) else continue
    chain = pick_chain(firm, edit rng, recipient, lengths[hand.size]) else continue
    hand.push(Deal { chain, description })
  }

  hand
}
