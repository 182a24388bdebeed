// Finds shortest chains of acquaintances.
import random { Rng }
import ./firm { Firm, PersonId }
import ./game { ChainLength }

// Each person in the chain knows the next.
pub spec fn is_chain(firm: Firm, chain: [PersonId]) -> Bool {
  chain.size >= 1 and every i in 1..chain.size { firm.knows(chain[i - 1], chain[i]) }
}

// It's a chain, and no other chain between the same two people is shorter.
pub spec fn is_shortest_chain(firm: Firm, chain: [PersonId]) -> Bool {
  is_chain(firm, chain) and every other: List<PersonId> {
    if is_chain(firm, other) and other[0] == chain[0] and other.last() == chain.last() {
      other.size >= chain.size
    }
  }
}

// Picks someone who is exactly `length` handoffs from the recipient, and returns a shortest chain
// from them. Returns none if nobody is that far away.
pub fn pick_chain(
  firm: Firm,
  edit rng: Rng,
  recipient: PersonId,
  length: ChainLength,
) -> List<PersonId>? {
  require recipient < firm.people.size

  claim if result is some(chain) {
    chain.size == length + 1 and chain[length] == recipient and is_shortest_chain(firm, chain)
  }

  distances = distances_to(firm, recipient, length)
  var senders = List<PersonId>()
  for id in 0..firm.people.size {
    invariant every sender in senders { sender < distances.size and distances[sender] == length }

    if distances[id] == length { senders.push(id) }
  }

  if senders.is_empty() { return none }

  chain = walk_down(firm, distances, senders[rng.below(senders.size)], length)
  prove every other: List<PersonId> {
    if is_chain(firm, other) and other[0] == chain[0] and other.last() == chain.last() {
      other.size >= chain.size
    }
  } by {
    if is_chain(firm, other) { no_chain_beats_the_distance(firm, distances, other) }
  }

  chain
}

// A handoff brings a parcel at most one step nearer.
spec fn has_no_shortcut(firm: Firm, distances: [Int]) -> Bool {
  distances.size == firm.people.size and every id in 0..distances.size {
    every other in firm.people[id].knows { distances[id] <= distances[other] + 1 }
  }
}

// Everyone within `limit`, apart from those who have arrived, knows someone who's a step nearer.
spec fn has_way_down(firm: Firm, distances: [Int], limit: Int) -> Bool {
  distances.size == firm.people.size and every id in 0..distances.size {
    if 1 <= distances[id] <= limit {
      any other in firm.people[id].knows { distances[other] == distances[id] - 1 }
    }
  }
}

// Returns how many handoffs each person is from the recipient. Everyone beyond `limit` gets
// `limit + 1`.
fn distances_to(firm: Firm, recipient: PersonId, limit: ChainLength) -> List<Int> {
  require recipient < firm.people.size

  claim has_no_shortcut(firm, result) and has_way_down(firm, result, limit)
  claim every id in 0..result.size { (result[id] == 0) == (id == recipient) }

  var distances = List.filled(firm.people.size, 1)
  distances[recipient] = 0
  for reached in 0..limit { distances = widen(firm, distances, reached) }

  distances
}

// Given the distances up to `reached`, works out those up to the next.
fn widen(firm: Firm, distances: [Int], reached: Int) -> List<Int> {
  require 0 <= reached < 5, distances.size == firm.people.size
  proved require has_no_shortcut(firm, distances) and has_way_down(firm, distances, reached)
  proved require every id in 0..distances.size { 0 <= distances[id] <= reached + 1 }

  claim has_no_shortcut(firm, result) and has_way_down(firm, result, reached + 1)
  claim every id in 0..result.size { 0 <= result[id] <= reached + 2 }
  claim every id in 0..result.size { (result[id] == 0) == (distances[id] == 0) }

  List.filled_by(distances.size, id => {
    is_near =
      distances[id] <= reached or firm.people[id].knows.any(other => distances[other] == reached)
    if is_near { distances[id] } else { reached + 2 }
  })
}

fn walk_down(
  firm: Firm,
  distances: [Int],
  sender: PersonId,
  length: ChainLength,
) -> List<PersonId> {
  proved require has_way_down(firm, distances, length)
  proved require sender < distances.size and distances[sender] == length

  claim result.size == length + 1 and result[0] == sender and is_chain(firm, result)
  claim result[length] < distances.size and distances[result[length]] == 0

  var chain: List<PersonId> = [sender], holder = sender
  for step in 0..length {
    invariant chain.size == step + 1 and chain[0] == sender and chain[step] == holder
    invariant holder < distances.size and distances[holder] == length - step

    holder = firm.people[holder].knows.first_where(other => distances[other] == length - step - 1)
      else panic("everyone in range knows someone nearer")
    chain.push(holder)
  }

  chain
}

proof fn no_chain_beats_the_distance(firm: Firm, distances: [Int], chain: [PersonId]) {
  require has_no_shortcut(firm, distances), is_chain(firm, chain)

  claim if chain[0] < distances.size {
    chain[chain.size - 1] < distances.size
      and distances[chain[0]] <= distances[chain[chain.size - 1]] + chain.size - 1
  }

  if chain.size > 1 {
    no_chain_beats_the_distance(firm, distances, chain[..chain.size - 1])
  }
}

// ## Checking a chain

// Whether this is a chain of `length` handoffs, with none shorter between the same two people.
pub fn is_shortest(firm: Firm, chain: [PersonId], length: ChainLength) -> Bool {
  claim result == (chain.size == length + 1 and is_shortest_chain(firm, chain))

  chain.size == length + 1
    and (every i in 1..chain.size { firm.are_acquainted(chain[i - 1], chain[i]) })
    and find_chain(firm, chain[0], chain[length], length - 1) is none
}

spec fn connects(firm: Firm, chain: [PersonId], sender: PersonId, recipient: PersonId) -> Bool {
  is_chain(firm, chain) and chain[0] == sender and chain[chain.size - 1] == recipient
}

// Tries every route of up to `limit` handoffs. People know about a dozen others, so for so few
// handoffs that's quicker than measuring everyone's distance.
fn find_chain(firm: Firm, sender: PersonId, recipient: PersonId, limit: Int) -> List<PersonId>? {
  require sender < firm.people.size, 0 <= limit < 5
  decreases limit

  claim if result is some(chain) {
    connects(firm, chain, sender, recipient) and chain.size <= limit + 1
  } else {
    every chain: List<PersonId> {
      if connects(firm, chain, sender, recipient) { chain.size > limit + 1 }
    }
  }

  if sender == recipient { return [sender] }
  if limit == 0 { return none }
  for other in firm.people[sender].knows {
    if find_chain(firm, other, recipient, limit - 1) is some(rest) { return [sender] + rest }
  }

  prove every chain: List<PersonId> {
    if connects(firm, chain, sender, recipient) { chain.size > limit + 1 }
  } by {
    prove connects(firm, chain[1..], chain[1], recipient)
  }

  none
}
