import ./sample { corridor, invented_firm }

test "the largest hand has its lengths, and a different recipient for each parcel" {
  firm = invented_firm(each(0..10))
  var rng = random.new(1)
  hand = deal_hand(firm, edit rng, [3, 4, 5, 3, 4, 5])
  expect hand.map(deal => deal.chain.size - 1) == [3, 4, 5, 3, 4, 5]
  expect Set.of(hand.map(deal => deal.recipient())).size == 6
  for deal in hand {
    fitting = firm.people.filter(person => deal.description.fits(person))
    expect fitting == [firm.people[deal.recipient()]]
  }
}

// Chance alone would give six different recipients here about once in 65 hands.
test "a hand with as many parcels as the firm has people is for each of them once" (seed: Int) {
  var rng = random.new(seed)
  hand = deal_hand(corridor(6), edit rng, [3, 3, 3, 3, 3, 3])
  expect hand.map(deal => deal.recipient()).sorted() == [0, 1, 2, 3, 4, 5]
}

test "nearly everyone can be the recipient of the longest chain" {
  firm = invented_firm(each(0..3))
  var rng = random.new(1), usable = 0
  for id in 0..100 {
    if describe(firm, edit rng, id) is not none and pick_chain(firm, edit rng, id, 5) is not none {
      usable += 1
    }
  }

  expect usable >= 85
}
