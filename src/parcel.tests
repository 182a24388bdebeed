import ./sample { corridor, corridor_parcel, hand_on, parcel_through }

test "a parcel can only be addressed to someone whom its holder knows" {
  var parcel = corridor_parcel(3)
  parcel.address(corridor(5), 1)
  expect parcel.address(corridor(5), each(0, 2, 3, 99)) fails :not_acquainted
  expect parcel.next == 1
}

test "a parcel stays put unless it's addressed" {
  var parcel = corridor_parcel(3)
  expect not parcel.carry(corridor(5), Traffic {}, 1)

  parcel.address(corridor(5), 1)
  parcel.address(corridor(5), none)
  expect not parcel.carry(corridor(5), Traffic {}, 2)
  expect parcel.holder() == 0
}

test "a parcel makes one handoff in a round" {
  var parcel = parcel_through([1])
  parcel.address(corridor(5), 2)
  expect not parcel.carry(corridor(5), Traffic {}, 1)
  expect parcel.carry(corridor(5), Traffic {}, 2)
}

test "a busy holder sits on a parcel, unless they're its first" {
  var firm = corridor(5), parcel = corridor_parcel(3)
  for edit person in firm.people { person.busyness = 2 }
  hand_on(edit parcel, to: 1, round: 1, firm: firm)

  parcel.address(firm, 2)
  expect not parcel.carry(firm, Traffic {}, 2) and not parcel.carry(firm, Traffic {}, 3)
  expect parcel.carry(firm, Traffic {}, 4)
}

test "delivery reveals the chain, and ends the journey" {
  var parcel = corridor_parcel(3)
  for at, to in [1, 0, 1, 2, 3] {
    expect parcel.revealed_chain() is none
    hand_on(edit parcel, to, round: at + 1)
  }

  expect parcel.revealed_chain() == some([0, 1, 2, 3]) and parcel.handoffs() == 5
  expect parcel.address(corridor(5), 4) fails :already_delivered
}

// Only this module could make the next two parcels, so state_rules.tests can't try them.
test "the store's check refuses a handoff while the holder is sitting on the parcel" {
  sitting = Stop { person: 1, arrived: 1, hold: 2 }
  before = Parcel { ..corridor_parcel(3), route: [sitting], next: 2 }
  for round in 1..=5 {
    moved = Parcel {
      ..before,
      route: [sitting, Stop { person: 2, arrived: round, hold: 0 }],
      next: none,
    }

    expect moved.was_handed_on(before, round) == (round >= 4)
    expect not moved.was_handed_on(before, round + 1)
  }
}

test "the store's check refuses an address on a parcel that has arrived" {
  arrived = Parcel { ..corridor_parcel(3), route: [Stop { person: 3, arrived: 3, hold: 0 }] }
  expect arrived.is_well_addressed(corridor(5))
  expect not Parcel { ..arrived, next: 4 }.is_well_addressed(corridor(5))
}
