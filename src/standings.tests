import ./sample { corridor_parcel, hand_on }

test "deliveries count first, then rounds, and then handoffs" {
  rows = ranked([
    Score { name: "idle" },
    Score { name: "quick", delivered: 1, rounds: 3, handoffs: 3 },
    Score { name: "wandering", delivered: 2, rounds: 12, handoffs: 11 },
    Score { name: "slow", delivered: 2, rounds: 13, handoffs: 7 },
    Score { name: "bo", delivered: 2, rounds: 12, handoffs: 9 },
    Score { name: "ann", delivered: 2, rounds: 12, handoffs: 9 },
  ])

  expect rows.map(row => "{row.rank} {row.name}")
    == ["1 ann", "1 bo", "3 wandering", "4 slow", "5 quick", "6 idle"]
  expect ranked([]).is_empty()
}

test "a parcel only scores once it's delivered, and from the round in which it was dealt" {
  var parcel = corridor_parcel(3, dealt_in: 7), score = Score { name: "ann" }
  for to in 1..=3 {
    score.add(parcel)
    hand_on(edit parcel, to, round: 7 + 2 * to)
  }

  score.add(parcel)
  expect score == Score { name: "ann", delivered: 1, rounds: 6, handoffs: 3 }
}
