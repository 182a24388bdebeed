import ./sample { corridor }

test "each recent parcel adds a round to someone's own busyness, up to three" {
  var firm = corridor(3), traffic = Traffic {}
  firm.people[1].busyness = 2
  expect traffic.hold(firm, 0) == 0 and traffic.hold(firm, 1) == 2

  traffic.end_round([0, 1, 1])
  expect traffic.hold(firm, 0) == 1 and traffic.hold(firm, 1) == 4

  traffic.end_round([0, 1, 1])
  expect traffic.hold(firm, 0) == 2 and traffic.hold(firm, 1) == 5 and traffic.hold(firm, 2) == 0
}

test "a parcel is forgotten after five more rounds" {
  var traffic = Traffic {}
  traffic.end_round([0])
  for _ in 0..4 { traffic.end_round([]) }
  expect traffic.hold(corridor(2), 0) == 1

  traffic.end_round([])
  expect traffic.hold(corridor(2), 0) == 0
}
