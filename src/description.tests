import ./sample { corridor }

test "a description reads as a sentence" {
  auditor = Description { role: "auditor", department: "Legal", floor: 12, clue: :club("chess") }
  expect auditor.sentence() == "An auditor in Legal on floor 12, who is in the chess club."

  clerk = Description { ..auditor, role: "clerk", clue: :former_employer("Otter Ferries") }
  expect clerk.sentence() == "A clerk in Legal on floor 12, who used to work at Otter Ferries."
}

test "someone who has a double isn't described" {
  var firm = corridor(3), rng = random.new(each(0..8))
  firm.people[2].floor = firm.people[0].floor
  expect describe(firm, edit rng, 0) is none
  expect describe(firm, edit rng, 1)?.floor == 2
}

test "a description singles out nobody but the person whom it fits" {
  second = Description { role: "clerk", department: "Legal", floor: 2, clue: :club("chess") }
  expect second.singles_out(corridor(3), 1)
  expect not second.singles_out(corridor(3), 0) and not second.singles_out(corridor(1), 1)
  expect not Description { ..second, clue: :former_employer("chess") }.singles_out(corridor(3), 1)
}
