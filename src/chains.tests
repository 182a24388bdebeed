import graph
import ./sample { corridor, invented_firm, small_firm }

test "a chain runs from the sender to the recipient" {
  var rng = random.new(1)
  expect pick_chain(corridor(6), edit rng, 0, 4) == some([4, 3, 2, 1, 0])
}

test "the long way round a ring isn't a shortest chain" {
  var rng = random.new(1)
  ring = small_firm(6, [(0, 1), (1, 2), (2, 3), (3, 4), (4, 5), (5, 0)])
  expect pick_chain(ring, edit rng, 0, 3) is some([3, _, _, 0])
  expect pick_chain(ring, edit rng, 0, 4) is none
}

test "someone whom nobody knows has no chain" {
  var rng = random.new(1)
  expect pick_chain(small_firm(5, [(1, 2), (2, 3), (3, 4)]), edit rng, 0, 3) is none
}

test "in a whole firm, a chain is as long as the graph library's shortest path" {
  firm = invented_firm(1)
  links = graph.Graph.of_lists(firm.people.map(person => person.knows.map(id => Int(id))))
  var rng = random.new(1)
  for recipient in 0..30 {
    chain = pick_chain(firm, edit rng, recipient, 3 + recipient % 3) else panic("no chain")
    expect links.shortest_path(chain[0], id => id == recipient)?.size == chain.size
  }
}
