import graph
import ./firm { ties }
import ./sample { invented_firm }

test "a firm has thousands of people, each with a name of their own" {
  people = invented_firm(1).people
  expect people.size == 3000
  expect Set.of(people.map(person => person.name)).size == 3000
  expect Set.of(people.map(person => person.team)).size == 600
  expect Set.of(people.map(person => person.floor)).size == 50
}

test "acquaintance is mutual, and comes from something that two people share" {
  people = invented_firm(each(0..5)).people
  for id, person in people {
    expect not person.knows.has(id) and Set.of(person.knows).size == person.knows.size
    for other in person.knows {
      expect people[other].knows.has(id)
      expect not ties(person, people[other]).is_empty()
    }
  }
}

test "teammates know each other, as do those who share two of a floor, a club and a former job" {
  people = invented_firm(2).people
  for person in people[..100] {
    for id, other in people {
      shared = [
        person.floor == other.floor,
        person.club == other.club,
        person.former_employer == other.former_employer,
      ]

      if other.name != person.name and (other.team == person.team or shared.count(it => it) >= 2) {
        expect person.knows.has(id)
      }
    }
  }
}

test "everyone can be reached, and nobody knows more than fits on a page" {
  people = invented_firm(each(0..5)).people
  links = graph.Graph.of_lists(people.map(person => person.knows.map(id => Int(id))))
  expect links.reachable([0]).size == people.size
  expect people.all(person => 4 <= person.knows.size <= 40)
}

test "the seed decides the firm" {
  expect invented_firm(1) == invented_firm(1)
  expect invented_firm(1) != invented_firm(2)
}
