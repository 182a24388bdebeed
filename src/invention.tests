import graph
import ./deal { Deal, deal_hand }
import ./description { Description }
import ./firm { ties }
import ./game { Round }
import ./parcel { Parcel }
import ./sample { invented_firm }
import ./traffic { Traffic }

test "a firm has thousands of people, each with a name of their own" {
  people = invented_firm(1).people
  expect people.size == 3000
  expect Set.of(people.map(person => person.name)).size == 3000
  expect Set.of(people.map(person => person.team)).size == 600
  expect Set.of(people.map(person => person.floor)).size == 50
}

test "acquaintance is mutual, and comes from something that two people share" {
  people = invented_firm(each(0..5)).people
  for id, person in people {
    expect not person.knows.has(id) and Set.of(person.knows).size == person.knows.size
    for other in person.knows {
      expect people[other].knows.has(id)
      expect not ties(person, people[other]).is_empty()
    }
  }
}

test "teammates know each other, as do those who share two of a floor, a club and a former job" {
  people = invented_firm(2).people
  for person in people[..100] {
    for id, other in people {
      shared = [
        person.floor == other.floor,
        person.club == other.club,
        person.former_employer == other.former_employer,
      ]

      if other.name != person.name and (other.team == person.team or shared.count(it => it) >= 2) {
        expect person.knows.has(id)
      }
    }
  }
}

test "everyone can be reached, and nobody knows more than fits on a page" {
  people = invented_firm(each(0..5)).people
  links = graph.Graph.of_lists(people.map(person => person.knows.map(id => Int(id))))
  expect links.reachable([0]).size == people.size
  expect people.all(person => 4 <= person.knows.size <= 40)
}

test "the seed decides the firm" {
  expect invented_firm(1) == invented_firm(1)
  expect invented_firm(1) != invented_firm(2)
}

// How promising someone looks to a player who only has the hints.
fn promise(person: Person, wanted: Description) -> Int {
  if wanted.fits(person) { return 1000 }

  shares_clue =
    wanted.clue == :club(person.club) or wanted.clue == :former_employer(person.former_employer)
  var score = -(person.floor - wanted.floor).abs() - person.busyness
  if person.department == wanted.department { score += 5 }
  if person.floor == wanted.floor { score += 8 }
  if shares_clue { score += 7 }

  is_nearby = person.floor == wanted.floor and person.department == wanted.department
  if is_nearby and person.role == wanted.role { score += 7 }
  score
}

// Plays a parcel by always choosing the most promising acquaintance who hasn't had it yet, and
// returns the round in which it arrives.
fn play_by_hints(firm: Firm, deal: Deal, last_round: Round) -> Int? {
  var parcel = Parcel(deal, 0)
  for round in 1..=last_round {
    to = firm.people[parcel.holder()].knows.max_by(
      id => (
        -parcel.route.count(stop => stop.person == id),
        promise(firm.people[id], parcel.description()),
      )
    )

    parcel.address(firm, to)
    _ = parcel.carry(firm, Traffic {}, round)
    if parcel.is_delivered() { return round }
  }

  none
}

test "the hints are enough to steer by, but seldom along the shortest chain" {
  firm = invented_firm(each(0..3))
  var rng = random.new(1), rounds = List<Int>()
  for _ in 0..30 {
    for deal in deal_hand(firm, edit rng, [3, 4, 5]) {
      if play_by_hints(firm, deal, 60) is some(round) { rounds.push(round) }
    }
  }

  rounds.sort()
  expect rounds.size >= 85
  expect 6 <= rounds[rounds.size / 2] <= 15
}
