import graph
import ./bot
import ./deal { Deal, deal_hand }
import ./firm { ties }
import ./parcel { Parcel }
import ./sample { invented_firm, sample_game }
import ./traffic { Traffic }
import ./views { view_parcel }

test "a firm has thousands of people, each with a name of their own" {
  people = invented_firm(1).people
  expect people.size == 3000
  expect Set.of(people.map(person => person.name)).size == 3000
  expect Set.of(people.map(person => person.team)).size == 600
  expect Set.of(people.map(person => person.floor)).size == 50
}

test "acquaintance is mutual, and comes from something that two people share" {
  people = invented_firm(each(0..5)).people
  for id, person in people {
    expect not person.knows.has(id) and Set.of(person.knows).size == person.knows.size
    for other in person.knows {
      expect people[other].knows.has(id)
      expect not ties(person, people[other]).is_empty()
    }
  }
}

test "teammates know each other, as do those who share two of a floor, a club and a former job" {
  people = invented_firm(2).people
  for person in people[..100] {
    for id, other in people {
      shared = [
        person.floor == other.floor,
        person.club == other.club,
        person.former_employer == other.former_employer,
      ]

      if other.name != person.name and (other.team == person.team or shared.count(it => it) >= 2) {
        expect person.knows.has(id)
      }
    }
  }
}

test "everyone can be reached, and nobody knows more than fits on a page" {
  people = invented_firm(each(0..5)).people
  links = graph.Graph.of_lists(people.map(person => person.knows.map(id => Int(id))))
  expect links.reachable([0]).size == people.size
  expect people.all(person => 4 <= person.knows.size <= 40)
}

test "the seed decides the firm" {
  expect invented_firm(1) == invented_firm(1)
  expect invented_firm(1) != invented_firm(2)
}

// Has the bot play a parcel in a game of the usual length, and returns the round in which it
// arrives.
fn play_by_hints(firm: Firm, deal: Deal) -> Int? {
  game = sample_game(rounds: 60)
  var parcel = Parcel(deal, 0)
  for round in 1..=game.last_round {
    parcel.address(firm, bot.choose(view_parcel(game, firm, Traffic {}, 1, parcel)))
    _ = parcel.carry(firm, Traffic {}, round)
    if parcel.is_delivered() { return round }
  }

  none
}

test "the hints are enough to steer by, but seldom along the shortest chain" {
  firm = invented_firm(each(0..3))
  var rng = random.new(1), rounds = List<Int>()
  for _ in 0..30 {
    for deal in deal_hand(firm, edit rng, [3, 4, 5]) {
      if play_by_hints(firm, deal) is some(round) { rounds.push(round) }
    }
  }

  rounds.sort()
  expect rounds.size >= 85
  expect 6 <= rounds[rounds.size / 2] <= 15
}
