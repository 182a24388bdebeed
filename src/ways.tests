import random
import ./contacts { contacts }
import ./deal { Deal }
import ./firm { Firm }
import ./parcel { Parcel }
import ./sample { corridor, corridor_parcel, small_firm }

// The contacts of a player whose parcels have been held by these people.
fn contacts_around(firm: Firm, holders: [PersonId]) -> List<Contact> {
  description = corridor_parcel(3).description()
  contacts(firm, holders.map(id => Parcel(Deal { chain: [id, id, id, id], description }, 0)))
}

fn way(firm: Firm, holders: [PersonId], from: PersonId, to: PersonId) -> List<PersonId>? {
  find_way(contacts_around(firm, holders), from, to)?.map(person => person.id)
}

test "the way to the holder is just the holder, even if they know nobody" {
  expect way(each(corridor(3), small_firm(3, [])), [1], 1, 1) == some([1])
}

test "a way crosses from one parcel's contacts to another's, if they meet" {
  expect way(corridor(6), [0, 2], 0, 3) == some([0, 1, 2, 3])
  expect way(corridor(6), [0, 3], 0, 3) is none
}

test "a way doesn't take a shortcut between two people who have held nothing" {
  firm = small_firm(7, [(0, 1), (1, 2), (2, 3), (3, 4), (4, 5), (0, 6), (6, 5)])
  expect way(firm, [0, 1, 2, 3, 4], 0, 5) == some([0, 1, 2, 3, 4, 5])
  expect way(firm, [0, 1, 2, 3, 4, 5], 0, 5) == some([0, 6, 5])
}

test "a tie goes to the lowest id nearest the start, whatever comes later" {
  ring = small_firm(6, [(0, 3), (3, 1), (1, 5), (0, 2), (2, 4), (4, 5)])
  expect way(ring, [0, 1, 2, 3, 4, 5], 0, 5) == some([0, 2, 4, 5])
  expect way(ring, [0, 1, 2, 3, 4, 5], 5, 0) == some([5, 1, 3, 0])
}

// Every way from here on that visits nobody twice, and where one of each pair has held a parcel.
fn all_ways(firm: Firm, holders: [PersonId], so_far: List<PersonId>) -> List<List<PersonId>> {
  last = so_far[so_far.size - 1]
  var found: List<List<PersonId>> = [so_far]
  for next in firm.people[last].knows {
    if so_far.has(next) or not (holders.has(last) or holders.has(next)) { continue }
    found.append(all_ways(firm, holders, so_far + [next]))
  }

  found
}

test "a way is the best of all those that the player has uncovered" {
  var rng = random.new(each(0..300))
  firm = small_firm(9, List.filled_by(6 + rng.below(12), _ => (rng.below(9), rng.below(9))))
  holders: List<PersonId> = List.filled_by(1 + rng.below(8), _ => rng.below(9))
  for from in holders {
    ways = all_ways(firm, holders, [from])
    for to in 0..9 {
      best = ways.filter(it => it.last() == to).map(it => (it.size, it)).min()
      expect way(firm, holders, from, to) == best.map(((_, people)) => people)
    }
  }
}
