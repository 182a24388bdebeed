// Invents a firm. Its links follow habits that a player can learn, so that a few hints are enough
// to steer by:
// - Teammates all know each other, and everyone knows whoever has the next desk.
// - People who share any two of a floor, a club and a former employer know each other.
// - So do people who have the same role in the same department on one floor.
// - A team's lead knows a lead of their department on the floors above and below, and a club's
//   secretary knows a dozen of its members. Both are slow to pass things on.
import random { Rng }
import ./firm { Busyness, Firm, Person, PersonId, are_mutual }
import ./words

const floor_count = 50
const team_size = 5
const teams_per_wing = 4  // A wing is the part of one floor that a department has.
const wings_per_floor = 3
const floors_per_department = 10
const known_to_secretary = 12

const wing_size = team_size * teams_per_wing
const floor_size = wing_size * wings_per_floor
pub const headcount = floor_size * floor_count

pub fn invent_firm(edit rng: Rng) -> Firm {
  // So a parcel can always go back the way it came, and no wrong turn makes it undeliverable.
  claim are_mutual(result.people)

  // Seats are numbered team by team, from the ground up. They're given out at random, so that an
  // id gives nothing away.
  var occupants: List<PersonId> = List.filled_by(headcount, id => id)
  rng.shuffle(edit occupants)

  var people = hire(edit rng, occupants)
  for team in occupants.chunks(team_size) { introduce_all(edit people, team) }
  introduce_neighbors(edit people, edit rng, occupants)
  introduce_leads(edit people, occupants)
  introduce_by(edit people, person => "{person.floor}/{person.department}/{person.role}")
  introduce_by(edit people, person => "{person.floor}/{person.club}")
  introduce_by(edit people, person => "{person.floor}/{person.former_employer}")
  introduce_by(edit people, person => "{person.club}/{person.former_employer}")
  appoint_secretaries(edit people, edit rng)

  Firm { people }
}

// Returns the people in order of their ids. None of them knows anyone yet.
fn hire(edit rng: Rng, occupants: [PersonId]) -> List<Person> {
  claim every person in result { person.knows.is_empty() }

  var seats = List.filled(headcount, 0), departments = copy words.departments
  for seat, id in occupants { seats[id] = seat }
  rng.shuffle(edit departments)

  all_names = words.given_names.flat_map(given => words.surnames.map(last => "{given} {last}"))
  names = rng.sample(all_names, headcount)

  var people = List<Person>()
  for id, seat in seats {
    (level, wing) = (seat / floor_size, seat % floor_size / wing_size)
    department = departments[level / floors_per_department * wings_per_floor + wing]
    team_letter = "ABCD".char_list()[seat % wing_size / team_size]
    is_lead = seat % team_size == 0
    people.push(Person {
      name: names[id],
      role: if is_lead { "team lead" } else { pick(edit rng, words.roles) },
      team: "{department} {level + 1}{team_letter}",
      department,
      floor: level + 1,
      club: pick(edit rng, words.clubs),
      former_employer: pick(edit rng, words.former_employers),
      busyness: if is_lead { 1 } else { pick_busyness(edit rng) },
    })
  }

  people
}

fn pick(edit rng: Rng, choices: [Text]) -> Text { choices[rng.below(choices.size)] }

fn pick_busyness(edit rng: Rng) -> Busyness {
  match rng.below(20) {
    0 => 2
    1..=3 => 1
    else => 0
  }
}

fn introduce(edit people: List<Person>, a: PersonId, b: PersonId) {
  claim if are_mutual(old people) { are_mutual(people) }

  if a == b { return }
  people[a].knows.push_unique(b)
  people[b].knows.push_unique(a)
}

fn introduce_all(edit people: List<Person>, group: [PersonId]) {
  for at, a in group {
    for b in group[..at] { introduce(edit people, a, b) }
  }
}

// Introduces everyone to all the others who have the same key.
fn introduce_by(edit people: List<Person>, key: fn(Person) -> Text) {
  for _, group in groups(people, key) { introduce_all(edit people, group) }
}

fn groups(people: [Person], key: fn(Person) -> Text) -> Map<Text, List<PersonId>> {
  var found = Map<Text, List<PersonId>>()
  for id, person in people { found.get_or_insert(key(person), []).push(id) }
  found
}

fn introduce_neighbors(edit people: List<Person>, edit rng: Rng, occupants: [PersonId]) {
  for floor in occupants.chunks(floor_size) {
    var desks = copy floor
    rng.shuffle(edit desks)
    for pair in desks.chunks(2) { introduce_all(edit people, pair) }
  }
}

fn introduce_leads(edit people: List<Person>, occupants: [PersonId]) {
  for seat in 0..headcount - floor_size by team_size {
    (lead, upstairs) = (occupants[seat], occupants[seat + floor_size])
    if people[lead].department == people[upstairs].department {
      introduce(edit people, lead, upstairs)
    }
  }
}

fn appoint_secretaries(edit people: List<Person>, edit rng: Rng) {
  for _, members in groups(people, person => person.club) {
    secretary = members[rng.below(members.size)]
    people[secretary].busyness = 2
    for member in rng.sample(members, known_to_secretary) {
      introduce(edit people, secretary, member)
    }
  }
}
