// The invented firm: its people, and who knows whom.

// A person's position in the firm's list. It says nothing about where they work.
pub type PersonId = Size

// How many mail rounds someone sits on a parcel, even when it's the only one they've had.
pub type Busyness = Int where 0 <= it <= 2

pub data Person {
  name: Text,
  role: Text,
  team: Text,
  department: Text,
  floor: Int,
  club: Text,
  former_employer: Text,
  busyness: Busyness = 0,
  knows: List<PersonId> = [],
}

pub data Firm { people: List<Person> }
  where every person in people {
    every other in person.knows { other < people.size }
  }

pub spec fn Firm.knows(self, a: Int, b: Int) -> Bool {
  0 <= a < @people.size and any other in @people[a].knows { other == b }
}

pub fn Firm.are_acquainted(self, a: PersonId, b: PersonId) -> Bool {
  claim result == @knows(a, b)

  a < @people.size and @people[a].knows.has(b)
}

// Everyone is known by those whom they know.
pub spec fn are_mutual(people: [Person]) -> Bool {
  every id in 0..people.size {
    every other in people[id].knows { other < people.size and people[other].knows.has(id) }
  }
}

pub type Tie = team | department | floor | club | former_job

// What two people have in common.
pub fn ties(a: Person, b: Person) -> List<Tie> {
  Tie.all.filter(tie => match tie {
    :team => a.team == b.team
    :department => a.department == b.department
    :floor => a.floor == b.floor
    :club => a.club == b.club
    :former_job => a.former_employer == b.former_employer
  })
}
