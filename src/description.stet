// The few hints that a player is given about a recipient.
import json { Json }
import random { Rng }
import ./firm { Firm, Person, PersonId }

pub type Clue = club(Text) | former_employer(Text)

// Every description has as many hints as any other, so that no player is told more than a rival.
pub data Description is Json { role: Text, department: Text, floor: Int, clue: Clue }

pub fn Description.fits(self, person: Person) -> Bool {
  claim result
    == (person.role == @role
      and person.department == @department
      and person.floor == @floor
      and (@clue == :club(person.club) or @clue == :former_employer(person.former_employer)))

  person.floor == @floor
    and person.role == @role
    and person.department == @department
    and match @clue {
      :club(club) => person.club == club
      :former_employer(employer) => person.former_employer == employer
    }
}

pub fn Description.singles_out(self, firm: Firm, recipient: PersonId) -> Bool {
  claim result
    == (recipient < firm.people.size
      and every id in 0..firm.people.size { @fits(firm.people[id]) == (id == recipient) })

  for id, person in firm.people {
    if @fits(person) != (id == recipient) { return false }
  }

  recipient < firm.people.size
}

// Returns none if the hints that it chose would fit someone else too.
pub fn describe(firm: Firm, edit rng: Rng, recipient: PersonId) -> Description? {
  require recipient < firm.people.size

  claim if result is some(description) { description.singles_out(firm, recipient) }

  Person { role, department, floor, club, former_employer, .. } = firm.people[recipient]
  clue: Clue = if rng.chance(0.5) { :club(club) } else { :former_employer(former_employer) }
  description = Description { role, department, floor, clue }
  if description.singles_out(firm, recipient) { description } else { none }
}

pub fn Description.sentence(self) -> Text {
  // It leaves out no hint, since it may take all four to tell the recipient from someone else.
  claim result.contains(@role) and result.contains(@department) and result.contains("{@floor}")
  claim match @clue {
    :club(name) | :former_employer(name) => result.contains(name)
  }

  article = if @role.get(0) is some('a' | 'e' | 'i' | 'o' | 'u') { "An" } else { "A" }
  clue = match @clue {
    :club(club) => "is in the {club} club"
    :former_employer(employer) => "used to work at {employer}"
  }

  "{article} {@role} in {@department} on floor {@floor}, who {clue}."
}
