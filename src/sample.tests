// Firms, parcels and timetables for tests.
import json
import random
import time
import ./deal { Deal }
import ./description { Description }
import ./firm { Firm, Person, PersonId }
import ./invention
import ./parcel { Parcel }
import ./timetable { NewTimetable, Timetable }

pub fn invented_firm(seed: Int) -> Firm {
  var rng = random.new(seed)
  invention.invent_firm(edit rng)
}

// Each person has a floor to themselves, and they're otherwise alike.
pub fn small_firm(size: Size, links: [(PersonId, PersonId)]) -> Firm {
  var people = List.filled_by(size, id => Person {
    name: "Person {id}",
    role: "clerk",
    team: "Legal 1A",
    department: "Legal",
    floor: id + 1,
    club: "chess",
    former_employer: "Otter Ferries",
  })

  for (a, b) in links {
    people[a].knows.push_unique(b)
    people[b].knows.push_unique(a)
  }

  Firm { people }
}

// Each person knows the one before and the one after.
pub fn corridor(size: Size) -> Firm {
  small_firm(size, List.filled_by(size - 1, id => (PersonId(id), PersonId(id + 1))))
}

// A parcel that starts with the first person in a corridor, and is for the one `length` along.
pub fn corridor_parcel(length: Size) -> Parcel {
  description = Description {
    role: "clerk",
    department: "Legal",
    floor: length + 1,
    clue: :club("chess"),
  }

  Parcel(Deal { chain: List.filled_by(length + 1, id => id), description }, 0)
}

// A time in 2027, such as "03-24 09:40".
pub fn utc(text: Str) -> Moment {
  time.parse("2027-{text.replace(" ", "T")}:00Z") else panic("that isn't a time")
}

pub fn read_timetable(text: Str) -> Timetable {
  json.try_decode<NewTimetable>(text)?.in_order() else panic("that isn't a timetable")
}

// London's clocks go forward on 28 March, between the two closed days.
pub const office_hours_json = `{"zone":"Europe/London","days":["mon","tue","wed","thu","fri"],"times":["10:00","15:00"],"closed":["2027-03-26","2027-03-29"]}`

pub fn office_hours() -> Timetable { read_timetable(office_hours_json) }
