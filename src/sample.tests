// Firms, parcels, games and timetables for tests.
import json
import random
import time
import ./deal { Deal }
import ./description { Description }
import ./firm { Firm, Person, PersonId }
import ./game { Game, Pace, Round, RoundCount }
import ./invention
import ./parcel { Parcel }
import ./timetable { NewTimetable, Timetable }
import ./traffic { Traffic }

pub fn invented_firm(seed: Int) -> Firm {
  var rng = random.new(seed)
  invention.invent_firm(edit rng)
}

// Each person has a floor to themselves, and they're otherwise alike.
pub fn small_firm(size: Size, links: [(PersonId, PersonId)]) -> Firm {
  var people = List.filled_by(size, id => Person {
    name: "Person {id}",
    role: "clerk",
    team: "Legal 1A",
    department: "Legal",
    floor: id + 1,
    club: "chess",
    former_employer: "Otter Ferries",
  })

  for (a, b) in links {
    people[a].knows.push_unique(b)
    people[b].knows.push_unique(a)
  }

  Firm { people }
}

// Each person knows the one before and the one after.
pub fn corridor(size: Size) -> Firm {
  small_firm(size, List.filled_by(size - 1, id => (PersonId(id), PersonId(id + 1))))
}

// A parcel that starts with the first person in a corridor, and is for the one `length` along.
pub fn corridor_parcel(length: Size, dealt_in: Round = 0) -> Parcel {
  description = Description {
    role: "clerk",
    department: "Legal",
    floor: length + 1,
    clue: :club("chess"),
  }

  Parcel(Deal { chain: List.filled_by(length + 1, id => id), description }, dealt_in)
}

// Addresses the parcel to this person, and expects this round to carry it there.
pub fn hand_on(edit parcel: Parcel, to: PersonId, round: Round, firm: Firm = corridor(6)) {
  parcel.address(firm, to)
  expect parcel.carry(firm, Traffic {}, round)
}

// A parcel for person 3 in a corridor, which has been handed to one of these people in each round.
pub fn parcel_through(people: [PersonId]) -> Parcel {
  var parcel = corridor_parcel(3)
  for at, to in people { hand_on(edit parcel, to, round: at + 1) }
  parcel
}

pub const every_minute = Pace.interval(60)
pub const hourly = Pace.interval(3600)

// A game that has just been opened. Its players get two parcels, of 3 and 4 handoffs.
pub fn sample_game(
  pace: Pace = every_minute,
  opened: Moment = Moment.epoch(),
  rounds: RoundCount = 20,
) -> Game {
  Game("Spring post", parcels: 2, rounds: rounds, pace: pace, now: opened)
}

// A time in 2027, such as "03-24 09:40".
pub fn utc(text: Str) -> Moment {
  time.parse("2027-{text.replace(" ", "T")}:00Z") else panic("that isn't a time")
}

pub fn read_timetable(text: Str) -> Timetable {
  json.try_decode<NewTimetable>(text)?.in_order() else panic("that isn't a timetable")
}

// London's clocks go forward on 28 March, between the two closed days.
pub const office_hours_json = `{"zone":"Europe/London","days":["mon","tue","wed","thu","fri"],"times":["10:00","15:00"],"closed":["2027-03-26","2027-03-29"]}`

pub fn office_hours() -> Timetable { read_timetable(office_hours_json) }
