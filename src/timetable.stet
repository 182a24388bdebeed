// The days and times at which an office has mail, by its own clocks.
import json { Json }
import time { Date, TimeOfDay }
import tzdata
import zone { LocalTime, Zone }

// These are in the order of `Date.weekday`.
pub type Weekday = mon | tue | wed | thu | fri | sat | sun

// A time of day, which is only ever written as HH:MM.
pub data ClockTime { hour: time.Hour, minute: time.MinuteOrSecond }

pub ClockTime is Ordered

pub ClockTime is Shown {
  fn text(self) -> Text { "{@hour.zero_pad(2)}:{@minute.zero_pad(2)}" }
}

pub ClockTime is FromText {
  misfit = "must be a time such as 09:30"

  fn read(text: Str) -> ClockTime? {
    if text.size != 5 { return none }
    parsed = try TimeOfDay.parse(text)
    ClockTime { hour: parsed.hour, minute: parsed.minute }
  }
}

fn ClockTime.on(self, date: Date) -> LocalTime {
  LocalTime { date, time: TimeOfDay { hour: @hour, minute: @minute, second: 0, ms: 0 } }
}

// The zone is saved by name, so that a later release can bring newer rules for its clocks.
pub data Timetable { zone: Text, days: List<Weekday>, times: List<ClockTime>, closed: List<Date> }
  where days.size >= 1 and times.size >= 1 and times.is_sorted()

pub Timetable is Json

// A timetable as the mailroom sends it, with its lists in any order.
pub data NewTimetable { zone: ZoneName, days: Days, times: Times, closed: ClosedDates = [] }

pub NewTimetable is Json

pub type ZoneName = Text
  where tzdata.load(it) is not none, "must be an IANA time zone, such as Europe/London"

pub type Days = List<Weekday>
  where it.size >= 1 and Set.of(it).size == it.size, "must have 1 to 7 days, without repeats"

pub type Times = List<ClockTime>
  where 1 <= it.size <= 12 and are_an_hour_apart(it),
    "must have 1 to 12 times, an hour or more apart"

pub type ClosedDates = List<Date>
  where it.size <= 100 and Set.of(it).size == it.size, "must have up to 100 dates, without repeats"

// Around the clock, so 23:45 is only half an hour from 00:15.
fn are_an_hour_apart(times: [ClockTime]) -> Bool {
  for at, a in times {
    for b in times[..at] {
      minutes = ((a.hour - b.hour) * 60 + a.minute - b.minute).abs()
      if minutes < 60 or minutes > 23 * 60 { return false }
    }
  }

  true
}

pub fn NewTimetable.in_order(self) -> Timetable {
  Timetable {
    zone: @zone,
    days: @days.sorted_by(day => Int(day)),
    times: @times.sorted(),
    closed: @closed.sorted(),
  }
}

fn Timetable.clocks(self) -> Zone {
  tzdata.load(@zone) else panic("IANA keeps the name of every zone that it has had")
}

fn Timetable.is_open_on(self, date: Date) -> Bool {
  @days.any(day => Int(day) + 1 == date.weekday()) and not @closed.has(date)
}

// When the clocks first show this time, unless they skip it.
fn first_showing(clocks: Zone, wall: LocalTime) -> Moment? {
  // The library promises nothing of the first year or the last.
  claim if 0 < wall.date.year < 9999 {
    every other: Moment {
      not clocks.shows(other, wall) or (result is some(at) and at <= other)
    } and if result is some(at) { clocks.shows(at, wall) } else { true }
  }

  match clocks.to_moment(wall) {
    :unique(at) | :ambiguous(at, _) => at
    :skipped(..) => none
  }
}

// The clocks are first showing one of its times, on one of its days that isn't closed.
pub spec fn Timetable.has_mail_at(self, at: Moment) -> Bool {
  clocks = @clocks()

  // `stet prove --thorough` can't read this if it's written with a second `any`, over the times.
  any wall: LocalTime {
    first_showing(clocks, wall) == some(at)
      and @days.any(day => Int(day) + 1 == wall.date.weekday())
      and not @closed.has(wall.date)
      and @times.has(ClockTime { hour: wall.time.hour, minute: wall.time.minute })
      and wall.time.second == 0
      and wall.time.ms == 0
  }
}

pub fn Timetable.is_mail_time(self, at: Moment) -> Bool {
  claim not result or @has_mail_at(at)

  clocks = @clocks()
  date = clocks.to_local(at).date
  @is_open_on(date) and @times.any(time => first_showing(clocks, time.on(date)) == at)
}

// The first mail time that isn't before `earliest`.
pub fn Timetable.first_mail_time(self, earliest: Moment) -> Moment {
  claim result >= earliest and @has_mail_at(result)

  clocks = @clocks()
  var date = clocks.to_local(earliest).date
  loop {
    if @is_open_on(date) {
      for time in @times {
        if first_showing(clocks, time.on(date)) is some(at) and at >= earliest { return at }
      }
    }

    date = date.plus_days(1) else panic("there's mail before the year 10000")
  }
}
