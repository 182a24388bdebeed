import random
import ./sample { office_hours, read_timetable, utc }

test "a timetable's lists are shown in order" {
  sent = `{"zone":"UTC","days":["sun","mon","fri"],"times":["15:00","09:05"],"closed":["2028-01-01","2027-12-25"]}`
  expect json.encode(read_timetable(sent))
    == `{"zone":"UTC","days":["mon","fri","sun"],"times":["09:05","15:00"],"closed":["2027-12-25","2028-01-01"]}`
}

// Whether a timetable is accepted with this JSON for one of its fields.
fn accepts(field: Str, value: Str) -> Bool {
  var fields = Map<Text, Text>()
  fields["zone"] = `"Europe/London"`
  fields["days"] = `["mon"]`
  fields["times"] = `["10:00"]`
  fields[field] = value
  members = fields.map((name, text) => "\"{name}\":{text}").join(",")
  _ = json.decode_strict<NewTimetable>("\{{members}}") catch _ { return false }
  true
}

test "a zone is an IANA name" {
  expect accepts("zone", each(`"UTC"`, `"Pacific/Auckland"`, `"Asia/Calcutta"`))
  for zone in [`"Mars/Olympus"`, `""`, `"europe/london"`, `"+01:00"`, `"GMT0BST"`, `null`] {
    expect not accepts("zone", zone)
  }
}

test "there are 1 to 7 days, without repeats" {
  expect accepts("days", `["sun","sat","fri","thu","wed","tue","mon"]`)
  for days in [
    `[]`,
    `["mon","tue","mon"]`,
    `["Mon"]`,
    `["monday"]`,
    `[1]`,
    `[{"mon":null}]`,
    `null`,
  ] {
    expect not accepts("days", days)
  }
}

fn hourly(count: Size) -> Text {
  json.encode(List.filled_by(count, hour => "{hour.zero_pad(2)}:00"))
}

test "there are 1 to 12 times, at least an hour apart around the clock" {
  for times in [`["11:00","10:00"]`, `["00:15","23:15"]`, `["23:59"]`, hourly(12)] {
    expect accepts("times", times)
  }

  for times in [
    `[]`,
    `["10:00","10:00"]`,
    `["10:59","15:00","10:00"]`,
    `["00:15","23:45"]`,
    `["23:16","12:00","00:15"]`,
    hourly(13),
  ] {
    expect not accepts("times", times)
  }
}

test "a time is written as HH:MM" {
  time = each("24:00", "10:60", "9:00", "09:0", "10:00:00", "+9:00", " 9:00", "10.00", "1000", "")
  expect not accepts("times", json.encode([time]))
}

fn dates(count: Size) -> Text {
  json.encode(List.filled_by(count, at => Date.from_day_number(21_000 + at)))
}

test "up to 100 real dates are closed, without repeats" {
  for closed in [`[]`, `["2028-02-29"]`, `["0000-01-01","9999-12-31"]`, dates(100)] {
    expect accepts("closed", closed)
  }

  for closed in [`["2027-02-30"]`, `["2027-3-1"]`, `["2027-03-01","2027-03-01"]`, dates(101)] {
    expect not accepts("closed", closed)
  }
}

test "mail follows the office's clocks, and skips weekends and closed days" {
  expect office_hours().first_mail_time(utc("03-25 15:00")) == utc("03-25 15:00")
  expect office_hours().first_mail_time(utc("03-25 15:00") + 1us) == utc("03-30 09:00")
}

test "a time that the clocks skip has no mail, and one that they repeat has it once" {
  sundays = read_timetable(`{"zone":"Europe/London","days":["sun"],"times":["01:30"]}`)
  expect sundays.first_mail_time(utc("03-24 00:00")) == utc("04-04 00:30")
  expect sundays.first_mail_time(utc("10-27 00:00")) == utc("10-31 00:30")
  expect sundays.first_mail_time(utc("10-31 00:31")) == utc("11-07 01:30")
  expect not sundays.is_mail_time(utc(each("03-28 00:30", "03-28 01:30", "10-31 01:30")))
}

test "a hundred closed weeks are waited out" {
  first = time.date(utc("03-01 00:00")).day_number()
  closed = List.filled_by(100, week => Date.from_day_number(first + 7 * week))
  mondays = NewTimetable {
    zone: "UTC",
    days: [:mon],
    times: [ClockTime { hour: 0, minute: 0 }],
    closed,
  }

  expect mondays.in_order().first_mail_time(utc("03-01 00:00")) == utc("03-01 00:00") + 24h * 700
}

// A slow model, which watches the clocks go by a quarter of an hour at a time, and compares what
// they show as text.
fn watch_for_mail(timetable: NewTimetable, start: Moment, end: Moment) -> List<Moment> {
  clocks = tzdata.load(timetable.zone) else panic("it's a zone")
  var seen = Set<Text>(), mail = List<Moment>(), at = start - 24h
  while at < end {
    shown = clocks.format("%F %H:%M", at)
    if at >= start
        and not seen.has(shown)
        and timetable.days.any(day => day.name == clocks.format("%a", at).lower_ascii())
        and timetable.times.any(time => shown.ends_with("{time}"))
        and not timetable.closed.any(date => shown.starts_with("{date}")) {
      mail.push(at)
    }

    seen.add(shown)
    at += 15m
  }

  mail
}

// Among these are clocks that change at midnight, by half an hour, by two hours and by a whole day.
const odd_changes: List<(Text, Int)> = [
  ("Europe/London", 2027),
  ("Pacific/Auckland", 2027),
  ("America/Havana", 2027),
  ("America/Santiago", 2027),
  ("America/Nuuk", 2027),
  ("Australia/Lord_Howe", 2027),
  ("Antarctica/Troll", 2027),
  ("Pacific/Chatham", 2060),
  ("America/St_Johns", 2010),
  ("Pacific/Apia", 2011),
]

test "mail times match a slow model when the clocks change" (seed: Int) {
  var rng = random.new(seed)
  (name, year) = odd_changes[rng.below(odd_changes.size)]
  var change = (Date.of(year, 1, 1) else panic("it's a date")).start_of_day()
  for _ in 0..=rng.below(3) {
    change = tzdata.load(name)?.next_change(change) else panic("its clocks change")
  }

  // The times are at night, when clocks are changed.
  var times = List<ClockTime>(), minutes = 22 * 60 + 15 * rng.below(16)
  for _ in 0..=rng.below(5) {
    times.push(ClockTime { hour: minutes / 60 % 24, minute: minutes % 60 })
    minutes += 60 + 15 * rng.below(3)
  }

  var days = Weekday.all.map(day => day)
  rng.shuffle(edit days)
  closed = time.date(change + 24h * (rng.below(7) - 3))
  sent = NewTimetable { zone: name, days: copy days[..1 + rng.below(7)], times, closed: [closed] }

  start = change.round_down(1h) - 36h
  (timetable, mail) = (sent.in_order(), watch_for_mail(sent, start, start + 24h * 24))
  for step in 0..72 * 4 {
    at = start + 15m * step + Duration.from_ms(rng.below(3) - 1)
    if at < start { continue }
    expect timetable.is_mail_time(at) == mail.has(at)
    expect timetable.first_mail_time(at) == mail.first_where(time => time >= at)
  }
}
