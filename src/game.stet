// A game's settings, and how far its mail rounds have got.
import server/store
import ./timetable { Timetable }

pub type Name = Text
  where not it.is_blank() and it.char_count() <= 80, "must have 1 to 80 characters"

// A saved game may be older than this rule, so it only has a `Name`.
pub type NewName = Name where not has_control_character(it), "can't have control characters"

// These can move a terminal's cursor or break a line. `is_unsafe_to_print` would also count the
// marks that right-to-left names need.
pub fn has_control_character(name: Str) -> Bool {
  name.chars.any(c => c is '\u{0}'..='\u{1f}' | '\u{7f}'..='\u{9f}' | '\u{2028}' | '\u{2029}')
}

pub type ParcelCount = Int where 2 <= it <= 6
pub type RoundCount = Int where 20 <= it <= 200
pub type RoundSeconds = Int where 1 <= it <= 7 * 24 * 60 * 60

// The number of a mail round. The first is 1, so 0 is the time before any.
pub type Round = Int where 0 <= it <= 200

// How many handoffs a parcel's shortest chain has.
pub type ChainLength = Int where 3 <= it <= 5

// What sets the times of a game's rounds.
pub type Pace = interval(RoundSeconds) | timetable(Timetable)

// The least time that a timetable gives players before a round.
const notice = 30m

// How late a timetable's round may be made.
const grace = 10m

pub data Game {
  name: Name,
  chain_lengths: List<ChainLength>,  // Every player gets one parcel for each of these.
  pace: Pace,
  last_round: RoundCount,
  round: Round = 0,       // the latest one that has been made
  next_round_at: Moment,  // In a pause, this only marks where an interval's usual times fall.
  is_paused: Bool = false,
} where round <= last_round

pub Game is store.Row {
  version = 2

  fn upgrade(take old: GameV1) -> Game {
    Game {
      name: old.name,
      chain_lengths: old.chain_lengths,
      pace: :interval(old.round_seconds),
      last_round: old.last_round,
      round: old.round,
      next_round_at: old.next_round_at,
    }
  }
}

// A game as it was saved before there were timetables.
data GameV1 {
  name: Name,
  chain_lengths: List<ChainLength>,
  round_seconds: RoundSeconds,
  last_round: RoundCount,
  round: Round = 0,
  next_round_at: Moment,
} where round <= last_round

pub GameV1 is store.Row

pub fn Game.new(
  name: Name,
  parcels: ParcelCount,
  rounds: RoundCount,
  pace: Pace,
  now: Moment,
) -> Game {
  claim result.pace == pace and result.gives_notice(now)

  Game {
    name,
    chain_lengths: List.filled_by(parcels, i => 3 + i % 3),
    pace,
    last_round: rounds,
    next_round_at: match pace {
      :interval(seconds) => now + Duration.from_seconds(seconds)
      :timetable(timetable) => timetable.first_mail_time(now + notice)
    },
  }
}

pub fn Game.is_over(self) -> Bool { @round == @last_round }

pub fn Game.is_running(self) -> Bool { not @is_over() and not @is_paused }

// Entry closes halfway, so that nobody is dealt parcels with no time to deliver them.
pub fn Game.is_entry_open(self) -> Bool { @round <= @last_round / 2 }

// With a timetable, the next round is at a mail time that's at least 30 minutes away.
spec fn Game.gives_notice(self, now: Moment) -> Bool {
  :timetable(timetable) = @pace else return true
  timetable.has_mail_at(@next_round_at) and @next_round_at >= now + 30m
}

// With an interval, whatever time was saved, players are neither rushed nor kept waiting, and the
// usual times don't drift. A Moment stops at about 18,000 years from 1970, so this keeps clear of
// that.
spec fn Game.keeps_usual_times(self, saved: Moment, now: Moment) -> Bool {
  :interval(seconds) = @pace else return true
  interval = seconds * 1_000_000
  if (now - Moment.epoch()).abs() <= 24h * 365 * 10_000 {
    interval / 2 <= (@next_round_at - now).micros() < interval * 3 / 2
      and (@next_round_at - saved).micros() % interval == 0
  }
}

// Moves on by one round, and sets the time of the next.
pub fn Game.count_round(edit self, now: Moment) {
  proved require @is_running()

  claim self == Game { ..old self, round: old @round + 1, next_round_at: @next_round_at }
  claim @keeps_usual_times(old @next_round_at, now)
  claim @gives_notice(now)
    or (old @next_round_at <= now < old @next_round_at + 1m and @gives_notice(old @next_round_at))

  // A round is always made a moment after its mail time. That mustn't cost it the next one, which
  // can be just 30 minutes later when the clocks go forward.
  is_on_the_dot = @pace is :timetable(_) and @next_round_at <= now < @next_round_at + 1m
  @round += 1
  @reschedule(if is_on_the_dot { @next_round_at } else { now })
}

// Sets the next round for the first of the game's times that leaves players long enough to choose.
// So rounds that were missed while the server was down aren't made all at once, and a time that was
// set by a fast clock is brought back.
pub fn Game.reschedule(edit self, now: Moment) {
  claim self == Game { ..old self, next_round_at: @next_round_at }
  claim @gives_notice(now) and @keeps_usual_times(old @next_round_at, now)

  @next_round_at = match @pace {
    :interval(seconds) => {
      length = Duration.from_seconds(seconds)
      shortfall = now + length / 2 - @next_round_at
      @next_round_at + length * shortfall.micros().ceil_div(length.micros())
    }
    :timetable(timetable) => timetable.first_mail_time(now + notice)
  }
}

// A round that's too close to be moved keeps its time, if the new timetable has that time too.
pub fn Game.set_timetable(edit self, timetable: Timetable, now: Moment) {
  claim self == Game { ..old self, pace: :timetable(timetable), next_round_at: @next_round_at }

  // Players never find a round suddenly upon them, or at a time when there's no mail.
  claim @gives_notice(now)
    or (@next_round_at == old @next_round_at and timetable.has_mail_at(@next_round_at))

  @pace = :timetable(timetable)
  if not (@next_round_at < now + notice and @can_keep_time(timetable, now)) { @reschedule(now) }
}

pub fn Game.resume(edit self, now: Moment) {
  claim self == Game { ..old self, is_paused: false, next_round_at: @next_round_at }
  claim if old @is_paused {
    @gives_notice(now) and @keeps_usual_times(old @next_round_at, now)
  } else {
    @next_round_at == old @next_round_at
  }

  if not @is_paused { return }
  @is_paused = false
  @reschedule(now)
}

// Whether the game may make its next round now, without being called.
pub fn Game.is_due(self, now: Moment) -> Bool {
  @is_running() and @next_round_at <= now and match @pace {
    :interval(_) => true
    :timetable(timetable) => @can_keep_time(timetable, now)
  }
}

// Whether this timetable allows the next round at the time that's saved. That may have passed, or
// have been worked out by a release with older rules for the zone's clocks.
fn Game.can_keep_time(self, timetable: Timetable, now: Moment) -> Bool {
  now <= @next_round_at + grace and timetable.is_mail_time(@next_round_at)
}

pub data ScheduledRound { round: Round, at: Moment }

// The rounds to come, up to this one, as they'll fall if nothing intervenes.
pub fn Game.schedule(self, through: Int) -> List<ScheduledRound> {
  claim result.size == if @is_paused { 0 } else { max(min(through, @last_round) - @round, 0) }
  claim every i, next in result { next.round == @round + 1 + i }

  var game = copy self, rounds = List<ScheduledRound>()
  while game.is_running() and game.round < through {
    invariant game.round == @round + rounds.size and game.round <= max(through, @round)

    at = game.next_round_at
    game.count_round(at)
    rounds.push(ScheduledRound { round: game.round, at })
  }

  rounds
}

// The scheduled time of the first round to come that isn't before this one.
pub fn Game.first_time_from(self, round: Int) -> Moment? {
  if round > @last_round { return none }
  @schedule(max(round, @round + 1)).last()?.at
}
