// A game's settings, and how far its mail rounds have got.

pub type Name = Text
  where not it.is_blank() and it.char_count() <= 80, "must have 1 to 80 characters"

pub type ParcelCount = Int where 2 <= it <= 6
pub type RoundCount = Int where 20 <= it <= 200
pub type RoundSeconds = Int where 1 <= it <= 7 * 24 * 60 * 60

// The number of a mail round. The first is 1, so 0 is the time before any.
pub type Round = Int where 0 <= it <= 200

// How many handoffs a parcel's shortest chain has.
pub type ChainLength = Int where 3 <= it <= 5

pub data Game {
  name: Name,
  chain_lengths: List<ChainLength>,  // Every player gets one parcel for each of these.
  round_seconds: RoundSeconds,
  last_round: RoundCount,
  round: Round = 0,  // the latest one that has been made
  next_round_at: Moment,
} where round <= last_round

pub fn Game.new(
  name: Name,
  parcels: ParcelCount,
  rounds: RoundCount,
  round_seconds: RoundSeconds,
  now: Moment,
) -> Game {
  Game {
    name,
    chain_lengths: List.filled_by(parcels, i => 3 + i % 3),
    round_seconds,
    last_round: rounds,
    next_round_at: now + Duration.from_seconds(round_seconds),
  }
}

pub fn Game.is_over(self) -> Bool { @round == @last_round }

// Entry closes halfway, so that nobody is dealt parcels with no time to deliver them.
pub fn Game.takes_players(self) -> Bool { @round <= @last_round / 2 }

// Moves on by one round, and sets the time of the next. That's the first time on the game's
// timetable that leaves players at least half of the usual time to choose. So rounds that were
// missed while the server was down are put off, and not made all at once, and a time that was set
// by a fast clock is brought back.
pub fn Game.count_round(edit self, now: Moment) {
  require not @is_over()

  claim @round == old @round + 1 and @chain_lengths == old @chain_lengths

  // Whatever time was saved, players are neither rushed nor kept waiting, and the timetable doesn't
  // drift. A Moment stops at about 18,000 years from 1970, so this keeps clear of that.
  spec interval = (old @round_seconds) * 1_000_000
  claim if (now - Moment.epoch()).abs() <= 24h * 365 * 10_000 {
    interval / 2 <= (@next_round_at - now).micros() < interval * 3 / 2
      and (@next_round_at - old @next_round_at).micros() % interval == 0
  }

  @round += 1
  length = Duration.from_seconds(@round_seconds)
  shortfall = now + length / 2 - @next_round_at
  @next_round_at += length * shortfall.micros().ceil_div(length.micros())
}
