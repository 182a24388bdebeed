// The stored data. state_rules.stet has the rules that every change to it has to follow.
part state_rules

import server/private_rows { Private }
import server/saved_state { Tx }
import server/store
import ./deal { Deal }
import ./firm { Firm }
import ./game { Game, Round, has_control_character }
import ./parcel { Parcel }
import ./traffic { Traffic }

// The role of those who host the games.
pub const mailroom_role = 1

pub data GameIndexes { next_round: store.Due }

pub GameIndexes is store.Indexes<Text, Game> {
  fn add_keys(edit self, _id: Text, game: Game) {
    if game.is_running() { @next_round.add(game.next_round_at) }
  }
}

pub data Player { name: Text }

// The code itself isn't kept, but only its SHA-256.
pub data Invitation { code_hash: [u8; 32] }

// By game, member and the parcel's number, which starts at 1.
pub type Parcels = store.Table<(Text, Text, Int), Private<Parcel>>

pub type State {
  pub games: store.Table<Text, Game, store.InMemory, GameIndexes> = store.Table(),

  // By game. A firm is saved whole, and not as a seed, so that a later release can't change it.
  pub firms: store.Table<Text, Frozen<Firm>> = store.Table(),

  // By game.
  pub traffic: store.Table<Text, Traffic> = store.Table(),

  // By game and member.
  pub players: store.Table<(Text, Text), Player> = store.Table(),

  pub parcels: Parcels = store.Table(),

  // Those that haven't been used, by `name_key`.
  pub invitations: store.Table<Text, Invitation> = store.Table(),

  // The `name_key` of each name that a mailroom has had. The sign-in library keeps such a list too,
  // but it only ignores the case of ASCII letters.
  pub mailroom_names: store.Table<Text, ()> = store.Table(),
}

pub State is store.Tables

pub const database = saved_state.Database<State>.new()

pub fn State.firm(self, game_id: Str) -> Frozen<Firm> {
  @firms.get(game_id) else panic("every game has a firm")
}

pub fn State.traffic_in(self, game_id: Str) -> Traffic {
  @traffic.get(game_id) else panic("every game has its traffic")
}

pub fn State.has_free_seat(self, game_id: Str) -> Bool {
  @players.count_under(game_id) < max_players
}

// Saves a new player's hand. Its claims are what the proofs of the rules need to know of that.
pub fn add_parcels(edit parcels: Parcels, game_id: Str, player: Str, hand: [Deal], round: Round) {
  claim only_adds(old parcels, parcels, game_id, player, hand, round)
  claim every number in 1..=hand.size { parcels.row((game_id, player, number)) is not none }

  for at, deal in hand {
    invariant only_adds(old parcels, parcels, game_id, player, hand, round)

    parcels.insert((game_id, player, at + 1), Private(player, Parcel(deal, round)))
  }
}

// The only rows that differ are new ones, and each is the parcel that this hand has for its number.
spec fn only_adds(
  before: Parcels,
  after: Parcels,
  game_id: Str,
  player: Str,
  hand: [Deal],
  round: Round,
) -> Bool {
  every key: (Text, Text, Int) {
    identical(after.row(key), before.row(key))
      or (before.row(key) is none
        and key.0 == game_id
        and key.1 == player
        and 1 <= key.2 <= hand.size
        and after.row(key) is some(stored)
        and stored.read(private_rows.read_as(player)) is some(dealt)
        and dealt == Parcel(hand[key.2 - 1], round))
  }
}

pub fn State.remove_game(edit self, game_id: Str) {
  // A new table won't compile until it's listed here.
  State {
    games: _,
    firms: _,
    traffic: _,
    players: _,
    parcels: _,
    invitations: _,
    mailroom_names: _,
  } = self

  @games.remove(game_id)
  @firms.remove(game_id)
  @traffic.remove(game_id)
  _ = @players.remove_range(:under(game_id))
  _ = @parcels.remove_range(:under(game_id))
}

// Deletes a removed member's rows. The library calls it as that member.
pub fn State.remove_member(edit self, edit tx: Tx, _member_id: Str) {
  // A new table won't compile until it's listed here.
  State {
    games: _,
    firms: _,
    traffic: _,
    players: _,
    parcels: _,
    invitations: _,
    mailroom_names: _,
  } = self

  for game_id in @games.all().keys() {
    // This loop seats nobody, which the proof of "a new player gets a parcel of each length" needs.
    invariant every key: (Text, Text) {
      @players.row(key) is none or (old @players).row(key) is not none
    }

    @players.remove((game_id, tx.user_id))
    _ = @parcels.remove_range(:under((game_id, tx.user_id)))
  }
}
