// The stored data, and the rules that every change to it has to follow.
import server/private_rows { Private }
import server/saved_state { Tx }
import server/store
import ./firm { Firm }
import ./game { Game }
import ./parcel { Parcel }
import ./traffic { Traffic }

// The role of those who host the games.
pub const mailroom_role = 1

pub data GameIndexes { next_round: store.Due }

pub GameIndexes is store.Indexes<Text, Game> {
  fn add_keys(edit self, _id: Text, game: Game) {
    if not game.is_over() { @next_round.add(game.next_round_at) }
  }
}

pub data Player { name: Text }

pub type State {
  pub games: store.Table<Text, Game, store.InMemory, GameIndexes> = store.Table(),

  // By game. A firm is saved whole, and not as a seed, so that a later release can't change it.
  pub firms: store.Table<Text, Frozen<Firm>> = store.Table(),

  // By game.
  pub traffic: store.Table<Text, Traffic> = store.Table(),

  // By game and member.
  pub players: store.Table<(Text, Text), Player> = store.Table(),

  // By game, member and the parcel's number, which starts at 1.
  pub parcels: store.Table<(Text, Text, Int), Private<Parcel>> = store.Table(),
}

pub State is store.Tables

pub const database = saved_state.Database<State>.new()

pub fn State.firm(self, game_id: Str) -> Frozen<Firm> {
  @firms.get(game_id) else panic("every game has a firm")
}

pub fn State.traffic_in(self, game_id: Str) -> Traffic {
  @traffic.get(game_id) else panic("every game has its traffic")
}

// Deletes a removed member's rows. The library calls it as that member.
pub fn State.remove_member(edit self, edit tx: Tx, _member_id: Str) {
  // A new table won't compile until it's listed here.
  State { games: _, firms: _, traffic: _, players: _, parcels: _ } = self
  for game_id in @games.all().keys() {
    @players.remove((game_id, tx.user_id))
    _ = @parcels.remove_range(:under((game_id, tx.user_id)))
  }
}

pub State is saved_state.Stored {
  keeps_members = true

  fn rules(before: State, after: State, edit tx: Tx) {
    // A new table won't compile until it's listed here.
    State { games, firms: _, traffic: _, players, parcels: _ } = after

    is_hosted = games.all_changes(before.games, (id, _, _) => {
      before.games.has(id) == games.has(id) or tx.role >= mailroom_role
    })

    tx.guard_rule("only the mailroom opens or removes a game", is_hosted)

    within_limit = games.size() <= 100 or games.size() <= before.games.size()
    tx.guard_rule("there are at most 100 games", within_limit, message: "There are too many games.")

    // A mail round moves all of a game's parcels in one change, which other writers wait for.
    has_room =
      players.all_changes(before.players, ((id, _), _, _) => players.count_under(id) <= 500)
    tx.guard_rule("a game has at most 500 players", has_room, message: "This game is full.")
  }
}
