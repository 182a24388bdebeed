// The stored data, and the rules that every change to it has to follow.
import server/private_rows { Private }
import server/saved_state { Tx }
import server/store
import ./firm { Firm }
import ./game { Game, has_control_character }
import ./parcel { Parcel }
import ./traffic { Traffic }

// The role of those who host the games.
pub const mailroom_role = 1

// A mail round moves all of a game's parcels in one change, which other writers wait for.
const max_players = 500

pub data GameIndexes { next_round: store.Due }

pub GameIndexes is store.Indexes<Text, Game> {
  fn add_keys(edit self, _id: Text, game: Game) {
    if game.is_running() { @next_round.add(game.next_round_at) }
  }
}

pub data Player { name: Text }

// The code itself isn't kept, but only its SHA-256.
pub data Invitation { code_hash: [u8; 32] }

// By game, member and the parcel's number, which starts at 1.
pub type Parcels = store.Table<(Text, Text, Int), Private<Parcel>>

pub type State {
  pub games: store.Table<Text, Game, store.InMemory, GameIndexes> = store.Table(),

  // By game. A firm is saved whole, and not as a seed, so that a later release can't change it.
  pub firms: store.Table<Text, Frozen<Firm>> = store.Table(),

  // By game.
  pub traffic: store.Table<Text, Traffic> = store.Table(),

  // By game and member.
  pub players: store.Table<(Text, Text), Player> = store.Table(),

  pub parcels: Parcels = store.Table(),

  // Those that haven't been used, by `name_key`.
  pub invitations: store.Table<Text, Invitation> = store.Table(),

  // The `name_key` of each name that a mailroom has had. The sign-in library keeps such a list too,
  // but it only ignores the case of ASCII letters.
  pub mailroom_names: store.Table<Text, ()> = store.Table(),
}

pub State is store.Tables

pub const database = saved_state.Database<State>.new()

pub fn State.firm(self, game_id: Str) -> Frozen<Firm> {
  @firms.get(game_id) else panic("every game has a firm")
}

pub fn State.traffic_in(self, game_id: Str) -> Traffic {
  @traffic.get(game_id) else panic("every game has its traffic")
}

pub fn State.has_free_seat(self, game_id: Str) -> Bool {
  @players.count_under(game_id) < max_players
}

pub fn State.remove_game(edit self, game_id: Str) {
  // A new table won't compile until it's listed here.
  State {
    games: _,
    firms: _,
    traffic: _,
    players: _,
    parcels: _,
    invitations: _,
    mailroom_names: _,
  } = self

  @games.remove(game_id)
  @firms.remove(game_id)
  @traffic.remove(game_id)
  _ = @players.remove_range(:under(game_id))
  _ = @parcels.remove_range(:under(game_id))
}

// Deletes a removed member's rows. The library calls it as that member.
pub fn State.remove_member(edit self, edit tx: Tx, _member_id: Str) {
  // A new table won't compile until it's listed here.
  State {
    games: _,
    firms: _,
    traffic: _,
    players: _,
    parcels: _,
    invitations: _,
    mailroom_names: _,
  } = self

  for game_id in @games.all().keys() {
    invariant every key: (Text, Text) {
      @players.row(key) is none or (old @players).row(key) is not none
    }

    @players.remove((game_id, tx.user_id))
    _ = @parcels.remove_range(:under((game_id, tx.user_id)))
  }
}

pub State is saved_state.Stored {
  keeps_members = true

  fn rules(before: State, after: State, edit tx: Tx) {
    // A new table won't compile until it's listed here.
    State { games, firms, traffic, players, parcels, invitations, mailroom_names: _ } = after

    invites_nobody = invitations.all_changes(before.invitations, (_, _, now) => now is none)
    tx.guard_rule("only the mailroom invites", invites_nobody or tx.role >= mailroom_role)

    is_hosted = games.all_changes(before.games, (id, _, _) => {
      before.games.has(id) == games.has(id) or tx.role >= mailroom_role
    })

    tx.guard_rule("only the mailroom opens or removes a game", is_hosted)

    within_limit = games.size() <= 100 or games.size() <= before.games.size()
    tx.guard_rule("there are at most 100 games", within_limit, message: "There are too many games.")

    has_room =
      players.all_changes(before.players, ((id, _), _, _) => players.count_under(id) <= max_players)
    tx.guard_rule("a game has at most 500 players", has_room, message: "This game is full.")

    are_names_plain = games.all_changes(before.games, (_, was, game) => {
      name = game?.name else return true
      was?.name == name or not has_control_character(name)
    })

    kept_names_plain =
      tx.keeps_rule("no game is given a name with a control character", are_names_plain)
    proved require kept_names_plain

    are_lengths_fixed = games.all_changes(before.games, (_, was, game) => {
      was is none or game is none or was?.chain_lengths == game?.chain_lengths
    })

    kept_lengths_fixed = tx.keeps_rule("a game's chain lengths never change", are_lengths_fixed)
    proved require kept_lengths_fixed

    are_firms_fixed = firms.all_changes(before.firms, (id, _, _) => {
      not (before.games.has(id) and games.has(id))
    })

    kept_firms_fixed = tx.keeps_rule("a game's firm never changes", are_firms_fixed)
    proved require kept_firms_fixed

    have_whole_hands = players.all_changes(before.players, ((id, member), was, player) => {
      if was is not none or player is none { return true }
      game = games.get(id) else return false
      for number in 1..=game.chain_lengths.size {
        if not parcels.has((id, member, number)) { return false }
      }

      true
    })

    kept_whole_hands = tx.keeps_rule("a new player gets a parcel of each length", have_whole_hands)
    proved require kept_whole_hands

    // A rule below says that a parcel is only dealt to whoever makes the change. A hand that the
    // mailroom has in older data can still be played.
    deals_nothing = players.all_changes(before.players, (_, was, _) => was is not none)
      and parcels.all_changes(before.parcels, (_, was, _) => was is not none)

    kept_mailroom_out =
      tx.keeps_rule("the mailroom is never dealt a hand", deals_nothing or tx.role < mailroom_role)
    proved require kept_mailroom_out

    // Otherwise a hard parcel could be thrown away, and another dealt under its number.
    hands_stay_whole = parcels.all_changes(before.parcels, ((id, member, _), _, stored) => {
      stored is not none or not players.has((id, member))
    })

    kept_hands = tx.keeps_rule("a parcel is only removed with its player", hands_stay_whole)
    proved require kept_hands

    // The next few are about what's inside a parcel. A stored one is read as its owner.
    are_owned = parcels.all_changes(before.parcels, ((_, player, _), _, stored) => {
      stored is none or stored?.owner == player
    })

    kept_owned = tx.keeps_rule("a parcel belongs to the player it's stored under", are_owned)
    proved require kept_owned

    start_fairly = parcels.all_changes(before.parcels, ((id, player, number), was, stored) => {
      if was is not none { return true }
      parcel = stored?.read(private_rows.read_as(player)) else return false
      game = games.get(id) else return false
      length = game.chain_lengths.get(number - 1) else return false
      firm = firms.get(id) else return false
      player == tx.user_id and parcel.starts_fairly(firm, length, game.round)
    })

    kept_fair_starts =
      tx.keeps_rule("a parcel starts with a shortest chain, and one person who fits", start_fairly)
    proved require kept_fair_starts

    are_well_addressed = parcels.all_changes(before.parcels, ((id, player, _), _, stored) => {
      parcel = stored?.read(private_rows.read_as(player)) else return true
      parcel.next is none or (firms.get(id) is some(firm) and parcel.is_well_addressed(firm))
    })

    kept_well_addressed = tx.keeps_rule(
      "a parcel is only addressed to an acquaintance, until it arrives",
      are_well_addressed,
    )
    proved require kept_well_addressed

    move_in_turn = parcels.all_changes(before.parcels, ((id, player, _), was, stored) => {
      reader = private_rows.read_as(player)
      earlier = was?.read(reader) else return true
      parcel = stored?.read(reader) else return player == tx.user_id or not games.has(id)
      if parcel.has_stayed(earlier) { return player == tx.user_id }

      round = (before.games.get(id)?.round else return false) + 1
      games.get(id)?.round == round and parcel.was_handed_on(earlier, round)
    })

    kept_in_turn =
      tx.keeps_rule("only its player steers a parcel, and only a round moves it", move_in_turn)
    proved require kept_in_turn

    // That rule takes any change that counts a round for a mail round, so these say which may.
    count_up = games.all_changes(before.games, (_, was, game) => {
      (earlier, later) = (was?.round else return true, game?.round else return true)
      later == earlier or later == earlier + 1
    })

    kept_counting_up = tx.keeps_rule("a game's rounds are made one at a time, in order", count_up)
    proved require kept_counting_up

    wait_out_pauses = games.all_changes(before.games, (_, was, game) => {
      (earlier, later) = (was else return true, game else return true)
      later.round == earlier.round or not earlier.is_paused
    })

    kept_pauses = tx.keeps_rule("a paused game makes no round", wait_out_pauses)
    proved require kept_pauses

    is_due = games.all_old_rows(before.games, game => game.next_round_at <= tx.now)
    tx.guard_rule(
      "only the mailroom changes a game before its next round is due",
      is_due or tx.role >= mailroom_role,
    )

    keeps_hours = games.all_changes(before.games, (_, was, game) => {
      (earlier, later) = (was else return true, game else return true)
      :timetable(timetable) = earlier.pace else return true
      later.round == earlier.round
        or (timetable.is_mail_time(earlier.next_round_at) and tx.now <= earlier.next_round_at + 10m)
    })

    tx.guard_rule(
      "only the mailroom makes a round outside a timetable's mail times",
      keeps_hours or tx.role >= mailroom_role,
    )

    has_same_timing = games.all_changes(before.games, (_, was, game) => {
      (earlier, later) = (was else return true, game else return true)
      later.pace == earlier.pace and later.is_paused == earlier.is_paused
    })

    tx.guard_rule(
      "only the mailroom changes a game's timing",
      has_same_timing or tx.role >= mailroom_role,
    )

    has_same_play = games.all_changes(before.games, (_, was, game) => {
      was?.round == game?.round and was?.last_round == game?.last_round
    })
      and traffic.all_changes(before.traffic, (_, _, _) => false)
      and players.all_changes(before.players, (_, _, _) => false)
      and parcels.all_changes(before.parcels, (_, _, _) => false)

    kept_play =
      tx.keeps_rule("a change of timing leaves the play alone", has_same_timing or has_same_play)
    proved require kept_play

    follows_rounds = traffic.all_changes(before.traffic, (id, _, _) => {
      before.games.get(id)?.round != games.get(id)?.round
    })

    kept_traffic = tx.keeps_rule("a game's traffic only changes in a round", follows_rounds)
    proved require kept_traffic
  }
}
