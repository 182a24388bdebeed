// The rules that every change to the stored data has to follow. `State.rules` lists them by
// subject, and each one's condition is under the same heading in the rest of this file.
part of state

const max_games = 100

// A mail round moves all of a game's parcels in one change, which other writers wait for.
const max_players = 500

pub State is saved_state.Stored {
  keeps_members = true

  // Every rule is checked on every change, and the first that's broken refuses it. Those with a
  // `proved require` are also proved for every route and job. That line can't move to a helper,
  // where it would have to be proved for any two States at all.
  fn rules(before: State, after: State, edit tx: Tx) {
    // A new table won't compile until it's listed here.
    State {
      games: _,
      firms: _,
      traffic: _,
      players: _,
      parcels: _,
      invitations: _,
      mailroom_names: _,
    } = after

    is_mailroom = tx.role >= mailroom_role

    // ## Invitations
    tx.guard_rule("only the mailroom invites", invites_nobody(before, after) or is_mailroom)

    // ## Players
    tx.guard_rule(
      "a game has at most 500 players",
      has_room_for_players(before, after),
      message: "This game is full.",
    )

    kept_whole_hands =
      tx.keeps_rule("a new player gets a parcel of each length", have_whole_hands(before, after))
    proved require kept_whole_hands

    kept_mailroom_out = tx.keeps_rule(
      "the mailroom is never dealt a hand",
      deals_nothing(before, after) or not is_mailroom,
    )
    proved require kept_mailroom_out

    kept_hands =
      tx.keeps_rule("a parcel is only removed with its player", hands_stay_whole(before, after))
    proved require kept_hands

    // ## Parcels
    kept_owners =
      tx.keeps_rule("a parcel belongs to the player it's stored under", are_owned(before, after))
    proved require kept_owners

    kept_fair_starts = tx.keeps_rule(
      "a parcel starts with a shortest chain, and one person who fits",
      start_fairly(before, after, tx.user_id),
    )
    proved require kept_fair_starts

    kept_addresses = tx.keeps_rule(
      "a parcel is only addressed to an acquaintance, until it arrives",
      are_well_addressed(before, after),
    )
    proved require kept_addresses

    kept_in_turn = tx.keeps_rule(
      "only its player steers a parcel, and only a round moves it",
      move_in_turn(before, after, tx.user_id),
    )
    proved require kept_in_turn

    // ## Games
    tx.guard_rule(
      "only the mailroom opens or removes a game",
      has_same_games(before, after) or is_mailroom,
    )

    tx.guard_rule(
      "there are at most 100 games",
      has_room_for_games(before, after),
      message: "There are too many games.",
    )

    kept_names = tx.keeps_rule(
      "no game is given a name with a control character",
      are_names_plain(before, after),
    )
    proved require kept_names

    kept_lengths =
      tx.keeps_rule("a game's chain lengths never change", are_lengths_fixed(before, after))
    proved require kept_lengths

    kept_firms = tx.keeps_rule("a game's firm never changes", are_firms_fixed(before, after))
    proved require kept_firms

    // ## Rounds and their timing
    kept_order =
      tx.keeps_rule("a game's rounds are made one at a time, in order", count_up(before, after))
    proved require kept_order

    kept_pauses = tx.keeps_rule("a paused game makes no round", wait_out_pauses(before, after))
    proved require kept_pauses

    tx.guard_rule(
      "only the mailroom changes a game before its next round is due",
      are_due(before, after, tx.now) or is_mailroom,
    )

    tx.guard_rule(
      "only the mailroom makes a round outside a timetable's mail times",
      keep_hours(before, after, tx.now) or is_mailroom,
    )

    is_timing_same = has_same_timing(before, after)
    tx.guard_rule("only the mailroom changes a game's timing", is_timing_same or is_mailroom)

    kept_play = tx.keeps_rule(
      "a change of timing leaves the play alone",
      is_timing_same or has_same_play(before, after),
    )
    proved require kept_play

    kept_traffic = tx.keeps_rule(
      "a game's traffic only changes in a round",
      traffic_follows_rounds(before, after),
    )
    proved require kept_traffic
  }
}

// ## Invitations

fn invites_nobody(before: State, after: State) -> Bool {
  after.invitations.all_changes(before.invitations, (_, _, now) => now is none)
}

// ## Players

fn has_room_for_players(before: State, after: State) -> Bool {
  after.players.all_changes(before.players, ((id, _), _, _) => {
    after.players.count_under(id) <= max_players
  })
}

fn have_whole_hands(before: State, after: State) -> Bool {
  after.players.all_changes(before.players, ((id, member), was, player) => {
    if was is not none or player is none { return true }
    game = after.games.get(id) else return false
    for number in 1..=game.chain_lengths.size {
      if not after.parcels.has((id, member, number)) { return false }
    }

    true
  })
}

// `start_fairly` only lets a parcel be dealt to whoever makes the change, so it's enough that the
// mailroom deals nothing. A hand that it has in older data can still be played.
fn deals_nothing(before: State, after: State) -> Bool {
  after.players.all_changes(before.players, (_, was, _) => was is not none)
    and after.parcels.all_changes(before.parcels, (_, was, _) => was is not none)
}

// Without this, a hard parcel could be thrown away, and another dealt under its number.
fn hands_stay_whole(before: State, after: State) -> Bool {
  after.parcels.all_changes(before.parcels, ((id, member, _), _, stored) => {
    stored is not none or not after.players.has((id, member))
  })
}

// ## Parcels
// A stored parcel is read as its owner, which main.stet allows here only by way of `State.rules`.

fn are_owned(before: State, after: State) -> Bool {
  after.parcels.all_changes(before.parcels, ((_, player, _), _, stored) => {
    stored is none or stored?.owner == player
  })
}

fn start_fairly(before: State, after: State, user_id: Str) -> Bool {
  after.parcels.all_changes(before.parcels, ((id, player, number), was, stored) => {
    if was is not none { return true }
    parcel = stored?.read(private_rows.read_as(player)) else return false
    game = after.games.get(id) else return false
    length = game.chain_lengths.get(number - 1) else return false
    firm = after.firms.get(id) else return false
    player == user_id and parcel.starts_fairly(firm, length, game.round)
  })
}

fn are_well_addressed(before: State, after: State) -> Bool {
  after.parcels.all_changes(before.parcels, ((id, player, _), _, stored) => {
    parcel = stored?.read(private_rows.read_as(player)) else return true
    parcel.next is none or (after.firms.get(id) is some(firm) and parcel.is_well_addressed(firm))
  })
}

fn move_in_turn(before: State, after: State, user_id: Str) -> Bool {
  after.parcels.all_changes(before.parcels, ((id, player, _), was, stored) => {
    reader = private_rows.read_as(player)
    earlier = was?.read(reader) else return true
    parcel = stored?.read(reader) else return player == user_id or not after.games.has(id)
    if parcel.has_stayed(earlier) { return player == user_id }

    round = (before.games.get(id)?.round else return false) + 1
    after.games.get(id)?.round == round and parcel.was_handed_on(earlier, round)
  })
}

// ## Games

fn has_same_games(before: State, after: State) -> Bool {
  after.games.all_changes(before.games, (id, _, _) => before.games.has(id) == after.games.has(id))
}

fn has_room_for_games(before: State, after: State) -> Bool {
  after.games.size() <= max_games or after.games.size() <= before.games.size()
}

fn are_names_plain(before: State, after: State) -> Bool {
  after.games.all_changes(before.games, (_, was, game) => {
    name = game?.name else return true
    was?.name == name or not has_control_character(name)
  })
}

fn are_lengths_fixed(before: State, after: State) -> Bool {
  after.games.all_changes(before.games, (_, was, game) => {
    was is none or game is none or was?.chain_lengths == game?.chain_lengths
  })
}

fn are_firms_fixed(before: State, after: State) -> Bool {
  after.firms.all_changes(before.firms, (id, _, _) => {
    not (before.games.has(id) and after.games.has(id))
  })
}

// ## Rounds and their timing
// `move_in_turn` takes any change that counts a round for a mail round, so these say which may.

fn count_up(before: State, after: State) -> Bool {
  after.games.all_changes(before.games, (_, was, game) => {
    (earlier, later) = (was?.round else return true, game?.round else return true)
    later == earlier or later == earlier + 1
  })
}

fn wait_out_pauses(before: State, after: State) -> Bool {
  after.games.all_changes(before.games, (_, was, game) => {
    (earlier, later) = (was else return true, game else return true)
    later.round == earlier.round or not earlier.is_paused
  })
}

fn are_due(before: State, after: State, now: Moment) -> Bool {
  after.games.all_old_rows(before.games, game => game.next_round_at <= now)
}

// The `10m` restates game.stet's `grace` on purpose. This checks the code that uses that, so a slip
// in one mustn't change both.
fn keep_hours(before: State, after: State, now: Moment) -> Bool {
  after.games.all_changes(before.games, (_, was, game) => {
    (earlier, later) = (was else return true, game else return true)
    :timetable(timetable) = earlier.pace else return true
    later.round == earlier.round
      or (timetable.is_mail_time(earlier.next_round_at) and now <= earlier.next_round_at + 10m)
  })
}

fn has_same_timing(before: State, after: State) -> Bool {
  after.games.all_changes(before.games, (_, was, game) => {
    (earlier, later) = (was else return true, game else return true)
    later.pace == earlier.pace and later.is_paused == earlier.is_paused
  })
}

fn has_same_play(before: State, after: State) -> Bool {
  after.games.all_changes(before.games, (_, was, game) => {
    was?.round == game?.round and was?.last_round == game?.last_round
  })
    and after.traffic.all_changes(before.traffic, (_, _, _) => false)
    and after.players.all_changes(before.players, (_, _, _) => false)
    and after.parcels.all_changes(before.parcels, (_, _, _) => false)
}

fn traffic_follows_rounds(before: State, after: State) -> Bool {
  after.traffic.all_changes(before.traffic, (id, _, _) => {
    before.games.get(id)?.round != after.games.get(id)?.round
  })
}
