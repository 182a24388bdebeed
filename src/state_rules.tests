// These tests break each rule in `State.rules` on purpose. The routes never do, so nothing else
// would notice if a rule were weakened or removed.
import sha256
import ./deal { Deal }
import ./firm { PersonId }
import ./sample { corridor, corridor_parcel, hand_on, office_hours, sample_game, small_firm, utc }

// Returns the rule that this user would break by making this edit.
fn broken_rule(before: State, user_id: Str, make_edit: fn(edit State)) -> Text? {
  broken_rule_at(Moment.epoch(), before, user_id, make_edit)
}

fn broken_rule_at(now: Moment, before: State, user_id: Str, make_edit: fn(edit State)) -> Text? {
  role = if user_id == "mailroom" { mailroom_role } else { 0 }
  var after = copy before, tx = saved_state.fake_tx(user_id, now, role)
  make_edit(edit after)
  saved_state.run_rules(before, after, edit tx)
  tx.broken_rule.map(rule => "{rule.text()}")
}

const first_round_at = Moment.epoch() + 60s

const dealing_rule = "a parcel starts with a shortest chain, and one person who fits"

fn add_game(edit state: State, id: Str) { state.games.insert(id, sample_game()) }

fn set_round(edit state: State, round: Int) {
  _ = state.games.update("g", game => { game.round = round })
}

// Adds a player, with a parcel for each of these lengths.
fn add_player(edit state: State, member: Str, lengths: [Size] = [3, 4]) {
  state.players.insert(("g", member), Player { name: member })
  for at, length in lengths {
    state.parcels.insert(("g", member, at + 1), Private(member, corridor_parcel(length)))
  }
}

fn put_parcel(edit state: State, player: Str, parcel: Parcel) {
  state.parcels.put(("g", player, 1), Private(player, parcel))
}

// A game in a corridor of six people, with chains of 3 and 4 handoffs.
fn new_game() -> State {
  var state = State {}
  add_game(edit state, "g")
  state.firms.insert("g", Frozen.of(corridor(6)))
  state
}

// The new game, in which Ann's parcel is with person 0 and addressed to 1.
fn game_under_way() -> State {
  var state = new_game(), parcel = corridor_parcel(3)
  parcel.address(corridor(6), 1)
  put_parcel(edit state, "ann", parcel)
  state
}

// ## Invitations

fn invite(edit state: State, name: Str, code: Str) {
  state.invitations.put(name, Invitation { code_hash: sha256.sha256(code) })
}

test "only the mailroom invites" {
  var before = State {}
  invite(edit before, "ann", "first")
  (user, name) = (each("", "ann"), each("ann", "bob"))
  expect broken_rule(before, "mailroom", state => invite(edit state, name, "second")) is none
  expect broken_rule(before, user, state => invite(edit state, name, "second"))
    == "only the mailroom invites"
}

// ## Players

test "a game has at most 500 players" {
  var before = new_game()
  for i in 0..499 { add_player(edit before, "{i}") }
  expect broken_rule(before, "ann", state => add_player(edit state, "ann")) is none

  add_player(edit before, "ann")
  expect broken_rule(before, "bo", state => add_player(edit state, "bo")) == "This game is full."
}

test "a new player gets a parcel of each length" {
  rule = "a new player gets a parcel of each length"
  expect broken_rule(new_game(), "ann", state => add_player(edit state, "ann")) is none
  expect broken_rule(new_game(), "ann", state => add_player(edit state, "ann", [3])) == rule
  expect broken_rule(new_game(), "ann", state => add_player(edit state, "ann", [])) == rule
  expect broken_rule(new_game(), "ann", state => add_player(edit state, "ann", [3, 3]))
    == dealing_rule
  expect broken_rule(new_game(), "ann", state => add_player(edit state, "ann", [3, 4, 3]))
    == dealing_rule
  expect broken_rule(new_game(), "bo", state => add_player(edit state, "ann")) == dealing_rule
}

test "the mailroom is never dealt a hand, but may play one that it has" {
  rule = "the mailroom is never dealt a hand"
  var before = new_game(), parcel = corridor_parcel(3)
  expect broken_rule(before, "mailroom", state => add_player(edit state, "mailroom")) == rule
  expect broken_rule(before, "mailroom", state => put_parcel(edit state, "mailroom", parcel))
    == rule
  expect broken_rule(before, each("", "ann"), state => add_player(edit state, "mailroom"))
    == dealing_rule

  add_player(edit before, "mailroom")
  parcel.address(corridor(6), 1)
  expect broken_rule(before, "mailroom", state => put_parcel(edit state, "mailroom", parcel))
    is none
}

test "a parcel is only removed with its player" {
  var before = new_game()
  add_player(edit before, "ann")
  expect broken_rule(before, "ann", state => state.parcels.remove(("g", "ann", 2)))
    == "a parcel is only removed with its player"

  expect broken_rule(before, "ann", state => {
    state.players.remove(("g", "ann"))
    _ = state.parcels.remove_range(:under(("g", "ann")))
  }) is none
}

// ## Parcels

test "a parcel belongs to the player it's stored under" {
  stored = Private("bo", corridor_parcel(3))
  expect broken_rule(game_under_way(), "ann", state => state.parcels.put(("g", "ann", 1), stored))
    == "a parcel belongs to the player it's stored under"
}

// Returns the rule that Bo would break by taking this parcel, in this round of a game in this firm.
fn rule_broken_by_dealing(parcel: Parcel, firm: Firm, round: Int = 0) -> Text? {
  var before = State {}
  add_game(edit before, "g")
  set_round(edit before, round)
  before.firms.insert("g", Frozen.of(firm))
  broken_rule(before, "bo", state => put_parcel(edit state, "bo", parcel))
}

test "a parcel starts with a real chain of the game's length, and one person who fits" {
  (firm, description) = (corridor(6), corridor_parcel(3).description())
  expect rule_broken_by_dealing(corridor_parcel(3), firm) is none
  expect rule_broken_by_dealing(corridor_parcel(4), firm) == dealing_rule
  for chain in [[0, 1, 4, 3], [1, 2, 3, 4]] {
    parcel = Parcel(Deal { chain: chain.map(id => PersonId(id)), description }, 0)
    expect rule_broken_by_dealing(parcel, firm) == dealing_rule
  }
}

test "a real chain isn't enough where there's a shorter one" {
  links: List<(PersonId, PersonId)> = [(0, 1), (1, 2), (2, 3), (0, 5), (5, 4), (4, 3)]
  expect rule_broken_by_dealing(corridor_parcel(3), small_firm(6, links)) is none

  shortcut: (PersonId, PersonId) = each((0, 3), (0, 2), (1, 3), (5, 3), (0, 4))
  expect rule_broken_by_dealing(corridor_parcel(3), small_firm(6, links + [shortcut]))
    == dealing_rule
}

test "a parcel starts in the round that its game has reached" {
  expect rule_broken_by_dealing(corridor_parcel(3, dealt_in: 7), corridor(6), round: 7) is none
  expect rule_broken_by_dealing(corridor_parcel(3, dealt_in: each(0, 6, 8)), corridor(6), round: 7)
    == dealing_rule
}

test "a parcel is only addressed to an acquaintance" {
  var parcel = corridor_parcel(3)
  parcel.address(small_firm(6, [(0, 3)]), 3)
  expect broken_rule(game_under_way(), "ann", state => put_parcel(edit state, "ann", parcel))
    == "a parcel is only addressed to an acquaintance, until it arrives"
}

const steering_rule = "only its player steers a parcel, and only a round moves it"

test "only its player readdresses or removes a parcel" {
  before = game_under_way()
  for (user, expected) in [
    ("ann", none),
    ("bo", some(steering_rule)),
    ("mailroom", some(steering_rule)),
  ] {
    expect broken_rule(before, user, state => put_parcel(edit state, "ann", corridor_parcel(3)))
      == expected
    expect broken_rule(before, user, state => state.parcels.remove(("g", "ann", 1))) == expected
  }
}

// Saves Ann's parcel as having gone through these people, in a change that ends at this round.
fn rule_broken_by_moving(through: [Size], round: Int) -> Text? {
  var parcel = corridor_parcel(3)
  for at, to in through {
    hand_on(edit parcel, to, round: at + 1, firm: small_firm(6, [(parcel.holder(), to)]))
  }

  broken_rule_at(first_round_at, game_under_way(), "", state => {
    put_parcel(edit state, "ann", parcel)
    set_round(edit state, round)
  })
}

test "a parcel only moves in a round, by one handoff, to where it was addressed" {
  expect rule_broken_by_moving([1], 1) is none
  expect rule_broken_by_moving([1], 0) == steering_rule
  expect rule_broken_by_moving([2], 1) == steering_rule
  expect rule_broken_by_moving([1, 2], each(1, 2)) == steering_rule
}

test "a parcel's recipient and chain never change" {
  var swapped = corridor_parcel(4)
  expect broken_rule(game_under_way(), "ann", state => put_parcel(edit state, "ann", swapped))
    == steering_rule

  hand_on(edit swapped, to: 1, round: 1)
  expect broken_rule(game_under_way(), "", state => {
    put_parcel(edit state, "ann", swapped)
    set_round(edit state, 1)
  }) == steering_rule
}

// ## Games

test "only the mailroom opens or removes a game" {
  rule = "only the mailroom opens or removes a game"
  var before = State {}
  add_game(edit before, "g")
  expect broken_rule(before, "mailroom", state => add_game(edit state, "h")) is none
  expect broken_rule(before, "ann", state => add_game(edit state, "h")) == rule
  expect broken_rule(before, "ann", state => state.games.remove("g")) == rule
}

test "there are at most 100 games" {
  var before = State {}
  for i in 0..99 { add_game(edit before, "{i}") }
  expect broken_rule(before, "mailroom", state => add_game(edit state, "g")) is none

  add_game(edit before, "g")
  expect broken_rule(before, "mailroom", state => add_game(edit state, "h"))
    == "There are too many games."
}

test "no game is given a name with a control character, but one may keep it" {
  rule = "no game is given a name with a control character"
  var plain = State {}, older = State {}
  add_game(edit plain, "g")
  game = Game { ..plain.games.get("g") else panic("it was added"), name: "a\nb" }
  older.games.insert("g", game)

  id = each("g", "h")
  expect broken_rule(plain, "mailroom", state => state.games.put(id, game)) == rule
  expect broken_rule(older, "mailroom", state => set_round(edit state, 1)) is none
}

test "a game's chain lengths never change" {
  rule = broken_rule(game_under_way(), "mailroom", state => {
    _ = state.games.update("g", game => { game.chain_lengths[0] = 5 })
  })

  expect rule == "a game's chain lengths never change"
}

test "a game's firm never changes" {
  expect broken_rule(
    game_under_way(),
    "mailroom",
    state => state.firms.put("g", Frozen.of(corridor(7))),
  ) == "a game's firm never changes"
}

// ## Rounds and their timing

test "a game's rounds are made one at a time, in order" {
  var before = new_game()
  set_round(edit before, 7)
  expect broken_rule(before, "mailroom", state => set_round(edit state, 8)) is none

  round = each(0, 6, 9)
  expect broken_rule(before, "mailroom", state => set_round(edit state, round))
    == "a game's rounds are made one at a time, in order"
}

test "a paused game makes no round" {
  var before = new_game()
  _ = before.games.update("g", game => { game.is_paused = true })
  user = each("", "mailroom")
  expect broken_rule_at(first_round_at, before, user, state => set_round(edit state, 1))
    == "a paused game makes no round"
}

test "only the mailroom changes a game before its next round is due" {
  rule = "only the mailroom changes a game before its next round is due"
  (before, user, early) = (new_game(), each("", "ann"), first_round_at - 1ms)
  expect broken_rule_at(first_round_at, before, "", state => set_round(edit state, 1)) is none
  expect broken_rule_at(early, before, "mailroom", state => set_round(edit state, 1)) is none
  expect broken_rule_at(early, before, user, state => set_round(edit state, 1)) == rule
  expect broken_rule_at(early, before, user, state => {
    _ = state.games.update("g", game => { game.next_round_at = early })
  }) == rule
}

test "only the mailroom makes a round outside a timetable's mail times" {
  rule = "only the mailroom makes a round outside a timetable's mail times"
  var before = State {}
  before.games.insert("g", sample_game(:timetable(office_hours()), utc("03-24 09:00")))
  (in_time, late) = (utc("03-24 10:10"), utc("03-24 10:10") + 1ms)
  expect broken_rule_at(in_time, before, "", state => set_round(edit state, 1)) is none
  expect broken_rule_at(late, before, "", state => set_round(edit state, 1)) == rule
  expect broken_rule_at(late, before, "mailroom", state => set_round(edit state, 1)) is none

  _ = before.games.update("g", game => { game.next_round_at = late })
  expect broken_rule_at(late, before, "", state => set_round(edit state, 1)) == rule
}

fn change_timing(edit state: State) {
  _ = state.games.update("g", game => {
    if each(true, false) { game.is_paused = true } else { game.pace = :timetable(office_hours()) }
  })
}

test "only the mailroom changes a game's timing, even when a round is due" {
  expect broken_rule_at(first_round_at, new_game(), "mailroom", change_timing) is none
  expect broken_rule_at(first_round_at, new_game(), each("", "ann"), change_timing)
    == "only the mailroom changes a game's timing"
}

test "a change of timing leaves the play alone" {
  var before = new_game(), parcel = corridor_parcel(3)
  add_player(edit before, "mailroom")
  parcel.address(corridor(6), 1)
  also = each("round", "last round", "traffic", "player", "parcel")
  expect broken_rule(before, "mailroom", state => {
    change_timing(edit state)
    match also {
      "round" => set_round(edit state, 1)
      "last round" => _ = state.games.update("g", game => { game.last_round = 21 })
      "traffic" => state.traffic.put("g", Traffic {})
      "player" => state.players.remove(("g", "mailroom"))
      else => put_parcel(edit state, "mailroom", parcel)
    }
  }) == "a change of timing leaves the play alone"
}

test "a game's traffic only changes in a round" {
  var before = new_game(), traffic = Traffic {}
  before.traffic.insert("g", traffic)
  traffic.end_round([1])
  expect broken_rule(before, each("ann", "mailroom"), state => state.traffic.put("g", traffic))
    == "a game's traffic only changes in a round"

  expect broken_rule(before, "mailroom", state => {
    state.traffic.put("g", traffic)
    set_round(edit state, 1)
  }) is none
}
