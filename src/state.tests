// These tests break each rule in `State.rules` on purpose. The routes never do, so nothing else
// would notice if a rule were weakened or removed.

// Returns the rule that this user would break by making this edit.
fn broken_rule(before: State, user_id: Str, make_edit: fn(edit State)) -> Text? {
  role = if user_id == "mailroom" { mailroom_role } else { 0 }
  var after = copy before, tx = saved_state.fake_tx(user_id, Moment.epoch(), role)
  make_edit(edit after)
  saved_state.run_rules(before, after, edit tx)
  tx.broken_rule.map(rule => "{rule.text()}")
}

fn add_game(edit state: State, id: Str) {
  state.games.insert(id, Game("Spring post", 2, 20, 60, Moment.epoch()))
}

test "only the mailroom opens or removes a game" {
  rule = "only the mailroom opens or removes a game"
  var before = State {}
  add_game(edit before, "g")
  expect broken_rule(before, "mailroom", state => add_game(edit state, "h")) is none
  expect broken_rule(before, "ann", state => add_game(edit state, "h")) == rule
  expect broken_rule(before, "ann", state => state.games.remove("g")) == rule
}

test "there are at most 100 games" {
  var before = State {}
  for i in 0..99 { add_game(edit before, "{i}") }
  expect broken_rule(before, "mailroom", state => add_game(edit state, "g")) is none

  add_game(edit before, "g")
  expect broken_rule(before, "mailroom", state => add_game(edit state, "h"))
    == "There are too many games."
}

fn add_player(edit state: State, member: Str) {
  state.players.insert(("g", member), Player { name: member })
}

test "a game has at most 500 players" {
  var before = State {}
  add_game(edit before, "g")
  for i in 0..499 { add_player(edit before, "{i}") }
  expect broken_rule(before, "ann", state => add_player(edit state, "ann")) is none

  add_player(edit before, "ann")
  expect broken_rule(before, "bo", state => add_player(edit state, "bo")) == "This game is full."
}
