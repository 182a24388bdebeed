// The routes by which the mailroom hosts games, and players find them.
import error
import format { Flat }
import json { Json }
import random
import server/http { Created, Reply, Request, Response, SignedIn, Staff }
import server/verbs { Verbs }
import ./game { Game, NewName, Pace, ParcelCount, RoundCount, RoundSeconds, ScheduledRound }
import ./invention { invent_firm }
import ./refusals { game_over }
import ./rounds { make_round }
import ./state { database, State }
import ./timetable { NewTimetable, Timetable }
import ./traffic { Traffic }

pub fn add_routes(edit router: http.Router<Text>) {
  router.read("GET /games", list_games)
  router.read("GET /games/:game_id", show_game)
  router.write("POST /games", open_game)
  router.write("DELETE /games/:game_id", remove_game)
  router.write("POST /games/:game_id/rounds", call_round)
  router.write("PUT /games/:game_id/timetable", set_timetable)
  router.write("PUT /games/:game_id/pause", pause)
  router.write("DELETE /games/:game_id/pause", resume)
}

data GameView {
  id: Text,
  name: Text,
  chain_lengths: List<Int>,
  takes_players: Bool,
  round: Int,
  rounds: Int,
  round_seconds: Int?,
  timetable: Timetable?,
  paused: Bool,
  next_round_at: Moment?,
}

GameView is Json { writes_null = true }

fn view_game(state: State, id: Str, game: Game) -> GameView {
  GameView {
    id,
    name: game.name,
    chain_lengths: game.chain_lengths.map(length => Int(length)),
    takes_players: game.is_entry_open() and state.has_free_seat(id),
    round: game.round,
    rounds: game.last_round,
    round_seconds: if game.pace is :interval(seconds) { seconds } else { none },
    timetable: if game.pace is :timetable(timetable) { timetable } else { none },
    paused: game.is_paused,
    next_round_at: if game.is_running() { game.next_round_at } else { none },
  }
}

data Games is Json { games: List<GameView> }

// The newest comes first.
fn list_games(_: SignedIn<Text>, request: Request) -> Games {
  database.read(request, state => Games {
    games: state.games.all().reversed().to_list().map(((id, game)) => view_game(state, id, game)),
  })
}

data GameWithSchedule is Json { game: Flat<GameView>, schedule: List<ScheduledRound> }

fn show_game(_: SignedIn<Text>, request: Request, game_id: Str) -> GameWithSchedule {
  database.read(request, state => {
    game = error.found(state.games.get(game_id))
    GameWithSchedule {
      game: Flat(view_game(state, game_id, game)),
      schedule: game.schedule(game.last_round),
    }
  })
}

data NewGame {
  name: NewName,
  parcels: ParcelCount = 3,
  rounds: RoundCount = 60,
  round_seconds: RoundSeconds?,
  timetable: NewTimetable?,
}

NewGame is Json { null_is_none = false }

fn NewGame.pace(self) -> Pace {
  timetable = @timetable else return :interval(@round_seconds else (12 * 60 * 60))
  if @round_seconds is not none {
    fail error.bad_request("a game can't have both a timetable and round_seconds")
  }

  :timetable(timetable.in_order())
}

fn open_game(caller: Staff<Text>, request: Request, new: NewGame) -> Response {
  pace = new.pace()
  seed = Random.bytes(8).load_le64(0)
  firm = request.compute(() => {
    var rng = random.new(seed)
    Frozen.of(invent_firm(edit rng))
  })

  database.write(request, caller, (state, tx) => {
    id = tx.new_id()
    game = Game(new.name, new.parcels, new.rounds, pace, tx.now)
    state.games.insert(id, game)
    state.firms.insert(id, firm)
    state.traffic.insert(id, Traffic {})
    Created(view_game(state, id, game)).respond()
  })
}

fn remove_game(caller: Staff<Text>, request: Request, game_id: Str) -> Response {
  database.write(request, caller, (state, _) => {
    if not state.games.has(game_id) { fail error.not_found() }
    state.remove_game(game_id)
    http.empty(204)
  })
}

fn unfinished_game(state: State, game_id: Str) -> Game {
  game = error.found(state.games.get(game_id))
  if game.is_over() { fail game_over() }
  game
}

// The round's number is sent so that two clerks, or a clerk and the clock, can't both make it.
data NewRound is Json { round: Int }

fn call_round(caller: Staff<Text>, request: Request, game_id: Str, new: NewRound) -> Response {
  database.write(request, caller, (state, tx) => {
    game = unfinished_game(state, game_id)
    if game.is_paused { fail error.conflict("this game is paused", code: "paused") }
    if new.round != game.round + 1 {
      fail error.conflict("the next round is {game.round + 1}", code: "wrong_round")
    }

    make_round(edit state, edit tx, game_id)
    Created(view_game(state, game_id, error.found(state.games.get(game_id)))).respond()
  })
}

fn set_timetable(
  caller: Staff<Text>,
  request: Request,
  game_id: Str,
  new: NewTimetable,
) -> Response {
  change_timing(caller, request, game_id, (game, now) => game.set_timetable(new.in_order(), now))
}

fn pause(caller: Staff<Text>, request: Request, game_id: Str) -> Response {
  change_timing(caller, request, game_id, (game, _) => { game.is_paused = true })
}

fn resume(caller: Staff<Text>, request: Request, game_id: Str) -> Response {
  change_timing(caller, request, game_id, (game, now) => game.resume(now))
}

inline fn change_timing(
  caller: Staff<Text>,
  request: Request,
  game_id: Str,
  change: pure fn(edit Game, Moment),
) -> Response {
  database.write(request, caller, (state, tx) => {
    var game = unfinished_game(state, game_id)
    change(edit game, tx.now)
    state.games.put(game_id, game)
    http.json_of(200, view_game(state, game_id, game))
  })
}
