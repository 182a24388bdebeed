// The steps that scenes on several subjects share. A step that returns a Reply leaves the scene to
// check how it went.
import json
import server/scenarios { Reply, TestClient, anonymous, as_user, power_loss, start, wait }
import ./rigged
import ./sample { office_hours_json, utc }
import ./standings { Standing }
import ./views { ParcelView }

// ## Accounts

// Every account has this one, unless its scene says otherwise.
pub const usual_password = "a long password"

pub fn invite(mailroom: TestClient, name: Str) -> Reply {
  mailroom.post("/invitations", json.object().put("name", name).finish())
}

pub fn code_for(name: Str) -> Text { invite(log_in("mailroom"), name).text_at("code") }

pub fn send_sign_up(name: Str, code: Str, password: Str = usual_password) -> Reply {
  body = json.object().put("name", name).put("password", password).put("code", code)
  anonymous().post("/join", body.finish())
}

pub fn sign_up(name: Str) -> TestClient {
  as_user(name).with_login(send_sign_up(name, code_for(name)))
}

pub fn send_login(name: Str, password: Str = usual_password) -> Reply {
  anonymous().post("/login", json.object().put("name", name).put("password", password).finish())
}

pub fn log_in(name: Str) -> TestClient { as_user(name).with_login(send_login(name)) }

pub fn leave_with_password(client: TestClient) -> Reply {
  client.call("DELETE", "/me", json.object().put("password", usual_password).finish())
}

// Starts or restarts the server, with these settings for the mailroom's account.
pub fn start_as(name: Str, password: Str = usual_password) {
  start(["MAILROOM_NAME={name}", "MAILROOM_PASSWORD={password}"])
}

// ## Hosting a game

// The path of the game that this reply shows.
pub fn path_of(reply: Reply) -> Text { "/games/{reply.text_at("id")}" }

// Opens a game of 20 hourly rounds, and returns its path.
pub fn open_game(mailroom: TestClient) -> Text {
  path_of(mailroom.post("/games", `{"name":"Spring post","rounds":20,"round_seconds":3600}`))
}

pub fn send_timetabled_game(mailroom: TestClient, timetable: Str) -> Reply {
  mailroom.post(
    "/games",
    `{"name":"Spring post","rounds":20,"timetable":_}`.replace("_", timetable),
  )
}

pub fn open_office_game(mailroom: TestClient) -> Text {
  path_of(send_timetabled_game(mailroom, office_hours_json))
}

pub fn call_round(mailroom: TestClient, game: Str, round: Int) -> Reply {
  mailroom.post("{game}/rounds", json.object().put("round", round).finish())
}

pub fn pause(mailroom: TestClient, game: Str) -> Reply { mailroom.put("{game}/pause", "") }
pub fn resume(mailroom: TestClient, game: Str) -> Reply { mailroom.delete("{game}/pause") }

// ## Playing

pub fn join(game: Str, name: Str) -> TestClient {
  player = sign_up(name)
  expect player.post("{game}/players", "").status() == 201
  player
}

pub fn address(player: TestClient, game: Str, number: Int, to: Int) -> Reply {
  player.put("{game}/parcels/{number}/address", json.object().put("to", to).finish())
}

// Addresses a parcel to its holder's first acquaintance, and returns their id.
pub fn address_to_first(player: TestClient, game: Str, number: Int) -> Int {
  to = player.get("{game}/parcels").int_at("parcels.{number - 1}.acquaintances.0.person.id")
  expect address(player, game, number, to).int_at("addressed_to") == to
  to
}

pub fn ask_way(player: TestClient, game: Str, number: Int, person: Int) -> Reply {
  player.get("{game}/parcels/{number}/way/{person}")
}

// In a corridor, hands the player's parcel toward its recipient's floor in each of these rounds.
pub fn walk_corridor(mailroom: TestClient, player: TestClient, rounds: [Int]) {
  for round in rounds {
    parcel = parcels(player, rigged.game_path)[0]
    step = (parcel.hints.floor - parcel.holder.floor).sign()
    expect address(player, rigged.game_path, 1, parcel.holder.id + step).status() == 200
    expect call_round(mailroom, rigged.game_path, round).status() == 201
  }
}

// ## Reading what a game shows

pub fn parcels(player: TestClient, game: Str) -> List<ParcelView> {
  json.decode<List<ParcelView>>(player.get("{game}/parcels").json_at("parcels"))
}

pub fn holders(player: TestClient, game: Str) -> List<Int> {
  hand = player.get("{game}/parcels")
  List.filled_by(hand.int_at("parcels.size"), at => hand.int_at("parcels.{at}.holder.id"))
}

pub fn standings_in(client: TestClient, game: Str) -> List<Standing> {
  json.decode<List<Standing>>(client.get("{game}/standings").json_at("standings"))
}

pub fn ranked_names(client: TestClient, game: Str) -> List<Text> {
  standings_in(client, game).map(standing => standing.name)
}

pub fn newest_round(player: TestClient) -> Int { player.get("/games").int_at("games.0.round") }

// The newest game's latest round, and the time of its next.
pub fn progress(client: TestClient) -> (Int, Moment?) {
  games = client.get("/games")
  (games.int_at("games.0.round"), json.decode<Moment?>(games.json_at("games.0.next_round_at")))
}

pub data Scheduled is json.Json { round: Int, at: Moment }

pub fn schedule(client: TestClient, game: Str) -> List<Scheduled> {
  json.decode<List<Scheduled>>(client.get(game).json_at("schedule"))
}

pub fn scheduled_at(client: TestClient, game: Str, round: Int) -> Moment? {
  schedule(client, game).first_where(it => it.round == round)?.at
}

// ## Refusals

pub fn is_conflict(reply: Reply, code: Str) -> Bool {
  reply.status() == 409 and reply.text_at("error") == code
}

pub fn is_not_invited(reply: Reply) -> Bool {
  reply.status() == 403 and reply.text_at("error") == "not_invited"
}

// ## Time

// Lets time pass until this time in 2027. A scene's clock moves in jumps, and one of over ten
// minutes could carry the server past a mail time, as if it had been down.
pub fn wait_until(time: Str) {
  length = utc(time) - Clock.now()
  wait(length, jumps: length.seconds() / 540 + 1)
}

// The server is down from now until this time, and then has a moment to catch up.
pub fn go_down_until(time: Str) {
  power_loss()
  wait(utc(time) - Clock.now())
  start([])
  wait(5s)
}
