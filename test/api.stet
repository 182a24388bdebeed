// The requests that the scripts share, and the parts of the replies that they read. These types are
// written apart from the server's own, as any client's would be.
import json { Json }
import settings
import web
import ./built { password }

data Login is Json { name: Text, password: Text, code: Text? }
data Session is Json { token: Text }
data Invitation is Json { code: Text }

pub data Game is Json { id: Text, round: Int, takes_players: Bool }
data Games is Json { games: List<Game> }
pub data Card { id: Int }
pub data Acquaintance { person: Card, hold: Int }

pub data Parcel is Json {
  number: Int,
  status: Text,
  description: Text,
  holder: Card,
  acquaintances: List<Acquaintance>,
  addressed_to: Int?,
}

data Hand is Json { parcels: List<Parcel> }
data Standing { name: Text }
data Standings is Json { standings: List<Standing> }

// ## Accounts

fn server_url() -> Url { settings.url("URL") else panic("URL isn't set") }

fn anonymous() -> web.Client { web.Client { site: web.site(server_url()) } }

fn enter(path: Str, login: Login) -> web.Client {
  var client = anonymous()
  session = client.post_json<Session>("/{path}", json.encode(login))
  client.auth = web.bearer_from_secret(session.token, server_url())
  client
}

pub fn log_in(name: Str) -> web.Client { enter("login", Login { name, password, code: none }) }

pub fn sign_up(mailroom: web.Client, name: Str) -> web.Client {
  body = json.object().put("name", name).finish()
  code = mailroom.post_json<Invitation>("/invitations", body).code
  enter("join", Login { name, password, code })
}

pub fn is_refused_login(name: Str) -> Bool {
  body = json.encode(Login { name, password, code: none })
  anonymous().send("/login", web.Request { method: "POST", body: :json(body) }).status()
    == some(401)
}

// ## Games, each of which is given by its id

pub fn open_game(mailroom: web.Client, body: Str) -> Text {
  mailroom.post_json<Game>("/games", body).id
}

pub fn newest_game(client: web.Client) -> Game { client.get_json<Games>("/games").games[0] }

pub fn call_round(mailroom: web.Client, game: Str, round: Int) {
  _ = mailroom.post_json<Game>("/games/{game}/rounds", json.object().put("round", round).finish())
}

pub fn join(player: web.Client, game: Str) -> List<Parcel> {
  player.post_json<Hand>("/games/{game}/players", `{}`).parcels
}

pub fn parcels(player: web.Client, game: Str) -> List<Parcel> {
  player.get_json<Hand>("/games/{game}/parcels").parcels
}

pub fn address(player: web.Client, game: Str, parcel: Parcel, to: Int) {
  request = web.Request { method: "PUT", body: :json(json.object().put("to", to).finish()) }
  reply = player.request("/games/{game}/parcels/{parcel.number}/address", request)
  if reply.parse_json<Parcel>().addressed_to != to { panic("a parcel wasn't addressed") }
}

pub fn ranked_names(client: web.Client, game: Str) -> List<Text> {
  client.get_json<Standings>("/games/{game}/standings").standings.map(standing => standing.name)
}
