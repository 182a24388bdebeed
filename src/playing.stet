// The routes by which players join a game and guide their parcels.
import error
import json { Json }
import random
import server/http { Created, Reply, Request, Response, SignedIn }
import server/private_rows { Private }
import server/verbs { Verbs }
import ./access { Viewer }
import ./contacts { Contact, contacts }
import ./deal { deal_hand }
import ./firm { PersonId }
import ./standings { Standing, standings }
import ./state { add_parcels, database, mailroom_role, Player, State }
import ./steering { steer }
import ./tracing { trace_way }
import ./views { Card, ParcelView, view_parcel }

pub fn add_routes(edit router: http.Router<Text>) {
  router.write("POST /games/:game_id/players", join)
  router.read("GET /games/:game_id/parcels", list_parcels)
  router.read("GET /games/:game_id/parcels/:number/way/:person", show_way)
  router.read("GET /games/:game_id/contacts", list_contacts)
  router.read("GET /games/:game_id/standings", list_standings)
  router.write("PUT /games/:game_id/parcels/:number/address", set_address)
  router.write("DELETE /games/:game_id/parcels/:number/address", clear_address)
}

data Hand is Json { round: Int, parcels: List<ParcelView> }

fn view_hand(state: State, viewer: Viewer, game_id: Str) -> Hand {
  game = error.found(state.games.get(game_id))
  (firm, traffic) = (state.firm(game_id), state.traffic_in(game_id))
  var parcels = List<ParcelView>()
  for at, parcel in access.parcels(state, viewer, game_id) {
    parcels.push(view_parcel(game, firm, traffic, at + 1, parcel))
  }

  Hand { round: game.round, parcels }
}

fn join(caller: SignedIn<Text>, request: Request, game_id: Str) -> Response {
  access.write(request, caller, (state, tx) => {
    game = error.found(state.games.get(game_id))
    if tx.role >= mailroom_role {
      fail error.forbidden("the mailroom can't join a game", code: "mailroom_cannot_play")
    }

    if state.players.has((game_id, tx.user_id)) {
      fail error.conflict("you've already joined this game", code: "already_joined")
    }

    if not game.is_entry_open() {
      fail error.conflict("it's too late to join this game", code: "entry_closed")
    }

    member = error.found(tx.members.get(tx.user_id))
    state.players.insert((game_id, tx.user_id), Player { name: member.name })

    var rng = random.new(Random.bytes(8).load_le64(0))
    hand = deal_hand(state.firm(game_id), edit rng, game.chain_lengths)
    add_parcels(edit state.parcels, game_id, tx.user_id, hand, game.round)
    Created(view_hand(state, access.writer_for(tx), game_id)).respond()
  })
}

fn list_parcels(caller: SignedIn<Text>, request: Request, game_id: Str) -> Hand {
  database.read(request, state => view_hand(state, access.viewer_for(caller), game_id))
}

data Contacts is Json { contacts: List<Contact> }

fn list_contacts(caller: SignedIn<Text>, request: Request, game_id: Str) -> Contacts {
  database.read(request, state => {
    parcels = access.parcels(state, access.viewer_for(caller), game_id)
    Contacts { contacts: contacts(state.firm(game_id), parcels) }
  })
}

data Way { way: List<Card>? }

Way is Json { writes_null = true }

fn show_way(
  caller: SignedIn<Text>,
  request: Request,
  game_id: Str,
  number: Int,
  person: Int,
) -> Way {
  database.read(request, state => {
    game = error.found(state.games.get(game_id))
    viewer = access.viewer_for(caller)
    parcel = access.parcel(state, viewer, game_id, number)
    parcels = access.parcels(state, viewer, game_id)
    Way { way: trace_way(game, state.firm(game_id), parcels, parcel, person) }
  })
}

data Standings is Json { standings: List<Standing> }

fn list_standings(_: SignedIn<Text>, request: Request, game_id: Str) -> Standings {
  database.read(request, state => {
    if not state.games.has(game_id) { fail error.not_found() }
    Standings { standings: standings(state, game_id) }
  })
}

data Address is Json { to: PersonId }

fn set_address(
  caller: SignedIn<Text>,
  request: Request,
  game_id: Str,
  number: Int,
  address: Address,
) -> Response {
  readdress(caller, request, game_id, number, address.to)
}

fn clear_address(caller: SignedIn<Text>, request: Request, game_id: Str, number: Int) -> Response {
  readdress(caller, request, game_id, number, none)
}

fn readdress(
  caller: SignedIn<Text>,
  request: Request,
  game_id: Str,
  number: Int,
  to: PersonId?,
) -> Response {
  access.write(request, caller, (state, tx) => {
    game = error.found(state.games.get(game_id))
    var parcel = access.parcel(state, access.writer_for(tx), game_id, number)
    firm = state.firm(game_id)
    view = steer(game, firm, state.traffic_in(game_id), number, edit parcel, to)
    state.parcels.put((game_id, tx.user_id, number), Private(tx.user_id, parcel))
    http.json_of(200, view)
  })
}
