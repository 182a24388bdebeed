// Two more routes, for tests only, by which a scene chooses the firm and the deal that would
// otherwise be random. What they save still has to pass the store's rules.
import error
import json { Json }
import server/http { Request, Response, SignedIn, Staff }
import server/private_rows { Private }
import server/scenarios { Reply, TestClient }
import server/verbs { Verbs }
import ./deal { Deal }
import ./description { Description }
import ./firm { PersonId }
import ./game { Game }
import ./parcel { Parcel }
import ./sample { hourly, sample_game, small_firm }
import ./state { database, Player }
import ./traffic { Traffic }

// The game has 20 hourly rounds, and one parcel of three handoffs for each player.
pub const game_path = "/games/rigged"

pub const routes: List<Str> = ["POST /rigged/firm", "POST /rigged/deal"]

pub fn add_routes(edit router: http.Router<Text>) {
  router.write("POST /rigged/firm", save_firm)
  router.write("POST /rigged/deal", save_deal)
}

// `floors` has each person's floor, which is all that a description can tell them apart by.
// Those who are `busy` sit on a parcel for two rounds.
pub data Plan is Json {
  floors: List<Int>,
  links: List<(PersonId, PersonId)>,
  busy: List<PersonId> = [],
}

data Chain is Json { chain: List<PersonId> }

pub fn open_game(mailroom: TestClient, plan: Plan) {
  expect mailroom.post("/rigged/firm", json.encode(plan)).status() == 204
}

// Opens the game in a firm of four people, who each know the one before and the one after. Returns
// its path.
pub fn open_corridor(mailroom: TestClient) -> Text {
  open_game(mailroom, Plan { floors: [1, 2, 3, 4], links: [(0, 1), (1, 2), (2, 3)] })
  game_path
}

pub fn deal(player: TestClient, chain: List<PersonId>) -> Reply {
  reply = player.post("/rigged/deal", json.encode(Chain { chain }))
  expect reply.status() == 204
  reply
}

fn save_firm(caller: Staff<Text>, request: Request, plan: Plan) -> Response {
  database.write(request, caller, (state, tx) => {
    var firm = small_firm(plan.floors.size, plan.links)
    for id, floor in plan.floors { firm.people[id].floor = floor }
    for id in plan.busy { firm.people[id].busyness = 2 }
    state.games.insert("rigged", Game { ..sample_game(hourly, tx.now), chain_lengths: [3] })
    state.firms.insert("rigged", Frozen.of(firm))
    state.traffic.insert("rigged", Traffic {})
    http.empty(204)
  })
}

fn save_deal(caller: SignedIn<Text>, request: Request, dealt: Chain) -> Response {
  database.write(request, caller, (state, tx) => {
    floor = state.firm("rigged").people[dealt.chain[3]].floor
    description = Description { role: "clerk", department: "Legal", floor, clue: :club("chess") }
    round = error.found(state.games.get("rigged")).round
    parcel = Parcel(Deal { chain: dealt.chain, description }, round)
    name = error.found(tx.members.get(tx.user_id)).name
    state.players.insert(("rigged", tx.user_id), Player { name })
    state.parcels.insert(("rigged", tx.user_id, 1), Private(tx.user_id, parcel))
    http.empty(204)
  })
}
