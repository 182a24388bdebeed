// Mail rounds, at which parcels change hands.
import server/http
import server/jobs
import server/private_rows { Private }
import server/saved_state { Tx }
import ./firm { PersonId }
import ./parcel { Parcel }
import ./state { database, State }

pub fn keep_timetables(edit router: http.Router<Text>) {
  router.background(() => {
    jobs.when_due(database, state => state.games.times(it => it.next_round), make_round)
  })
}

// Makes a game's next round, for every player at once.
pub fn make_round(edit state: State, edit tx: Tx, game_id: Str) {
  var game = state.games.get(game_id) else panic("a round is only made for a game that exists")
  game.count_round(tx.now)

  firm = state.firm(game_id)
  var traffic = state.traffic_in(game_id), receivers = List<PersonId>()
  for (key, stored) in state.parcels.all().under(game_id).to_list() {
    reader = private_rows.read_as(stored.owner)
    var parcel: Parcel = stored.read(reader) else panic("it's read as its owner")
    if parcel.carry(firm, traffic, game.round) {
      receivers.push(parcel.holder())
      state.parcels.put(key, Private(stored.owner, parcel))
    }
  }

  traffic.end_round(receivers)
  state.traffic.put(game_id, traffic)
  state.games.put(game_id, game)
}
