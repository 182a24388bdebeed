// Mail rounds, at which parcels change hands.
import server/http
import server/jobs
import server/private_rows { Private }
import server/saved_state { Tx }
import ./firm { PersonId }
import ./parcel { Parcel }
import ./state { database, State }

pub fn keep_timetables(edit router: http.Router<Text>) {
  router.background(() => {
    jobs.when_due(database, state => state.games.times(it => it.next_round), make_round)
  })
}

// Makes a game's next round, for every player at once.
pub fn make_round(edit state: State, edit tx: Tx, game_id: Str) {
  var game = state.games.get(game_id) else panic("a round is only made for a game that exists")
  game.count_round(tx.now)
  state.games.put(game_id, game)

  firm = state.firm(game_id)
  var traffic = state.traffic_in(game_id), receivers = List<PersonId>()
  keys = state.parcels.keys_in(:under(game_id))
  spec before = state.parcels
  for done, key in keys {
    // These let the store's rules be proved for a round.
    invariant every i in done..keys.size {
      identical(state.parcels.row(keys[i]), before.row(keys[i]))
    }

    invariant every any_key: (Text, Text, Int) {
      identical(state.parcels.row(any_key), before.row(any_key))
        or (any_key.0 == game_id
          and was_handed_on(before.row(any_key), state.parcels.row(any_key), any_key.1, game.round))
    }

    (_, player, _) = key
    stored = state.parcels.get(key) else panic("its key was just listed")
    var parcel: Parcel =
      stored.read(private_rows.read_as(player)) else panic("a parcel is stored under its owner")
    if parcel.carry(firm, traffic, game.round) {
      receivers.push(parcel.holder())
      state.parcels.put(key, Private(player, parcel))
    }
  }

  traffic.end_round(receivers)
  state.traffic.put(game_id, traffic)
}

spec fn was_handed_on(
  was: Private<Parcel>?,
  now: Private<Parcel>?,
  player: Str,
  round: Int,
) -> Bool {
  reader = private_rows.read_as(player)
  was?.read(reader) is some(earlier)
    and now?.read(reader) is some(parcel)
    and parcel.was_handed_on(earlier, round)
}
