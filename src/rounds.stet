// Mail rounds, at which parcels change hands.
import server/http
import server/jobs
import server/private_rows { Private }
import server/saved_state { Tx }
import ./firm { Firm, PersonId }
import ./parcel { Parcel }
import ./state { database, State }
import ./traffic { Traffic }

pub fn make_due_rounds(edit router: http.Router<Text>) {
  router.background(() => {
    jobs.when_due(database, state => state.games.times(it => it.next_round), make_or_put_off)
  })
}

// A round that has missed its mail time isn't used up, but waits for another.
fn make_or_put_off(edit state: State, edit tx: Tx, game_id: Str) {
  // Nobody's parcel moves during a pause or out of hours, however late this is run.
  claim old state.games.row(game_id) is some(was)
    and state.games.row(game_id) is some(game)
    and if game.round == was.round {
      identical(state.parcels, old state.parcels)
    } else {
      not was.is_paused
        and if was.pace is :timetable(timetable) {
          timetable.has_mail_at(was.next_round_at)
            and was.next_round_at <= old tx.now <= was.next_round_at + 10m
        }
    }

  var game = state.games.get(game_id) else panic("only a game that exists has a time")
  if game.is_due(tx.now) { return make_round(edit state, edit tx, game_id) }
  game.reschedule(tx.now)
  state.games.put(game_id, game)
}

// Makes a game's next round, for every player at once.
pub fn make_round(edit state: State, edit tx: Tx, game_id: Str) {
  proved require state.games.row(game_id)?.is_running() == true

  // No parcel is missed, and the holds come from the traffic before this round. So parcels that
  // reach someone together don't slow each other, whichever is carried first.
  claim old state.games.row(game_id) is some(was)
    and old state.firms.row(game_id) is some(its_firm)
    and old state.traffic.row(game_id) is some(earlier_traffic)
    and state.games.row(game_id)?.round == was.round + 1
    and every key: (Text, Text, Int) {
      (earlier, now) = (old state.parcels.row(key), state.parcels.row(key))
      key.0 != game_id
        or had_its_turn(earlier, now, key.1, its_firm, earlier_traffic, was.round + 1)
    }

  var game = state.games.get(game_id) else panic("a round is only made for a game that exists")
  game.count_round(tx.now)
  state.games.put(game_id, game)

  firm = state.firm(game_id)
  var traffic = state.traffic_in(game_id), receivers = List<PersonId>()
  keys = state.parcels.keys_in(:under(game_id))
  spec before = state.parcels
  for done, key in keys {
    // These let the store's rules be proved for a round.
    invariant every i in done..keys.size {
      identical(state.parcels.row(keys[i]), before.row(keys[i]))
    }

    invariant every any_key: (Text, Text, Int) {
      identical(state.parcels.row(any_key), before.row(any_key))
        or (any_key.0 == game_id
          and was_handed_on(before.row(any_key), state.parcels.row(any_key), any_key.1, game.round))
    }

    invariant every i in 0..done {
      (earlier, now) = (before.row(keys[i]), state.parcels.row(keys[i]))
      had_its_turn(earlier, now, keys[i].1, firm, traffic, game.round)
    }

    (_, player, _) = key
    stored = state.parcels.get(key) else panic("its key was just listed")
    var parcel: Parcel =
      stored.read(private_rows.read_as(player)) else panic("a parcel is stored under its owner")
    if parcel.carry(firm, traffic, game.round) {
      receivers.push(parcel.holder())
      state.parcels.put(key, Private(player, parcel))
    }
  }

  traffic.end_round(receivers)
  state.traffic.put(game_id, traffic)
}

spec fn was_handed_on(
  was: Private<Parcel>?,
  now: Private<Parcel>?,
  player: Str,
  round: Int,
) -> Bool {
  reader = private_rows.read_as(player)
  was?.read(reader) is some(earlier)
    and now?.read(reader) is some(parcel)
    and parcel.was_handed_on(earlier, round)
}

// It has moved if it was addressed and its holder was ready, and otherwise it's as it was.
spec fn had_its_turn(
  was: Private<Parcel>?,
  now: Private<Parcel>?,
  player: Str,
  firm: Firm,
  traffic: Traffic,
  round: Int,
) -> Bool {
  reader = private_rows.read_as(player)
  earlier = was?.read(reader) else return identical(now, was)
  if earlier.next is some(to) and round > earlier.stop().arrived + earlier.stop().hold {
    was_handed_on(was, now, player, round)
      and to < firm.people.size
      and now?.read(reader) is some(parcel)
      and parcel.stop().hold == firm.people[to].busyness + min(traffic.lately(to), 3)
  } else {
    identical(now, was)
  }
}
