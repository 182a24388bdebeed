// Plays random games against a slow model of README.md's rules. It covers what the proofs don't:
// that every handoff counts toward overuse, and the standings' totals and order.
import random { Rng }
import server/saved_state
import ./sample { corridor, corridor_parcel, sample_game }
import ./standings { Standing, standings }
import ./state { Player }

const players: List<Text> = ["ann", "bo", "cy"]
const recipient = 3

// `path` is the round and the receiver of each of its handoffs.
data ModelParcel { player: Text, number: Int, path: List<(Int, PersonId)> = [] }

fn ModelParcel.holder(self) -> PersonId { @path.last()?.1 else 0 }

fn ready_round(firm: Firm, all: [ModelParcel], parcel: ModelParcel) -> Int {
  (arrived, holder) = parcel.path.last() else return 1
  handed = all.sum(other => {
    other.path.count(((round, to)) => to == holder and arrived - 5 <= round < arrived)
  })

  arrived + firm.people[holder].busyness + min(handed, 3) + 1
}

fn model_standings(all: [ModelParcel]) -> List<Standing> {
  totals = players.map(name => {
    done = all.filter(parcel => parcel.player == name and parcel.holder() == recipient)
    rounds = done.sum(parcel => parcel.path[parcel.path.size - 1].0)
    handoffs = done.sum(parcel => parcel.path.size)
    Standing { rank: 1, name, delivered: done.size, rounds, handoffs }
  })

  totals
    .map(row => Standing { ..row, rank: 1 + totals.count(rival => beats(rival, row)) })
    .sorted_by(row => row.rank)
}

fn beats(a: Standing, b: Standing) -> Bool {
  if a.delivered != b.delivered { return a.delivered > b.delivered }
  if a.rounds != b.rounds { return a.rounds < b.rounds }
  a.handoffs < b.handoffs
}

// Along a corridor: usually forward, but sometimes back or nowhere.
fn choose(edit rng: Rng, holder: PersonId) -> PersonId? {
  match rng.below(5) {
    0 => none
    1 if holder > 0 => holder - 1
    else => holder + 1
  }
}

fn stored_parcel(state: State, model: ModelParcel) -> Parcel {
  stored = state.parcels.get(("g", model.player, model.number)) else panic("it was dealt")
  stored.read(private_rows.read_as(model.player)) else panic("it's theirs")
}

test "holders, holds and standings match a slow model in every round" (seed: Int) {
  var rng = random.new(seed), firm = corridor(4), state = State {}, all = List<ModelParcel>()
  for edit person in firm.people { person.busyness = rng.below(3) }
  state.games.insert("g", sample_game(rounds: 30))
  state.firms.insert("g", Frozen.of(firm))
  state.traffic.insert("g", Traffic {})
  for player in players {
    state.players.insert(("g", player), Player { name: player })
    for number in 1..=2 {
      state.parcels.insert(("g", player, number), Private(player, corridor_parcel(recipient)))
      all.push(ModelParcel { player, number })
    }
  }

  var tx = saved_state.fake_tx("", Moment.epoch(), 0)
  for round in 1..=30 {
    for at in 0..all.size {
      if all[at].holder() == recipient { continue }
      var parcel = stored_parcel(state, all[at])
      (player, to) = (all[at].player, choose(edit rng, all[at].holder()))
      parcel.address(firm, to)
      state.parcels.put(("g", player, all[at].number), Private(player, parcel))
      if to is some(receiver) and round >= ready_round(firm, all, all[at]) {
        all[at].path.push((round, receiver))
      }
    }

    make_round(edit state, edit tx, "g")
    for model in all {
      stop = stored_parcel(state, model).stop()
      expect stop.person == model.holder() and stop.ready_round() == ready_round(firm, all, model)
    }

    expect standings(state, "g") == model_standings(all)
  }
}
