// Who is winning. This is all that players learn of each other's parcels.
import json { Json }
import server/private_rows
import ./parcel { Parcel }
import ./state { State }

// `rounds` and `handoffs` are totals for the parcels that were delivered.
data Score { name: Text, delivered: Int = 0, rounds: Int = 0, handoffs: Int = 0 }

pub data Standing is Json { rank: Int, name: Text, delivered: Int, rounds: Int, handoffs: Int }

pub fn standings(state: State, game_id: Str) -> List<Standing> {
  var scores = List<Score>()
  for ((_, member), player) in state.players.all().under(game_id).to_list() {
    var score = Score { name: player.name }
    reader = private_rows.read_as(member)
    for stored in state.parcels.all().under((game_id, member)).values() {
      score.add(stored.read(reader) else panic("a parcel is stored under its owner"))
    }

    scores.push(score)
  }

  ranked(scores)
}

// Rounds are counted from when the player joined, so joining late costs only time to play.
fn Score.add(edit self, parcel: Parcel) {
  // A parcel that's still on its way shows in nobody's standings.
  claim if parcel.is_delivered() {
    @delivered == old @delivered + 1
      and @rounds == old @rounds + parcel.stop().arrived - parcel.route[0].arrived
      and @handoffs == old @handoffs + parcel.route.size - 1
  } else {
    self == old self
  }

  if not parcel.is_delivered() { return }
  @delivered += 1
  @rounds += parcel.stop().arrived - parcel.route[0].arrived
  @handoffs += parcel.handoffs()
}

// A lower key is better.
fn Score.key(self) -> (Int, Int, Int) { (-@delivered, @rounds, @handoffs) }

// Players who tie share a rank, and are listed by name.
fn ranked(scores: [Score]) -> List<Standing> {
  scores.sorted_by(score => (score.key(), score.name)).map(score => Standing {
    rank: 1 + scores.count(rival => rival.key() < score.key()),
    name: score.name,
    delivered: score.delivered,
    rounds: score.rounds,
    handoffs: score.handoffs,
  })
}
