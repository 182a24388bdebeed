import ./sample { corridor, corridor_parcel, hand_on, parcel_through, sample_game }

fn view_at(round: Int, parcel: Parcel, firm: Firm = corridor(6)) -> ParcelView {
  view_parcel(Game { ..sample_game(), round }, firm, Traffic {}, 1, parcel)
}

test "a traveling parcel shows its holder's acquaintances, and nobody beyond" {
  view = view_at(1, parcel_through([1]))
  expect view.status == :traveling and view.holder.name == "Person 1"
  expect view.acquaintances.map(other => other.person.id) == [0, 2]
  expect view.acquaintances[0].shares == [:team, :department, :club, :former_job]
  expect not json.encode(view).contains("Person 3")
}

test "delivery shows the route taken beside the shortest chain" {
  view = view_at(each(5, 20), parcel_through([1, 0, 1, 2, 3]))
  expect view.status == :delivered and view.acquaintances.is_empty()
  expect view.route.map(stop => (stop.round, stop.person.id))
    == [(0, 0), (1, 1), (2, 0), (3, 1), (4, 2), (5, 3)]
  expect view.shortest_chain?.map(person => person.id) == some([0, 1, 2, 3])
}

test "a parcel that never arrives keeps its secret" {
  view = view_at(20, parcel_through([1, 2]))
  expect view.status == :undelivered and view.shortest_chain is none
  expect not json.encode(view).contains("Person 3")
}

// Returns how long until a parcel is ready, if it reached someone who holds it for two rounds.
fn time_until_ready(arrived: Int, round: Int) -> Duration? {
  var firm = corridor(6), parcel = corridor_parcel(3)
  firm.people[1].busyness = 2
  hand_on(edit parcel, 1, arrived, firm)
  view_at(round, parcel, firm).ready_at.map(at => at - Moment.epoch())
}

test "a parcel is ready at the first round to come in which it could move" {
  expect time_until_ready(arrived: 1, round: 1) == 3m
  expect time_until_ready(arrived: 1, round: 2) == 2m
  expect time_until_ready(arrived: 1, round: each(3, 4, 19)) == 1m
  expect time_until_ready(arrived: 17, round: 17) == 3m
}

test "a parcel has no time if it has arrived, or if the game ends first" {
  expect view_at(5, parcel_through([1, 2, 3])).ready_at is none
  expect time_until_ready(arrived: 18, round: each(18, 19)) is none
  expect time_until_ready(arrived: 1, round: 20) is none
}
