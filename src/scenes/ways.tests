// Asking for the way from a parcel to a contact.
import json
import tasks
import server/scenarios { TestClient, anonymous, power_loss, start, stored_rows }
import ../firm { PersonId }
import ../main { with_rigged_server, with_server }
import ../rigged { Plan }
import ../steps {
  address, ask_way, call_round, holders, is_conflict, join, log_in, open_game, parcels, pause,
  resume, sign_up, walk_corridor,
}
import ../views { Card }

// The ids along the way from the player's parcel in the rigged game.
fn way(player: TestClient, person: Int) -> List<PersonId>? {
  reply = ask_way(player, rigged.game_path, 1, person)
  expect reply.status() == 200
  json.decode<List<Card>?>(reply.json_at("way"))?.map(card => card.id)
}

test "Ann is shown the way from her parcel, until it arrives" with scenarios {
  with_rigged_server(() => {
    (game, mailroom, ann) = (rigged.game_path, log_in("mailroom"), sign_up("ann"))
    rigged.open_game(mailroom, Plan {
      floors: List.filled_by(10, id => id + 1),
      links: [(1, 7), (1, 4), (1, 9), (2, 7), (2, 4), (2, 5)],
      busy: [7],
    })

    _ = rigged.deal(ann, [1, 4, 2, 5])

    // Asking changes nothing.
    pages = ["parcels", "contacts", "standings"]
    (shown, rows) = (pages.map(page => ann.get("{game}/{page}").body), stored_rows())
    expect way(ann, 1) == some([1]) and way(ann, 9) == some([1, 9])
    parcel = parcels(ann, game)[0]
    expect ask_way(ann, game, 1, 9).body
      == json.object().put("way", [parcel.holder, parcel.acquaintances[2].person]).finish()
    expect pages.map(page => ann.get("{game}/{page}").body) == shown and stored_rows() == rows

    // The address doesn't count, and nor does a hold.
    _ = address(ann, game, 1, 7)
    expect way(ann, 4) == some([1, 4]) and parcels(ann, game)[0].addressed_to == 7
    _ = call_round(mailroom, game, 1)
    expect parcels(ann, game)[0].ready_in_round == 4
    expect way(ann, 1) == some([7, 1]) and way(ann, 2) == some([7, 2])
    expect way(ann, 9) == some([7, 1, 9])

    // The way back is through the lower id, though the parcel has never been there.
    _ = address(ann, game, 1, 2)
    for round in 2..=4 { _ = call_round(mailroom, game, round) }
    expect way(ann, 1) == some([2, 4, 1]) and way(ann, 9) == some([2, 4, 1, 9])

    expect pause(mailroom, game).status() == 200
    power_loss()
    start([])
    expect way(ann, 1) == some([2, 4, 1]) and way(ann, 9) == some([2, 4, 1, 9])
    expect resume(mailroom, game).status() == 200

    expect ask_way(ann, game, 1, 5000).status() == 404 and ask_way(ann, game, 7, 1).status() == 404
    expect ask_way(ann, "/games/none", 1, 1).status() == 404
    bob = sign_up("bob")
    for outsider in [bob, mailroom] { expect ask_way(outsider, game, 1, 1).status() == 404 }
    expect ask_way(anonymous(), game, 1, 1).status() == 401

    _ = address(ann, game, 1, 5)
    _ = call_round(mailroom, game, 5)
    paths = [1, 5000, -1].map(person => "{game}/parcels/1/way/{person}")
    for path in paths { expect is_conflict(ann.get(path), "already_delivered") }
    for round in 6..=20 { _ = call_round(mailroom, game, round) }
    for path in paths { expect is_conflict(ann.get(path), "game_over") }
    expect ask_way(ann, game, 7, 1).status() == 404 and ask_way(bob, game, 1, 1).status() == 404
  })
}

test "a way keeps to what the player's own parcels have uncovered" with scenarios {
  with_rigged_server(() => {
    (game, mailroom, ann, bo) =
      (rigged.game_path, log_in("mailroom"), sign_up("ann"), sign_up("bo"))
    rigged.open_game(mailroom, Plan {
      floors: [1, 2, 3, 4, 5, 6, 7],
      links: [(0, 1), (1, 2), (2, 3), (3, 4), (0, 5), (5, 3), (4, 6)],
    })

    // Bo's parcel starts with 5, so he has seen the shortcut from 3 to 0.
    _ = rigged.deal(ann, [0, 5, 3, 4])
    _ = rigged.deal(bo, [5, 3, 4, 6])
    refusal = ask_way(ann, game, 1, 5000)
    for stranger in [2, 3, 4, 6, 7, -1, Int.max_value()] {
      reply = ask_way(ann, game, 1, stranger)
      expect reply.status() == 404 and reply.body == refusal.body
    }

    // Ann has met both 3 and 5, but not that they know each other.
    walk_corridor(mailroom, ann, [1, 2])
    expect way(ann, 3) == some([2, 3]) and way(ann, 5) == some([2, 1, 0, 5])
    expect ask_way(ann, game, 1, 4).body == refusal.body

    walk_corridor(mailroom, ann, [3])
    expect way(ann, 0) == some([3, 5, 0]) and way(ann, 4) == some([3, 4])
  })
}

test "the way to another parcel's holder is null, unless their contacts meet" with scenarios {
  with_server(() => {
    game = open_game(log_in("mailroom"))
    ann = join(game, "ann")
    hand = parcels(ann, game)
    (first, last) = (hand[0], hand[2])
    for other in hand[1..] {
      expect not first.acquaintances.any(a => other.acquaintances.any(b => a.person == b.person))
    }

    expect ask_way(ann, game, 1, last.holder.id).body == `{"way":null}`
    expect ask_way(ann, game, 3, last.holder.id).json_at("way") == json.encode([last.holder])

    // Her contacts in one game are no use in another.
    other_game = open_game(log_in("mailroom"))
    expect ann.post("{other_game}/players", "").status() == 201
    expect ask_way(ann, other_game, 3, last.holder.id).status() == 404
  })
}

test "a way that's asked for during a round is from wholly before it or after" with scenarios {
  set_time_limit(120s)
  with_rigged_server(() => {
    (mailroom, ann) = (log_in("mailroom"), sign_up("ann"))
    game = rigged.open_corridor(mailroom)
    _ = rigged.deal(ann, [0, 1, 2, 3])
    _ = address(ann, game, 1, 1)
    (back, onward, round) = simulate(
      only: [],
      () => tasks.all(
        () => way(ann, 0),
        () => ask_way(ann, game, 1, 2),
        () => call_round(mailroom, game, 1),
      ),
    )

    expect round.status() == 201 and holders(ann, game) == [1]
    expect back == some([0]) or back == some([1, 0])
    expect onward.status() == 404 or onward.body == ask_way(ann, game, 1, 2).body
  })
}
