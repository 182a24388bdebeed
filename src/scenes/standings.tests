// Delivering parcels, and how they count in the standings.
import server/scenarios
import ../bot
import ../main { with_rigged_server, with_server }
import ../rigged
import ../standings { Standing }
import ../steps { address, call_round, join, log_in, parcels, path_of, standings_in, walk_corridor }

test "a whole game: parcels arrive, reveal their chains and count in the standings" with scenarios {
  set_time_limit(120s)
  with_server(() => {
    mailroom = log_in("mailroom")
    game = path_of(mailroom.post("/games", `{"name":"Spring post"}`))
    (ann, idle) = (join(game, "ann"), join(game, "idle"))
    for round in 1..=60 {
      traveling = parcels(ann, game).filter(parcel => parcel.status is :traveling)
      if traveling.is_empty() { break }
      for parcel in traveling {
        expect parcel.shortest_chain is none
        expect address(ann, game, parcel.number, bot.choose(parcel)).status() == 200
      }

      _ = call_round(mailroom, game, round)
    }

    var rounds = 0, handoffs = 0
    for parcel in parcels(ann, game) {
      chain = parcel.shortest_chain else panic("the bot should deliver every parcel")
      expect chain.size == parcel.shortest_handoffs + 1 and chain.size <= parcel.route.size
      expect chain[0] == parcel.route[0].person and chain.last() == parcel.holder
      expect address(ann, game, parcel.number, chain[chain.size - 2].id).text_at("error")
        == "already_delivered"
      rounds += parcel.route[parcel.route.size - 1].round
      handoffs += parcel.route.size - 1
    }

    expect standings_in(idle, game) == [
      Standing { rank: 1, name: "ann", delivered: 3, rounds, handoffs },
      Standing { rank: 2, name: "idle", delivered: 0, rounds: 0, handoffs: 0 },
    ]
    expect idle.get("/games/none/standings").status() == 404
  })
}

test "a late joiner's rounds count from when they joined" with scenarios {
  with_rigged_server(() => {
    mailroom = log_in("mailroom")
    game = rigged.open_corridor(mailroom)
    (ann, slow) = (join(game, "ann"), join(game, "slow"))
    walk_corridor(mailroom, ann, [1, 2, 3])
    for round in 4..=10 { _ = call_round(mailroom, game, round) }

    late = join(game, "late")
    expect parcels(late, game)[0].ready_in_round == 11
    walk_corridor(mailroom, late, [11, 12, 13])
    expect parcels(late, game)[0].route.map(stop => stop.round) == [10, 11, 12, 13]

    // Rounds that a player lets go by after joining do count.
    for round in 14..=17 { _ = call_round(mailroom, game, round) }
    walk_corridor(mailroom, slow, [18, 19, 20])
    expect standings_in(ann, game) == [
      Standing { rank: 1, name: "ann", delivered: 1, rounds: 3, handoffs: 3 },
      Standing { rank: 1, name: "late", delivered: 1, rounds: 3, handoffs: 3 },
      Standing { rank: 3, name: "slow", delivered: 1, rounds: 20, handoffs: 3 },
    ]
  })
}
