// Addressing parcels, and the mail rounds that move them.
import tasks
import server/scenarios { TestClient, stored_rows }
import ../main { with_rigged_server, with_server }
import ../rigged
import ../steps {
  address, address_to_first, ask_way, call_round, holders, is_conflict, join, log_in, newest_round,
  open_game, parcels, path_of, sign_up,
}
import ../views

test "a round moves each addressed parcel once, and no others" with scenarios {
  with_server(() => {
    mailroom = log_in("mailroom")
    game = open_game(mailroom)
    ann = join(game, "ann")
    before = holders(ann, game)
    chosen = List.filled_by(3, at => address_to_first(ann, game, at + 1))
    expect ann.delete("{game}/parcels/3/address").json_at("addressed_to") == "null"
    expect holders(ann, game) == before

    for round in 1..=8 {
      expect call_round(mailroom, game, round).int_at("round") == round
      expect holders(ann, game) == [chosen[0], chosen[1], before[2]]
    }
  })
}

test "a holder sits on a parcel for as long as was shown, and longer next time" with scenarios {
  with_server(() => {
    mailroom = log_in("mailroom")
    game = open_game(mailroom)
    ann = join(game, "ann")
    hand = ann.get("{game}/parcels")
    sender = hand.int_at("parcels.0.holder.id")
    holds = List.filled_by(
      hand.int_at("parcels.0.acquaintances.size"),
      at => hand.int_at("parcels.0.acquaintances.{at}.hold"),
    )

    at = holds.find_where(hold => hold > 0) else panic("this holder should know someone busy")
    busy = hand.int_at("parcels.0.acquaintances.{at}.person.id")
    _ = address(ann, game, 1, busy)
    _ = call_round(mailroom, game, 1)
    expect address(ann, game, 1, sender).int_at("ready_in_round") == 2 + holds[at]
    for round in 2..=2 + holds[at] {
      expect holders(ann, game)[0] == busy
      _ = call_round(mailroom, game, round)
    }

    back = ann.get("{game}/parcels")
    expect back.int_at("parcels.0.holder.id") == sender
    expect back.int_at("parcels.0.acquaintances.{at}.hold") == holds[at] + 1
  })
}

test "rivals share a contact's overuse, but parcels that arrive together don't slow each other"
    with scenarios {
  // A round carries parcels in the order of their players' ids, so each player is late in turn.
  late_place = each(0..3)
  with_rigged_server(() => {
    mailroom = log_in("mailroom")
    game = rigged.open_corridor(mailroom)
    var early: List<TestClient> = [sign_up("ann"), sign_up("bo"), sign_up("cy")]
    for player in early { _ = rigged.deal(player, [0, 1, 2, 3]) }
    late = early.remove(late_place)

    // Two parcels reach person 1 together, and both may go on at once.
    for player in early { _ = address(player, game, 1, 1) }
    _ = call_round(mailroom, game, 1)
    for player in early {
      expect address(player, game, 1, 2).int_at("ready_in_round") == 2
    }

    // The third player has handed them nothing, but is shown a hold of two rounds, and gets it.
    expect address(late, game, 1, 1).int_at("acquaintances.0.hold") == 2
    _ = call_round(mailroom, game, 2)
    for player in early { expect holders(player, game) == [2] }
    expect address(late, game, 1, 2).int_at("ready_in_round") == 5
    for round in 3..=5 {
      expect holders(late, game) == [1]
      _ = call_round(mailroom, game, round)
    }

    expect holders(late, game) == [2]

    // Person 1 had two parcels in round 1 and one in round 2, and remembers each for five rounds.
    for (round, hold) in [(6, 3), (7, 1), (8, 0)] {
      expect parcels(early[0], game)[0].acquaintances.first_where(it => it.person.id == 1)?.hold
        == hold
      _ = call_round(mailroom, game, round)
    }
  })
}

test "a player's requests store nothing but their parcels, whatever idempotency keys they send"
    with scenarios {
  with_server(() => {
    (game, ann) = (open_game(log_in("mailroom")), sign_up("ann"))
    rows = stored_rows().size + 4  // the player and three parcels
    dealt = ann.with_header("idempotency-key", "join").post("{game}/players", "")
    to = dealt.int_at("parcels.0.acquaintances.0.person.id")
    for i in 0..10 {
      expect address(ann.with_header("idempotency-key", "set {i}"), game, 1, to).status() == 200
      cleared = ann.with_header("idempotency-key", "clear {i}").delete("{game}/parcels/1/address")
      expect cleared.status() == 200
    }

    expect stored_rows().size == rows
  })
}

test "a round that's called twice under an idempotency key is made once" with scenarios {
  with_server(() => {
    mailroom = log_in("mailroom")
    (game, retrying) = (open_game(mailroom), mailroom.with_header("idempotency-key", "round 1"))
    (first, second) = (call_round(retrying, game, 1), call_round(retrying, game, 1))
    expect first.status() == 201 and second.status() == 201 and first.body == second.body
    expect newest_round(mailroom) == 1
    expect is_conflict(call_round(mailroom, game, 1), "wrong_round")
  })
}

test "after the last round, a parcel that never moved shows only its holder, and has no way"
    with scenarios {
  with_server(() => {
    mailroom = log_in("mailroom")
    game = path_of(mailroom.post("/games", `{"name":"Spring post","rounds":21}`))
    for round in 1..=10 { _ = call_round(mailroom, game, round) }
    ann = join(game, "ann")
    (dealt, contacts) = (parcels(ann, game), ann.get("{game}/contacts").body)
    for round in 11..=21 { _ = call_round(mailroom, game, round) }

    hand = ann.get("{game}/parcels")
    expect hand.int_at("parcels.size") == 3
    for at, parcel in parcels(ann, game) {
      expect parcel.status is :undelivered and parcel.acquaintances.is_empty()
      for field in ["ready_in_round", "ready_at", "addressed_to", "shortest_chain"] {
        expect hand.json_at("parcels.{at}.{field}") == "null"
      }

      expect parcel.holder == dealt[at].holder
      expect parcel.route.map(stop => (stop.person, stop.round)) == [(parcel.holder, 10)]
    }

    expect ann.get("{game}/contacts").body == contacts
    expect is_conflict(address(ann, game, 1, dealt[0].acquaintances[0].person.id), "game_over")

    // A path whose person isn't a 64-bit integer isn't a request for a way at all.
    for person in ["abc", "1.5", "9223372036854775808"] {
      expect ann.get("{game}/parcels/1/way/{person}").status() == 404
    }

    expect is_conflict(ask_way(ann, game, 1, 9223372036854775807), "game_over")
  })
}

// ## Races and failures

test "when two clerks call a round as a player changes their mind, it's made once" with scenarios {
  set_time_limit(120s)
  with_server(() => {
    mailroom = log_in("mailroom")
    game = open_game(mailroom)
    ann = join(game, "ann")
    (sender, to) = (holders(ann, game)[0], address_to_first(ann, game, 1))
    (first, second, cleared) = simulate(
      only: [],
      () => tasks.all(
        () => call_round(mailroom, game, 1),
        () => call_round(mailroom, game, 1),
        () => ann.delete("{game}/parcels/1/address"),
      ),
    )

    expect [first.status(), second.status()].sorted() == [201, 409]
    expect newest_round(ann) == 1

    // The reply says where the parcel was when it was stopped, and there it has stayed.
    expect holders(ann, game)[0] == cleared.int_at("holder.id")
    expect [sender, to].has(cleared.int_at("holder.id"))
  })
}

test "rivals who address and join during a round are each wholly before it or after"
    with scenarios {
  set_time_limit(120s)
  with_rigged_server(() => {
    mailroom = log_in("mailroom")
    game = rigged.open_corridor(mailroom)
    (ann, bo, cy) = (sign_up("ann"), sign_up("bo"), sign_up("cy"))
    for player in [ann, bo] { _ = rigged.deal(player, [0, 1, 2, 3]) }
    (anns, bos, joined, round) = simulate(
      only: [],
      () => tasks.all(
        () => address(ann, game, 1, 1),
        () => address(bo, game, 1, 1),
        () => cy.post("{game}/players", ""),
        () => call_round(mailroom, game, 1),
      ),
    )

    expect [anns, bos, joined, round].map(reply => reply.status()) == [200, 200, 201, 201]
    expect parcels(cy, game)[0].route.map(stop => stop.round) == [joined.int_at("round")]

    // A parcel that caught the round isn't held, and slows one that missed it.
    views = [parcels(ann, game)[0], parcels(bo, game)[0]]
    for view in views {
      if view.holder.id == 1 {
        expect view.addressed_to is none and view.ready_in_round == 2
      } else {
        expect view.addressed_to == 1
        expect view.acquaintances[0].hold == views.count(other => other.holder.id == 1)
      }
    }
  })
}

test "whatever fails, a round is made for everyone or for nobody" with scenarios {
  set_time_limit(120s)
  with_server(() => {
    mailroom = log_in("mailroom")
    game = open_game(mailroom)
    players = [join(game, "ann"), join(game, "bo")]
    senders = players.map(player => holders(player, game)[0])
    chosen = players.map(player => address_to_first(player, game, 1))
    reply = simulate(() => call_round(mailroom, game, 1))

    round = newest_round(players[0])
    if reply.end is :status(201) { expect round == 1 }
    expect players.map(player => holders(player, game)[0])
      == if round == 1 { chosen } else { senders }
  })
}
