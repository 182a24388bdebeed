// Whole replies tell a player nothing that they haven't uncovered. src/secrets.stet proves that of
// the functions behind them.
import server/scenarios { anonymous }
import server/two_worlds
import ../firm { PersonId }
import ../main { with_rigged_server, with_server }
import ../rigged { Plan }
import ../sample { office_hours_json }
import ../steps {
  address, address_to_first, call_round, holders, invite, is_conflict, join, log_in, open_game,
  sign_up,
}

test "a stranger is refused in the same words as someone who doesn't exist" with scenarios {
  with_server(() => {
    game = open_game(log_in("mailroom"))
    ann = join(game, "ann")
    hand = ann.get("{game}/parcels")
    known = List.filled_by(
      hand.int_at("parcels.0.acquaintances.size"),
      at => hand.int_at("parcels.0.acquaintances.{at}.person.id"),
    )

    stranger = List.filled_by(100, id => id).first_where(id => not known.has(id)) else panic("none")
    refusal = address(ann, game, 1, stranger)
    expect is_conflict(refusal, "not_acquainted")
    expect address(ann, game, 1, 3000).body == refusal.body
    expect address(ann, game, 1, -1).status() == 400
    expect address(ann, game, 4, known[0]).status() == 404
    expect address(sign_up("bo"), game, 1, known[0]).status() == 404
    expect ann.get("{game}/parcels").body == hand.body
  })
}

test "a player's contacts grow with their own handoffs, and not with a rival's" with scenarios {
  with_server(() => {
    mailroom = log_in("mailroom")
    game = open_game(mailroom)
    (ann, bo) = (join(game, "ann"), join(game, "bo"))
    (anns, bos) = (ann.get("{game}/contacts"), bo.get("{game}/contacts"))
    for number in 1..=3 { _ = address_to_first(ann, game, number) }
    _ = call_round(mailroom, game, 1)

    expect ann.get("{game}/contacts").int_at("contacts.size") > anns.int_at("contacts.size")
    expect bo.get("{game}/contacts").body == bos.body
    expect mailroom.get("{game}/contacts").status() == 404
  })
}

// Ann addresses her parcel in only one of two worlds, and then the others try every route.
// They try every pair of ids that they've seen in a way's path, so the firm has to be small.
test "nobody else can tell where Ann means to send a parcel" with scenarios {
  set_time_limit(120s)
  two_worlds.run(with_rigged_server, except: rigged.routes, scene: worlds => {
    mailroom = log_in("mailroom")
    game = rigged.open_corridor(mailroom)
    (ann, bo) = (join(game, "ann"), join(game, "bo"))
    to = ann.get("{game}/parcels").int_at("parcels.0.acquaintances.0.person.id")
    _ = worlds.secretly(owner: ann, outsiders: [bo, anonymous()], () => address(ann, game, 1, to))
  })
}

// In both worlds, Ann's parcel starts with 0, who knows 1 and 2, and 1 also knows 3. The rest
// differ, as do her chain and who the clerk on floor 5 is. Bo can tell, since he starts at the far
// end.
test "no reply depends on a recipient, a chain or anyone whom Ann hasn't uncovered" with scenarios {
  set_time_limit(5m)
  (game, last_round) = (rigged.game_path, each(2, 20))

  // A player who joined now would uncover someone new.
  except = rigged.routes + ["POST /games/:game_id/players"]
  two_worlds.run(with_rigged_server, except: except, scene: worlds => {
    (mailroom, ann, bo) = (log_in("mailroom"), sign_up("ann"), sign_up("bo"))
    near: List<(PersonId, PersonId)> = [(0, 1), (0, 2), (1, 3)]
    _ = worlds.secretly_either(
      owner: bo,
      outsiders: [ann, mailroom, anonymous()],
      first: () => {
        links = near + [(3, 4), (2, 5), (5, 6)]
        rigged.open_game(mailroom, Plan { floors: [1, 2, 3, 4, 5, 6, 7], links })
        _ = rigged.deal(ann, [0, 1, 3, 4])
        rigged.deal(bo, [6, 5, 2, 0])
      },
      second: () => {
        links = near + [(2, 6), (6, 5), (2, 4), (4, 6), (2, 3), (3, 7), (3, 8)]
        rigged.open_game(mailroom, Plan { floors: [1, 2, 3, 4, 9, 5, 8, 7, 6], links })
        _ = rigged.deal(ann, [0, 2, 6, 5])
        rigged.deal(bo, [5, 6, 2, 0])
      },
    )

    // Ann tries everyone, and then moves along the first world's chain. Bo moves out of her sight.
    for to in 0..10 { _ = address(ann, game, 1, to) }
    for outsider in [ann, mailroom, anonymous()] { _ = outsider.delete("{game}/parcels/1/address") }
    expect address(ann, game, 1, 1).status() == 200
    _ = address_to_first(bo, game, 1)
    for round in 1..=last_round { _ = call_round(mailroom, game, round) }

    expect holders(ann, game) == [1]
    for to in 0..10 { _ = address(ann, game, 1, to) }
    expect ann.post("{game}/players", "").text_at("error") == "already_joined"
    for outsider in [ann, mailroom, anonymous()] {
      _ = invite(outsider, "cy")
      _ = outsider.put("{game}/timetable", office_hours_json)
    }
  })
}
