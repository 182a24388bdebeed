// These scenes find each route by themselves, so they also cover any that are added later.
import server/access_test { Customer }
import server/request_search
import server/scenarios
import ../main { with_server }
import ../sample { office_hours_json }
import ../steps {
  address_to_first, ask_way, call_round, invite, log_in, open_game, open_office_game, pause, resume,
  sign_up,
}

// Makes a player, and shows the search one good request for each route that needs it.
fn set_up_player(name: Str) -> Customer {
  (player, mailroom) = (sign_up(name), log_in("mailroom"))
  _ = mailroom.put("{open_office_game(mailroom)}/timetable", office_hours_json)
  game = open_game(mailroom)
  _ = pause(mailroom, game)
  _ = resume(mailroom, game)
  _ = invite(mailroom, "{name}_colleague")
  _ = invite(mailroom, "{name}_leaver")
  _ = mailroom.delete("/accounts/{name}_leaver")
  _ = player.post("{game}/players", "")
  _ = address_to_first(player, game, 1)
  _ = call_round(mailroom, game, 1)
  _ = ask_way(player, game, 1, address_to_first(player, game, 1))
  Customer {
    people: [player],
    staff: [mailroom],
    staff_only: [
      "POST /games",
      "DELETE /games/:game_id",
      "POST /games/:game_id/rounds",
      "PUT /games/:game_id/timetable",
      "PUT /games/:game_id/pause",
      "DELETE /games/:game_id/pause",
      "POST /invitations",
      "DELETE /accounts/:name",
    ],
  }
}

test "each route keeps players apart" with scenarios {
  set_time_limit(5m)

  // Anyone may find any game, follow its schedule and standings and join it. A code works for
  // whoever has it.
  access_test.run(with_server, set_up_player, [
    :shared("/games"),
    :shared("GET /games/:game_id"),
    :shared("GET /games/:game_id/standings"),
    :shared_input("/games/*", "game_id"),
    :shared_input("POST /join", "code"),
  ])
}

test "no sequence of requests breaks a rule" (seed: request_search.Seed) with scenarios {
  set_time_limit(5m)
  request_search.run(with_server, seed, set_up_player)
}
