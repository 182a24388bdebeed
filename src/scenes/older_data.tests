// Data that earlier builds saved still opens, and plays on. test/upgrade.stet has one more set.
import server/scenarios { TestClient, as_user, day, move_clock, start, wait, write_file }
import ../main { with_stopped_server }
import ../sample { utc }
import ../steps {
  address_to_first, call_round, holders, invite, is_not_invited, newest_round, parcels, pause,
  resume, send_sign_up, start_as,
}

// Starts the server on these files, at this time in 2027, with this name for the mailroom.
fn with_older_data(files: [(Str, [u8])], time: Str, mailroom: Str, scene: fn()) {
  with_stopped_server(() => {
    for (name, bytes) in files { write_file("data/{name}", bytes) }
    move_clock(utc(time) - Clock.now())
    start_as(mailroom)
    scene()
  })
}

// A scene can't check a real password's hash, so it uses the sessions that the data has.
fn with_token(name: Str, token: Str) -> TestClient {
  as_user(name).with_header("authorization", "Bearer {token}")
}

// ## From before there were timetables

// The program of commit 1b109d6 saved these, with its firm cut down to eight people. Ann's first
// parcel moved in round 1, and then she addressed her second.
const before_timetables = embed "../../test/before_timetables/"

test "a game from before there were timetables carries on" with scenarios {
  with_older_data(before_timetables, "01-09 14:00", "mailroom", () => {
    ann = with_token("ann", "s_00b7a4afea5a5c9f94bbd6758da55583")
    shown = ann.get("/games")
    expect shown.json_at("games.0")
      == `{"id":"0664a3096b42187d45b4e569e289d25d","name":"Winter post","chain_lengths":[3,4],"takes_players":true,"round":1,"rounds":20,"round_seconds":3600,"timetable":null,"paused":false,"next_round_at":"2027-01-09T14:27:40.735Z"}`

    game = "/games/{shown.text_at("games.0.id")}"
    expect holders(ann, game) == [5, 1]
    expect parcels(ann, game).map(parcel => (parcel.ready_in_round, parcel.addressed_to))
      == [(some(4), none), (some(1), some(0))]

    wait(1h)
    expect newest_round(ann) == 2 and holders(ann, game) == [5, 0]
  })
}

// ## From when there could be two mailrooms

// The program of commit f7ba930 saved these, with its firm cut down to eight people. `mailroom`
// opened a game named "a\nb", which Ann joined, and invited "Clerk". Then the server was started
// with the name `clerk`.
const two_mailrooms = embed "../../test/two_mailrooms/"

// The sessions in that data.
data OldSessions { mailroom: TestClient, clerk: TestClient, ann: TestClient }

fn with_two_mailrooms(scene: fn(OldSessions)) {
  with_older_data(two_mailrooms, "01-09 18:00", "clerk", () => {
    scene(OldSessions {
      mailroom: with_token("mailroom", "s_3cb60a811ff7fa1b29b47a363c45a1af"),
      clerk: with_token("clerk", "s_c1801af60b167b6c2c0958bb2e5420be"),
      ann: with_token("ann", "s_b8f3dd28079413058f5836a626d4dc67"),
    })
  })
}

test "one mailroom can't remove another" with scenarios {
  with_two_mailrooms(sessions => {
    expect sessions.clerk.delete("/accounts/MAILROOM").status() == 403
    expect sessions.mailroom.delete("/accounts/clerk").status() == 403
  })
}

test "older data keeps both of its mailrooms until the next replacement" with scenarios {
  with_two_mailrooms(sessions => {
    mailrooms = [sessions.mailroom, sessions.clerk]
    for mailroom in mailrooms { expect invite(mailroom, "bob").status() == 201 }

    start_as("post")
    for mailroom in mailrooms { expect mailroom.get("/games").status() == 401 }
    expect sessions.ann.get("/games").status() == 200

    // Freeing the name doesn't revive the code that outlasted the making of `clerk`.
    expect is_not_invited(send_sign_up("Clerk", "3574eb75b8be054d955863e49231f6f1"))
  })
}

test "an older game with a control character in its name keeps it, and plays on" with scenarios {
  with_two_mailrooms(sessions => {
    OldSessions { clerk, ann, .. } = sessions
    game = "/games/{ann.get("/games").text_at("games.0.id")}"
    to = address_to_first(ann, game, 1)
    for reply in [call_round(clerk, game, 1), pause(clerk, game), resume(clerk, game)] {
      expect reply.text_at("name") == "a\nb"
    }

    start([])
    wait(day * 8)
    expect newest_round(ann) == 2 and holders(ann, game)[0] == to
    expect ann.get(game).text_at("name") == "a\nb"
  })
}

test "a session from when they all lasted 30 days keeps working, until it's logged out"
    with scenarios {
  with_two_mailrooms(sessions => {
    for _ in 0..4 {
      wait(day * 7, jumps: 2)
      expect sessions.ann.get("/games").status() == 200
    }

    _ = sessions.ann.post("/logout", "")
    expect sessions.ann.get("/games").status() == 401
  })
}
