# Reviews

## 2027-01-09, at 64b0691

**No bug found.**

### What was tried
All of it was on the built server, but for the last two lines.
- Two games of 61 rounds and about 60 players, with late joiners, a removal, pauses and kills.
  Routes, holds, contacts, standings and about 94,000 requests for a way matched an independent
  model. The other players' contacts showed no chain shorter than a revealed one.
- 3,588 schedules of 200 rounds, in all 598 zones, with mail times around the clock changes. They
  matched Python's `zoneinfo`, given the same zone data.
- The limits: 100 games of 500 players with 6 parcels, one of them played for 200 rounds. No round
  or read that was timed took over 40 ms. Memory peaked at about 220 MB, and a restart took 1 s.
- Strangers on each route, repeats under idempotency keys, racing joins, sign-ups and rounds, odd
  names, ids and timetables, and README.md's example.
- Data files cut short, missing, behind a link and opened twice. It kept the data or wouldn't start.
- In a simulation, outages that end 9 and 11 minutes after a mail time, and a clock that's set back.
- In a copy, five slips that README.md's proved rules seemed to forbid. `stet prove` passed with all
  of them: a player's replies kept under idempotency keys, an invitation that makes an account, a
  repeated pause that adds rounds, closed dates dropped, and weekdays off by one. The program as
  committed does none of those things.

### For the owner to decide
The program does these on purpose, or at least breaks no written rule. The worst comes first.
1. **A mailroom's account can't be taken away.** After a restart with a new `MAILROOM_NAME`, which
   is how README.md says to replace it, `DELETE /accounts/mailroom` got 403 `outranked`. The old
   account could still log in, remove a game and a player, and invite a name that then joined a
   game. No route changes a password, so a leaked one works until someone logs in with it and
   deletes that account.
2. **A way is usually longer than the firm's shortest** (the open question in NOTES.md). Of 768 ways
   to random contacts at round 20, at least 558 were longer, and 27 more were null. One took 12
   handoffs where 2 would do. The reply doesn't say so. Also, 185 of the 1,539 people on revealed
   chains weren't contacts, so a way to them is refused with 404 though the player has seen them.
3. **Deleting an account rewrites finished games.** After the last round, the winner sent
   `DELETE /me`, and the runner-up became rank 1. A player who forgets their password can only be
   removed and invited again, which loses their parcels and results in every game.
4. **Equal chains aren't equally quick.** From busyness alone, the best time for a parcel of 3
   handoffs ran from 3 to 6 rounds, and rounds break ties. Rivals' parcels add to holds as well.
5. **A fast clock stalls a game without warning.** With the clock a week fast and then set right, a
   weekday game made no round in the next three days. The mailroom has to notice and call one.
6. **The only mailroom can delete itself.** A paused game then stayed paused, through a restart,
   until the server was started with a new name. A code that it had given out still worked.
7. **A full game still shows `takes_players: true`.** The 501st player then gets 409 `conflict`,
   "This game is full."

## 2027-01-09, at 7ed1eb3

**No bug found.** This review looked where the one above didn't, and left out what's called proved.

### What was tried
All of it was on the built server, but for the last line.
- A mail time on the real clock. 100 games that shared it had each made one round 3 seconds later.
  With the server stopped or frozen, the round was made 590 s late, and put off at 610 s.
  A minute before, sending the timetable again kept the round, and a pause and resume put it off.
- 100 games with a round every second made all 40 rounds, none early and none skipped. One player's
  flood on 800 connections delayed no round by an interval, and a rival by at most 0.2 s.
- Upgrades from builds of 4cb7904 and 3f9910c, with two games of over 40 players, each killed at 60
  moments as it started. Nothing was lost. The old builds refused newer data, and left it whole.
- 60 kills and stops just after removing an account, amid addresses and new games. All 25,808
  confirmed addresses survived, and each removed player left the standings of all five games.
- A disk that refuses writes, full memory, and 150 copies of a data folder in use, which all opened.
- Three games that 500 players joined at once and played by the hints, which uncovered each whole
  firm. The links, `shares` and team leads were as README.md says, and each sentence fit one person.
- About 6,400 sign-ups in another spelling than the invited one. The mailroom could remove each
  account by the name that it had invited, and no spelling of that account's name got `not_invited`.
- Idempotency keys on signing up, in and out and on leaving, odd paths, methods and JSON, and
  thousands of refused sign-ups, which didn't shut out the next. No code, token or password that was
  searched for was in the log or the data.
- In a simulation, 60 rounds of office hours across Easter, each made when its schedule said.

### For the owner to decide
These are besides the seven above, and break no written rule. The worst comes first.
1. **Everyone is logged out partway through a game.** A session ends 30 days after its login,
   however much it's used, and neither README.md nor NOTES.md says so. With README.md's timetable, a
   player who signed up as the game opened got 401 before round 42 of 60. Logging in again works,
   but one who has forgotten their password by then loses their parcels (3 above).
2. **`GET /healthz` says 200 while nothing can be saved.** With the disk refusing writes, no round
   was made, and joining, pausing and removing an account got 507. A monitor wouldn't notice. Play
   went on by itself once there was room.
3. **A code outlasts its name becoming a mailroom's.** After inviting "boss" and then starting with
   `MAILROOM_NAME=boss`, `DELETE /accounts/boss` got 403 and left the code. Once that account had
   deleted itself, the code made a player called "boss".
