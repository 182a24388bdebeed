# Parcel by Acquaintance

This is an HTTP service for a slow office game, in which players forward imaginary parcels through
an invented firm of 3,000 people. Those people are linked by teams, floors, clubs and former jobs.

The company's mailroom hosts each game, and invites the players. Each player guides several parcels
from acquaintance to acquaintance, knowing only that one is for, say, *"An auditor in Legal on floor
12, who is in the chess club."* A parcel can make one handoff in each mail round, and its delivery
reveals the route that it took beside the shortest chain.

## A first game

Build the server and start it. The two settings create the mailroom's account.

```sh
stet build
MAILROOM_NAME=mailroom MAILROOM_PASSWORD='a long password' tmp/main
```

Then run this in another terminal. It needs `curl` and `python3`.

```sh
api=127.0.0.1:8080
field() { python3 -c "import json, sys; print(json.load(sys.stdin)$1)"; }
token() { curl -s $api/$1 --json "{$2,\"password\":\"a long password\"}" | field "['token']"; }
mailroom="Authorization: Bearer $(token login '"name":"mailroom"')"

# The mailroom invites Ann, and she signs up with the code.
code=$(curl -s $api/invitations -H "$mailroom" --json '{"name":"ann"}' | field "['code']")
ann="Authorization: Bearer $(token join '"name":"ann","code":"'$code'"')"

# The mailroom opens a game. Ann joins it, and addresses her first parcel.
game=$api/games/$(curl -s $api/games -H "$mailroom" --json '{"name":"Spring post"}' | field "['id']")
to=$(curl -s -X POST $game/players -H "$ann" | field "['parcels'][0]['acquaintances'][0]['person']['id']")
curl -s -X PUT $game/parcels/1/address -H "$ann" --json "{\"to\":$to}" | field "['description']"

# The first round is due in 12 hours, but the mailroom can call it now.
curl -s $game/rounds -H "$mailroom" --json '{"round":1}' | field "['round']"
curl -s $game/parcels -H "$ann" | field "['parcels'][0]['route']"
```

It prints the description of the recipient, the number of the round, and the parcel's route, which
now has two people on it. Every game invents a new firm, so the people differ each time.

## How to play

You can join a game until more than half of its rounds have been made, if it has fewer than 500
players. Its `takes_players` says whether you can. Everyone is dealt parcels whose shortest chains
have 3, 4 and 5 handoffs, and then 3, 4 and 5 again if there are more.

**Address each parcel** to one of its holder's `acquaintances`. You can change your mind until it
moves, which it does in the first mail round from its `ready_in_round` on. Its `ready_at` says when
to come back: it's the time of the first round to come in which it could move. That's null if the
parcel isn't traveling, or if the game is paused or ends first.

**Watch the holds.** An acquaintance's `hold` is how many rounds they'd sit on a parcel that reached
them in the next one. It's up to 2 for being busy, plus 1 for each parcel that any player handed
them in the last five rounds, up to 3 more. So a hold can give away a rival's parcel.

**Learn who knows whom.** Teammates know each other. So do people who share two of a floor, a club
and a former employer, those at neighboring desks, and those with the same role in the same
department on one floor. A team lead knows a lead of their department upstairs and downstairs, and
each club has a secretary who knows many members, but they're all busy.

**Ask for the way** if you spot someone useful among your contacts, and then address each handoff
yourself. You get the way with the fewest handoffs through what your parcels have uncovered in that
game, so one of each two people along it has held one of them. The firm may have a shorter way, and
so may a chain that delivery has revealed. A way takes no account of holds or of the parcel's
address.

**The player with the most deliveries wins.** Ties go to the fewest rounds that those parcels took,
and then to the fewest handoffs.

## How to host

The server listens on `HOST` and `PORT` (127.0.0.1:8080), and keeps its data in the folder `DATA`
(data/). It holds up to 100 games. **Back up the data before an upgrade,** since an earlier build
can't open it afterward. A monitor can call `GET /healthz`, but that doesn't notice a disk that
refuses writes.

### Accounts

Accounts are by invitation. The mailroom is trusted to invite each employee once, and nothing stops
colleagues from comparing notes.

A session ends after 30 days without use, or ten years after its login. An account has at most 20
sessions, and another login ends the one that was used longest ago. A forgotten password can't be
reset: the mailroom can only remove the account, with its parcels, and invite the name again.

### Timetables

Rounds come `round_seconds` apart, day and night, unless a game has a `timetable` such as this one:

    {"zone": "Europe/London", "days": ["mon", "tue", "wed", "thu", "fri"], "times": ["10:00", "15:00"], "closed": ["2027-03-26", "2027-03-29"]}

`zone` is an IANA name. There are 1 to 7 `days`, 1 to 12 `times` that are at least an hour apart,
also across midnight, and up to 100 `closed` dates, which may be left out. Lists come in any order,
without repeats, and are shown in order. Anything else gets 400. NOTES.md says exactly when each
round falls.

Wherever a game is shown, it has `round_seconds` and `timetable`, one of which is null, and
`paused`. Its `next_round_at` is null while it's paused or over.

The zones' rules are built into the program, so rebuild it with a newer Stet when a country changes
its clocks.

### Replacing the mailroom

`MAILROOM_NAME` and `MAILROOM_PASSWORD` create an account once for each name. They don't reset its
password or bring it back once it's deleted, so to replace the mailroom, start the server with a new
name. That removes every earlier mailroom's account in the same step, and cancels any unused code
for the new name. The games, the players and their codes stay.

A start with no name, a name that was used before, a player's name or a refused password makes no
account and removes none. So after a replacement, check that the new name can log in.

## Routes

Bodies are JSON, of up to 65,536 bytes. Every route needs `Authorization: Bearer TOKEN`, apart from
signing up, logging in and `GET /healthz`.

| For players | What it does |
|-|-|
| `POST /join` | Signs up with `{name, password, code}`, and returns a `token`. A code makes one account, and anything but that name's unused code gets 403 `not_invited`. |
| `POST /login` | Logs in with `{name, password}`, and returns a `token`. |
| `POST /logout` | Ends the session. |
| `DELETE /me` | Deletes the account and its parcels. From ten minutes after logging in, it needs `{password}`. |
| `GET /games` | Lists the games, newest first. |
| `GET /games/:id` | Shows a game with its `schedule`, which has a `{round, at}` for each remaining round, as they'll fall if nothing intervenes. That's empty while the game is paused or over. |
| `POST /games/:id/players` | Joins a game, and returns your parcels. The mailroom gets 403 `mailroom_cannot_play`. |
| `GET /games/:id/parcels` | Shows your parcels, each with its `description`, `holder`, `acquaintances` and `route`, and its `shortest_chain` once it's delivered. |
| `PUT /games/:id/parcels/:number/address` | Addresses a parcel, with `{to: person's id}`. `DELETE` keeps it where it is. |
| `GET /games/:id/parcels/:number/way/:person` | Returns `{way}`, the people from the parcel's holder to the contact with that id, each in the form of a `holder`. Among equally short ways, it's the one whose second person has the lowest id, then the third, and so on. It's null if your contacts show no way. A finished game gets 409 `game_over`, or else a delivered parcel gets `already_delivered`, and then anyone who isn't your contact gets 404. |
| `GET /games/:id/contacts` | Lists everyone whom your parcels have uncovered, and which holders know them. |
| `GET /games/:id/standings` | Shows each player's rank and totals, to anyone who's signed in. |

| For the mailroom only | What it does |
|-|-|
| `POST /invitations` | Invites `{name}`, and returns `{name, code}`. It replaces any earlier code for that name. A name that sign-up would refuse gets 400 `bad_name` or 409 `taken`. |
| `DELETE /accounts/:name` | Removes that account with its sessions, seats and parcels, and cancels any unused code for the name. It gets 404 if there's neither, and 403 for a mailroom's account. |
| `POST /games` | Opens a game with `{name, parcels, rounds, round_seconds}`. It has 2 to 6 parcels (3 by default) and 20 to 200 rounds (60), from a second to a week apart (12 hours). It may have a `timetable` in place of `round_seconds`, but not both. The name has 1 to 80 characters, and no control characters or line breaks. |
| `POST /games/:id/rounds` | Makes the next round now, given its number as `{round}`. A paused game gets 409 `paused`. |
| `PUT /games/:id/timetable` | Replaces the game's timetable or its `round_seconds` with the body, and returns the game. |
| `PUT /games/:id/pause` | Pauses a game, and returns it. `DELETE` resumes it. Repeating either changes nothing. |
| `DELETE /games/:id` | Removes a game. |

A refusal is `{error, message}`. The game's own are 409s: `already_joined`, `entry_closed`,
`not_acquainted`, `already_delivered`, `paused`, `wrong_round` and `game_over`.

The mailroom's writes can be retried under an `idempotency-key` header, though a code is only shown
once, so a repeated invitation gets 409 `already_done`. A player's writes ignore that header: a
repeated address is applied again, and a repeated join gets `already_joined`.

## What's proved, and what's only tested

This is a summary, and `stet prove --list-claims` lists every claim. The proofs take the store, the
sign-in library and the time zones' data on trust. They don't rule out a panic, or say how long a
reply takes.

**These are proved for every route, and for the rounds that come by themselves:**
- A parcel starts with a real chain to its recipient, no chain is shorter, and its description fits
  nobody else. Its recipient, chain and hints never change.
- Rivals' shortest chains are equally long, and the mailroom is never dealt a parcel.
- Only its own player addresses a parcel, and only to someone whom its holder knows. It only moves
  in a round, by one handoff, to that person, once its hold has run out.
- Rounds are made one at a time, in order, and never in a pause. Changing a game's timetable, or
  whether it's paused, costs nobody a round and changes no route, address, hold or score.
- A sign-up only begins once its code has been checked for that name.
- Asking for a way saves nothing.

**These are proved of the functions that the routes call:**
- A code is accepted exactly when it matches the name's invitation, and signing up uses it up.
- While a parcel travels, it can be addressed to any of its holder's acquaintances. A round moves
  every parcel that's addressed and ready.
- A game with a timetable makes a round by itself only at a mail time, or up to ten minutes after.
  With `round_seconds`, a game's usual times don't drift.
- Until a parcel is delivered, viewing it, addressing it or asking for a way reveals nothing of its
  recipient or its chain but the hints and the chain's length, even in a refusal.
- Your contacts are exactly your parcels' holders, past and present, and the people whom they know.
  They tell you nothing about anyone else, and a way tells you no more than they do.
- In an invented firm, each person on a way knows the next, and your contacts show none shorter.
- A parcel scores nothing until it's delivered, and then adds one delivery, its rounds and its
  handoffs.

**These aren't proved, but are checked on every change:**
- There are at most 100 games, each of at most 500 players.
- Only the mailroom invites anyone, opens or removes a game, changes its timing, or makes a round
  early or outside its mail times.

**These are only tested:**
- Each route gives the proved functions the right game and parcels, and sends only their answer,
  so that whole replies keep the secrets too.
- Dealing always finds a parcel, nobody is dealt twice, and the hints are enough to steer by.
- Every handoff counts toward overuse, and the standings' totals and order are right.
- A timetable is read as it was sent, each round is set for the first time that's allowed, and it's
  made when it's due. Repeating a pause or a resume changes nothing.
- `schedule`, `ready_at`, `takes_players` and `shares` show the right values, and each refusal has
  the right status and code.
- A code appears only in the reply to the mailroom, inviting a name makes no account, and an
  invitation and an account agree on which spellings are one name.
- Sessions last as long as they should, a removed account takes its seats and parcels with it, and
  a new mailroom shuts out every earlier one.
- Older data still opens, and the data survives races, crashes and a failing disk.
