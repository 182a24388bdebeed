# Parcel by Acquaintance

An HTTP service for a slow office game. The mailroom opens a game in a newly invented firm of 3,000
people, who are linked by teams, floors, clubs and former jobs. Each player guides several parcels
from acquaintance to acquaintance, knowing only that one is for, say, *"An auditor in Legal on floor
12, who is in the chess club."* Delivery reveals the route taken beside the shortest chain.

## Running it

    stet build
    MAILROOM_NAME=mailroom MAILROOM_PASSWORD='a long password' tmp/main

It listens on `HOST` and `PORT` (127.0.0.1:8080), and keeps its data in the folder `DATA` (data/).
The two settings above create the mailroom's account, once for each name. They don't reset its
password or bring it back once it's deleted, so to replace it, start with a new name. That removes
every earlier mailroom's account in the same step, and cancels any unused code for the new name.
The games, the players and their codes stay.

A start with no name, a name that was used before, a player's name or a refused password
makes no account and removes none. So after a replacement, check that the new name can log in.
Back up the data before an upgrade, since an earlier build can't open it afterward.

In another terminal:

```sh
api=127.0.0.1:8080
field() { python3 -c "import json, sys; print(json.load(sys.stdin)$1)"; }
token() { curl -s $api/$1 --json "{$2,\"password\":\"a long password\"}" | field "['token']"; }
mailroom="Authorization: Bearer $(token login '"name":"mailroom"')"

# The mailroom invites Ann, and she signs up with the code.
code=$(curl -s $api/invitations -H "$mailroom" --json '{"name":"ann"}' | field "['code']")
ann="Authorization: Bearer $(token join '"name":"ann","code":"'$code'"')"

# The mailroom opens a game. Ann joins it, and addresses her first parcel.
game=$api/games/$(curl -s $api/games -H "$mailroom" --json '{"name":"Spring post"}' | field "['id']")
to=$(curl -s -X POST $game/players -H "$ann" | field "['parcels'][0]['acquaintances'][0]['person']['id']")
curl -s -X PUT $game/parcels/1/address -H "$ann" --json "{\"to\":$to}" | field "['description']"

# The first round is due in 12 hours, but the mailroom can call it now.
curl -s $game/rounds -H "$mailroom" --json '{"round":1}'
curl -s $game/parcels -H "$ann" | field "['parcels'][0]['route']"
```

Accounts are by invitation. The mailroom is trusted to invite each employee once, and nothing stops
colleagues from comparing notes.

A session ends after 30 days without use, or ten years after its login. An account has at most 20,
and another login ends the one that was used longest ago. A forgotten password can't be reset: the
mailroom can only remove the account, with its parcels, and invite the name again.

## How to play

- Everyone is dealt parcels whose shortest chains have 3, 4 and 5 handoffs, and then 3, 4 and 5
  again if there are more. You can join until more than half of the rounds have been made, if the
  game has fewer than 500 players. Its `takes_players` says whether you can.
- Address each parcel to one of its holder's `acquaintances`. You can change your mind until it
  moves, which it does in the first mail round from its `ready_in_round` on.
- An acquaintance's `hold` is how many rounds they'd sit on a parcel that reached them in the next
  one. It's up to 2 for being busy, plus 1 for each parcel that anyone handed them in the last five
  rounds, up to 3 more.
- Teammates know each other. So do people who share two of a floor, a club and a former employer,
  those at neighboring desks, and those with the same role in the same department on one floor. A
  team lead knows a lead of their department upstairs and downstairs, and each club has a secretary
  who knows many members, but they're all busy.
- A parcel's `ready_at` says when to come back: it's the time of the first round to come in which it
  could move. It's null if the parcel isn't traveling, or if the game is paused or ends first.
- If you spot someone useful among your contacts, ask for the `way` from a parcel to them, and then
  address each handoff yourself. It's the way with the fewest handoffs through what your parcels
  have uncovered, so one of each two people along it has held one of them. The firm may have a
  shorter one that you haven't found. It takes no account of holds or of the parcel's address.
- Most deliveries wins. Ties go to the fewest rounds that those parcels took, and then the fewest
  handoffs.

## Timetables

Rounds come `round_seconds` apart, day and night, unless a game has a `timetable`:

    {"zone": "Europe/London", "days": ["mon", "tue", "wed", "thu", "fri"], "times": ["10:00", "15:00"], "closed": ["2027-03-26", "2027-03-29"]}

`zone` is an IANA name. There are 1 to 7 `days`, 1 to 12 `times` that are at least an hour apart,
also across midnight, and up to 100 `closed` dates, which may be left out. Lists come in any order,
without repeats, and are shown in order. Anything else gets 400. NOTES.md says exactly when each
round falls.

Wherever a game is shown, it has `round_seconds` and `timetable`, one of which is null, and
`paused`. Its `next_round_at` is null while it's paused or over.

The zones' rules are built into the program, so rebuild it with a newer Stet when a country changes
its clocks.

## Routes

Bodies are JSON. All but the first two need `Authorization: Bearer TOKEN`.

| Route | What it does |
|-|-|
| `POST /join` | Signs up with `{name, password, code}`, and returns a `token`. A code makes one account, and anything but that name's unused code gets 403 `not_invited` |
| `POST /login` | Logs in with `{name, password}`, and returns a `token` |
| `POST /logout`, `DELETE /me` | Ends the session, or deletes the account and its parcels |
| `GET /games` | Lists the games, newest first |
| `GET /games/:id` | A game with its `schedule`: a `{round, at}` for each remaining round, as they'll fall if nothing intervenes. It's empty while the game is paused or over |
| `POST /games/:id/players` | Joins a game, and returns your parcels. The mailroom gets 403 `mailroom_cannot_play` |
| `GET /games/:id/parcels` | Your parcels, each with its `description`, `holder`, `acquaintances` and `route`, and its `shortest_chain` once delivered |
| `PUT /games/:id/parcels/:number/address` | Addresses a parcel, with `{to: person's id}`. `DELETE` keeps it where it is |
| `GET /games/:id/parcels/:number/way/:person` | `{way}`: the people from the parcel's holder to the contact with that id, each in the form of a `holder`. Among equally short ways, it's the one whose second person has the lowest id, then the third, and so on. It's null if your contacts show no way. A finished game gets 409 `game_over`, or else a delivered parcel `already_delivered`, and then anyone who isn't your contact gets 404 |
| `GET /games/:id/contacts` | Everyone whom your parcels have uncovered, and which holders know them |
| `GET /games/:id/standings` | Each player's rank and totals |
| `POST /invitations` | Mailroom only. Invites `{name}`, and returns `{name, code}`. It replaces any earlier code for that name. A name that sign-up would refuse gets 400 `bad_name` or 409 `taken` |
| `DELETE /accounts/:name` | Mailroom only. Removes that account with its sessions, seats and parcels, and cancels any unused code for the name. It gets 404 if there's neither, and 403 for a mailroom's account |
| `POST /games` | Mailroom only. Opens a game with `{name, parcels, rounds, round_seconds}`: 2 to 6 parcels (3 by default), 20 to 200 rounds (60), and from a second to a week apart (12 hours). It may have a `timetable` in place of `round_seconds`, but not both. The name has 1 to 80 characters, and no control characters or line breaks |
| `POST /games/:id/rounds` | Mailroom only. Makes the next round now, given its number as `{round}`. A paused game gets 409 `paused` |
| `PUT /games/:id/timetable` | Mailroom only. Replaces the game's timetable or its `round_seconds` with the body, and returns the game |
| `PUT /games/:id/pause` | Mailroom only. Pauses a game, and returns it. `DELETE` resumes it. Repeating either changes nothing |
| `DELETE /games/:id` | Mailroom only. Removes a game |

A refusal is `{error, message}`. The game's own are 409s: `already_joined`, `entry_closed`,
`not_acquainted`, `already_delivered`, `paused`, `wrong_round` and `game_over`. `GET /healthz` is for
monitors, but it doesn't notice a disk that refuses writes.

The mailroom's writes can be retried under an `idempotency-key` header, though a code is only shown
once, so a repeated invitation gets 409 `already_done`. A player's writes ignore it: a repeated
address is applied again, and a repeated join gets `already_joined`.

## What's proved, and what's only tested

**Proved, for every route and the rounds that come by themselves:**
- A new player gets one parcel for each of the game's chain lengths, starting in its current round.
  Each is saved with a real chain of that length to its recipient, and no chain is shorter. Its
  description fits the recipient and nobody else. So rivals' shortest chains are equally long.
- The mailroom is never dealt a parcel.
- A sign-up only begins once its code has been checked for that name. No other route makes or
  renames an account. For inviting, which tries the name on a throwaway account, that's only tested.
- No game is given a name with a control character or a line break. Which characters count as those,
  and that such a name gets 400, are only tested.
- A game's firm and chain lengths never change, and nor do a parcel's recipient, chain and hints.
  A parcel is only removed along with its player.
- A parcel is only addressed by its own player, to someone whom its holder knows, until it arrives.
- It only moves in a mail round, by one handoff, to the person it was addressed to, and once its
  hold has run out.
- A game's rounds are made one at a time, in order, and only a round changes who counts as overused.
- While a game is paused, no round is made.
- Pausing, resuming or changing a timetable costs nobody a round, and changes no route, address,
  hold or score. The proof leaves out a repeat, such as pausing a game that's already paused.
- Only the code that serves a parcel's own player, mail rounds, the store's rules and the standings
  can look inside a stored parcel.
- Asking for a way saves nothing.

**Proved, of the functions that the routes call:**
- A code is accepted exactly when it matches the name's saved invitation. Making the account uses up
  that invitation, and no other, so no invitation makes two accounts.
- Acquaintance is mutual in an invented firm. A player's parcels are for different people.
- While a game lasts and a parcel hasn't arrived, addressing it to any acquaintance is accepted.
- A round moves every parcel that's addressed and ready. Its new hold is the receiver's busyness
  plus up to 3 for overuse in earlier rounds, so parcels that arrive together don't slow each other.
  That every handoff is counted toward overuse is only tested.
- With `round_seconds`, a game's usual times don't drift. After a round or on resuming, the next
  round is at least half an interval away, and less than one and a half.
- With a timetable, the next round is set for a mail time, with 30 minutes' notice. After a round
  that's under a minute late, those count from when it was due. A new timetable may instead keep the
  time that was already set. Picking the *first* such time, and when to keep one, are only tested.
- A game with a timetable makes a round by itself only at a mail time, or up to ten minutes after.
  That any game does make its rounds when they're due is only tested.
- A schedule has each remaining round once, in order, and none in a pause. A parcel has a `ready_at`
  exactly when it's traveling in a game that isn't paused and won't end first. The times in both are
  only tested.
- A parcel's view has its own holder, route, hints and `shortest_handoffs`, and a sentence that
  contains each hint. While it travels, it offers all of the holder's acquaintances and nobody else.
  The shortest chain is there exactly when it has been delivered.
- The contacts are exactly the parcels' holders, past and present, and the people whom they know.
- A way can be asked for exactly when the game isn't over, the parcel hasn't arrived and the person
  is a contact. Which refusal comes first is only tested.
- A way runs from the holder to that person, shows only contacts, and each of them knows the next.
- A way is the shortest, with ties going to the lowest ids, that uses only links to or from someone
  who has held one of your parcels. It's null only if there's none. The firm may have a shorter one,
  and so may a chain that delivery has revealed. This rule and the last assume that acquaintance is
  mutual, as it is in an invented firm.
- Until a parcel is delivered, viewing it, addressing it or asking for a way tells you nothing about
  its recipient or its chain but the hints and the chain's length. That goes for refusals too.
- A parcel's view tells you about nobody but those on its route, its holder's acquaintances and a
  revealed chain, though the holds count rivals' parcels. The contacts tell you nothing about
  strangers, or whom someone knows before they've held your parcel. A way tells you no more than the
  contacts do. See src/secrets.stet.
- A parcel adds nothing to a score until it's delivered. It then adds one delivery, its handoffs and
  the rounds from its deal to its delivery.

That each handler passes these functions the right game and parcels, and sends their answer and
nothing more, is only tested. So is reading a timetable: which ones are accepted, and that the mail
times are on the days and at the times that the mailroom sent. The proofs take the store and sign-in
libraries and the zones' data on trust. They don't rule out a panic, or say anything of how long a
reply takes.

**Checked on every change:** only the mailroom makes or replaces an invitation, opens or removes a
game, pauses or resumes it, changes its timetable, or makes a round before it's due or outside its
mail times, and there are at most 100 games of 500 players.

**Only tested:**
- A code appears only in the reply to the mailroom.
- An invitation and an account agree on which spellings are the same name.
- Removing an account takes its sessions, seats and parcels with it.
- A new mailroom's account shuts out every earlier one and cancels its name's code, and no crash
  leaves that half done.
- A session lasts as long as is said above.
- A game's `takes_players` says whether a new player could join it.
- A player's replies aren't stored under their idempotency keys.
- Dealing always finds a parcel, nobody is dealt twice, and the hints are enough to steer by.
- An acquaintance's `shares` are right, and so are the standings' totals and order.
- Older data still opens, and the data survives races, crashes and a failing disk.
- Whole replies keep the secrets. A test plays one scene in two small firms that differ only in what
  a player hasn't uncovered, and compares the replies of every route but joining a game.
