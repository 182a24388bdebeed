# Notes

## Rules that must always hold
1. My parcel can be delivered: it starts with a real chain of acquaintances to its recipient.
2. My parcel's description fits exactly one person, and that's its recipient.
3. My parcel only passes from its holder to someone whom they know, and only to the one I chose.
4. A parcel makes at most one handoff in a mail round, and none while its holder is sitting on it.
5. My rivals' parcels have shortest chains just as long as mine, and the chain that I'm shown on
   delivery really is a shortest one.
6. I see only the people whom my own parcels have uncovered. Nobody else sees or steers my parcels.
7. Until my parcel is delivered, no reply or refusal tells me more about its recipient or its chain
   than the description and the chain's length.
8. The mailroom is never dealt a hand.
9. An invitation's code appears only in the reply to the mailroom that asked for it.
10. Every new player's account comes from an invitation of the mailroom's for that name, and no
    invitation makes two.
11. A game with a timetable makes a round by itself only at a mail time, or up to ten minutes after
    one.
12. While a game is paused, no round is made.
13. Pausing, resuming or changing the timetable costs nobody a round, and changes no route, address,
    hold or score.
14. A way runs from my parcel's holder to the person I asked for, and each person on it knows the
    next.
15. Asking for a way changes nothing: no address, route, hold, contact or score.
16. Once the mailroom has been replaced, no earlier mailroom's password or token works, and no crash
    leaves a replacement half done.
17. A player who looks in every week is never logged out during a game, short of a session's ten
    years (30 days for one from an older build) or the limit on an account's sessions.
18. A game shows `takes_players: true` exactly when it has a seat for a new player and entry is open.

## Other rules
These are the rules that neither SPEC.md nor README.md gives.

### Play
- All of a player's parcels can move in one round. Parcels that reach someone in the same round
  don't slow each other, so no player goes first.
- A parcel's first holder never sits on it, so rivals start alike. But the people along their
  chains may be more or less busy.
- One player's parcels are for different people, but rivals may happen to share a recipient.
- A late joiner's rounds are counted from when they joined, and they aren't promised time to
  deliver.
- A parcel that never arrives reveals nothing, even after the game.
- A stranger gets the same refusal as someone who doesn't exist, both as an address and as the end
  of a way.
- A way doesn't avoid the parcel's recipient, since that would give them away. A parcel that follows
  it is delivered there.
- A path whose person isn't a 64-bit integer isn't a request for a way, and gets 404 before any 409.
- Contacts, and the holders who know each, are listed by id.

### Games
- A request for one game or one player too many gets 409 `conflict`.
- The characters that a new game's name can't have are U+0000 to U+001F, U+007F to U+009F, U+2028
  and U+2029. Such a name gets 400 with `field` "name".

### When rounds fall
- A round that the mailroom calls counts as one of the game's rounds, and may be at any hour.
- With `round_seconds`, a game's usual times are that far apart from its opening. After a round or
  on resuming, the next is at the first that's at least half an interval away. Rounds that were
  missed while the server was down are put off: one is made when it's back.
- With a timetable, a mail time is one of its times, by its zone's clocks, on one of its days that
  isn't closed. A time that the clocks skip has no mail, and one that they repeat counts only the
  first time.
- A timetable's next round is at the first mail time that's at least 30 minutes after the game was
  opened, resumed or given that timetable, or its latest round was made. There are three exceptions:
  - A round that's made in the minute of its mail time counts as made on the dot, so the schedule
    holds where a clock change leaves just 30 minutes between two mail times.
  - With a new timetable, a round that was due in under 30 minutes keeps its time, if that's still
    a mail time.
  - A round that misses its mail time by more than ten minutes isn't used up, and the 30 minutes
    count from when the server is back.
- A game with a timetable can't go back to `round_seconds`.
- A pause lasts through restarts and changes of timetable. Players can still look, address parcels
  and join.
- If the machine's clock is set back, the next round keeps its date, unless the mailroom calls it,
  resumes the game or gives it a timetable.

### Accounts
- Case doesn't matter in a name, and an account keeps the spelling that it signed up with.
- A code doesn't expire, even if the mailroom's account that asked for it is deleted. A sign-up
  that's refused doesn't use it up.
- The code is checked before the name's and the password's rules, so only its holder gets those
  refusals. A request with no name at all gets 400 `bad_name`.
- One network address may make about 600 sign-ups an hour, even with codes.
- A session's ten years are 3,650 days. A crash can forget that it was used in the minute before.
- An account is dealt once in each game. Deleting it frees its name, but doesn't bring its code
  back. A moment later it leaves the standings, even of finished games, and its seats are free. If
  the mailroom invites that name again, the new account can join and be dealt afresh.
- The mailroom may delete its own account. One that's replaced goes as if it had, so its name can be
  given to a player, but never to a mailroom again, in any spelling.
- A start with a player's name uses that name up as a mailroom's, even once the player has gone.
  Such a name is only remembered up to ASCII case, as is that of a mailroom that an older build made
  and that deleted itself.

### Older data
- Data with several mailrooms keeps them until the next replacement. Any code that it has for a
  mailroom's name is canceled then too, but still works if that mailroom deletes itself first.
- A mailroom that's seated in a game keeps that hand and can play it, until it's replaced.
- A session that was given 30 days keeps that end, and doesn't count toward an account's 20.
- A game keeps a name that a new one couldn't have.
