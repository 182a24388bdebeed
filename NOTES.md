# Notes

## Open questions about the spec
- **"One handoff happens at each mail round": for each parcel, or for each player?** It's taken as
  one for each parcel, so all of a player's parcels can move in the same round.
- **Overused by whom?** By all the players of a game together, so a popular contact slows everyone
  down. A player can therefore tell that a contact whom they can see has had parcels lately, but not
  whose they were or where they went.
- **Does a parcel that never arrives reveal its chain?** No, not even when the game is over, since
  the spec only has delivery reveal it.
- **Who may play?** Anyone who can reach the server may sign up. Nothing stops one person from
  holding several accounts, or colleagues from comparing notes.

## Rules that must always hold
1. My parcel can be delivered: it starts with a real chain of acquaintances to its recipient.
2. My parcel's description fits exactly one person, and that's its recipient.
3. My parcel only passes from its holder to someone whom they know, and only to the one I chose.
4. A parcel makes at most one handoff in a mail round, and none while its holder is sitting on it.
5. My rivals' parcels have shortest chains just as long as mine, and the chain that I'm shown on
   delivery really is a shortest one.
6. I see only the people whom my own parcels have uncovered. Nobody else sees or steers my parcels.
