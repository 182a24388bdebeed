// The stored data, and the rules that every change to it has to follow.
import server/saved_state { Tx }
import server/store
import ./game { Game }

// The role of those who host the games.
pub const mailroom_role = 1

pub type State { pub games: store.Table<Text, Game> = store.Table() }
pub State is store.Tables

pub const database = saved_state.Database<State>.new()

// Deletes a removed member's rows. The library calls it as that member.
pub fn State.remove_member(edit self, edit _tx: Tx, _member_id: Str) {
  State { games: _ } = self  // A new table won't compile until it's listed here.
}

pub State is saved_state.Stored {
  keeps_members = true

  fn rules(before: State, after: State, edit tx: Tx) {
    State { games } = after  // A new table won't compile until it's listed here.

    is_hosted = games.all_changes(before.games, (id, _, _) => {
      before.games.has(id) == games.has(id) or tx.role >= mailroom_role
    })

    tx.guard_rule("only the mailroom opens or removes a game", is_hosted)

    within_limit = games.size() <= 100 or games.size() <= before.games.size()
    tx.guard_rule("there are at most 100 games", within_limit, message: "There are too many games.")
  }
}
