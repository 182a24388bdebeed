// Who may see and steer which parcels. Handlers look inside a stored parcel only through these
// functions.
import error
import server/http { Request, Response }
import server/private_rows { Private, Reader }
import server/rules
import server/saved_state { Tx }
import ./parcel { Parcel }
import ./state { database, State }

// Who is asking.
pub check Viewer { reader: Reader }

pub fn viewer_for(caller: http.SignedIn<Text>) -> Viewer {
  claim result.reader.owner == caller.id

  Viewer { reader: private_rows.read_as(caller.id) }
}

// Who a change is for, which a handler can't set.
pub fn writer_for(tx: Tx) -> Viewer {
  claim result.reader.owner == tx.user_id

  Viewer { reader: private_rows.read_as(tx.user_id) }
}

// Makes a player's change. It ignores any idempotency key, since the store would keep each reply
// for a day, and anyone could fill its memory that way. So the change has to be safe to repeat.
pub inline fn write(
  request: Request,
  caller: http.SignedIn<Text>,
  change: saved_state.Edit<State, Response>,
) -> Response {
  database.write(request, rules.caller(caller).ignore_idempotency_key(), change)
}

// The viewer's parcels in this game, in order of their numbers. It fails with 404 unless they've
// joined it.
pub fn parcels(state: State, viewer: Viewer, game_id: Str) -> List<Parcel> {
  rows = state.parcels.all().under((game_id, viewer.reader.owner)).values()
  if rows.is_empty() { fail error.not_found("you haven't joined this game") }
  rows.map(stored => open(viewer, stored))
}

pub fn parcel(state: State, viewer: Viewer, game_id: Str, number: Int) -> Parcel {
  open(viewer, error.found(state.parcels.get((game_id, viewer.reader.owner, number))))
}

fn open(viewer: Viewer, stored: Private<Parcel>) -> Parcel {
  stored.read(viewer.reader) else panic("a parcel is stored under its owner")
}
