// Parcel by Acquaintance: a slow office game, served over HTTP. NOTES.md lists the rules that must
// always hold, and README.md says what makes sure of each.

import cores
import net
import settings
import system
import server/account
import server/auth
import server/config
import server/http
import server/marks
import server/members
import server/private_rows
import server/saved_state
import ./access
import ./accounts
import ./hosting
import ./invitations
import ./playing
import ./rounds
import ./secrets
import ./standings
import ./state { database, mailroom_role }

// A stored parcel can only be read for its own player, by a mail round or the store's rules, which
// return nothing, or by the standings, which only return totals.
claim never uses private_rows.read_as except [
  access.viewer_for,
  access.writer_for,
  rounds.make_round,
  standings.standings,
  state.State.rules,
]

// That's the only way in, since an index could copy out anyone's parcel.
claim never uses private_rows.Private.read_for_index

// Only the mailroom can have the store keep a reply under an idempotency key.
claim never uses saved_state.Database.write except [
  access.write,
  accounts.remove,
  hosting.call_round,
  hosting.change_timing,
  hosting.open_game,
  hosting.remove_game,
  invitations.invite,
]

// Nobody signs up unless their request has shown the code for that name.
claim before members.sign_up_and_log_in(_, login, _, _) inside accounts.join {
  invitations.check_code(name: login.name) returned _
}

// No route has another way to make an account, or to give one another name.
claim never uses account.sign_up_with_rules except [members.sign_up_and_log_in]
claim never uses members.add_account except [invitations.check_name]
claim never uses members.sign_up_as_guest
claim never uses members.sign_up_with_identity
claim never uses members.change_name
claim never uses members.set_name

// A game can go on for years, and a forgotten password can't be reset. So a session that's in use
// lasts as long as the library allows.
const store_options = saved_state.Options {
  members: members.Options { lifetime: 24h * 365 * 10, idle_timeout: 24h * 30 },
}

const http_config = http.Config { max_body: 65_536, staff_role: mailroom_role }

fn add_routes(edit router: http.Router<Text>) {
  accounts.add_routes(edit router)
  hosting.add_routes(edit router)
  invitations.add_routes(edit router)
  playing.add_routes(edit router)
  rounds.make_due_rounds(edit router)
  router.health("/healthz", () => true)
}

fn sign_in(request: http.SignInRequest) -> auth.SignIn<Text> {
  members.identify_caller(request, database.members())
}

fn main() {
  system.private_file_modes()  // so that this machine's other users can't read what it saves
  host = settings.host("HOST") else "127.0.0.1"
  port = settings.port("PORT") else 8080

  // Check the settings first, since opening the data may upgrade it, and that can't be undone.
  http_config.validate(host)
  with saved_state.Store = database.open(store_options) { serve(host, port, add_routes) }
}

// The routes are a parameter so that a test can run this same server with more of them.
inline fn serve(
  host: Host,
  port: net.Port,
  routes: scope readonly fn(edit http.Router<Text>) allowing marks.Routing,
) {
  accounts.set_up_mailroom()
  cores.each(config.core_count(port), _ => {
    http.serve(
      host,
      port,
      http_config,
      sign_in,
      http.coded_errors,
      routes,
      store: database.upkeep(),
    )
  })
}
