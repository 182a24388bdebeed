// The routes by which players join a game and guide their parcels.
import error
import json { Json }
import random
import server/http { Created, Reply, Request, Response, SignedIn }
import server/private_rows { Private }
import server/verbs { Verbs }
import ./access { Viewer }
import ./chains { is_chain }
import ./contacts { Contact, contacts, has_held, holders_who_know, uncovered }
import ./deal { Deal, deal_hand }
import ./firm { Firm, PersonId }
import ./game { Game, Round }
import ./invention { are_mutual }
import ./parcel { Parcel, Refusal }
import ./standings { Standing, standings }
import ./state { database, mailroom_role, Parcels, Player, State }
import ./traffic { Traffic }
import ./views { Card, ParcelView, card, view_parcel }
import ./ways { are_linked, find_way, is_as_good }

pub fn add_routes(edit router: http.Router<Text>) {
  router.write("POST /games/:game_id/players", join)
  router.read("GET /games/:game_id/parcels", list_parcels)
  router.read("GET /games/:game_id/parcels/:number/way/:person", show_way)
  router.read("GET /games/:game_id/contacts", list_contacts)
  router.read("GET /games/:game_id/standings", list_standings)
  router.write("PUT /games/:game_id/parcels/:number/address", set_address)
  router.write("DELETE /games/:game_id/parcels/:number/address", clear_address)
}

data Hand is Json { round: Int, parcels: List<ParcelView> }

fn view_hand(state: State, viewer: Viewer, game_id: Str) -> Hand {
  game = error.found(state.games.get(game_id))
  (firm, traffic) = (state.firm(game_id), state.traffic_in(game_id))
  var parcels = List<ParcelView>()
  for at, parcel in access.parcels(state, viewer, game_id) {
    parcels.push(view_parcel(game, firm, traffic, at + 1, parcel))
  }

  Hand { round: game.round, parcels }
}

fn join(caller: SignedIn<Text>, request: Request, game_id: Str) -> Response {
  access.write(request, caller, (state, tx) => {
    game = error.found(state.games.get(game_id))
    if tx.role >= mailroom_role {
      fail error.forbidden("the mailroom can't join a game", code: "mailroom_cannot_play")
    }

    if state.players.has((game_id, tx.user_id)) {
      fail error.conflict("you've already joined this game", code: "already_joined")
    }

    if not game.is_entry_open() {
      fail error.conflict("it's too late to join this game", code: "entry_closed")
    }

    member = error.found(tx.members.get(tx.user_id))
    state.players.insert((game_id, tx.user_id), Player { name: member.name })

    var rng = random.new(Random.bytes(8).load_le64(0))
    hand = deal_hand(state.firm(game_id), edit rng, game.chain_lengths)
    add_parcels(edit state.parcels, game_id, tx.user_id, hand, game.round)
    Created(view_hand(state, access.writer_for(tx), game_id)).respond()
  })
}

fn add_parcels(edit parcels: Parcels, game_id: Str, player: Str, hand: [Deal], round: Round) {
  claim only_adds(old parcels, parcels, game_id, player, hand, round)
  claim every number in 1..=hand.size { parcels.row((game_id, player, number)) is not none }

  for at, deal in hand {
    invariant only_adds(old parcels, parcels, game_id, player, hand, round)

    parcels.insert((game_id, player, at + 1), Private(player, Parcel(deal, round)))
  }
}

// The only rows that differ are new ones, and each is the parcel that this hand has for its number.
spec fn only_adds(
  before: Parcels,
  after: Parcels,
  game_id: Str,
  player: Str,
  hand: [Deal],
  round: Round,
) -> Bool {
  every key: (Text, Text, Int) {
    identical(after.row(key), before.row(key))
      or (before.row(key) is none
        and key.0 == game_id
        and key.1 == player
        and 1 <= key.2 <= hand.size
        and after.row(key) is some(stored)
        and stored.read(private_rows.read_as(player)) is some(dealt)
        and dealt == Parcel(hand[key.2 - 1], round))
  }
}

fn list_parcels(caller: SignedIn<Text>, request: Request, game_id: Str) -> Hand {
  database.read(request, state => view_hand(state, access.viewer_for(caller), game_id))
}

data Contacts is Json { contacts: List<Contact> }

fn list_contacts(caller: SignedIn<Text>, request: Request, game_id: Str) -> Contacts {
  database.read(request, state => {
    parcels = access.parcels(state, access.viewer_for(caller), game_id)
    Contacts { contacts: contacts(state.firm(game_id), parcels) }
  })
}

data Way { way: List<Card>? }

Way is Json { writes_null = true }

fn show_way(
  caller: SignedIn<Text>,
  request: Request,
  game_id: Str,
  number: Int,
  person: Int,
) -> Way {
  database.read(request, state => {
    game = error.found(state.games.get(game_id))
    viewer = access.viewer_for(caller)
    parcel = access.parcel(state, viewer, game_id, number)
    parcels = access.parcels(state, viewer, game_id)
    Way { way: trace_way(game, state.firm(game_id), parcels, parcel, person) }
  })
}

// `parcels` is all of the player's. Someone whom those haven't uncovered can't be found, whether or
// not they exist. secrets.stet proves that this gives nothing away.
pub fn trace_way(
  game: Game,
  firm: Firm,
  parcels: [Parcel],
  parcel: Parcel,
  to: Int,
) -> List<Card>? {
  // Any contact can be asked for, whatever the holds and the address are, and during a pause.
  claim succeeds
    == (game.round < game.last_round
      and not parcel.is_delivered()
      and uncovered(firm, parcels, firm.people.size).has(to))

  claim if succeeds and result is some(way) {
    way.first()?.id == parcel.holder()
      and way.last() is some(last)
      and last.id == to
      and if are_mutual(firm.people) { is_chain(firm, way.map(person => person.id)) }
  }

  // It never shows a stranger.
  claim if succeeds and result is some(way) {
    every person in way {
      uncovered(firm, parcels, firm.people.size).has(person.id) and person == card(firm, person.id)
    }
  }

  // No chain that the player has uncovered is better, and there's a way if there's such a chain.
  claim every other: List<PersonId> {
    if succeeds
        and is_uncovered_chain(firm, parcels, other)
        and other[0] == parcel.holder()
        and other[other.size - 1] == to
        and are_mutual(firm.people) {
      result is some(way) and is_as_good(way.map(person => person.id), other)
    }
  }

  if game.is_over() { fail game_over() }
  if parcel.is_delivered() { fail explain(:already_delivered) }
  known = contacts(firm, parcels)
  contact = error.found(known.first_where(contact => contact.person.id == to))
  proof links_are_uncovered(firm, parcels, known)

  find_way(known, parcel.holder(), contact.person.id)
}

// The contacts link two people exactly when they're acquainted and one has held a parcel.
proof fn links_are_uncovered(firm: Firm, parcels: [Parcel], known: [Contact]) {
  require known.map(contact => Int(contact.person.id)) == uncovered(firm, parcels, firm.people.size)
  require every contact in known { contact.is_right(firm, parcels) }

  claim if are_mutual(firm.people) {
    every a: PersonId {
      every b: PersonId {
        are_linked(known, a, b)
          == (firm.knows(a, b) and (has_held(parcels, a) or has_held(parcels, b)))
      }
    }
  }

  prove every a: PersonId {
    every b: PersonId {
      (any contact in known { contact.person.id == b and contact.known_by.has(a) })
        == (firm.knows(a, b) and has_held(parcels, a))
    }
  } by {
    prove holders_who_know(firm, parcels, b).has(a) == (firm.knows(a, b) and has_held(parcels, a))
    if firm.knows(a, b) and has_held(parcels, a) {
      prove uncovered(firm, parcels, firm.people.size).has(b)
      prove any contact in known { contact.person.id == b }
    }
  }
}

// Each person knows the next, and one of the two has held one of these parcels.
spec fn is_uncovered_chain(firm: Firm, parcels: [Parcel], chain: [PersonId]) -> Bool {
  is_chain(firm, chain) and every i in 1..chain.size {
    has_held(parcels, chain[i - 1]) or has_held(parcels, chain[i])
  }
}

data Standings is Json { standings: List<Standing> }

fn list_standings(_: SignedIn<Text>, request: Request, game_id: Str) -> Standings {
  database.read(request, state => {
    if not state.games.has(game_id) { fail error.not_found() }
    Standings { standings: standings(state, game_id) }
  })
}

data Address is Json { to: PersonId }

fn set_address(
  caller: SignedIn<Text>,
  request: Request,
  game_id: Str,
  number: Int,
  address: Address,
) -> Response {
  readdress(caller, request, game_id, number, address.to)
}

fn clear_address(caller: SignedIn<Text>, request: Request, game_id: Str, number: Int) -> Response {
  readdress(caller, request, game_id, number, none)
}

fn readdress(
  caller: SignedIn<Text>,
  request: Request,
  game_id: Str,
  number: Int,
  to: PersonId?,
) -> Response {
  access.write(request, caller, (state, tx) => {
    game = error.found(state.games.get(game_id))
    var parcel = access.parcel(state, access.writer_for(tx), game_id, number)
    firm = state.firm(game_id)
    view = steer(game, firm, state.traffic_in(game_id), number, edit parcel, to)
    state.parcels.put((game_id, tx.user_id, number), Private(tx.user_id, parcel))
    http.json_of(200, view)
  })
}

// Put any new refusal here, where secrets.stet proves that it gives nothing away.
pub fn steer(
  game: Game,
  firm: Firm,
  traffic: Traffic,
  number: Int,
  edit parcel: Parcel,
  to: PersonId?,
) -> ParcelView {
  // A fair choice is always accepted, and it's the one that's kept.
  claim succeeds
    == (game.round < game.last_round
      and not (old parcel).is_delivered()
      and if to is some(id) { firm.knows((old parcel).holder(), id) } else { true })

  claim if succeeds { parcel.next == to and parcel.has_stayed(old parcel) }

  if game.is_over() { fail game_over() }
  parcel.address(firm, to) catch refusal { fail explain(refusal) }
  view_parcel(game, firm, traffic, number, parcel)
}

fn game_over() -> error.Error { error.conflict("this game is over", code: "game_over") }

fn explain(refusal: Refusal) -> error.Error {
  match refusal {
    :already_delivered => error.conflict("this parcel has arrived", code: "already_delivered")
    :not_acquainted => error.conflict("the holder doesn't know them", code: "not_acquainted")
  }
}
