// Accepts or refuses the address that a player gives a parcel.
import ./firm { Firm, PersonId }
import ./game { Game }
import ./parcel { Parcel }
import ./refusals { explain, game_over }
import ./traffic { Traffic }
import ./views { ParcelView, view_parcel }

// Put any new refusal here, where secrets.stet proves that it gives nothing away.
pub fn steer(
  game: Game,
  firm: Firm,
  traffic: Traffic,
  number: Int,
  edit parcel: Parcel,
  to: PersonId?,
) -> ParcelView {
  // A fair choice is always accepted, and it's the one that's kept.
  claim succeeds
    == (game.round < game.last_round
      and not (old parcel).is_delivered()
      and if to is some(id) { firm.knows((old parcel).holder(), id) } else { true })

  claim if succeeds { parcel.next == to and parcel.has_stayed(old parcel) }

  if game.is_over() { fail game_over() }
  parcel.address(firm, to) catch refusal { fail explain(refusal) }
  view_parcel(game, firm, traffic, number, parcel)
}
