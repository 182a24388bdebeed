// The refusals that come from a game that has ended, or from a parcel, whichever route gives them.
import error
import ./parcel { Refusal }

pub fn game_over() -> error.Error { error.conflict("this game is over", code: "game_over") }

pub fn explain(refusal: Refusal) -> error.Error {
  match refusal {
    :already_delivered => error.conflict("this parcel has arrived", code: "already_delivered")
    :not_acquainted => error.conflict("the holder doesn't know them", code: "not_acquainted")
  }
}
