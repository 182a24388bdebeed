// A simple player for tests, who knows only what a parcel's view shows.
import ./description { Description }
import ./firm { PersonId }
import ./views { Acquaintance, ParcelView }

// Chooses the most promising acquaintance among those who have had the parcel least.
pub fn choose(view: ParcelView) -> PersonId {
  best = view.acquaintances.max_by(
    other => (
      -view.route.count(stop => stop.person.id == other.person.id),
      promise(other, view.hints),
    )
  )

  best?.person.id else panic("everyone knows someone")
}

fn promise(other: Acquaintance, wanted: Description) -> Int {
  person = other.person
  shares_clue =
    wanted.clue == :club(person.club) or wanted.clue == :former_employer(person.former_employer)
  is_in_wing = person.floor == wanted.floor and person.department == wanted.department
  if shares_clue and is_in_wing and person.role == wanted.role { return 1000 }

  var score = -(person.floor - wanted.floor).abs() - other.hold
  if person.department == wanted.department { score += 5 }
  if person.floor == wanted.floor { score += 8 }
  if shares_clue { score += 7 }
  if is_in_wing and person.role == wanted.role { score += 7 }
  score
}
