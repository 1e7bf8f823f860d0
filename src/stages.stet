// How far a proposal has got.
import ./state { Ruling, Status }

// An open proposal is only a duplicate if it was saved by a release that read names differently.
pub type Stage =
  | in_reserve
  | with_dispatch
  | objected
  | ready
  | duplicate
  | approved
  | rejected
  | withdrawn
  | not_needed

// `rulings` has one item for each of the proposal's clashes.
pub fn stage_of(
  status: Status,
  rulings: [Ruling],
  is_duplicate: Bool,
  is_in_reserve: Bool,
) -> Stage {
  claim (result is :ready)
    == (status is :open
      and not is_duplicate
      and not is_in_reserve
      and every ruling in rulings { ruling is :consented })

  match status {
    :open if is_in_reserve => :in_reserve
    :open if is_duplicate => :duplicate
    :open if rulings.has(:objected) => :objected
    :open if rulings.has(:unanswered) => :with_dispatch
    :open => :ready
    :approved => :approved
    :rejected => :rejected
    :withdrawn => :withdrawn
    :not_needed => :not_needed
  }
}
