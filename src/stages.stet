// How far a proposal has got.
import ./state { Ruling, Status }

pub type Stage = with_dispatch | objected | ready | approved | rejected | withdrawn

// `rulings` has one item for each of the proposal's clashes.
pub fn stage_of(status: Status, rulings: [Ruling]) -> Stage {
  claim (result is :ready) == (status is :open and every ruling in rulings { ruling is :consented })

  match status {
    :open if rulings.has(:objected) => :objected
    :open if rulings.has(:unanswered) => :with_dispatch
    :open => :ready
    :approved => :approved
    :rejected => :rejected
    :withdrawn => :withdrawn
  }
}
