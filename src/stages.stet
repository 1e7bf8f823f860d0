// How far a proposal has got.
import ./state { Ruling, Status }

// An open proposal is only a duplicate if it was saved by a release that read names differently.
pub type Stage = with_dispatch | objected | ready | duplicate | approved | rejected | withdrawn

// `rulings` has one item for each of the proposal's clashes.
pub fn stage_of(status: Status, rulings: [Ruling], is_duplicate: Bool) -> Stage {
  claim (result is :ready)
    == (status is :open and not is_duplicate and every ruling in rulings { ruling is :consented })

  match status {
    :open if is_duplicate => :duplicate
    :open if rulings.has(:objected) => :objected
    :open if rulings.has(:unanswered) => :with_dispatch
    :open => :ready
    :approved => :approved
    :rejected => :rejected
    :withdrawn => :withdrawn
  }
}
