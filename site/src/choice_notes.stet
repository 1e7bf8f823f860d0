// What the check finds for one of a submission's names, in a few lines under its field.
import ../../src/choice_check { Finding, LookAlikes }
import ./name_lists

pub view ChoiceNotes(finding: Finding?) {
  <div class="choice-notes" aria-live="polite">
    match finding else :blank {
      :blank => {}
      :refused(why) => <small class="danger">{why}</small>
      :usable(found) => {
        if found.clashes.count == 0 {
          <small class="success">"No street in this area resembles it."</small>
        } else {
          <small class="warning">
            "It needs a dispatcher's consent beside {listing(found.clashes)}."
          </small>
        }
        if found.rivals.count > 0 {
          <small class="warning">
            "It will need consent beside any of these that's approved first: {listing(found.rivals)}."
          </small>
        }
        if not found.other_areas.is_empty() {
          <small class="muted">
            "This very name is in {found.other_areas.join(" and ")}, which isn't a clash."
          </small>
        }
      }
    }
  </div>
}

fn listing(names: LookAlikes) -> Text { name_lists.with_rest_counted(names.first, names.count) }
