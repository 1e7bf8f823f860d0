// The registrar's final decision.
import calls
import icons { Icon }
import widgets/dialog
import ../../src/clashes { Note }
import ../../src/decisions { Docket }
import ../../src/proposals { Summary }

type Outcome = approve | reject

pub view DecisionForm(summary: Summary, docket: Docket) {
  live decision = calls.deciding_on(docket)

  action decide(outcome: Outcome, note: Note) {
    skip if running

    if outcome is :reject {
      if await dialog.confirm(
        "Reject {summary.name}?",
        "A decision is final.",
        accept: "Reject it",
        is_destructive: true,
      ) {
        await Server.decisions.reject(@decision.seen, note)
      }
    } else {
      detail = "It will be checked once more, and then join the list for {summary.area}."
      if await dialog.confirm("Approve {summary.name}?", detail, accept: "Approve it") {
        await Server.decisions.approve(@decision.seen, note)
      }
    }
  }

  <form class="card decision" on.submit={decide(form)}>
    <h2>"Your decision"</h2>
    <div>
      <label>
        "Note to the developer"
        <textarea name="note" rows="2" placeholder="A rejection needs a reason."></textarea>
      </label>
    </div>
    <div class="row">
      if summary.stage is :ready {
        <button class="primary" name="outcome" value="approve">
          <Icon name={icons.stamp}/>"Approve"
        </button>
      }
      <button name="outcome" value="reject">"Reject"</button>
      if summary.stage is :with_dispatch | :objected {
        <small class="muted">"You can approve it once each clash has consent."</small>
      }
    </div>
  </form>
}
