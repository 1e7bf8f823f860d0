// The registrar approves a submission's ready names together, and is told what came of that.
import widgets/dialog
import ../../src/clashes { Note }
import ../../src/ready_names { Report }
import ../../src/submission_files { ReadyName }
import ./notices { Notice }
import ./signs { Sign }

pub view ReadyDialog(listed: List<ReadyName>, on.confirm: Note, on.close) {
  fn confirm(note: Note) { await on.confirm(note) }

  <dialog.Dialog aria-label="Ready names" class="roomy" on.close={on.close()}>
    <form on.submit={await confirm(form)}>
      <h2 tabindex="-1" autofocus>"Ready names"</h2>
      <p class="muted">
        "Each will be checked once more, in this order, and then join the area's list. A decision is final."
      </p>
      <ul class="list ready-names">
        for ready in listed {
          <li>
            <div>
              <Sign name={ready.name} finish={:proposed}/>
              <small class="location">{ready.location}</small>
            </div>
          </li>
        }
      </ul>
      <div>
        <label>
          "Note to the developer" <textarea name="note" rows="2" placeholder="Optional"></textarea>
        </label>
      </div>
      <footer>
        <button type="button" on.click={on.close()}>"Cancel"</button>
        <button class="primary">"Approve {listed.size.with_noun("name", "names")}"</button>
      </footer>
    </form>
  </dialog.Dialog>
}

pub view ReportNotice(report: Report) {
  <div class="stack report">
    if report.approved.is_empty() {
      <Notice tone={:neutral} title="No name was approved">"Nothing has changed."</Notice>
    } else {
      <Notice
        tone={:success}
        title="{report.approved.size.with_noun("name was", "names were")} approved"
      >
        {report.approved.join(", ")}
      </Notice>
    }
    for skipped in report.skipped key skipped.name {
      <Notice tone={:warning} title="{skipped.name} wasn't approved in this step">
        {skipped.why}
      </Notice>
    }
  </div>
}
