// The registrar types or pastes streets that already exist, and sees what each will do to the list.
import widgets/dialog
import widgets/toasts
import ../../src/pasted_lists { Line }
import ../../src/streets { StreetName }

pub view RecordDialog(area_id: Text, on.close) {
  var text = ""
  live lines = Server.pasted_lists.preview(area_id, @text)
  live names = names_to_record(@lines else [])

  <dialog.Dialog aria-label="Record existing streets" class="roomy" on.close={on.close()}>
    <form
      on.submit={
        count = @names.size
        await Server.streets.record(area_id, @names)
        toasts.show("Recorded {count.with_noun("street", "streets")}.", kind: :success)
        @text = ""
        on.close()
      }
    >
      <h2>"Record existing streets"</h2>
      <p class="muted">
        "This is for streets that are already on the map. A new name has to be proposed, so that the dispatchers see it."
      </p>
      <label>
        "Streets, one on each line" <textarea rows="5" value={edit @text} autofocus></textarea>
      </label>
      <ul class="list preview">
        for at, line in @lines else [] key at { <PreviewRow line={line}/> }
      </ul>
      <footer>
        <button type="button" on.click={on.close()}>"Cancel"</button>
        <button class="primary" disabled={@names.is_empty()}>
          "Record {@names.size.with_noun("street", "streets")}"
        </button>
      </footer>
    </form>
  </dialog.Dialog>
}

fn names_to_record(lines: [Line]) -> List<StreetName> {
  lines.filter(line => line.outcome is not :skipped(_)).filter_map(line => StreetName.of(line.name))
}

view PreviewRow(line: Line) {
  <li>
    match line.outcome {
      :clear => <div>{line.name}</div>
      :resembles(other) => {
        <div>{line.name}<small>"It resembles {other}."</small></div>
        <span class="badge warning">"Look-alike"</span>
      }
      :skipped(why) => {
        <div>{line.name}<small>{why}</small></div>
        <span class="badge danger">"Skipped"</span>
      }
    }
  </li>
}
