// A developer adds a choice to one of their planned streets.
import calls
import widgets/dialog
import ../../src/choice_check
import ../../src/streets { StreetName }
import ../../src/submissions
import ./choice_notes { ChoiceNotes }
import ./layout { Field }
import ../../src/submissions

pub view ChoiceDialog(id: Text, at: Int, location: Text, on.close) {
  var text = ""
  live finding = Server.choice_check.check_added(id, at, @text)

  <dialog.Dialog aria-label="Add a choice" on.close={on.close()}>
    <form
      on.submit={
        name = StreetName.of(@text.trim()) else fail calls.invalid("That name can't go on a sign.")
        _ = await Server.submissions.add_choice(id, at, name)
        @text = ""
        on.close()
      }
    >
      <h2>"Add a choice"</h2>
      <p class="muted location">"It will rank last for “{location}”."</p>
      <Field label="Street name" value={edit @text} autocomplete="off" required autofocus/>
      <ChoiceNotes finding={@finding}/>
      <footer>
        <button type="button" on.click={on.close()}>"Cancel"</button>
        <button class="primary">"Propose this name"</button>
      </footer>
    </form>
  </dialog.Dialog>
}
