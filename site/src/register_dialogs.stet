// The dialogs in which the registrar renames an area or retires a street.
import editing { Draft }
import widgets/dialog
import ../../src/areas { AreaName }
import ../../src/streets
import ./layout { Field }

pub view RenameAreaDialog(area_id: Text, name: AreaName, on.close) {
  var draft = Draft.of(name)

  <dialog.Dialog aria-label="Rename this area" on.close={on.close()}>
    <form
      edits={edit @draft}
      key={area_id}
      on.submit={
        await Server.areas.rename(area_id, form)
        on.close()
      }
    >
      <h2>"Rename this area"</h2>
      <Field label="Name" value={edit @draft} required autofocus/>
      <footer>
        <button type="button" on.click={on.close()}>"Cancel"</button>
        <button class="primary">"Save"</button>
      </footer>
    </form>
  </dialog.Dialog>
}

pub view RetireButton(area_id: Text, id: Text, name: Text) {
  var is_asking = false

  <button class="ghost small" aria-label="Retire {name}" on.click={@is_asking = true}>
    "Retire"
  </button>
  if @is_asking {
    <dialog.Dialog aria-label="Retire a street" on.close={@is_asking = false}>
      <form on.submit={await Server.streets.retire(area_id, id, form)}>
        <h2>"Retire {name}?"</h2>
        <p>
          "New names will no longer be checked against it. Only do this if the street is gone, or was listed by mistake."
        </p>
        <Field label="Why is it leaving the list?" name="reason" required autofocus/>
        <footer>
          <button type="button" on.click={@is_asking = false}>"Cancel"</button>
          <button class="danger">"Retire street"</button>
        </footer>
      </form>
    </dialog.Dialog>
  }
}
