// The form in which a developer names a whole development.
import calls
import drafts
import editing { Draft }
import icons { Icon }
import router
import ../../share/submission_limits { max_open_choices, max_streets }
import ../../src/account
import ../../src/areas
import ../../src/choice_check { Finding }
import ../../src/submissions { Label, StreetEntry }
import ./choice_notes { ChoiceNotes }
import ./layout { Shell }

data Row { key id: Int, location: Label, names: List<Text> }
data Typed { area_id: Text, development: Label, streets: List<Row> }

const choice_labels: [Str; max_open_choices] = [
  "First choice",
  "Second choice (optional)",
  "Third choice (optional)",
]

fn add_street(edit draft: Draft<Typed>, id: Int) {
  edit row = draft.streets.add()
  row.id.set(id)
  row.names.set(List.filled(max_open_choices, Text("")))
}

view SubmitScreen() at "/submissions/new" in Shell {
  live me = await Server.account.me()
  live listed = await Server.areas.list()

  // With several areas, nothing is chosen at first, since a check against the wrong one looks fine.
  var draft = Draft<Typed>.blank().preset((edit new) => {
    if @listed is [only] { new.area_id.set(only.id) }
    add_street(edit new, 0)
  })

  live names = @draft.streets.map(row => row.names.map(name => Text(name.text())))
  live latest = Server.choice_check.check(@draft.area_id.text(), @names)

  // The last findings stay until the next have come, or the form would jump at each key.
  live kept = calls.keep_previous(@latest)
  live findings = if @latest.failure is none { @kept.value else [] } else { [] }

  <title>"Submit a development"</title>
  <header>
    <hgroup>
      <h1>"Submit a development"</h1>
      <p>
        "Give each street up to three names, best first. A later one gets its turn only if it's needed."
      </p>
    </hgroup>
  </header>
  if @me.role is not :developer {
    <p class="empty">"Only a developer can submit a development."</p>
    return
  }
  if @listed.is_empty() {
    <p class="empty">"The registrar hasn't set up any dispatch areas yet."</p>
    return
  }
  <form
    class="submit"
    edits={edit @draft}
    key={1}
    on.submit={
      id = await submit(form)
      form.reset()
      router.push("/submissions/{id}")
    }
  >
    <drafts.Autosave name="submission"/>
    <div class="card columns">
      <div>
        <label>
          "Dispatch area"
          <select value={edit @draft.area_id} required>
            <option value="">"Choose an area"</option>
            for area in @listed { <option value={area.id}>{area.name}</option> }
          </select>
        </label>
      </div>
      <div><label>"Development" <input value={edit @draft.development} required/></label></div>
    </div>
    for at, row in @draft.streets {
      <StreetFields
        row={edit @draft.streets[at]}
        number={at + 1}
        findings={@findings.get(at) else []}
        may_remove={@draft.streets.size > 1}
        on.remove={_ = @draft.streets.remove(at)}
      />
    }
    <div class="row">
      <button
        type="button"
        disabled={@draft.streets.size >= max_streets}
        on.click={add_street(edit @draft, 1 + Random.below(1 << 50))}
      >
        <Icon name={icons.plus}/>"Add a street"
      </button>
      <small class="muted">"{@draft.streets.size} of up to {max_streets}"</small>
    </div>
    <small class="muted">
      "Other developers can see that each name is proposed, and nothing more."
    </small>
    <footer><button class="primary">"Submit these names"</button></footer>
  </form>
}

// A blank choice is sent too, so that a refusal's positions are those of the fields.
fn submit(typed: Typed) -> Text {
  entries = typed.streets.map(row => StreetEntry { location: row.location, names: row.names })
  await Server.submissions.submit(typed.area_id, typed.development, entries)
}

view StreetFields(
  edit row: Draft<Row>,
  number: Int,
  findings: List<Finding>,
  may_remove: Bool,
  on.remove,
) {
  <div class="card stack planned" role="group" aria-label="Street {number}">
    <div class="row">
      <h2>"Street {number}"</h2>
      if may_remove {
        <button
          type="button"
          class="ghost small end"
          aria-label="Remove street {number}"
          on.click={on.remove()}
        >
          <Icon name={icons.x}/>"Remove"
        </button>
      }
    </div>
    <div>
      <label>
        "Where will it run?" <input value={edit @row.location} autocomplete="off" required/>
      </label>
    </div>
    <div class="columns">
      for rank, _ in @row.names key rank {
        <div class="choice">
          <label>
            {choice_labels[rank]} <input value={edit @row.names[rank]} autocomplete="off"/>
          </label>
          <ChoiceNotes finding={copy findings.get(rank)}/>
        </div>
      }
    </div>
  </div>
}
