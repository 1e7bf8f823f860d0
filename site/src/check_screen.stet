// Checks a name against an area as it's typed. A developer can go on to propose it.
import calls
import router
import ../../src/account
import ../../src/areas
import ../../src/proposals { Plans }
import ../../src/streets { StreetName }
import ./findings { Findings }
import ./layout { Field, Shell }

view CheckScreen() at "/check" in Shell {
  live me = await Server.account.me()
  live listed = await Server.areas.list()
  live may_propose = @me.role is :developer
  live title = if @may_propose { "Propose a name" } else { "Check a name" }

  // With several areas, nothing is chosen at first, since a check against the wrong one looks fine.
  var area_id = if @listed is [only] { only.id } else { "" }
  var text = ""

  action propose(plans: Plans) {
    skip if running

    name = StreetName.of(@text.trim()) else fail calls.invalid("That name can't go on a sign.")
    id = await Server.proposals.propose(@area_id, name, plans)
    @text = ""
    router.push("/proposals/{id}")
  }

  <title>{@title}</title>
  <header>
    <hgroup>
      <h1>{@title}</h1>
      <p>"See whether a caller in a hurry could confuse it with another street."</p>
    </hgroup>
  </header>
  if @listed.is_empty() {
    <p class="empty">"The registrar hasn't set up any dispatch areas yet."</p>
    return
  }
  <form class="workbench" on.submit={if @may_propose { propose(form) }}>
    <div class="card stack">
      <label>
        "Dispatch area"
        <select value={edit @area_id} required>
          <option value="">"Choose an area"</option>
          for area in @listed { <option value={area.id}>{area.name}</option> }
        </select>
      </label>
      <Field
        label="Street name"
        value={edit @text}
        placeholder="Larkspur Lane"
        autocomplete="off"
        required
      />
    </div>
    <div class="stack findings"><Findings area_id={@area_id} text={@text.trim()}/></div>
    if @may_propose { <PlanFields/> }
  </form>
}

view PlanFields() {
  <div class="card stack">
    <Field label="Development" name="development" required/>
    <Field label="Where will it run?" name="location" autocomplete="off" required/>
    <div>
      <label>"Why this name? (optional)" <textarea name="meaning" rows="2"></textarea></label>
    </div>
    <small class="muted">
      "Other developers can see that the name is proposed, and nothing more."
    </small>
    <button class="primary">"Propose this name"</button>
  </div>
}
