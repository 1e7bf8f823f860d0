// Checks a name against an area as it's typed.
import ../../src/areas
import ../../src/name_check { Report }
import ../../src/streets { StreetName }
import ./layout { Field, Shell }
import ./notices { Elsewhere, Verdict }
import ./signs { Comparison, Sign }

view CheckScreen() at "/check" in Shell {
  live listed = await Server.areas.list()

  // With several areas, nothing is chosen at first, since a check against the wrong one looks fine.
  var area_id = if @listed is [only] { only.id } else { "" }
  var text = ""

  <title>"Check a name"</title>
  <header>
    <hgroup>
      <h1>"Check a name"</h1>
      <p>"See whether a caller in a hurry could confuse it with another street."</p>
    </hgroup>
  </header>
  if @listed.is_empty() {
    <p class="empty">"The registrar hasn't set up any dispatch areas yet."</p>
    return
  }
  <div class="workbench">
    <div class="card stack">
      <label>
        "Dispatch area"
        <select value={edit @area_id} required>
          <option value="">"Choose an area"</option>
          for area in @listed { <option value={area.id}>{area.name}</option> }
        </select>
      </label>
      <Field
        label="Street name"
        value={edit @text}
        placeholder="Larkspur Lane"
        autocomplete="off"
        required
      />
    </div>
    <div class="stack"><Findings area_id={@area_id} text={@text.trim()}/></div>
  </div>
}

view Findings(area_id: Text, text: Text) {
  <div class="roadside">
    <Sign name={if text.is_empty() { "Your street" } else { text }} finish={:proposed}/>
  </div>
  if area_id.is_empty() or text.is_empty() {
    <p class="muted">
      "Choose an area and type a name. Endings such as Road and Lane are ignored, and what's left is compared with every street there, by its spelling and by its Soundex code."
    </p>
  } else if StreetName.of(text) is some(name) {
    <LiveReport area_id={area_id} name={name}/>
  } else {
    <Verdict tone={:danger} title="That can't go on a sign">
      "Use up to 60 Latin letters, digits and spaces."
    </Verdict>
  }
}

view LiveReport(area_id: Text, name: StreetName) {
  live report = Server.name_check.check(area_id, name)

  if @report is some(report) {
    <ReportDetails name={name} report={report}/>
  } else {
    <p class="muted">"Checking…"</p>
  }
}

view ReportDetails(name: Str, report: Report) {
  if report.refusal is some(refusal) {
    <Verdict tone={:danger} title="That name is taken">
      "{refusal} An exact duplicate is always refused."
    </Verdict>
    return
  }
  if report.clashes.is_empty() {
    <Verdict tone={:success} title="No street in this area resembles it">
      "As things stand, it would go straight to the registrar."
    </Verdict>
  } else {
    <Verdict
      tone={:warning}
      title="It resembles {report.clashes.size.with_noun("street", "streets")}"
    >
      "It can only pass if a dispatcher consents to each clash."
    </Verdict>
  }
  for clash in report.clashes {
    <article class="card stack clash">
      <h3>"{signs.headline(clash.likeness.reason)} {clash.name}"</h3>
      <Comparison proposed={name} listed={clash.name} likeness={clash.likeness}/>
    </article>
  }
  <Elsewhere areas={report.other_areas}/>
}
