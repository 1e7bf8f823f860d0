// What the check finds for a name that's being typed.
import ../../share/sign_text
import ../../src/name_check { Report }
import ../../src/streets { StreetName }
import ./notices { Elsewhere, Notice, Rivals }
import ./signs { PairCard, Sign }

pub view Findings(area_id: Text, text: Text) {
  <div class="roadside">
    <Sign name={if text.is_empty() { "Your street" } else { text }} finish={:proposed}/>
  </div>
  if area_id.is_empty() or text.is_empty() {
    <p class="muted">
      "Choose an area and type a name. Endings such as Road and Lane are ignored, and what's left is compared with every street there, by its spelling and by its Soundex code."
    </p>
  } else if StreetName.of(text) is some(name) {
    <LiveReport area_id={area_id} name={name}/>
  } else {
    <Notice tone={:danger} title="That can't go on a sign">{sign_text.advice}</Notice>
  }
}

view LiveReport(area_id: Text, name: StreetName) {
  live report = Server.name_check.check(area_id, name)

  if @report is some(report) {
    <ReportDetails name={name} report={report}/>
  } else {
    <p class="muted">"Checking…"</p>
  }
}

view ReportDetails(name: Str, report: Report) {
  if report.refusal is some(refusal) {
    <Notice tone={:danger} title="That name is taken">
      "{refusal} An exact duplicate is always refused."
    </Notice>
    return
  }
  if report.clashes.is_empty() {
    <Notice tone={:success} title="No street in this area resembles it">
      "As things stand, it would go straight to the registrar."
    </Notice>
  } else {
    <Notice
      tone={:warning}
      title="It resembles {report.clashes.size.with_noun("street", "streets")}"
    >
      "It can only pass if a dispatcher consents to each clash."
    </Notice>
  }
  for clash in report.clashes {
    <PairCard proposed={name} listed={clash.name} likeness={clash.likeness}/>
  }
  <Rivals rivals={report.rivals}/>
  <Elsewhere areas={report.other_areas}/>
}
