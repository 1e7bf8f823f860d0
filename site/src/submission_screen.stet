// One submission: each planned street, and how its choices stand.
import icons { Icon }
import ../../src/ready_names { Report }
import ../../src/submission_files { ReadyName, StreetFile }
import ./choice_dialog { ChoiceDialog }
import ./layout { Day, Shell }
import ./ready_dialog { ReadyDialog, ReportNotice }
import ./standing { ProposalSign, StageBadge }

view SubmissionScreen(id: Text) at "/submissions/{id}" in Shell {
  live file = await Server.submission_files.open(id)
  live overview = @file.overview

  // This is a copy, so that no name joins the list or leaves it while the registrar is reading.
  var listed: List<ReadyName>? = none
  var report: Report? = none

  <title>{@overview.development}</title>
  <header class="submission">
    <hgroup>
      <h1>{@overview.development}</h1>
      <p>
        "{@overview.area} · Submitted by {@overview.developer}, "<Day at={@overview.submitted_at}/>
      </p>
    </hgroup>
    <div class="row">
      <a class="button" href="/submissions/{id}/letter">
        <Icon name={icons.printer}/>"Letter for the plat"
      </a>
      if not @file.to_approve.is_empty() {
        <button class="primary" on.click={@listed = @file.to_approve}>
          <Icon name={icons.stamp}/>"Approve ready names"
        </button>
      }
    </div>
  </header>
  if @report is some(report) { <ReportNotice report={report}/> }
  <label class="progress">
    "{@overview.named_count} of {@overview.street_count.with_noun("street", "streets")} named"
    <progress value={@overview.named_count} max={@overview.street_count}></progress>
  </label>
  <div class="plan">
    for at, street in @file.streets key at { <StreetCard id={id} at={at} street={street}/> }
  </div>
  if @listed is some(listed) {
    <ReadyDialog
      listed={listed}
      on.confirm={
        @report = await Server.ready_names.approve(id, listed.map(it => it.id), value)
        @listed = none
      }
      on.close={@listed = none}
    />
  }
}

view StreetCard(id: Text, at: Int, street: StreetFile) {
  var is_adding = false

  <article class="card stack planned">
    <h2>{street.location}</h2>
    <ol class="choices">
      for choice in street.choices {
        <li>
          <div class="row">
            <a href="/proposals/{choice.id}"><ProposalSign summary={choice}/></a>
            <StageBadge stage={choice.stage}/>
            if choice.stage is :approved and street.naming is :retired {
              <span class="badge warning">"Since retired"</span>
            }
          </div>
        </li>
      }
    </ol>
    if street.may_add {
      <div>
        <button
          class="ghost small"
          aria-label="Add a choice for {street.location}"
          on.click={@is_adding = true}
        >
          <Icon name={icons.plus}/>"Add a choice"
        </button>
      </div>
    }
  </article>
  if @is_adding {
    <ChoiceDialog id={id} at={at} location={street.location} on.close={@is_adding = false}/>
  }
}
