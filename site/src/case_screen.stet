// One proposal: how it stands, its clashes and its history.
import widgets/dialog
import ../../src/case_files { CaseFile }
import ../../src/decisions
import ../../src/proposals { Summary }
import ./clash_card { ClashCard }
import ./clash_watch { clash_watch }
import ./decision_form { DecisionForm }
import ./layout { Shell }
import ./notices { EarlierAttempt, Elsewhere, Rivals }
import ./standing { ProposalSign, Standing }
import ./timeline { CommentForm, Timeline }

view CaseScreen(id: Text) at "/proposals/{id}" in Shell {
  live file = await Server.case_files.open(id)
  live summary = @file.summary
  live may_answer = @file.allowed.has(:answer) and @summary.stage is not :duplicate

  // The rivals are listed below the clashes.
  live watch =
    clash_watch(id, if @may_answer { @file.clashes } else { [] }, count_below: @file.rivals.size)

  <title>{@summary.name}</title>
  <header>
    <h1><ProposalSign summary={@summary}/></h1>
    if @file.allowed.has(:withdraw) { <WithdrawButton summary={@summary}/> }
  </header>
  <div class="case">
    <div class="stack">
      <Standing summary={@summary}/>
      for attempt in @file.earlier { <EarlierAttempt attempt={attempt}/> }
      for clash in @file.clashes key clash.question.street_id {
        <ClashCard name={@summary.name} clash={clash} may_answer={@may_answer} watch={@watch}/>
      }
      <Rivals rivals={@file.rivals}/>
      <Elsewhere areas={@file.other_areas}/>
      if @file.allowed.has(:decide) { <DecisionForm summary={@summary} docket={@file.docket}/> }
    </div>
    <aside class="stack">
      <Facts file={@file}/>
      <h2>"History"</h2>
      <Timeline entries={@file.history}/>
      if @file.allowed.has(:comment) { <CommentForm id={id}/> }
    </aside>
  </div>
}

view Facts(file: CaseFile) {
  <dl class="card facts">
    <div>
      <dt>"Dispatch area"</dt>
      <dd><a href="/streets/{file.summary.area_id}">{file.summary.area}</a></dd>
    </div>
    <div><dt>"Developer"</dt><dd>{file.summary.developer}</dd></div>
    <div><dt>"Development"</dt><dd>{file.summary.development}</dd></div>
    <div><dt>"Where"</dt><dd>{file.location}</dd></div>
    if file.membership is some(it) {
      <div>
        <dt>"Submission"</dt>
        <dd><a href="/submissions/{it.submission_id}">"Choice {it.rank} for this street"</a></dd>
      </div>
    }
    if not file.meaning.is_blank() { <div><dt>"Why this name"</dt><dd>{file.meaning}</dd></div> }
  </dl>
}

view WithdrawButton(summary: Summary) {
  <button
    on.click={
      detail = "This can't be undone, and anyone will be able to propose the name."
      if await dialog.confirm(
        "Withdraw {summary.name}?",
        detail,
        accept: "Withdraw it",
        is_destructive: true,
      ) {
        await Server.decisions.withdraw(summary.id)
      }
    }
  >
    "Withdraw"
  </button>
}
