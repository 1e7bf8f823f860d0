// The first screen, which begins with whatever is waiting for this person.
import icons { Icon }
import widgets/relative_time { RelativeTime }
import ../../src/account
import ../../src/areas
import ../../src/desk { OpenCase }
import ../../src/proposals { Summary }
import ../../src/roles { Role }
import ../../src/stages { Stage }
import ./clash_card { ClashCard }
import ./layout { Shell }
import ./notices { EarlierAttempt }
import ./standing { ProposalSign }

const open_stages: [Stage] = [:ready, :with_dispatch, :objected]

// A dispatcher gets the clashes themselves, in place of a list of what's with dispatch.
table trays(role: Role) -> List<Stage> {
  :developer  => [:objected, :with_dispatch, :ready]
  :dispatcher => [:objected, :ready]
  :registrar  => [:ready, :objected, :with_dispatch]
}

table purpose(role: Role) -> Str {
  :developer  => "Follow your names from proposal to street sign."
  :dispatcher => "Could a caller send you to the wrong street? You decide, one clash at a time."
  :registrar  => "A name is yours to approve once dispatch has consented to each of its clashes."
}

view DeskScreen(edit area: Text = "") at "/" in Shell {
  live me = await Server.account.me()
  live choices = await Server.areas.list()
  live work = await Server.desk.load(if @area.is_empty() { none } else { @area })
  live open = @work.open.map(case => case.summary)

  <title>"Your desk"</title>
  <header>
    <hgroup><h1>"Your desk"</h1><p>{purpose(@me.role)}</p></hgroup>
    if @me.role is :developer {
      <a class="button primary" href="/check"><Icon name={icons.plus}/>"Propose a name"</a>
    } else if @choices.size > 1 {
      <select class="area-filter" aria-label="Area" value={edit @area}>
        <option value="">"All areas"</option>
        for choice in @choices { <option value={choice.id}>{choice.name}</option> }
      </select>
    }
  </header>
  if @open.is_empty() and @work.closed.is_empty() {
    <EmptyDesk role={@me.role} has_areas={not @choices.is_empty()}/>
    return
  }
  <dl class="stats">
    for stage in open_stages {
      <div><dt>{standing.label(stage)}</dt><dd>{@open.count(it => it.stage == stage)}</dd></div>
    }
  </dl>
  if @me.role is :dispatcher {
    <Queue cases={@work.open.filter(case => not case.to_answer.is_empty())}/>
  }
  for stage in trays(@me.role) {
    <Tray
      class="{stage.name}"
      title={standing.label(stage)}
      summaries={@open.filter(it => it.stage == stage)}
    />
  }
  <Tray class="closed" title="Recently closed" summaries={@work.closed}/>
}

view EmptyDesk(role: Role, has_areas: Bool) {
  <div class="empty">
    <Icon name={icons.signpost}/>
    if role is :developer {
      <p>"You haven't proposed a name yet."</p>
    } else if role is :registrar and not has_areas {
      <p>"Begin with the town's dispatch areas and their streets. Then invite the dispatchers."</p>
      <a class="button primary" href="/streets">"Set up the areas"</a>
    } else {
      <p>"No names have been proposed yet."</p>
    }
  </div>
}

view Queue(cases: List<OpenCase>) {
  live count = cases.sum(case => case.to_answer.size)

  <section>
    <h2>"{@count.with_noun("clash", "clashes")} to answer"</h2>
    if cases.is_empty() { <p class="empty">"No clash is waiting for an answer."</p> }
    for case in cases key case.summary.id {
      <div class="queued">
        <div>
          <a href="/proposals/{case.summary.id}"><strong>{case.summary.name}</strong></a>
          <Byline summary={case.summary}/>
        </div>
        <div class="stack">
          for attempt in case.earlier { <EarlierAttempt attempt={attempt}/> }
          for clash in case.to_answer key clash.question.street_id {
            <ClashCard name={case.summary.name} clash={clash} may_answer={true}/>
          }
        </div>
      </div>
    }
  </section>
}

view Tray(title: Str, summaries: List<Summary>, ...section) {
  if summaries.is_empty() { return }
  <section ...>
    <h2>{title}</h2>
    <div class="tiles">
      for summary in summaries {
        <a class="card tile" href="/proposals/{summary.id}" aria-label={summary.name}>
          <ProposalSign summary={summary}/>
          <p>{standing.explanation(summary)}</p>
          <Byline summary={summary}/>
        </a>
      }
    </div>
  </section>
}

view Byline(summary: Summary) {
  <small class="muted byline">
    <span>"{summary.area} · {summary.development}"</span>
    <span>
      "Proposed by {summary.developer}, "<RelativeTime at={summary.proposed_at} is_past={true}/>
    </span>
  </small>
}
