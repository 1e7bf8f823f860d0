// The first screen, which begins with whatever is waiting for this person.
import icons { Icon }
import ../../src/account
import ../../src/areas
import ../../src/desk
import ../../src/proposals { Summary }
import ../../src/roles { Role }
import ../../src/stages { Stage }
import ./layout { Shell }
import ./queue { Queue }
import ./standing { Byline, ProposalSign }

const open_stages: [Stage] = [:ready, :with_dispatch, :objected]

table purpose(role: Role) -> Str {
  :developer  => "Follow your names from proposal to street sign."
  :dispatcher => "Could a caller send you to the wrong street? You decide, one clash at a time."
  :registrar  => "A name is yours to approve once dispatch has consented to each of its clashes."
}

view DeskScreen(edit area: Text = "") at "/" in Shell {
  live me = await Server.account.me()
  live choices = await Server.areas.list()
  live work = await Server.desk.load()
  live open = @work.open.map(case => case.summary).filter(it => standing.is_in(it, @area))
  live closed = @work.closed.filter(it => standing.is_in(it, @area))
  live is_empty = @work.open.is_empty() and @work.closed.is_empty()

  <title>"Your desk"</title>
  <header>
    <hgroup><h1>"Your desk"</h1><p>{purpose(@me.role)}</p></hgroup>
    if @me.role is :developer {
      <a class="button" href="/submissions/new">"Submit a development"</a>
      <a class="button primary" href="/check"><Icon name={icons.plus}/>"Propose a name"</a>
    } else if @choices.size > 1 {
      <select class="area-filter" aria-label="Area" value={edit @area}>
        <option value="">"All areas"</option>
        for choice in @choices { <option value={choice.id}>{choice.name}</option> }
      </select>
    }
  </header>
  if @me.role is :dispatcher {
    <Queue cases={@work.open} area_id={@area} is_desk_empty={@is_empty}/>
  }
  if @is_empty {
    <EmptyDesk role={@me.role} has_areas={not @choices.is_empty()}/>
    return
  }
  <div class="board">
    for stage in open_stages {
      <Tray stage={stage} summaries={@open.filter(it => it.stage == stage)}/>
    }
  </div>
  <Shelf
    class="duplicates"
    heading="Duplicates that can't be approved"
    summaries={@open.filter(it => it.stage is :duplicate)}
  />
  <Shelf class="closed" heading="Recently closed" summaries={@closed}/>
}

view EmptyDesk(role: Role, has_areas: Bool) {
  <div class="empty">
    <Icon name={icons.signpost}/>
    if role is :developer {
      <p>"You haven't proposed a name yet."</p>
    } else if role is :registrar and not has_areas {
      <p>"Begin with the town's dispatch areas and their streets. Then invite the dispatchers."</p>
      <a class="button primary" href="/streets">"Set up the areas"</a>
    } else {
      <p>"No names have been proposed yet."</p>
    }
  </div>
}

view Tray(stage: Stage, summaries: List<Summary>) {
  <div class="tray {stage.name}">
    <h2>{standing.label(stage)} <span class="count">{summaries.size}</span></h2>
    if summaries.is_empty() { <p class="muted">"None right now."</p> }
    for summary in summaries { <Tile summary={summary}/> }
  </div>
}

view Shelf(heading: Str, summaries: List<Summary>, ...section) {
  if summaries.is_empty() { return }
  <section ...>
    <h2>{heading}</h2>
    <div class="tiles">
      for summary in summaries { <Tile summary={summary}/> }
    </div>
  </section>
}

view Tile(summary: Summary) {
  <a class="card tile" href="/proposals/{summary.id}" aria-label={summary.name}>
    <ProposalSign summary={summary}/>
    <p>{standing.explanation(summary)}</p>
    for at, street in summary.retired_objections key at {
      <small class="retired-objection">"Objection beside {street}, since retired"</small>
    }
    <Byline summary={summary}/>
  </a>
}
