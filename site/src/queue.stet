// The clashes that are waiting for a dispatcher, who answers them on the spot.
import ../../src/clashes { Clash }
import ../../src/desk { OpenCase }
import ./clash_card { ClashCard }
import ./clash_watch { clash_watch }
import ./notices { EarlierAttempt }
import ./standing { Byline }

// A clash stays in its place once it's answered, until the screen is next opened. Otherwise the
// next one would slide under the pointer, and a second click could consent to it unread.
pub view Queue(cases: List<OpenCase>, area_id: Text, is_desk_empty: Bool) {
  var answered_before = answered_keys(cases)
  live shown =
    without(@answered_before, cases).filter(case => standing.is_in(case.summary, area_id))
  live long_cases =
    cases.filter(case => case.waiting_on_page > 0 and standing.is_in(case.summary, area_id))
  live waiting = @shown.sum(case => case.to_answer.count(clash => clash.ruling is :unanswered))
    + @long_cases.sum(case => case.waiting_on_page)

  // The desk's tiles for the open cases are below the queue.
  live watch =
    clash_watch("desk {area_id}", @shown.flat_map(case => case.to_answer), count_below: cases.size)

  // An empty desk still has a queue, so that the first clash to arrive is a change like any other.
  if is_desk_empty { return }
  <section>
    <h2>
      if @waiting == 0 {
        "No clash is waiting for an answer"
      } else {
        "{@waiting.with_noun("clash", "clashes")} to answer"
      }
    </h2>
    for case in @shown + @long_cases key case.summary.id {
      <QueuedCase case={case} watch={@watch}/>
    }
  </section>
}

fn key_of(clash: Clash) -> (Text, Text) { (clash.question.proposal_id, clash.question.street_id) }

fn answered_keys(cases: [OpenCase]) -> List<(Text, Text)> {
  cases
    .flat_map(case => case.to_answer.filter(clash => clash.ruling is not :unanswered))
    .map(key_of)
}

// Drops these clashes, and then any case that has none left.
fn without(keys: [(Text, Text)], cases: [OpenCase]) -> List<OpenCase> {
  cases.filter_map(case => {
    to_answer = case.to_answer.filter(clash => not keys.has(key_of(clash)))
    if to_answer.is_empty() { none } else { OpenCase { ..case, to_answer } }
  })
}

view QueuedCase(case: OpenCase, watch: clash_watch) {
  <div class="queued">
    <div>
      <a href="/proposals/{case.summary.id}"><strong>{case.summary.name}</strong></a>
      <Byline summary={case.summary}/>
    </div>
    <div class="stack">
      for attempt in case.earlier { <EarlierAttempt attempt={attempt}/> }
      for clash in case.to_answer key clash.question.street_id {
        <ClashCard name={case.summary.name} clash={clash} may_answer={true} watch={watch}/>
      }
      if case.waiting_on_page > 0 {
        <div class="card">
          <a href="/proposals/{case.summary.id}">
            "Answer {case.waiting_on_page.with_noun("clash", "clashes")} on this proposal's page"
          </a>
        </div>
      }
    </div>
  </div>
}
