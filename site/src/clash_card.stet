// One clash, with what the dispatchers have said about it and the form in which they say it.
import calls
import icons { Icon }
import widgets/relative_time { RelativeTime }
import widgets/toasts
import ../../src/clashes { Answer, Clash, Note, Ruling, Verdict }
import ./clash_watch { clash_watch }
import ./signs { PairCard }

pub view ClashCard(name: Text, clash: Clash, may_answer: Bool, watch: clash_watch) {
  var is_changing = false

  // Beside a retired street, only a dispatcher who objects has anything left to answer.
  live can_answer = may_answer and (not clash.is_retired or clash.question.my_verdict == :object)

  <PairCard proposed={name} listed={clash.street} likeness={clash.likeness}>
    view badges() {
      if clash.is_retired { <span class="badge">"Since retired"</span> }
      if clash.likeness?.reason == :duplicate and not clash.is_retired {
        <span class="badge ruling danger end">"Exact duplicate"</span>
      } else {
        <RulingBadge ruling={clash.ruling}/>
      }
    }
    for at, answer in clash.answers key at { <AnswerLine answer={answer}/> }
    if @can_answer and (clash.question.my_verdict is none or @is_changing) {
      <AnswerForm name={name} clash={clash} watch={watch} on.done={@is_changing = false}/>
    } else if @can_answer {
      <div>
        <button
          class="link"
          aria-label="Change my answer on {clash.street}"
          on.click={@is_changing = true}
        >
          "Change my answer"
        </button>
      </div>
    }
  </PairCard>
}

view RulingBadge(ruling: Ruling) {
  match ruling {
    :unanswered => <span class="badge ruling warning end">"Needs a dispatcher"</span>
    :objected => <span class="badge ruling danger end">"Objection"</span>
    :consented => <span class="badge ruling success end">"Consent given"</span>
  }
}

view AnswerLine(answer: Answer) {
  <div class="answer">
    <p>
      <strong>{answer.by}</strong>
      if answer.verdict is :consent { " consented " } else { " objected " }
      <small class="muted"><RelativeTime at={answer.at} is_past={true}/></small>
    </p>
    if not answer.note.is_blank() { <p class="note">{answer.note}</p> }
  </div>
}

// The reason is a textarea, so that pressing Enter in it can't give consent.
view AnswerForm(name: Text, clash: Clash, watch: clash_watch, on.done) {
  live decision = calls.deciding_on(clash.question)
  live pair = "{name} beside {clash.street}"

  action send(verdict: Verdict, note: Note) {
    skip if running

    watch.begin_answer(clash.question)
    done = if verdict is :consent {
      "You consented to {@pair}."
    } else {
      "You objected to {@pair}."
    }

    await Server.clashes.answer(@decision.seen, verdict, note)
    toasts.show(done)
    await on.done()
  }

  <form class="answer-form" on.submit={send(form)}>
    <div>
      <textarea
        name="note"
        rows="1"
        aria-label="Reason for {@pair}"
        placeholder="Your reason, which an objection needs"
      ></textarea>
    </div>
    <button class="consent" name="verdict" value="consent" aria-label="Consent to {@pair}">
      <Icon name={icons.check}/>"Consent"
    </button>
    <button class="object" name="verdict" value="object" aria-label="Object to {@pair}">
      <Icon name={icons.x}/>"Object"
    </button>
  </form>
}
