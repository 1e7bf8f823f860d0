// A screen follows other people's changes, so one clash can take another's place just as a
// dispatcher clicks. For a moment after any such change, no answer is sent.
import browser
import calls
import router
import widgets/toasts
import ../../src/clashes { Clash, Question }

const hold_time = 2s
const warning_time = 6s

// The clashes that were last drawn, and where. This outlasts a screen, since Back shows one as it
// was left, and then starts it over if it has changed.
var drawn: (Text, List<Clash>) = ("", [])

// `clashes` has all that the screen offers for answers, from the top down. `place` changes when the
// dispatcher chooses something else to look at. `count_below` counts whatever the screen lists
// under the clashes. Its value is never read, but when it changes the page may get shorter and
// scroll, which moves the clashes too.
pub helper clash_watch(place: Text, clashes: List<Clash>, count_below: Int) {
  var is_new = router.arrival is not :back_forward
  var answered = List<Question>()

  task notice_changes {
    restart on place, clashes, count_below

    (old_place, before) = replace(edit @drawn, (place, clashes))
    if replace(edit @is_new, false) or place != old_place { return }
    if not are_in_place(before, clashes, @answered) { hold() }
    if before != clashes or clashes.is_empty() { return }

    // If the page gets shorter below the clashes, the browser may scroll them down.
    top = browser.window.scroll_y
    await next_draw()
    if browser.window.scroll_y < top { hold() }
  }

  action hold() {
    restart if running

    warn()
    await sleep(hold_time)
  }

  // This comes unasked, since a click that was meant for a button may now miss them all. One
  // warning serves a run of changes, for as long as it will outlast their holds.
  action warn() {
    skip if running

    text = "The clashes have just changed. Check each pair before you answer."
    toasts.show(text, kind: :warning, duration: warning_time)
    await sleep(warning_time - hold_time)
  }

  // Fails if this may not be the clash that the dispatcher meant to answer.
  pub fn begin_answer(question: Question) {
    if hold.running {
      fail calls.invalid(
        "Nothing was saved, since the clashes had just changed. Check this pair, and answer again."
      )
    }

    @answered.push(question)
  }
}

// Whether nothing has changed but for the answers that this screen gave to these questions.
fn are_in_place(before: [Clash], after: [Clash], answered: [Question]) -> Bool {
  before.size == after.size and every at, was in before {
    was == after[at] or (answered.has(was.question) and only_gains_own_answer(was, after[at]))
  }
}

fn only_gains_own_answer(before: Clash, after: Clash) -> Bool {
  question = Question {
    ..before.question,
    my_verdict: after.question.my_verdict,
    times_answered: before.question.times_answered + 1,
  }

  after == Clash { ..before, question, ruling: after.ruling, answers: after.answers }
    and after.answers.count(answer => not before.answers.has(answer)) == 1
}
