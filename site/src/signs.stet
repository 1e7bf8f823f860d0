// Names drawn as street signs, and two of them side by side with what makes them alike.
import browser
import icons { Icon }
import ../../share/letters { first_difference }
import ../../src/names/likeness { Evidence, Likeness, Reason }

// A listed street's sign is green. A proposed one is a draft, and one that wasn't approved is gray.
pub type Finish = listed | proposed | dropped

pub view Sign(name: Str, finish: Finish) { <span class="sign sign-{finish.name}">{name}</span> }

table headline(reason: Reason) -> Str {
  :duplicate  => "Duplicate of"
  :same_stem  => "Same name as"
  :one_letter => "One letter from"
  :same_sound => "Sounds like"
}

// A card that says how two names are alike. `likeness` is none if only an earlier release found
// that they were. The badges go beside the heading, and the children at the bottom.
pub view PairCard(
  proposed: Text,
  listed: Text,
  likeness: Likeness?,
  badges: view() = view() {},
  children: view() = view() {},
) {
  live heading = likeness.map(it => Text(headline(it.reason))) else "No longer clashes with"

  <article class="card stack clash">
    <div class="row">
      <h3>"{@heading} {listed}"</h3>
      <ListenButton proposed={proposed} listed={listed}/>
      badges()
    </div>
    if likeness is some(found) {
      <Comparison proposed={proposed} listed={listed} likeness={found}/>
    }
    children()
  </article>
}

view Comparison(proposed: Str, listed: Str, likeness: Likeness) {
  <div class="comparison">
    <Sign name={proposed} finish={:proposed}/>
    <Spelling evidence={likeness.ours} other={likeness.theirs}/>
    <Sign name={listed} finish={:listed}/>
    <Spelling evidence={likeness.theirs} other={likeness.ours}/>
  </div>
}

// Soundex is rough, so this lets someone judge by ear.
view ListenButton(proposed: Text, listed: Text) {
  <button
    type="button"
    class="ghost small"
    aria-label="Hear {proposed} and {listed}"
    on.click={read_aloud("{proposed}. {listed}.")}
  >
    <Icon name={icons.volume_2}/>"Hear both"
  </button>
}

fn read_aloud(text: Str) {
  voice = browser.window.speech_synthesis
  voice.cancel()
  voice.speak(browser.SpeechSynthesisUtterance(text))
}

view Spelling(evidence: Evidence, other: Evidence) {
  live parts = split_at_difference(evidence.letters, other.letters)

  <span class="letters">
    {@parts.0}
    if not @parts.1.is_empty() { <mark>{@parts.1}</mark> }
    {@parts.2}
  </span>
  <span class="soundex">
    if evidence.code is some(code) {
      <span class="muted wide-only">"Soundex "</span>
      <code class.shared={other.code == code}>{code}</code>
    }
  </span>
}

// Returns the start that two ASCII words share, the part of `word` that differs, and their shared
// end.
fn split_at_difference(word: Str, other: Str) -> (Text, Text, Text) {
  start = first_difference(word, other)
  end = word.size
    - first_difference(word.bytes[start..].reversed(), other.bytes[start..].reversed())
  (word[..start], word[start..end], word[end..])
}

expect split_at_difference("allen", "alen") == ("al", "l", "en")
expect split_at_difference("alen", "allen") == ("al", "", "en")
