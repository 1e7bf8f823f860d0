// The notices that say how a name stands.
import icons { Icon }
import ../../src/case_files { Attempt }
import ../../src/name_check { Match }
import ./layout { Day }
import ./signs { Sign }

pub type Tone = success | warning | danger | neutral

pub view Notice(tone: Tone, title: Str, children: view()) {
  <div class="alert notice {tone.name}" role="status">
    match tone {
      :success => <Icon name={icons.circle_check}/>
      :warning => <Icon name={icons.triangle_alert}/>
      :danger => <Icon name={icons.octagon_x}/>
      :neutral => <Icon name={icons.archive}/>
    }
    <div><strong>{title}</strong><p>children()</p></div>
  </div>
}

pub view Elsewhere(areas: List<Text>) {
  if not areas.is_empty() {
    <p class="aside elsewhere">
      <Icon name={icons.map}/>
      <span>
        "There's a street with this very name in {areas.join(" and ")}. That isn't a clash, since calls there are dispatched separately."
      </span>
    </p>
  }
}

pub view Rivals(rivals: List<Match>) {
  if rivals.is_empty() { return }
  <div class="card stack rivals">
    <h3>"Similar names that are also waiting"</h3>
    <div class="row">
      for rival in rivals { <Sign name={rival.name} finish={:proposed}/> }
    </div>
    <p class="muted">
      "If one of these is approved first, it becomes a clash that needs a dispatcher's consent."
      for rival in rivals if rival.likeness.reason is :duplicate {
        " But {rival.name} is the same name as this one, so only one of the two can be approved."
      }
    </p>
  </div>
}

pub view EarlierAttempt(attempt: Attempt) {
  <p class="aside earlier">
    <Icon name={icons.history}/>
    <span>
      "This name was "
      <a href="/proposals/{attempt.id}">"proposed on "<Day at={attempt.proposed_at}/></a>
      match attempt.status {
        :open => " and is still open."
        :not_needed => " and wasn't needed."
        else => " and {attempt.status.name}."
      }
      if attempt.had_objection {
        <strong class="danger">" A dispatcher objected then."</strong>
      }
    </span>
  </p>
}
