// How a proposal's stage is put into words and colors.
import widgets/relative_time { RelativeTime }
import ../../src/proposals { Summary }
import ../../src/stages { Stage }
import ./notices { Notice, Tone }
import ./signs { Finish, Sign }

pub table label(stage: Stage) -> Str {
  :in_reserve    => "In reserve"
  :with_dispatch => "With dispatch"
  :objected      => "Dispatch objects"
  :ready         => "Ready for a decision"
  :duplicate     => "Duplicates a street"
  :approved      => "Approved"
  :rejected      => "Rejected"
  :withdrawn     => "Withdrawn"
  :not_needed    => "Not needed"
}

table tone(stage: Stage) -> Tone {
  :with_dispatch             => :warning
  :objected or :duplicate    => :danger
  :ready or :approved        => :success
  :rejected or :withdrawn    => :neutral
  :in_reserve or :not_needed => :neutral
}

table finish(stage: Stage) -> Finish {
  :approved                              => :listed
  :rejected or :withdrawn or :not_needed => :dropped
  _                                      => :proposed
}

pub view ProposalSign(summary: Summary) {
  <Sign name={summary.name} finish={finish(summary.stage)}/>
}

pub view StageBadge(stage: Stage) {
  <span class="badge {tone(stage).name}">{label(stage)}</span>
}

pub view Standing(summary: Summary) {
  <Notice tone={tone(summary.stage)} title={label(summary.stage)}>{explanation(summary)}</Notice>
}

pub fn explanation(summary: Summary) -> Text {
  clashes = summary.clash_count.with_noun("clash", "clashes")
  match summary.stage {
    :in_reserve =>
      "It holds its name, and gets its turn if the better choices are rejected or withdrawn."
    :ready if summary.clash_count == 0 => "No street in {summary.area} resembles it."
    :ready => "Dispatch has consented to every clash."
    :with_dispatch if summary.consent_count == 0 => "Dispatch has {clashes} to answer."
    :with_dispatch => "Dispatch has consented to {summary.consent_count} of {clashes}."
    :objected => "It can't be approved while an objection stands."
    :duplicate => "{summary.area} already has this name, so it can only be rejected or withdrawn."
    :approved => "It was added to the list for {summary.area}."
    :rejected => "The registrar rejected it. Its history says why."
    :withdrawn => "Its developer withdrew it."
    :not_needed => "A better choice for its street was approved, so the name was freed."
  }
}

pub view Byline(summary: Summary) {
  <small class="muted byline">
    <span>"{summary.area} · {summary.development}"</span>
    <span>
      "Proposed by {summary.developer}, "<RelativeTime at={summary.proposed_at} is_past={true}/>
    </span>
  </small>
}

// An empty id stands for every area.
pub fn is_in(summary: Summary, area_id: Str) -> Bool {
  area_id.is_empty() or summary.area_id == area_id
}
