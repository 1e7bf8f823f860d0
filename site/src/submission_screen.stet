// One submission: each planned street, and how its choices stand.
import ../../src/submission_files { StreetFile }
import ./layout { Day, Shell }
import ./standing { ProposalSign, StageBadge }

view SubmissionScreen(id: Text) at "/submissions/{id}" in Shell {
  live file = await Server.submission_files.open(id)
  live overview = @file.overview

  <title>{@overview.development}</title>
  <header class="submission">
    <hgroup>
      <h1>{@overview.development}</h1>
      <p>
        "{@overview.area} · Submitted by {@overview.developer}, "<Day at={@overview.submitted_at}/>
      </p>
    </hgroup>
  </header>
  <label class="progress">
    "{@overview.named_count} of {@overview.street_count.with_noun("street", "streets")} named"
    <progress value={@overview.named_count} max={@overview.street_count}></progress>
  </label>
  <div class="plan">
    for at, street in @file.streets key at { <StreetCard street={street}/> }
  </div>
}

view StreetCard(street: StreetFile) {
  <article class="card stack planned">
    <h2>{street.location}</h2>
    <ol class="choices">
      for choice in street.choices {
        <li>
          <div class="row">
            <a href="/proposals/{choice.id}"><ProposalSign summary={choice}/></a>
            <StageBadge stage={choice.stage}/>
            if choice.stage is :approved and street.naming is :retired {
              <span class="badge warning">"Since retired"</span>
            }
          </div>
        </li>
      }
    </ol>
  </article>
}
