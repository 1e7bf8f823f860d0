// The letter for the plat, on a page without the app's menus.
import browser
import icons { Icon }
import ../../src/submission_files { LetterLine }
import ./layout { Day, Layout }

view LetterScreen(id: Text) at "/submissions/{id}/letter" in Layout {
  live letter = await Server.submission_files.letter(id)
  live overview = @letter.overview

  task live { await Server.follow_changes() }

  <title>"Street names for {@overview.development}"</title>
  <main class="flow letter">
    <div class="row letter-tools">
      <a href="/submissions/{id}">"Back to the submission"</a>
      <button class="primary end" on.click={browser.window.print()}>
        <Icon name={icons.printer}/>"Print"
      </button>
    </div>
    <hgroup>
      if @overview.named_count < @overview.street_count { <p class="incomplete">"Incomplete"</p> }
      <h1>"Approved street names"</h1>
    </hgroup>
    <dl class="facts">
      <div><dt>"Development"</dt><dd>{@overview.development}</dd></div>
      <div><dt>"Developer"</dt><dd>{@overview.developer}</dd></div>
      <div><dt>"Dispatch area"</dt><dd>{@overview.area}</dd></div>
      <div><dt>"Date"</dt><dd><Day at={@letter.written_at}/></dd></div>
    </dl>
    <ol class="lines">
      for at, line in @letter.lines key at { <Line line={line}/> }
    </ol>
  </main>
}

view Line(line: LetterLine) {
  <li>
    <p>{line.location}</p>
    <div>
      if line.approval is some(approval) {
        <p>
          <strong>{approval.name}</strong>
          if approval.is_retired { " " <span class="badge danger">"Retired"</span> }
        </p>
        <p class="muted">"Approved by {approval.by} on "<Day at={approval.at}/></p>
      } else {
        <p><em>"Not named"</em></p>
      }
    </div>
  </li>
}
