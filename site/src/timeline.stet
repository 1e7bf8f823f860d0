// A proposal's history, and the form that adds a comment to it.
import widgets/relative_time { RelativeTime }
import ../../src/history { Deed, Entry }

pub view Timeline(entries: List<Entry>) {
  <ol class="timeline">
    for at, entry in entries key at {
      <li>
        // These two follow from what someone did to another choice, so they're under nobody's name.
        if entry.deed is :became_current | :set_status(:not_needed) {
          <p class="deed">"It {describe(entry.deed)}"</p>
        } else {
          // This comes first and has its own line, so that no name can imitate it or push it aside.
          if entry.is_by_developer { <span class="badge">"Developer"</span> }
          <p class="deed"><strong>{entry.by}</strong>" {describe(entry.deed)}"</p>
        }
        <small class="muted"><RelativeTime at={entry.at} is_past={true}/></small>
        if not entry.note.is_blank() { <p class="note">{entry.note}</p> }
      </li>
    }
  </ol>
}

fn describe(deed: Deed) -> Text {
  match deed {
    :set_status(:open) => "proposed the name"
    :set_status(:approved) => "approved the name"
    :set_status(:rejected) => "rejected the name"
    :set_status(:withdrawn) => "withdrew the name"
    :set_status(:not_needed) => "wasn't needed, since a better choice was approved"
    :became_current => "became the current choice"
    :answered(_, street, :consent) => "consented to the clash with {street}"
    :answered(_, street, :object) => "objected to the clash with {street}"
    :commented => "commented"
  }
}

pub view CommentForm(id: Text) {
  <form
    on.submit={
      await Server.history.comment(id, form)
      form.reset()
    }
  >
    <div>
      <textarea
        name="text"
        aria-label="Comment"
        rows="2"
        placeholder="The developer, the dispatchers and the registrar can all read this."
        required
      ></textarea>
    </div>
    <button>"Add comment"</button>
  </form>
}
