// How the crew type in an entry, and how one is shown to them.
import calls
import editing { Draft }
import widgets/dialog
import /share/entry { Status, Words }
import /src/entries { Entry, ListedEntry }

pub view NewEntryForm(label: Str, button: Str, on.add: Words) {
  <form
    class="entry-form"
    key={1}
    on.submit={
      await on.add(form)
      form.reset()
    }
  >
    <div><label>{label} <textarea name="text" rows="2" required></textarea></label></div>
    <div class="row">
      <div class="grow">
        <input
          name="speaker"
          aria-label="Who said it"
          placeholder="Who? “A potter” (optional)"
          autocomplete="off"
        />
      </div>
      <button>{button}</button>
    </div>
  </form>
}

pub view EntryEditor(entry: Entry, on.close) {
  var draft = Draft.of(entry.words)

  <form
    class="entry-editor"
    edits={edit @draft}
    key={entry.id}
    on.submit={
      await Server.entries.correct(entry.id, form)
      on.close()
    }
  >
    <div>
      <label>"Their words" <textarea value={edit @draft.text} required autofocus></textarea></label>
    </div>
    <div><label>"Said by" <input value={edit @draft.speaker}/></label></div>
    <footer>
      <button type="button" on.click={on.close()}>"Cancel"</button>
      <button class="primary">"Save"</button>
    </footer>
  </form>
}

pub view RecordedEntry(listed: ListedEntry) {
  live entry = listed.entry
  live text = @entry.words.text
  live decision = calls.deciding_on(@entry)
  var is_editing = false

  <li class="recorded" tabindex="-1">
    if @is_editing {
      <EntryEditor entry={@entry} on.close={@is_editing = false}/>
    } else {
      <p class="said">{@text}</p>
      if not @entry.words.speaker.is_blank() { <small class="muted">{@entry.words.speaker}</small> }
      <div class="row">
        <StatusBadge status={@entry.status}/>
        if listed.may_correct {
          <button class="ghost small" aria-label="Edit {@text}" on.click={@is_editing = true}>
            "Edit"
          </button>
        }
        if listed.may_delete {
          <button
            class="ghost small"
            aria-label="Delete {@text}"
            on.click={
              if await dialog.confirm(
                "Delete this?",
                detail: @text,
                accept: "Delete it",
                is_destructive: true,
              ) {
                await Server.entries.delete(@decision.seen)
              }
            }
          >
            "Delete"
          </button>
        }
      </div>
      <CuratorsReason status={@entry.status}/>
      if listed.is_set_aside { <SetAsideNote/> }
    }
  </li>
}

view StatusBadge(status: Status) {
  match status {
    :waiting => <span class="badge warning">"With the curator"</span>
    :approved => <span class="badge success">"Approved"</span>
    :declined(_) => <span class="badge danger">"Declined"</span>
  }
}

pub view CuratorsReason(status: Status) {
  if status is :declined(reason) and not reason.is_blank() {
    <small class="danger">"The curator says: {reason}"</small>
  }
}

pub view SetAsideNote() {
  <small class="warning set-aside">
    "Set aside: a merge showed that this answers the village's own question. "
    "It's never public, even if it's approved, and isn't counted."
  </small>
}
