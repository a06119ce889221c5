// The curator's desk. For a guide the query is refused, and they get the error page.
import calls
import icons { Icon }
import locale
import widgets/tabs
import widgets/toasts
import /share/searching { SearchText }
import /src/review { Submission, Tray }
import ../layout { CrewLayout, Field }
import ../pager { Pager }
import ./entry_views { CuratorsReason, EntryEditor, SetAsideNote }
import ./join_dialog { JoinDialog }

table tray_name(tray: Tray) -> Str {
  :waiting  => "Waiting"
  :approved => "Approved"
  :declined => "Declined"
}

view ReviewScreen(
  edit tray: Tray = :waiting,
  edit search: SearchText = "",
  edit page: Int = 1,
) at "/crew/review" in CrewLayout {
  live found = await Server.review.list(@tray, @search, @page)
  var joining_id: Int? = none

  <title>"Review"</title>
  <header>
    <hgroup>
      <h1>"Review"</h1>
      <p>
        "Approving an entry makes it public, along with its speaker, date, village and place on the map."
      </p>
    </hgroup>
    <input
      class="search"
      type="search"
      aria-label="Search"
      placeholder="Search words or villages"
      value={edit @search}
      on.input={@page = 1}
    />
  </header>
  <tabs.Tabs
    id="trays"
    aria-label="Entries"
    items={Tray.all}
    selected={@tray}
    on.select={(@tray, @page) = (value, 1)}
  >
    view label(choice) { {tray_name(choice)} }
  </tabs.Tabs>
  <tabs.Panel id="trays" class="stack">
    if @found.submissions.is_empty() {
      <p class="empty">
        if @tray is :waiting and @search.is_blank() {
          "Nothing is waiting. You're up to date."
        } else {
          "No entries were found here."
        }
      </p>
    }
    for submitted in @found.submissions {
      <SubmissionCard submitted={submitted} on.join={@joining_id = submitted.id}/>
    }
    <Pager paging={@found.paging} on.turn={@page = value}/>
  </tabs.Panel>
  if @joining_id is some(id) {
    <JoinDialog question={id} on.close={@joining_id = none}/>
  }
}

type Step = reading | correcting | declining

view SubmissionCard(submitted: Submission, on.join) {
  live entry = submitted.entry
  live text = @entry.words.text
  live decision = calls.deciding_on(submitted)
  live decline = if @entry.status is :approved { "Take down" } else { "Decline" }
  var step = Step.reading

  <article class="card submission" tabindex="-1">
    <Submitted submitted={submitted}/>
    match @step {
      :correcting => <div class="below">
        <EntryEditor entry={@entry} on.close={@step = :reading}/>
      </div>
      :declining => <form
        class="below"
        on.submit={await Server.review.decline(@decision.seen, form)}
      >
        <Field label="Tell the guide why (optional)" name="reason" autocomplete="off" autofocus/>
        <footer>
          <button type="button" on.click={@step = :reading}>"Cancel"</button>
          <button class="danger">{@decline}</button>
        </footer>
      </form>
      :reading => <div class="row">
        <button class="ghost" aria-label="Edit {@text}" on.click={@step = :correcting}>
          "Edit"
        </button>
        if @entry.status is :approved and submitted.question is none {
          <button class="ghost" aria-label="Join {@text}" on.click={on.join()}>"Join"</button>
        }
        if @entry.status is not :declined(_) {
          <button class="ghost" aria-label="{@decline} {@text}" on.click={@step = :declining}>
            {@decline}
          </button>
        }
        if @entry.status is not :approved {
          <button
            aria-label="Approve {@text}"
            on.click={
              await Server.review.approve(@decision.seen)
              toasts.show("The entry is approved.", kind: :success, duration: 2s)
            }
          >
            <Icon name={icons.check}/>
            "Approve"
          </button>
        }
      </div>
    }
  </article>
}

view Submitted(submitted: Submission) {
  live place = submitted.stop.village.place
  live words = submitted.entry.words
  live verb = if submitted.question is none { "asks" } else { "answers" }

  <div class="stack words">
    <p class="eyebrow">"{@place.name}, {@place.district} {@verb}"</p>
    if submitted.question is some(question) {
      <p class="muted asked">{question.words.text}</p>
      <p class="said">{@words.text}</p>
      if submitted.is_set_aside {
        <SetAsideNote/>
      } else if question.status is not :approved {
        <small class="warning">"This stays hidden while its question is taken down."</small>
      }
    } else {
      <p class="said question">{@words.text}</p>
    }
    <small class="muted">
      if not @words.speaker.is_blank() { "{@words.speaker} · " }
      <a href="/crew/stops/{submitted.stop.id}">"Stop {submitted.stop.id}"</a>
      " · {locale.date(submitted.stop.day)} · {@place.position.in_degrees()}"
    </small>
    <CuratorsReason status={submitted.entry.status}/>
  </div>
}
