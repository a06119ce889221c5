// The crew's first screen: where the bus is, the next stop to open, and the stops so far.
import icons { Icon }
import locale
import router
import extra/data_table { column }
import widgets/combobox
import widgets/dialog
import /src/access { Listing }
import /src/stops
import /src/tour { StopSummary }
import /src/villages
import ../layout { CrewLayout }
import ./crew_table { CrewTable }
import ./village_forms { NewVillage, option_for, options_for }

view StopsScreen() at "/crew" in CrewLayout {
  live tour = await Server.stops.list()
  live listed = await Server.villages.list()

  <title>"Stops"</title>
  <h1>"On the road"</h1>
  <div class="columns">
    if @tour.last() is some(latest) { <LatestStop stop={latest}/> }
    <NextStop choices={@listed}/>
  </div>
  if not @tour.is_empty() {
    <h2>"The tour so far"</h2>
    <StopTable tour={@tour}/>
  }
}

view LatestStop(stop: StopSummary) {
  <div class="card stack postcard">
    <p class="eyebrow">"Latest stop · {locale.date(stop.day, :long)}"</p>
    <h2>"{stop.village}, {stop.district}"</h2>
    <p class="muted">
      "{stop.answers.with_noun("answer", "answers")} and {stop.questions.with_noun("new question", "new questions")} so far"
    </p>
    <div class="row">
      <a class="button" href="/crew/stops/{stop.id}">"Continue at {stop.village}"</a>
    </div>
  </div>
}

view NextStop(choices: List<Listing>) {
  var is_adding = false
  var added: Int? = none

  <div class="card stack">
    <h2>"Where is the bus now?"</h2>
    // allow(unchecked-edit): It only suggests the village that was just added.
    <form key={@added} on.submit={await open_stop(form)}>
      <VillageField choices={choices} suggested={@added}/>
      <footer>
        <button type="button" on.click={@is_adding = true}>
          <Icon name={icons.plus}/>"Add a village"
        </button>
        <button class="primary">"Open stop"</button>
      </footer>
    </form>
    if @is_adding {
      <NewVillage
        listed={choices}
        on.close={@is_adding = false}
        on.add={(@added, @is_adding) = (some(value), false)}
      />
    }
  </div>
}

// The search is kept with the field, so that they start over together.
view VillageField(choices: List<Listing>, suggested: Int?) {
  var search: Text? = none
  live initial = choices.filter(it => it.id == suggested).map(option_for).first()
  live options = options_for(choices, @search else @initial?.label else "")

  <div>
    <label>
      "Next village"
      <combobox.SearchableSelect
        name="village"
        required
        placeholder="Start typing its name"
        options={@options}
        initial={@initial}
        no_options="It isn't listed yet."
        not_an_option="Choose a village from the list, or add it as a new one."
        on.search={@search = value}
      />
    </label>
  </div>
}

// Opening a stop can't be undone, so the guide first hears what it would do.
fn open_stop(village: Int) {
  preview = await Server.stops.preview(village)
  if not preview.is_open_today {
    ready = preview.question_count.with_noun("question is", "questions are")
    var detail =
      "{ready} ready for this village. Once the stop is open, its questions can't change."
    if preview.last_visit is some(visit) {
      detail.add(" This is a return visit. Stop {visit.id}, on {locale.date(visit.day, :long)},")
      detail.add(" will take no more entries, so type up any notes from it first.")
    }

    if not await dialog.confirm(
      "Open a stop at {preview.village}?",
      detail: detail,
      accept: "Open it",
    ) {
      return
    }
  }

  id = await Server.stops.open(village)
  router.push("/crew/stops/{id}")
}

view StopTable(tour: List<StopSummary>) {
  live columns = [
    column("village", "Village"),
    column("district", "District", filter: true),
    column("day", "Date"),
    column("id", "Stop"),
    column("answers", "Answers"),
    column("questions", "New questions"),
    column("waiting", "With the curator"),
  ]

  <CrewTable
    rows={tour}
    id_of={it => it.id}
    columns={@columns}
    sort_by="id"
    is_descending
    label="Stops"
  >
    view cell(stop, field, text) {
      match field {
        "village" => <a class="row-link" href="/crew/stops/{stop.id}">{stop.village}</a>
        "day" => "{locale.date(stop.day)}"
        else => "{text}"
      }
    }
  </CrewTable>
}
