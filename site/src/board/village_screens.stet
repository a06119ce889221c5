// The list of villages, and the page where a teacher sees how far their village's questions went.
import browser
import icons { Icon }
import locale
import router
import extra/data_table { column }
import widgets/toasts
import /share/searching
import /src/board { VillagePage }
import ../say { say }
import ./board_layout { BoardLayout, Stat }
import ./journey_views { Answer, JourneyCard, JourneyMap }

view VillageList() at "/villages" in BoardLayout {
  live lines = await Server.board.villages()
  live columns = [
    column("name", say(:village)),
    column("district", say(:district), filter: true),
    column("totals.questions", say(:asked_count)),
    column("totals.answers", say(:received)),
    column("totals.km", say(:km_heading)),
  ]
  var search = ""

  // The table's own search would tell apart the two ways of typing a letter such as ड़.
  live found = @lines.filter(it => searching.finds_place(@search, "{it.name} {it.district}"))
  live table = data_table.table(@found, line => "{line.id}", @columns, default_sort: "name")

  <title>{say(:villages)}</title>
  <h1>{say(:find_village)}</h1>
  <div class="row">
    <input
      class="search"
      type="search"
      aria-label={say(:search_villages)}
      placeholder={say(:search_villages)}
      value={edit @search}
    />
    <data_table.Filter table={@table} field="district"/>
  </div>
  <data_table.Table
    table={@table}
    label={say(:villages)}
    empty={if @lines.is_empty() { say(:no_villages) } else { say(:no_such_village) }}
  >
    view cell(line, field) {
      match field {
        "name" => <a class="row-link" href="/villages/{line.id}">{line.name}</a>
        "totals.km" => "{say(:km(line.totals.km))}"
        else => "{@table.cell_text(line, field)}"
      }
    }
  </data_table.Table>
  <data_table.Footer table={@table}/>
}

view VillageScreen(id: Int) at "/villages/{id}" in BoardLayout {
  live shown = await Server.board.village(id)
  live place = @shown.village.place
  live visits = locale.list(@shown.visits.map(day => locale.date(day, :long)))

  // The link may be to a copy that has been merged into this village.
  task follow_merge {
    restart on @shown.village.id

    if @shown.village.id != id { router.replace("/villages/{@shown.village.id}") }
  }

  <title>{say(:sent_from(@place.name))}</title>
  <header>
    <hgroup>
      <h1>{@place.name}</h1>
      <p>"{say(:in_district(@place.district))} · {say(:visited(@visits))}"</p>
    </hgroup>
    <div class="row screen-only">
      <button class="ghost" on.click={await copy_link()}>
        <Icon name={icons.link}/>{say(:copy_link)}
      </button>
      <button on.click={Window.print()}><Icon name={icons.printer}/>{say(:print)}</button>
    </div>
  </header>
  <dl class="stats">
    <Stat label={say(:km_heading)} figure={say(:km(@shown.totals.km))}/>
    <Stat label={say(:asked_count)} figure={locale.number(@shown.totals.questions)}/>
    <Stat label={say(:reached)} figure={locale.number(@shown.reached.size)}/>
    <Stat label={say(:received)} figure={locale.number(@shown.totals.answers)}/>
  </dl>
  <h2>{say(:sent_from(@place.name))}</h2>
  <div id="asked" class="columns" style.--column-width="22rem">
    <JourneyMap home={@shown.village} reached={@shown.reached} journeys={@shown.asked}/>
    <div class="stack">
      if @shown.asked.is_empty() { <p class="empty">{say(:none_sent)}</p> }
      for journey in @shown.asked { <JourneyCard journey={journey}/> }
    </div>
  </div>
  if not @shown.answered.is_empty() { <AnswersGiven shown={@shown}/> }
}

fn copy_link() {
  is_copied = await Clipboard.write(window.location.href)
  toasts.show(if is_copied { say(:copied) } else { say(:not_copied) })
}

view AnswersGiven(shown: VillagePage) {
  <section id="answered">
    <h2>{say(:told(shown.village.place.name))}</h2>
    <div class="cards">
      for told in shown.answered {
        <article class="card stack" style.--gap="0.4rem">
          <p class="eyebrow">{say(:asks(told.home.place.name))}</p>
          <h3 class="question">{told.question.text}</h3>
          for i, answer in told.answers key i { <Answer words={answer}/> }
          <a class="screen-only" href="/questions/{told.id}">{say(:follow)}</a>
        </article>
      }
    </div>
  </section>
}
