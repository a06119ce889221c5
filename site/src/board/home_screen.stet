// The board's front page.
import locale
import extra/zoomable { Zoomable }
import /src/board { Overview }
import /src/journeys { Teaser }
import ../map/frame
import ../map/sketch_map { SketchMap }
import ../say { say }
import ./board_layout { BoardLayout, Stat }
import ./journey_views { JourneyTeaser, marker }

view Home() at "/" in BoardLayout {
  live tour = await Server.board.overview()

  <div class="columns hero">
    <div class="stack">
      <p class="eyebrow">{say(:tagline)}</p>
      <h1>{say(:title)}</h1>
      <p class="intro muted">"{say(:intro)} {say(:intro_end)}"</p>
      <div class="row">
        <a class="button primary" href="/villages">{say(:find_village)}</a>
        <a class="button" href="/questions">{say(:read_questions)}</a>
      </div>
    </div>
    <TourMap tour={@tour}/>
  </div>
  if @tour.route.is_empty() {
    <p class="empty">{say(:not_started)}</p>
  } else {
    <dl class="stats">
      <Stat label={say(:villages)} figure={locale.number(@tour.villages.size)}/>
      <Stat label={say(:questions)} figure={locale.number(@tour.totals.questions)}/>
      <Stat label={say(:answers)} figure={locale.number(@tour.totals.answers)}/>
      <Stat label={say(:km_heading)} figure={say(:km(@tour.totals.km))}/>
    </dl>
  }
  <Shelf id="farthest" heading={say(:farthest)} journeys={@tour.farthest}/>
  <Shelf id="unanswered" heading={say(:unanswered)} journeys={@tour.unanswered}/>
}

// The latest stop stands out.
view TourMap(tour: Overview) {
  <Zoomable class="map-frame" label={say(:tour_map)}>
    <SketchMap
      aria-label={say(:tour_map)}
      shown={frame.whole_state}
      markers={tour.villages.map(it => marker(it, is_home: it.id == tour.route.last()?.id))}
      routes={[tour.route.map(it => it.place.position)]}
    />
  </Zoomable>
}

view Shelf(heading: Str, journeys: [Teaser], ...section) {
  if not journeys.is_empty() {
    <section ...>
      <h2>{heading}</h2>
      <div class="cards">
        for journey in journeys { <JourneyTeaser journey={journey}/> }
      </div>
    </section>
  }
}
